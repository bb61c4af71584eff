// Runs each rack's search as a child process, several at a time.
import children { Children }
import exec
import logging
import ./protocol
import ./row { Amps, Rack }
import ./searched { Searched }

pub type Jobs = Int where it >= 1, "has to be at least 1"
pub data Options { tolerance: Amps, headroom: Amps, time_limit: Duration, jobs: Jobs }

// Returns a result for each rack, in the racks' order. A search's time limit runs from its own
// start, so a rack loses nothing by waiting for its turn.
pub fn search_all(racks: [Rack], options: Options) -> List<Searched> {
  claim result.map(search => search.rack) == racks

  // The searches are started in order, each on its own rack, and none twice.
  claim before start(_, at, rack, _) { at == start.calls.size and racks.get(at) == rack }

  // A child is sent one message, which is always accepted, so no room is needed for more.
  var running = Children<Size>.new(max_queued_bytes: 0)
  var outputs = List.filled(racks.size, List<u8>())
  var results = Map<Size, Searched>(), started = 0

  while results.size < racks.size {
    invariant every at, search in results { racks.get(at) == search.rack }
    invariant started == start.calls.size

    while started < racks.size and started - results.size < options.jobs {
      start(edit running, started, racks[started], options)
      started += 1
    }

    running.wait()
    while running.next() is some(event) {
      match event {
        :output(at, bytes) => outputs[at].extend(bytes)
        :exited(at, ending) => {
          ended = Searched(racks[at], ending.status, outputs[at])
          log_outcome(ended)
          results[at] = ended
        }
        :error(_, _) | :writable(_) => {}
      }
    }
  }

  List.filled_by(racks.size, at => results.get(at) else panic("every search has ended"))
}

fn start(edit running: Children<Size>, at: Size, rack: Rack, options: Options) {
  logging.info("search started", [("rack", "{rack.name}")])
  streams = exec.Start {
    input: :pipe,
    output: :pipe,
    error: :inherit,  // If a search panics, the operator sees why.
    group: :new_group,
    input_permit: exec.any_input(),  // A search reads its input as data, and never as code.
  }

  if not running.add(at, exec.start("/proc/self/exe search", streams), options.time_limit) {
    panic("each rack is started once")
  }

  // If the child couldn't start, this is refused, and its `exited` event says why.
  request = protocol.Request { rack, tolerance: options.tolerance, headroom: options.headroom }
  _ = running.send(at, protocol.write_request(request))
  running.close(at)
}

fn log_outcome(ended: Searched) {
  rack: (LogLine, LogLine) = ("rack", "{ended.rack.name}")
  match ended.outcome {
    :proposed(_) => logging.info("plan accepted", [rack])
    :timed_out => logging.warn("search timed out", [rack])
    :crashed(crash) => logging.warn("search crashed", [rack, ("reason", "{crash}")])
    :malformed(reason) => logging.warn("plan malformed", [rack, ("reason", "{reason.message}")])
  }
}
