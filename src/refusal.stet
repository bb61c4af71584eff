// Why the operator's file is refused.
import csv

pub data Invalid { line: Size, problem: Problem }

pub type Problem =
  | missing_column
  | no_servers
  | blank_name
  | bad_amps
  | bad_phase
  | bad_fixed
  | repeated_server
  | look_alike
  | rack_case
  | open_quote
  | bad_csv(csv.ErrorKind)

pub Invalid is Shown {
  fn text(self) -> LogLine {
    message: LogLine = match @problem {
      :missing_column =>
        "the first line has to name the columns rack, server, amps, phase and fixed"
      :no_servers => "there are no servers"
      :blank_name => "the rack and the server each need a name"
      :bad_amps => "amps has to be a number from 0 to 1000000, with at most 3 decimal places"
      :bad_phase => "phase has to be A, B or C"
      :bad_fixed => "fixed has to be yes or no"
      :repeated_server => "this rack already has a server of that name"
      :look_alike => "a name differs from an earlier one only in ways that can't be seen"
      :rack_case => "the rack's name differs from an earlier one only in case, or in case and in ways that can't be seen"
      :open_quote => "a quote has to close before any line break, as each record is one line"

      // The library has its own words for these, with the line's number in them.
      :bad_csv(kind) => return "{csv.ParseError { line: @line, kind }}"
    }

    "line {@line}: {message}"
  }
}
