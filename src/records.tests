import random
import ./inventory { parse }
import ./random_rows { any_of }
import ./samples { header }

test "two ditto marks can't hide a server's line" {
  file = "rack,server,amps,phase,fixed,note\nr1,a,5,A,no,new\nr1,b,5,B,no,\"\nr1,c,500,C,no,\"\n"
  expect parse(file) fails Invalid { line: 3, problem: :open_quote }
}

test "nor can a quote that's left open in the header" {
  lines = each(
    "\"\nr1,a,5,A,no,2U\"\nr1,b,5,A,no,2U",
    "\"note\nr1\",a,5,A,no,2U\nr1,b,5,A,no,\"2U\nr1\",c,5,A,no,2U",
  )
  expect parse("rack,server,amps,phase,fixed,{lines}") fails Invalid {
    line: 1,
    problem: :open_quote,
  }
}

test "a note may have many commas, but it can't have several lines, and nor can a heading" {
  start = "rack,server,amps,phase,fixed,note\nr1,db,5,A,no,"
  expect parse("{start}\"a,b,c,d,e,f\"\n").size == 1

  note = each("feed:\nB", "two feeds, A,\nand B", "fans, disks, cards,\nrails, cables, lid")
  expect parse("{start}\"{note}\"\n") fails Invalid { line: 2, problem: :open_quote }
  expect parse("rack,server,amps,phase,fixed,\"last\nnote\"\nr1,db,5,A,no,\n") fails Invalid {
    line: 1,
    problem: :open_quote,
  }
}

test "a mistake in the CSV itself is reported with its line, counting empty ones" {
  (lines, kind) = each(
    ("\n\nrack,server,amps,phase,fixed, Rack", csv.ErrorKind.duplicate_column),
    ("{header}\nr1,db,1,A,no,", csv.ErrorKind.wrong_cell_count),
    ("{header}\nr1,19\" db,1,A,no", csv.ErrorKind.bare_quote),
    ("{header}\nr1,\"19\" db,1,A,no", csv.ErrorKind.text_after_quote),
    ("{header}\nr1,db,1,A,no\rr1,web,1,A,no", csv.ErrorKind.bare_cr),
  )
  expect parse(lines) fails Invalid { line: 3, problem: :bad_csv(kind) }
}

// A cell as someone might type it, who doesn't know that quotes mean something in CSV.
fn carelessly_typed(edit rng: random.Rng, cell: Str) -> Text {
  match rng.below(12) {
    0 => "\""
    1 => "\"{cell}"
    2 => "{cell}\""
    else => cell
  }
}

test "whatever quotes stray into a file, it's refused or has a server for each line" (seed: u64) {
  var rng = random.new(seed), order: List<Int> = [0, 1, 2, 3, 4, 5]
  for _ in 0..200 {
    rng.shuffle(edit order)
    count = 1 + rng.below(3)
    var file = ""
    for line in 0..=count {
      cells = if line == 0 { "rack server amps phase fixed note" } else { "r1 s{line} 5 A no 2U" }
      for position, column in order {
        cell = cells.words().list()[column]
        is_free_text = column == 5 or (line > 0 and column <= 1)
        file.add(if is_free_text { carelessly_typed(edit rng, cell) } else { cell })
        file.add(if position == 5 { "\n" } else { "," })
      }
    }

    racks = parse(file) catch _ { continue }
    expect racks.sum(rack => rack.servers.size) == count
  }
}

test "a quote that runs past its line's end is refused there, whatever follows" (seed: u64) {
  var rng = random.new(seed)
  var lines: List<Text> = ["rack,server,amps,phase,fixed,note"]
  for at in 0..rng.below(4) {
    lines.push(any_of(edit rng, ["", "r1,s{at},5,A,no,", "\"r1\",s{at},5,A,no,\"19\"\", A\""]))
  }

  // It may open in any cell of any line, even the header.
  at = rng.below(lines.size + 1)
  opening =
    any_of(edit rng, ["", "\"r1\",", "r1,db,5,A,no,"]) + "\"" + any_of(edit rng, ["", "a\"\""])
  var file = lines[..at].map(line => line + any_of(edit rng, ["\n", "\r\n"])).join("") + opening
  file.add(each("\n", "\r\n", "\r"))
  for _ in 0..rng.below(6) {
    file.add(any_of(edit rng, ["\"", "\"\n", "\n", "\r", ",", "r1,web,30,A,no", "see the log"]))
  }

  expect parse(file) fails Invalid { line: at + 1, problem: :open_quote }
}
