// Splits the lines of the operator's file into cells.
import csv
import ./refusal { Invalid, Problem }

// CSV lets a quoted cell have line breaks, but two stray quotes, such as ditto marks, would then
// hide the servers between them. So each line is read by itself.
fn split_cells(text: Str, line: Size) -> List<Text> {
  claim if succeeds { not text.has('\r') }

  // A CR is refused wherever it is. Quotes come in pairs, even doubled ones, so after an odd number
  // of them it's inside a quoted cell, where it's a line break as an LF would be.
  if text.find('\r') is some(at) {
    if text[..at].count("\"") % 2 == 1 { fail Invalid { line, problem: :open_quote } }
    fail Invalid { line, problem: :bad_csv(:bare_cr) }
  }

  var reader = csv.reader_with_blank_lines(text, ',')
  _ = reader.next() catch e {
    if e.kind is :unclosed_quote { fail Invalid { line, problem: :open_quote } }
    fail Invalid { line, problem: :bad_csv(e.kind) }
  }

  reader.row.map(cell => cell.trim())
}

// Returns the columns' names, which have to include the required ones.
pub fn read_header(text: Str, line: Size, required: [Str]) -> List<Text> {
  claim if succeeds { not text.has('\r') }

  header = split_cells(text, line).map(name => name.lower_ascii())
  named = header.filter(name => not name.is_empty())
  if Set.of(named).size < named.size { fail Invalid { line, problem: :bad_csv(:duplicate_column) } }
  if required.any(column => not header.has(column)) {
    fail Invalid { line, problem: :missing_column }
  }

  header
}

// A server's line, with a cell for each column of the header.
pub type Record { header: [Text], cells: List<Text>, line: Size }

pub fn Record.new(header: [Text], text: Str, line: Size) -> Record {
  claim if succeeds { not text.has('\r') }

  cells = split_cells(text, line)
  if cells.size != header.size { fail Invalid { line, problem: :bad_csv(:wrong_cell_count) } }
  Record { header, cells, line }
}

pub fn Record.cell(self, column: Str) -> Text {
  @cells[@header.find(column) else panic("the header has every column")]
}

pub fn Record.invalid(self, problem: Problem) -> Invalid { Invalid { line: @line, problem } }
