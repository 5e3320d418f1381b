// What the readers of the office's files share.
import csv
import unicode

// Something that's wrong in a file, in words for the person who has to correct it.
pub data Problem { message: Text }

// A row of a CSV file. `cells` has the columns that were asked for, in that order, without the
// spaces around them. `number` is what a spreadsheet shows beside the row, which differs from its
// `line` once a cell has had a line break.
pub data Row { line: Size, number: Size, cells: List<Text> }

pub fn Row.problem(self, message: Str) -> Problem { Problem { message: "line {@line}: {message}" } }

// Calls `handle` for each row below the header, except for rows that are entirely blank.
pub fn each_row(text: Str, columns: [Text], handle: fn(Row) fails Problem) {
  strict_text = csv.repair(text, ',', csv.Leniency { trim_around_quotes: true })

  // `csv.named_reader` would refuse a blank row's length, or an unused column's repeated name.
  var reader = csv.reader(strict_text, ',')
  header: List<Text> = if next_row(edit reader) {
    reader.row.map(name => copy unicode.trim(name))
  } else {
    []
  }

  positions = columns.map(column => {
    if header.count(name => name == column) > 1 { fail malformed(reader.line, :duplicate_column) }
    header.find(column) else fail Problem { message: "there's no column \"{column}\"" }
  })

  while next_row(edit reader) {
    if reader.row.size != header.size { fail malformed(reader.line, :wrong_cell_count) }
    cells: List<Text> = positions.map(position => copy unicode.trim(reader.row[position]))
    handle(Row { line: reader.line, number: reader.row_number, cells })
  }
}

// Reads the next row that isn't entirely blank, or returns false if none is left.
fn next_row(edit reader: csv.Reader) -> Bool {
  loop {
    has_row = reader.next() catch e { fail malformed(e.line, e.kind) }
    if not has_row or reader.row.any(cell => not unicode.trim(cell).is_empty()) { return has_row }
  }
}

fn malformed(line: Size, kind: csv.ErrorKind) -> Problem {
  Problem { message: "line {line}: {kind.message()}" }
}
