// What the readers of the office's files share.
import csv
import unicode

// Something that's wrong in a file, in words for the person who has to correct it.
pub data Problem { message: Text }

// A row of a CSV file. `cells` has the columns that were asked for, in that order, without the
// spaces around them. `number` is what a spreadsheet shows beside the row, which differs from its
// `line` once a cell has had a line break.
pub data Row { line: Size, number: Size, cells: List<Text> }

pub fn Row.problem(self, message: Str) -> Problem { Problem { message: "line {@line}: {message}" } }

// Calls `handle` for each row below the header, except for rows that are entirely blank.
pub fn each_row(text: Str, columns: [Text], handle: fn(Row) fails Problem) {
  {
    var reader = csv.named_reader(text, ',')
    reader.rename_columns(name => unicode.trim(name))
    positions = columns.map(column => {
      reader.names.find(column) else fail Problem { message: "there's no column \"{column}\"" }
    })

    while reader.next() {
      if reader.row.all(cell => unicode.trim(cell).is_empty()) { continue }
      cells: List<Text> = positions.map(position => copy unicode.trim(reader.row[position]))
      handle(Row { line: reader.line, number: reader.row_number, cells })
    }
  } catch csv.ParseError(e) {
    fail Problem { message: "line {e.line}: {e.kind.message()}" }
  }
}
