import random

const columns: List<Text> = ["year", "load"]

fn rows_of(text: Str) -> List<Row> {
  var rows = List<Row>()
  each_row(text, columns, row => rows.push(row))
  rows
}

fn refusal(text: Str) -> Text {
  _ = rows_of(text) catch e { return e.message }
  "accepted"
}

// Writes a CSV file with a random choice of all that's meant to be ignored.
type UntidyFile { rng: random.Rng, text: Text = "", row_count: Size = 0 }

fn UntidyFile.pick(edit self, choices: [Text]) -> Text { choices[@rng.below(choices.size)] }

fn UntidyFile.spaces(edit self) -> Text { @pick(["", "", "", " ", " \t"]) }

fn UntidyFile.write_cell(edit self, cell: Str) {
  padded = @spaces() + cell + @spaces()
  if cell.bytes.any(byte => byte is ',' | '"' | '\n') or @rng.chance(0.2) {
    @text += @spaces() + "\"" + padded.replace("\"", "\"\"") + "\"" + @spaces()
  } else {
    @text += padded
  }
}

fn UntidyFile.write_row(edit self, cells: [Text]) {
  for at, cell in cells {
    if at > 0 { @text += "," }
    @write_cell(cell)
  }

  @text += @pick(["\n", "\r\n"])
  @row_count += 1
}

fn UntidyFile.write_blank_rows(edit self) {
  while @rng.chance(0.2) { @write_row(List.filled(@rng.below(7), "")) }
}

test "the rows are the same, whatever other columns, blank rows and spaces there are" (seed: u32) {
  var file = UntidyFile { rng: random.new(seed) }, header = columns, expected = List<Row>()
  for _ in 0..file.rng.below(4) { header.push(file.pick(["", "Other", "Year"])) }
  file.rng.shuffle(edit header)

  file.text += file.pick(["", "\u{feff}"])
  file.write_blank_rows()
  file.write_row(header)
  for _ in 0..file.rng.below(5) {
    file.write_blank_rows()
    var cells = List<Text>()
    for _ in header {
      cells.push(file.pick(["", "year", "Art, Design", `a, "b" c`, "a\n\nb"]))
    }

    if cells.any(cell => not cell.is_empty()) {
      expected.push(Row {
        line: file.text.count("\n") + 1,
        number: file.row_count + 1,
        cells: columns.map(column => cells[header.find(column) else panic("it's in the header")]),
      })
    }

    file.write_row(cells)
  }

  file.write_blank_rows()
  expect rows_of(file.text) == expected
}

test "a file is refused if it's unclear which cell is in a column that's used" {
  expect refusal("year,load, year\nFirst,Part,Senior") == "line 1: two columns have the same name"
  expect refusal("year,load,note\n" + each("First,Part", ",,,x", "First,Part,a,b"))
    == "line 2: a row has a different number of cells than the header"
  expect refusal("year,load\nFirst, \"Part\nSenior,Full\n").starts_with("line 2: ")
}
