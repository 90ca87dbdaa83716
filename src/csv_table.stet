// Reads a CSV table into rows of any type. Columns are found by name, and any others are ignored.
import csv

pub data BadTable { message: Text }

BadTable is Shown {
  fn text(self) -> Text { @message }
}

// `lines` has the line on which each row begins.
pub data Table<Row> { rows: List<Row>, lines: List<Int> }

pub fn Table.bad_row<Row>(self, index: Int, problem: Str) -> BadTable {
  bad_line(@lines[index], problem)
}

// Names the first row that has the problem.
pub fn Table.refuse_any<Row>(self, problem: Str, has_problem: fn(Row) -> Bool) {
  if @rows.find_where(has_problem) is some(index) { fail @bad_row(index, problem) }
}

fn bad_line(line: Int, problem: Str) -> BadTable {
  BadTable { message: "{problem}, on line {line}" }
}

pub fn parse_table<Row: csv.Csv + Owned>(text: Str) -> Table<Row> {
  {
    refuse_hidden_rows(text)
    decode_rows<Row>(text)
  } catch e {
    fail BadTable { message: "{e}" }
  }
}

fn decode_rows<Row: csv.Csv + Owned>(text: Str) -> Table<Row> {
  wanted = csv.column_names<Row>()
  numbered = number_other_columns(text, wanted)
  var reader = csv.named_reader(numbered, ',')
  reader.rename_columns(name => plain_name(name))
  refuse_missing_columns(reader.names, wanted)

  var rows = List<Row>(), lines = List<Int>()
  while reader.next() {
    if reader.row.all(cell => cell.is_blank()) { continue }  // Spreadsheets export these.
    rows.push(reader.decode<Row>(csv.RecordOptions { trim_cells: true }))
    lines.push(reader.line)
  }

  Table { rows, lines }
}

fn refuse_missing_columns(names: [Text], wanted: [Text]) {
  missing = wanted.filter(name => not names.has(name)).join(", ")
  if not missing.is_empty() {
    fail BadTable { message: "the first row has to name {missing}" }
  }
}

fn plain_name(heading: Str) -> Text { heading.trim().lower_ascii() }

// The reader refuses any two columns that share a name, so this tells apart those that aren't read.
// Each keeps its heading, since a line break in one counts toward the line numbers.
fn number_other_columns(text: Str, wanted: [Text]) -> Text {
  var reader = csv.reader(text, ','), changes = List<csv.Change>()
  if not reader.next() { return text }
  for i, heading in reader.row {
    if not wanted.has(plain_name(heading)) {
      changes.push(:set(reader.row_number, i, "{i} {heading}"))
    }
  }

  csv.with_changes(text, csv.Writer.for_programs(','), changes)
}

// A ditto mark opens a quote, which takes in all that lies before the next one.
fn refuse_hidden_rows(text: Str) {
  var reader = csv.reader(text, ',')
  if not (text.has('"') and reader.next()) { return }
  separators = reader.row.size - 1
  while not hides_a_row(reader.row, separators) {
    if not reader.next() { return }
  }

  fail bad_line(
    reader.line,
    "a quoted cell seems to hold another row, as ditto marks (\") would make it",
  )
}

fn hides_a_row(cells: [Text], separators: Int) -> Bool {
  // Two ditto marks on one line take some of the commas, in a cell that begins with one.
  taken = cells.sum(cell => {
    if cell.trim().starts_with(",") and not has_line_break(cell) { cell.count(",") } else { 0 }
  })

  cells.any(cell => has_line_break(cell) and cell.count(",") + taken >= separators)
}

// From line feed to carriage return, and Unicode's next line, line and paragraph separators.
pub fn has_line_break(text: Str) -> Bool {
  text.chars.any(c => Int(c) is 0x0a..=0x0d | 0x85 | 0x2028 | 0x2029)
}
