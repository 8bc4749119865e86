// Reads the CSV files that people edit and export, keeping each row's line for messages, and writes
// the tool's own.
import csv

// What's wrong with a file, and where.
pub data Mistake { line: Int, message: Text }

pub data Row<T> { line: Int, cells: T }

// Returns the rows below the header, with the spaces around each cell removed. The header has to
// name each of T's fields, apart from those in `optional`. Other columns are ignored.
pub fn read<T: csv.Csv + Owned>(text: Str, optional: [Str] = []) -> List<Row<T>> {
  options = csv.RecordOptions { allow_missing: optional, trim_cells: true }
  {
    numbered = number_other_columns(text, csv.column_names<T>())
    var reader = csv.named_reader(numbered else text, ',')
    reader.rename_columns(column_name)
    for column in csv.column_names<T>() {
      if not reader.names.has(column) and not optional.has(column) {
        fail Mistake { line: 1, message: "the header has no column called {column}" }
      }
    }

    var rows = List<Row<T>>()
    while reader.next() {
      // A spreadsheet saves a blank row as a line of commas.
      if reader.row.all(cell => cell.is_blank()) { continue }
      rows.push(Row { line: reader.line, cells: reader.decode<T>(options) })
    }

    rows
  } catch e {
    fail match e {
      Mistake(mistake) => mistake
      csv.ParseError(bad) => Mistake { line: bad.line, message: "{bad.kind.message()}" }
      csv.RecordError(bad) => Mistake { line: bad.line, message: "{bad.column}: {bad.message}" }
    }
  }
}

// Whether the header names a column. A header that isn't valid CSV names none, and `read` says why.
pub fn has_column(text: Str, column: Str) -> Bool {
  var header = csv.reader(text, ',')
  has_header = header.next() catch csv.ParseError { .. } { false }
  has_header and header.row.any(heading => column_name(heading) == column)
}

fn column_name(heading: Str) -> Text { heading.trim().lower_ascii() }

// A named reader refuses a heading that's there twice, even if nothing reads it. So this puts a
// number before each heading that isn't `known`. It returns none if they all are.
fn number_other_columns(text: Str, known: [Text]) -> Text? {
  var header = csv.reader(text, ','), changes = List<csv.Change>()
  if not header.next() { return none }
  for i, heading in header.row {
    if known.has(column_name(heading)) { continue }
    changes.push(:set(header.row_number, i, "{i} {heading}"))
  }

  if changes.is_empty() { return none }
  csv.with_changes(text, csv.Writer.for_programs(','), changes) catch csv.MissingRow { .. } {
    panic("the header was just read")
  }
}

// Returns a writer of the one form of CSV that the tool saves and prints.
pub fn writer() -> csv.Writer { csv.Writer.for_programs(',', line_ending: :lf) }

// Returns T's header, and then `count` rows. Each is made in its turn, since there may be millions.
pub fn write<T: csv.Csv + Owned>(count: Size, row_at: fn(Size) -> T) -> Text {
  var out = writer()
  out.write_header<T>()
  for i in 0..count {
    out.write_record(row_at(i)) catch _ { panic("a cell can hold any text") }
  }

  out.take_text()
}

// Names end up in plans and on terminals, so they can't hold control characters.
pub fn is_name(text: Str) -> Bool {
  not text.is_empty() and text.chars.all(c => not c.is_unsafe_to_print())
}
