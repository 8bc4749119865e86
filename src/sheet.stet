// Reads the CSV files that people edit and export, keeping each row's line for messages.
import csv

// What's wrong with a file, and where.
pub data Mistake { line: Int, message: Text }

pub data Row<T> { line: Int, cells: T }

// Returns the rows below the header, with the spaces around each cell removed. The header has to
// name each of T's fields, apart from those in `optional`. Other columns are ignored.
pub fn read<T: csv.Csv + Owned>(text: Str, optional: [Str] = []) -> List<Row<T>> {
  options = csv.RecordOptions { allow_missing: optional, trim_cells: true }
  {
    var reader = csv.named_reader(text, ',')
    reader.rename_columns(name => name.trim().lower_ascii())
    for column in csv.column_names<T>() {
      if not reader.names.has(column) and not optional.has(column) {
        fail Mistake { line: 1, message: "the header has no column called {column}" }
      }
    }

    var rows = List<Row<T>>()
    while reader.next() {
      // A spreadsheet saves a blank row as a line of commas.
      if reader.row.all(cell => cell.is_blank()) { continue }
      rows.push(Row { line: reader.line, cells: reader.decode<T>(options) })
    }

    rows
  } catch e {
    fail match e {
      Mistake(mistake) => mistake
      csv.ParseError(bad) => Mistake { line: bad.line, message: "{bad.kind.message()}" }
      csv.RecordError(bad) => Mistake { line: bad.line, message: "{bad.column}: {bad.message}" }
    }
  }
}

// Names end up in plans and on terminals, so they can't hold control characters.
pub fn is_name(text: Str) -> Bool {
  not text.is_empty() and text.chars.all(c => not c.is_unsafe_to_print())
}
