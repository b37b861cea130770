// Reads a delimited file as people keep one, and notes each line that is wrong.
import csv
import unicode

pub type Kind = releases | catches | recoveries

// Something to mend, on a line of one of the three files.
pub data Problem { file: Kind, line: Int, message: Text }

// What is wrong with one row.
pub data Mistake { message: Text }

pub type Row { reader: read csv.Reader }

pub fn Row.line(self) -> Int { @reader.line }

// Returns a cell without the spaces around it. A blank is never taken for a value.
pub fn Row.text(self, column: Str) -> Text {
  cell = unicode.trim(@reader.get(column) else panic("`read_rows` checked the header"))
  if cell.is_empty() { fail Mistake { message: "{column} is blank" } }
  cell
}

pub fn Row.number(self, column: Str, low: Int, high: Int = Int.max_value()) -> Int {
  claim if succeeds { low <= result <= high }

  cell = @text(column)
  if cell.to_int() is some(number) and low <= number <= high { return number }
  fail Mistake { message: "{column} should be a whole number from {low} to {high}, not \"{cell}\"" }
}

// Returns what `parse` makes of each row, and adds a problem for each row that it refuses.
// `columns` are the ones that `parse` reads. They may be in any order, among others.
pub fn read_rows<T: Owned>(
  file: Kind,
  text: Str,
  columns: [Str],
  edit problems: List<Problem>,
  parse: fn(Row) -> T fails Mistake,
) -> List<T> {
  var records = List<T>()
  {
    separator = csv.guess_separator(text)
    var reader = csv.named_reader(text, separator)
    reader.rename_columns(name => unicode.trim(name).lower_ascii())
    missing = columns.filter(column => not reader.names.any(name => name == column))
    if not missing.is_empty() {
      problems.push(Problem {
        file,
        line: reader.line,
        message: "the header lacks {missing.join(", ")}",
      })

      return records
    }

    while reader.next() {
      // Spreadsheets save a row that was cleared as a line of separators.
      if reader.row.all(cell => cell.is_blank()) { continue }
      if hides_rows(reader.row, separator) {
        message = "a quote that opens here takes in the rows after it"
        problems.push(Problem { file, line: reader.line, message })
        continue
      }

      record = parse(Row { reader }) catch Mistake(mistake) {
        problems.push(Problem { file, line: reader.line, message: mistake.message })
        continue
      }

      records.push(record)
    }
  } catch csv.ParseError(error) {
    problems.push(Problem { file, line: error.line, message: "{error.kind.message()}" })
  }

  records
}

// Two stray quotes in one column, such as ditto marks, turn the rows between them into one cell.
// That's valid CSV, and only shows in the cell's having the separators of whole rows.
fn hides_rows(cells: [Text], separator: csv.Separator) -> Bool {
  cells.size > 1 and cells.any(cell => {
    if not cell.has('\n') { return false }
    separators = cell.bytes.count(byte => byte == separator)
    separators > 0 and separators % (cells.size - 1) == 0
  })
}
