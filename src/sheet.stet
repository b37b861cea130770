// Reads a delimited file as people keep one, and notes each line that is wrong.
import csv
import unicode

pub type Kind = releases | catches | recoveries

pub data Place { file: Kind, line: Int }

// Something to mend, on a line of one of the three files. If it's at odds with a line that may be
// in another file, that's `other`, to be named after the message.
pub data Problem { file: Kind, line: Int, message: Text, other: Place? = none }

// What is wrong with one row.
pub data Mistake { message: Text }

pub type Row { names: [Text], reader: read csv.Reader }

pub fn Row.line(self) -> Int { @reader.line }

// Returns a cell without the spaces around it. A blank is never taken for a value.
fn Row.text(self, column: Str) -> Text {
  at = @names.find_where(name => name == column) else panic("`read_rows` checked the header")
  cell = unicode.trim(@reader.row[at])
  if cell.is_empty() { fail Mistake { message: "{column} is blank" } }
  cell
}

// A character that nobody can see would make one name into two.
pub fn Row.name(self, column: Str) -> Text {
  cell = @text(column)
  for char in cell.chars {
    if is_invisible(char) {
      code = Int(char).hex(4).upper_ascii()
      fail Mistake { message: "{column} has an invisible character, U+{code}" }
    }
  }

  cell
}

// These are the control characters, the zero-width space and the byte-order mark.
fn is_invisible(char: Char) -> Bool {
  char is '\u{0}'..='\u{1f}' | '\u{7f}'..='\u{9f}' | '\u{200b}' | '\u{feff}'
}

pub fn Row.number(self, column: Str, low: Int, high: Int = Int.max_value()) -> Int {
  claim if succeeds { low <= result <= high }

  cell = @text(column)
  if cell.to_int() is some(number) and low <= number <= high { return number }
  fail Mistake { message: "{column} should be a whole number from {low} to {high}, not \"{cell}\"" }
}

// Returns what `parse` makes of each row, and adds a problem for each row that it refuses.
// `columns` are the ones that `parse` reads. They may be in any order, among others.
pub fn read_rows<T: Owned>(
  file: Kind,
  text: Str,
  columns: [Str],
  edit problems: List<Problem>,
  parse: fn(Row) -> T fails Mistake,
) -> List<T> {
  var records = List<T>()
  {
    separator = separator_of(text, columns)
    var reader = csv.reader(text, separator)
    names = read_header(edit reader)
    fault = quote_mistake(reader.row, separator, columns) else header_mistake(names, columns)
    if fault is some(message) {
      problems.push(Problem { file, line: reader.line, message })
      return records
    }

    while next_row(edit reader) {
      if reader.row.size != names.size {
        message = "a row has a different number of cells than the header"
        problems.push(Problem { file, line: reader.line, message })
        break
      }

      if quote_mistake(reader.row, separator, columns) is some(message) {
        problems.push(Problem { file, line: reader.line, message })
        continue
      }

      record = parse(Row { names, reader }) catch Mistake(mistake) {
        problems.push(Problem { file, line: reader.line, message: mistake.message })
        continue
      }

      records.push(record)
    }
  } catch csv.ParseError(error) {
    problems.push(Problem { file, line: error.line, message: "{error.kind.message()}" })
  }

  records
}

// Returns the separator with which the header names the most of `columns`. The library's guess
// comes first, so that it decides how to read a file whose header is broken or missing.
fn separator_of(text: Str, columns: [Str]) -> csv.Separator {
  candidates: [csv.Separator; 5] = [csv.guess_separator(text), ',', ';', '\t', '|']
  candidates.max_by(separator => columns_named(text, separator, columns))
    else panic("there are candidates")
}

fn columns_named(text: Str, separator: csv.Separator, columns: [Str]) -> Int {
  var reader = csv.reader(text, separator)

  // With the wrong separator, a header's quotes are out of place.
  names = read_header(edit reader) catch csv.ParseError(_) { return 0 }
  columns.count(column => names.any(name => name == column))
}

fn read_header(edit reader: csv.Reader) -> List<Text> {
  if not next_row(edit reader) { return [] }
  reader.row.map(name => unicode.trim(name).lower_ascii())
}

// Moves to the next row that isn't blank. Spreadsheets save a cleared row as a line of separators.
fn next_row(edit reader: csv.Reader) -> Bool {
  while reader.next() {
    if reader.row.any(cell => not unicode.trim(cell).is_empty()) { return true }
  }

  false
}

fn header_mistake(names: [Text], columns: [Str]) -> Text? {
  if columns.any(column => names.count(name => name == column) > 1) {
    return "two columns have the same name"
  }

  missing = columns.filter(column => not names.any(name => name == column))
  if missing.is_empty() { none } else { "the header lacks {missing.join(", ")}" }
}

// Two stray quotes in one column, such as ditto marks, turn the rows between them into one cell.
// That's valid CSV, and only shows in the cell's having enough separators for a record. Hidden rows
// may be of any length, so no exact number can be expected.
fn quote_mistake(cells: [Text], separator: csv.Separator, columns: [Str]) -> Text? {
  hides_rows = cells.any(cell => {
    spans_lines = cell.has('\n') or cell.has('\r')
    spans_lines and cell.split(separator).count() >= columns.size
  })

  if hides_rows { "a quote that opens here takes in the rows after it" } else { none }
}
