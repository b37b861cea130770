// Reads a delimited file as people keep one, and notes each line that is wrong.
import csv
import unicode
import ./problem { FileKind, Mistake, Problem }

// `ignored` has the positions of the columns that aren't read.
type Header { names: List<Text>, ignored: List<Int> }

pub type Row { header: read Header, reader: read csv.Reader }

pub fn Row.line(self) -> Int { @reader.line }

// Returns a cell without the spaces around it.
pub fn Row.cell(self, column: Str) -> Str {
  at = @header.names.find_where(name => name == column)
    else panic("`read_header` checked the header")
  unicode.trim(@reader.row[at])
}

// Returns the ignored cells without the spaces around them, one on each line. No cell spans lines,
// so two rows give the same text only if each of those cells is the same.
pub fn Row.ignored_cells(self) -> Text {
  @header.ignored.map(at => unicode.trim(@reader.row[at])).join("\n")
}

// A blank is never taken for a value.
fn Row.text(self, column: Str) -> Text {
  cell = @cell(column)
  if cell.is_empty() { fail Mistake { message: "{column} is blank" } }
  cell
}

// A character that nobody can see would make one name into two.
pub fn Row.name(self, column: Str) -> Text {
  cell = @text(column)
  for char in cell.chars {
    if is_invisible(char) {
      code = Int(char).hex(4).upper_ascii()
      fail Mistake { message: "{column} has an invisible character, U+{code}" }
    }
  }

  cell
}

// These are the control characters, the zero-width space and the byte-order mark.
fn is_invisible(char: Char) -> Bool {
  char is '\u{0}'..='\u{1f}' | '\u{7f}'..='\u{9f}' | '\u{200b}' | '\u{feff}'
}

pub fn Row.number(self, column: Str, low: Int, high: Int = Int.max_value()) -> Int {
  claim if succeeds { low <= result <= high }

  cell = @text(column)
  if cell.to_int() is some(number) and low <= number <= high { return number }
  fail Mistake { message: "{column} should be a whole number from {low} to {high}, not \"{cell}\"" }
}

// Why the rest of a file can't be read. After a Mistake, the next row still can.
data Unreadable { message: Text }

// Returns what `parse` makes of each row, and adds a problem for each row that it refuses.
// `columns` are the ones that `parse` reads. They may be in any order, among others.
pub fn read_rows<T: Owned>(
  file: FileKind,
  text: Str,
  columns: [Str],
  edit problems: List<Problem>,
  parse: fn(Row) -> T fails Mistake,
) -> List<T> {
  var records = List<T>(), reader = csv.reader(text, separator_of(text, columns))
  {
    header = read_header(edit reader, columns)
    while next_row(edit reader) {
      record = parse(row_of(reader, header)) catch Mistake(mistake) {
        problems.push(Problem { file, line: reader.line, message: mistake.message })
        continue
      }

      records.push(record)
    }
  } catch Unreadable(rest) {
    problems.push(Problem { file, line: reader.line, message: rest.message })
  }

  records
}

fn read_header(edit reader: csv.Reader, columns: [Str]) -> Header {
  names = read_names(edit reader)
  if spans_lines(reader.row) { fail Unreadable { message: one_line_rule } }
  if columns.any(column => names.count(name => name == column) > 1) {
    fail Unreadable { message: "two columns have the same name" }
  }

  missing = columns.filter(column => not names.any(name => name == column))
  if not missing.is_empty() {
    fail Unreadable { message: "the header lacks {missing.join(", ")}" }
  }

  var ignored = List<Int>()
  for at, name in names {
    if not columns.has(name) { ignored.push(at) }
  }

  Header { names, ignored }
}

// Returns the row that the reader is at, if its cells are on one line and fit the header.
fn row_of(reader: csv.Reader, header: Header) -> Row {
  if spans_lines(reader.row) { fail Mistake { message: one_line_rule } }
  if reader.row.size != header.names.size {
    fail Unreadable { message: "a row has a different number of cells than the header" }
  }

  Row { header, reader }
}

// Returns the separator with which the header names the most of `columns`. The library's guess
// comes first, so that it decides how to read a file whose header is broken or missing.
fn separator_of(text: Str, columns: [Str]) -> csv.Separator {
  candidates: [csv.Separator; 5] = [csv.guess_separator(text), ',', ';', '\t', '|']
  candidates.max_by(separator => columns_named(text, separator, columns))
    else panic("there are candidates")
}

fn columns_named(text: Str, separator: csv.Separator, columns: [Str]) -> Int {
  var reader = csv.reader(text, separator)

  // With the wrong separator, a header's quotes are out of place.
  names = read_names(edit reader) catch Unreadable(_) { return 0 }
  columns.count(column => names.any(name => name == column))
}

fn read_names(edit reader: csv.Reader) -> List<Text> {
  if not next_row(edit reader) { return [] }
  reader.row.map(name => unicode.trim(name).lower_ascii())
}

// Moves to the next row that isn't blank. Spreadsheets save a cleared row as a line of separators.
// A row that spans lines isn't blank, since ditto marks between tabs would look like one.
fn next_row(edit reader: csv.Reader) -> Bool {
  while advance(edit reader) {
    is_blank = reader.row.all(cell => unicode.trim(cell).is_empty())
    if not is_blank or spans_lines(reader.row) { return true }
  }

  false
}

// Moves to the next row, blank or not, and says what's wrong if its quotes are broken.
fn advance(edit reader: csv.Reader) -> Bool {
  reader.next() catch error {
    // If an earlier quote ran on into the line that broke, that's the one to mend.
    message: Text = if error.line > reader.line { one_line_rule } else { "{error.kind.message()}" }
    fail Unreadable { message }
  }
}

// Two stray quotes, such as ditto marks, turn the lines between them into one cell. That's valid
// CSV, and can't be told from an honest note, so no cell may span lines.
fn spans_lines(cells: [Text]) -> Bool { cells.any(cell => cell.has('\n') or cell.has('\r')) }

const one_line_rule = "a cell must stay on one line, but a quote in this row takes in a line break"
