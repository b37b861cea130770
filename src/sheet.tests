// Generates files as people keep them, and checks which records come out.

import ./samples

const columns: [Str] = ["id", "area", "species", "year", "week", "code"]

type SeparatorIndex = Int where 0 <= it <= 3
type Position = Int where 0 <= it <= 6

// `note_at` is the position of a column of notes, which the program ignores.
data Layout { separator_at: SeparatorIndex, note_at: Position }

fn Layout.separator(self) -> Str { [",", ";", "\t", "|"][@separator_at] }

fn Layout.line(self, cells: [Str], note: Str?) -> Text {
  var written = cells.map(cell => "{cell}")
  if note is some(text) { written.insert(@note_at, text) }
  written.join(@separator())
}

fn record_cells(id: Str) -> [Str; 6] { [id, "7", "coho", "2026", "31", "A"] }

// Returns the ids that were read, or none if the file was refused.
fn ids_in(text: Str) -> List<Text>? {
  var problems = List<Problem>()
  ids = read_rows(:recoveries, text, columns, edit problems, row => row.text("id"))
  if problems.is_empty() { ids } else { none }
}

// A note as someone types it into a text editor, with no thought for its quotes.
table Typed | text: Str {
  plain     | "dark"
  ditto     | `"`
  opens     | `"big`
  opens_two | `"big,dark`
  closes    | `30"`
  two_cells | "big,dark"
}

fn Layout.typed(self, note: Typed) -> Text { note.text.replace(",", @separator()) }

// A record with no note is a cell short. A blank line has that many separators.
type Line = record(Typed?) | blank(Position)
type Lines = List<Line> where it.size <= 3

table Ending | text: Str {
  lf         | "\n"
  crlf       | "\r\n"
  cr         | "\r"
}

// Each file has two notes that could pair up, the first of which may be the header's.
test "a file that is accepted has lost no record, whatever was typed in its notes" (
  layout: Layout,
  between: Lines,
  after: Lines,
  ending: Ending,
) {
  first = each(Typed.ditto, Typed.opens, Typed.opens_two)
  (heading, above) = each((first, List<Line>()), (Typed.plain, List.filled(1, Line.record(first))))
  lines = above + between + [Line.record(each(Typed.ditto, Typed.closes))] + after
  var written = List<Text>(), ids = List<Text>()
  for line in lines {
    match line {
      :blank(separators) => written.push(layout.separator().repeat(separators))
      :record(note) => {
        id = "{ids.size}"
        written.push(layout.line(record_cells(id), note.map(typed => layout.typed(typed))))
        ids.push(id)
      }
    }
  }

  found = ids_in("{layout.line(columns, layout.typed(heading))}\n{written.join(ending.text)}\n")
  expect found is none or found == ids
}

// A line that was typed as far as its first `cells`, with a stray quote before or after one of
// them.
data Stray { cells: Position, quote_at: Position, is_opening: Bool }

fn Stray.line(self, separator: Str, whole: [Str]) -> Text {
  var cells = whole.first_items(@cells + 1).map(cell => "{cell}")
  edit cell = cells[min(@quote_at, @cells)]
  cell = if @is_opening { "\"{cell}" } else { "{cell}\"" }
  cells.join(separator)
}

test "in an accepted file, each line is one record, whichever cells have stray quotes" (
  layout: Layout,
  second: Stray,
  ending: Ending,
) {
  first = Stray { cells: 6, quote_at: each(0..7), is_opening: true }
  header = columns + ["note"]
  row = record_cells("0")[..] + ["dark"]
  separator = layout.separator()
  lines: List<Text> = each(
    [first.line(separator, header), second.line(separator, row)],
    [header.join(separator), first.line(separator, row), second.line(separator, row)],
  )

  found = ids_in(lines.join(ending.text))
  expect found is none or found?.size == lines.size - 1
}

fn problems_in(text: Str) -> List<(Int, Text)> {
  var problems = List<Problem>()
  _ = read_rows(:catches, text, columns, edit problems, row => row.text("id"))
  problems.map(problem => (problem.line, problem.message))
}

// The row may be the header or come before it, be blank but for the cell, or be too short.
test "a cell that spans lines is refused at the line where its row begins" (
  layout: Layout,
  ending: Ending,
  blank_lines: Position,
) {
  header = "{layout.line(columns, "note")}\n"
  (top, below) = each(("", header[..]), (header[..], ""))
  above = "{top}{"\n".repeat(blank_lines)}"
  cell = "\"{each("", "a")}{ending.text}{each("", "b")}\""
  row = each(
    layout.line(columns, cell),
    layout.line(record_cells("0"), cell),
    layout.line(["", "", "", "", "", ""], cell),
    cell,
  )

  expect problems_in("{above}{row}\n{below}") == [(above.count("\n") + 1, "{samples.spans_lines}")]
}

// A lone CR doesn't begin a new line's number, so there the broken quote is on the row's own line.
test "a row that runs on into a broken quote is refused at the line where it begins" (
  layout: Layout,
  ending: Ending,
) {
  (rest, broken) = each(
    (`big"`, "there's text after a cell's closing quote"),
    (`,30"`, "an unquoted cell contains a quote"),
    (`,"big`, "a quote isn't closed"),
  )
  note = "\"dark{ending.text}\"{rest.replace(",", layout.separator())}"
  text = "{layout.line(columns, "note")}\n{layout.line(record_cells("0"), note)}\n"
  expect problems_in(text) == [(2, "{if ending is :cr { broken } else { samples.spans_lines }}")]
}

// A note or a heading as a spreadsheet holds it. Some have the separators of other kinds of file.
table Note   | text: Str {
  empty      | ""
  comma      | "thin, dark"
  semicolons | "a;b;c;d;e;f;g;h"
  bar        | "net|troll"
  tab        | "net\ttroll"
  inches     | `30"`
}

fn Layout.saved(self, note: Note) -> Text {
  needs_quotes = [@separator(), `"`].any(mark => note.text.contains(mark))
  if needs_quotes { "\"{note.text.replace(`"`, `""`)}\"" } else { note.text }
}

type Filler = spaces | tabs | separators
type Height = Int where 0 <= it <= 25

// Some blank lines, each of which has `width` of the filler.
data Gap { filler: Filler, width: Position, height: Height }

fn Layout.gap(self, gap: Gap, ending: Str) -> Text {
  filler = match gap.filler {
    :spaces => " "
    :tabs => "\t"
    :separators => @separator()
  }

  "{filler.repeat(gap.width)}{ending}".repeat(gap.height)
}

type Rows = List<(Note, Gap)> where it.size <= 4

test "a valid file gives all of its records, whatever its separator, notes and blank lines" (
  layout: Layout,
  top: Gap,
  heading: Note,
  rows: Rows,
  is_from_windows: Bool,
) {
  ending = if is_from_windows { "\r\n" } else { "\n" }
  var text = if is_from_windows { "\u{feff}" } else { "" }, ids = List<Text>()
  text.add("{layout.gap(top, ending)}{layout.line(columns, layout.saved(heading))}{ending}")
  for at, (note, gap) in rows {
    id = "{at}"
    text.add("{layout.line(record_cells(id), layout.saved(note))}{ending}{layout.gap(gap, ending)}")
    ids.push(id)
  }

  expect ids_in(text) == ids
}
