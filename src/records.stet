// The three kinds of record, and the checks that need only one row.
import ./problem { Mistake, Problem, Refusal }
import ./sheet { Row }

pub type Count = Int where it >= 0
pub type Year = Int where 1000 <= it <= 9999   // A year of two digits would give absurd ages.
pub type WeekNumber = Int where 1 <= it <= 54  // A calendar year can touch 54 weeks.

// One species in one area in one statistical week. These sort so that adjacent weeks are neighbors.
pub data Stratum { area: Text, species: Text, year: Year, week: WeekNumber }
pub Stratum is Ordered

pub Stratum is Shown {
  fn text(self) -> Text { "{@species} in area {@area}, week {@week} of {@year}" }
}

// One species in one area in one year. No pool reaches beyond one of these.
pub data Fishery { area: Str, species: Str, year: Year }

pub Fishery is Shown {
  fn text(self) -> Text { "{@species} in area {@area} in {@year}" }
}

pub fn Stratum.fishery(self) -> Fishery { Fishery { area: @area, species: @species, year: @year } }

// Whether this is the week after `other`, in the same fishery.
pub fn Stratum.follows(self, other: Stratum) -> Bool {
  @fishery() == other.fishery() and @week == other.week + 1
}

// A group of young fish, of which the tagged ones all carry one code.
pub data Release {
  line: Int,
  tag_code: Text,
  hatchery: Text,
  species: Text,
  brood_year: Year,
  tagged: Count,
  untagged: Count,
} where tagged >= 1

pub fn Release.total(self) -> i128 { i128(@tagged) + @untagged }

// How many fish were caught, and how many of those were inspected for tags.
pub data Catch { line: Int, stratum: Stratum, caught: Count, sampled: Count }
  where sampled <= caught

// One tag from one sampled fish. It has no code if it couldn't be read. The rest of its row is kept
// in `ignored_cells`, since that may tell two fish with one id apart.
pub data Recovery { line: Int, id: Text, stratum: Stratum, tag_code: Text?, ignored_cells: Text }

pub data Records { releases: List<Release>, catches: List<Catch>, recoveries: List<Recovery> }

pub fn parse(releases: Str, catches: Str, recoveries: Str) -> Records {
  var problems = List<Problem>()
  records = Records {
    releases: sheet.read_rows(:releases, releases, release_columns, edit problems, parse_release),
    catches: sheet.read_rows(:catches, catches, catch_columns, edit problems, parse_catch),
    recoveries: sheet.read_rows(
      :recoveries,
      recoveries,
      recovery_columns,
      edit problems,
      parse_recovery,
    ),
  }

  if not problems.is_empty() { fail Refusal { problems } }
  records
}

const release_columns: [Str] = [
  "tag_code", "hatchery", "species", "brood_year", "tagged", "untagged",
]

fn parse_release(row: Row) -> Release {
  tag_code = parse_tag_code(row) else fail Mistake { message: "a release needs a real tag_code" }
  Release {
    line: row.line(),
    tag_code,
    hatchery: row.name("hatchery"),
    species: row.name("species"),
    brood_year: parse_year(row, "brood_year"),
    tagged: row.number("tagged", 1),
    untagged: row.number("untagged", 0),
  }
}

const catch_columns: [Str] = ["area", "species", "year", "week", "caught", "sampled"]

fn parse_catch(row: Row) -> Catch {
  refuse_totals(row)
  stratum = parse_stratum(row)
  caught = row.number("caught", 0)
  sampled = row.number("sampled", 0)
  if sampled > caught {
    fail Mistake { message: "more fish were sampled ({sampled}) than caught ({caught})" }
  }

  Catch { line: row.line(), stratum, caught, sampled }
}

const recovery_columns: [Str] = ["recovery_id", "area", "species", "year", "week", "tag_code"]

fn parse_recovery(row: Row) -> Recovery {
  refuse_totals(row)
  Recovery {
    line: row.line(),
    id: row.name("recovery_id"),
    stratum: parse_stratum(row),
    tag_code: parse_tag_code(row),
    ignored_cells: row.ignored_cells(),
  }
}

// A row of totals would count its fish again. It often has blank cells too, so this is checked
// first.
fn refuse_totals(row: Row) {
  area = row.cell("area")
  if area.lower_ascii().contains("total") {
    fail Mistake { message: "area {area} looks like a row of totals" }
  }
}

fn parse_stratum(row: Row) -> Stratum {
  Stratum {
    area: row.name("area"),
    species: row.name("species"),
    year: parse_year(row, "year"),
    week: row.number("week", 1, 54),
  }
}

fn parse_year(row: Row, column: Str) -> Year { row.number(column, 1000, 9999) }

// Returns none for the word "unreadable".
fn parse_tag_code(row: Row) -> Text? {
  cell = row.name("tag_code")
  if cell.equals_no_case_ascii("unreadable") { none } else { cell }
}
