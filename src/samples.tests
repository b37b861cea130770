// Builds the three files for other modules' tests.
import ./problem { Problem, Refusal }
import ./records { Records }

pub const spans_lines =
  "a cell must stay on one line, but a quote in this row takes in a line break"

pub fn releases_file(rows: [Text]) -> Text {
  file("tag_code,hatchery,species,brood_year,tagged,untagged", rows)
}

pub fn catches_file(rows: [Text]) -> Text { file("area,species,year,week,caught,sampled", rows) }

pub fn recoveries_file(rows: [Text]) -> Text {
  file("recovery_id,area,species,year,week,tag_code", rows)
}

fn file(header: Str, rows: [Text]) -> Text { "{header}\n{rows.join("\n")}\n" }

pub fn records_of(releases: [Text] = [], catches: [Text] = [], recoveries: [Text] = []) -> Records {
  records.parse(releases_file(releases), catches_file(catches), recoveries_file(recoveries))
}

// Returns a line for each reason that `attempt` refuses its records.
pub fn problems_of<T>(attempt: fn() -> T fails Refusal) -> List<Text> {
  _ = attempt() catch refusal { return refusal.problems.map(describe) }
  []
}

fn describe(problem: Problem) -> Text {
  other = problem.other.map(place => " at {place.file.name}:{place.line}") else ""
  "{problem.file.name}:{problem.line}: {problem.message}{other}"
}
