// Writes the estimates as CSV. This is the only place where a number is rounded.
import csv
import ./expansion { Estimate, WeekResult }
import ./fraction { Fraction }
import ./note { Note }
import ./summary { Areas, Block, Evidence, Total }

// The weekly report by area, the weekly totals, or the summary of the season.
pub type Kind = by_area | totals | season(Areas)

// Decimals are for a spreadsheet, which would take 5/4 for a date. Fractions are for a program.
pub type Style = decimals | fractions

const week_columns: [Str] = [
  "area", "species", "year", "week", "result", "hatchery", "age", "fish", "notes", "week_caught",
  "week_sampled", "pool_first_week", "pool_last_week", "pool_caught", "pool_sampled",
  "pool_tags_found", "pool_tags_read",
]

// These are blank unless the row is a hatchery's.
const factor_columns: [Str] = [
  "week_tags", "pool_tags", "sample_factor", "read_factor", "release_factor", "week_share",
  "tag_codes",
]

// Each week has a row for each hatchery and age, and then one for the rest of its catch.
pub fn by_area(weeks: [WeekResult], style: Style) -> Text {
  var out = style.writer()
  out.write_row(week_columns.map(name => "{name}") + factor_columns.map(name => "{name}"))
  for week in weeks {
    for estimate in week.estimates() {
      cells = week_cells(week, :hatchery(estimate.group.origin), estimate.fish, style)
      out.write_row(cells + factor_cells(estimate, style))
    }

    (source, fish) = rest_of(week)
    out.write_row(week_cells(week, source, fish, style) + no_factors())
  }

  style.finish(out.take_text())
}

// Adds up the areas that fished each species in each week.
pub fn totals(weeks: [WeekResult], style: Style) -> Text {
  var out = style.writer()
  out.write_row(["species", "year", "week", "result", "hatchery", "age", "fish", "notes"])
  by_week = weeks.group_by(week => (week.stratum.species, week.stratum.year, week.stratum.week))
  for (species, year, number) in by_week.keys().sorted() {
    areas = by_week[(species, year, number)]
    notes = notes_cell(note.of_weeks(areas))
    sums = sums_by_source(areas)
    for source in sums.keys().sorted_by(key => key.sort_key()) {
      place: List<Text> = [species, "{year}", "{number}"]
      out.write_row(place + source.cells() + [style.fish(sums[source]), notes])
    }
  }

  style.finish(out.take_text())
}

fn sums_by_source(weeks: [WeekResult]) -> Map<Source, Fraction> {
  var sums = Map<Source, Fraction>()
  for week in weeks {
    for estimate in week.estimates() {
      add_to(edit sums, :hatchery(estimate.group.origin), estimate.fish)
    }

    (source, fish) = rest_of(week)
    add_to(edit sums, source, fish)
  }

  sums
}

fn add_to(edit sums: Map<Source, Fraction>, source: Source, fish: Fraction) {
  edit sum = sums.get_or_insert(source, Fraction.of(0))
  sum = sum.plus(fish)
}

// Returns the part of a week's catch that isn't credited to a hatchery.
fn rest_of(week: WeekResult) -> (Source, Fraction) {
  // With this row, the week's rows add up to its catch. For an unknown week, it's the only row.
  claim if expansion.adds_up(week.outcome, week.caught) {
    result.1.completes(week.estimates().map(estimate => estimate.fish), week.caught)
  }

  claim result.0 == if week.outcome is :unknown(_) { Source.unknown } else { Source.unassigned }

  match week.outcome {
    :unknown(_) => (:unknown, Fraction.of(week.caught))
    :estimated(_, unassigned) => (:unassigned, unassigned)
  }
}

const season_columns: [Str] = [
  "species", "year", "result", "hatchery", "age", "fish", "percent", "tags", "variance",
  "std_error", "notes", "caught", "sampled",
]

// Each block has a row for each hatchery and age, with one for all ages after each hatchery's, and
// then those for the rest of its catch.
pub fn season(blocks: [Block], areas: Areas, style: Style) -> Text {
  var out = style.writer()
  area_column: List<Text> = if areas is :apart { ["area"] } else { [] }
  out.write_row(area_column + season_columns.map(name => "{name}"))
  for block in blocks {
    for hatchery in block.hatcheries {
      for age in hatchery.ages {
        out.write_row(season_cells(block, :hatchery(age.origin), age.total, age.evidence, style))
      }

      source = Source.all_ages(hatchery.name)
      out.write_row(season_cells(block, source, hatchery.total, hatchery.evidence, style))
    }

    if block.unassigned is some(total) {
      out.write_row(season_cells(block, :unassigned, total, block.evidence, style))
    }

    if block.unknown is some(total) {
      out.write_row(season_cells(block, :unknown, total, none, style))
    }
  }

  style.finish(out.take_text())
}

// Unknown catch has no evidence.
fn season_cells(
  block: Block,
  source: Source,
  total: Total,
  evidence: Evidence?,
  style: Style,
) -> List<Text> {
  var measures: List<Text> = ["", "", "", ""]
  if evidence is some(found) {
    measures = [
      block.percent(total.fish).map(percent => style.number(percent, 2)) else "",
      if source is :unassigned { "" } else { "{found.tags}" },
      style.number(found.variance, 2),
      found.variance.root_text(),
    ]
  }

  var place: List<Text> = [block.key.species, "{block.key.year}"]
  if block.key.area is some(area) { place.insert(0, area) }
  place
    + source.cells()
    + [style.fish(total.fish)]
    + measures
    + [notes_cell(total.notes), "{block.caught}", "{block.sampled}"]
}

// What a row says of its fish.
type Source = hatchery(expansion.Origin) | all_ages(Text) | unassigned | unknown

fn Source.sort_key(self) -> (Int, Str, Int) {
  match self {
    :hatchery(origin) => (0, origin.hatchery, origin.age)
    :all_ages(hatchery) => (0, hatchery, Int.max_value())
    :unassigned => (1, "", 0)
    :unknown => (2, "", 0)
  }
}

fn Source.cells(self) -> List<Text> {
  match self {
    :hatchery(origin) => ["hatchery", origin.hatchery, "{origin.age}"]
    :all_ages(hatchery) => ["all_ages", hatchery, ""]
    :unassigned => ["unassigned", "", ""]
    :unknown => ["unknown", "", ""]
  }
}

fn notes_cell(notes: [Note]) -> Text { notes.map(one => one.name).join(" ") }

fn week_cells(week: WeekResult, source: Source, fish: Fraction, style: Style) -> List<Text> {
  stratum = week.stratum
  sample = week.sample
  place: List<Text> = [stratum.area, stratum.species, "{stratum.year}", "{stratum.week}"]
  place + source.cells() + [
    style.fish(fish),
    notes_cell(note.of_week(week)),
    "{week.caught}",
    "{week.sampled}",
    "{sample.first_week}",
    "{sample.last_week}",
    "{sample.caught}",
    "{sample.sampled}",
    "{sample.tags_found}",
    "{sample.tags_read}",
  ]
}

fn no_factors() -> List<Text> { List<Text>.filled(factor_columns.size, "") }

fn factor_cells(estimate: Estimate, style: Style) -> List<Text> {
  codes = estimate.group.codes.map(code => {
    factor = expansion.release_factor(code.release.value)
    "{code.release.tag_code} ({code.tags} x {style.factor(factor)})"
  })

  [
    "{estimate.week_tags}",
    "{estimate.group.tags}",
    style.factor(estimate.sample_factor),
    style.factor(estimate.read_factor),
    style.factor(estimate.group.release_factor),
    style.factor(estimate.week_share),
    codes.join(" "),
  ]
}

fn Style.fish(self, fish: Fraction) -> Text { @number(fish, 2) }
fn Style.factor(self, factor: Fraction) -> Text { @number(factor, 4) }

fn Style.number(self, number: Fraction, places: Size) -> Text {
  match self {
    :decimals => number.decimal_text(places)
    :fractions => number.exact_text()
  }
}

fn Style.writer(self) -> csv.Writer {
  match self {
    :decimals => csv.Writer.for_people(',', line_ending: :lf)
    :fractions => csv.Writer.for_programs(',', line_ending: :lf)
  }
}

// Excel garbles names that aren't ASCII unless the file begins with a byte-order mark.
fn Style.finish(self, take text: Text) -> Text {
  if self is :decimals and not text.is_ascii() { "\u{feff}{text}" } else { text }
}
