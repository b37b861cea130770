// Sums the rows of the weekly report by area over a whole season, and says how firm each sum is.
import ./expansion { Origin, Sample, WeekResult }
import ./fraction { Fraction }
import ./note { Note }
import ./records { Release, Year }

const enough_tags = 10

// Whether each area has blocks of its own, or the areas are added up.
pub type Areas = apart | together

// There's no area if the areas are added up.
pub data Place { area: Text?, species: Text, year: Year }

// One weekly row, or the sum of several.
pub data Total { fish: Fraction, notes: List<Note> }

// One read tag, or all of those that an estimate rests on.
pub data Evidence { tags: Int, variance: Fraction }

pub fn Evidence.has_few_tags(self) -> Bool { @tags < enough_tags }

pub data Age { origin: Origin, total: Total, evidence: Evidence }
pub data Hatchery { name: Text, ages: List<Age>, total: Total, evidence: Evidence }

// `known` is the catch that isn't unknown, and `evidence` is all of the block's read tags. A total
// is none if there are no weekly rows to sum.
pub data Block {
  place: Place,
  caught: i128,
  sampled: i128,
  known: i128,
  hatcheries: List<Hatchery>,
  evidence: Evidence,
  unassigned: Total?,
  unknown: Total?,
}

// Returns none if none of the catch is known, or there's no catch.
pub fn Block.percent(self, fish: Fraction) -> Fraction? {
  if @known == 0 { none } else { fish.times(Fraction.of(100, @known)) }
}

pub fn summarize(weeks: [WeekResult], areas: Areas) -> List<Block> {
  by_place = weeks.group_by(week => place_of(week, areas))
  by_place.keys()
    .sorted_by(place => (place.area else "", place.species, place.year))
    .map(place => block_of(place, by_place[place]))
}

fn place_of(week: WeekResult, areas: Areas) -> Place {
  Place {
    area: if areas is :apart { week.stratum.area } else { none },
    species: week.stratum.species,
    year: week.stratum.year,
  }
}

fn block_of(place: Place, weeks: [WeekResult]) -> Block {
  hatcheries = hatcheries_of(ages_of(weeks))
  evidence = combined(hatcheries.map(hatchery => hatchery.evidence))
  Block {
    place,
    caught: weeks.sum(week => i128(week.caught)),
    sampled: weeks.sum(week => i128(week.sampled)),
    known: weeks.sum(week => if week.outcome is :unknown(_) { 0 } else { i128(week.caught) }),
    hatcheries,
    evidence,
    unassigned: total_if_any(weeks.filter_map(unassigned_row)),
    unknown: total_if_any(weeks.filter_map(unknown_row)),
  }
}

// Returns a total for each hatchery and age, in order.
fn ages_of(weeks: [WeekResult]) -> List<Age> {
  rows = weeks.flat_map(hatchery_rows).group_by(row => row.origin)
  tags = weeks.flat_map(read_tags).group_by(tag => tag.origin)
  origins = rows.keys().sorted()
  origins.map(origin => Age {
    origin,
    total: total_of(rows[origin].map(row => row.total)),
    evidence: combined(tags[origin].map(tag => tag.evidence)),
  })
}

fn hatcheries_of(ages: [Age]) -> List<Hatchery> {
  by_name = ages.group_by(age => age.origin.hatchery)
  by_name.keys().map(name => Hatchery {
    name,
    ages: by_name[name],
    total: total_of(by_name[name].map(age => age.total)),
    evidence: combined(by_name[name].map(age => age.evidence)),
  })
}

data HatcheryRow { origin: Origin, total: Total }

fn hatchery_rows(week: WeekResult) -> List<HatcheryRow> {
  week.estimates()
    .map(found => HatcheryRow { origin: found.group.origin, total: row_of(week, found.fish) })
}

fn unassigned_row(week: WeekResult) -> Total? {
  if week.outcome is :estimated(_, unassigned) { row_of(week, unassigned) } else { none }
}

fn unknown_row(week: WeekResult) -> Total? {
  if week.outcome is :unknown(_) { row_of(week, Fraction.of(week.caught)) } else { none }
}

fn row_of(week: WeekResult, fish: Fraction) -> Total {
  Total { fish, notes: Note.all.filter(one => one.applies_to(week)) }
}

fn total_of(rows: [Total]) -> Total {
  Total {
    fish: fraction.sum(rows.map(row => row.fish)),
    notes: Note.all.filter(one => rows.any(row => row.notes.has(one))),
  }
}

fn total_if_any(rows: [Total]) -> Total? {
  if rows.is_empty() { none } else { total_of(rows) }
}

data ReadTag { origin: Origin, evidence: Evidence }

// A tag is taken from the week that it was found in, so it counts once however long its pool is.
fn read_tags(week: WeekResult) -> List<ReadTag> {
  week.releases.map(release => ReadTag {
    origin: expansion.origin_of(release.value, week.stratum.year),
    evidence: Evidence { tags: 1, variance: variance_of(release.value, week.sample) },
  })
}

// The variance of one tag from `release`, which was read in the pool that has this sample.
fn variance_of(release: Release, sample: Sample) -> Fraction {
  fish = Fraction.of(sample.caught, sample.sampled)
    .times(Fraction.of(sample.tags_found, sample.tags_read))
    .times(expansion.release_factor(release))
  fish.times(fish.minus(Fraction.of(1)))
}

fn combined(parts: [Evidence]) -> Evidence {
  Evidence {
    tags: parts.sum(one => one.tags),
    variance: fraction.sum(parts.map(one => one.variance)),
  }
}
