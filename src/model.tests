// Compares the report with a slow model, which has its own fractions, joins one pair of pools at a
// time and scales one tag at a time. The model calls nothing of the program's.
import csv
import ./expansion
import ./linking
import ./records
import ./report
import ./samples { catches_file, recoveries_file, releases_file }

table Code | hatchery: Str | brood_year: Int | tagged: Int | untagged: Int {
  a        | "Alder"       | 2023            | 900         | 0
  b        | "Cedar"       | 2024            | 900         | 450
  c        | "Cedar"       | 2023            | 900         | 300
  d        | "Cedar"       | 2023            | 700         | 2000
}

// How a week differs from the one before. Three cases mean "adjacent", so that runs are long.
type Step = next | next_too | next_again | skip_week | new_area | new_species | new_year
type Few = Int where 0 <= it <= 12
type Tags = List<Code?> where it.size <= 4
data Plan { step: Step, tags: Tags, other_sampled: Few, unsampled_tens: Few }
type Plans = List<Plan> where it.size <= 9
type MinRate = Int where 0 <= it <= 100

data Week { area: Int, species: Int, year: Int, number: Int, caught: Int, sampled: Int, tags: Tags }

// The weeks come out in the order of the report.
fn weeks_of(plans: Plans) -> List<Week> {
  var weeks = List<Week>(), area = 0, species = 0, year = 2026, number = 0
  for plan in plans {
    number += if plan.step is :skip_week { 2 } else { 1 }
    if plan.step is :new_area { area += 1 }
    if plan.step is :new_species { species += 1 }
    if plan.step is :new_year { year += 1 }
    sampled = plan.tags.size + plan.other_sampled
    caught = sampled + 10 * plan.unsampled_tens
    weeks.push(Week { area, species, year, number, caught, sampled, tags: plan.tags })
  }

  weeks
}

fn Week.key(self) -> Text { "{@area},{@species},{@year},{@number}" }

// The catches are given in reverse, and each recovery twice.
fn files_of(weeks: [Week]) -> List<Text> {
  var releases = List<Text>(), catches = List<Text>(), recoveries = List<Text>()
  for species in 0..10 {
    for code in Code.all {
      releases.push(
        "{code.name}{species},{code.hatchery},{species},{code.brood_year},{code.tagged},{code.untagged}"
      )
    }
  }

  for week in reverse weeks {
    catches.push("{week.key()},{week.caught},{week.sampled}")
    for tag in week.tags {
      code = if tag is some(read_code) { "{read_code.name}{week.species}" } else { "unreadable" }
      recoveries.push("{recoveries.size},{week.key()},{code}")
    }
  }

  twice = recoveries + recoveries
  [
    releases_file(releases.map(row => row[..])),
    catches_file(catches.map(row => row[..])),
    recoveries_file(twice.map(row => row[..])),
  ]
}

fn caught_in(pool: [Week]) -> Int { pool.sum(week => week.caught) }
fn sampled_in(pool: [Week]) -> Int { pool.sum(week => week.sampled) }

fn are_adjacent(earlier: [Week], later: [Week]) -> Bool {
  a = earlier[earlier.size - 1]
  b = later[0]
  (a.area, a.species, a.year, a.number + 1) == (b.area, b.species, b.year, b.number)
    and min(a.sampled, b.sampled) > 0
}

// Finds the earliest thin pool that has a neighbor. Returns the position of the first of the two.
fn next_join(pools: [List<Week>], min_rate: Int) -> Int? {
  for at, pool in pools {
    if 100 * sampled_in(pool) >= min_rate * caught_in(pool) { continue }
    var best: Int? = none, best_sampled = 0, best_caught = 1
    for join in [at - 1, at] {
      if join < 0 or join + 1 == pools.size or not are_adjacent(pools[join], pools[join + 1]) {
        continue
      }

      both = pools[join] + pools[join + 1]
      if sampled_in(both) * best_caught > best_sampled * caught_in(both) {
        best = join
        best_sampled = sampled_in(both)
        best_caught = caught_in(both)
      }
    }

    if best is not none { return best }
  }

  none
}

fn model_pools(weeks: [Week], min_rate: Int) -> List<List<Week>> {
  var pools = weeks.map(week => List.filled(1, week))
  while next_join(pools, min_rate) is some(at) {
    later = pools.remove(at + 1)
    pools[at].append(later)
  }

  pools
}

data Ratio { top: Int, bottom: Int }

fn ratio(top: Int, bottom: Int) -> Ratio {
  common = top.abs().gcd(bottom)
  Ratio { top: top / common, bottom: bottom / common }
}

fn Ratio.plus(self, top: Int, bottom: Int) -> Ratio {
  other = ratio(top, bottom)
  ratio(@top * other.bottom + other.top * @bottom, @bottom * other.bottom)
}

fn Ratio.shown(self) -> Text {
  if @bottom == 1 { "{@top}" } else { "{@top}/{@bottom}" }
}

// Returns each row's first eight cells, which end with its fish.
fn model_rows(week: Week, pool: [Week]) -> List<Text> {
  found = pool.flat_map(member => member.tags)
  codes = found.filter_map(tag => tag)
  if (week.caught > 0 and week.sampled == 0) or (found.size > 0 and codes.size == 0) {
    return ["{week.key()},unknown,,,{week.caught}"]
  }

  var by_origin = Map<(Text, Int), Ratio>(), rest = ratio(week.caught, 1)
  for code in codes {
    top = week.caught * found.size * (code.tagged + code.untagged)
    bottom = sampled_in(pool) * codes.size * code.tagged
    edit fish = by_origin.get_or_insert((code.hatchery, week.year - code.brood_year), ratio(0, 1))
    fish = fish.plus(top, bottom)
    rest = rest.plus(-top, bottom)
  }

  origins = by_origin.keys().sorted()
  origins.map(origin => "{week.key()},hatchery,{origin.0},{origin.1},{by_origin[origin].shown()}")
    + ["{week.key()},unassigned,,,{rest.shown()}"]
}

fn exact_report(files: [Text], min_rate: MinRate) -> Text {
  season = linking.link(records.parse(files[0], files[1], files[2]))
  report.by_area(expansion.expand(season.weeks, min_rate), :fractions)
}

test "the estimates match a simple model" (plans: Plans, min_rate: MinRate) {
  weeks = weeks_of(plans)
  expected =
    model_pools(weeks, min_rate).flat_map(pool => pool.flat_map(week => model_rows(week, pool)))
  rows = csv.rows(exact_report(files_of(weeks), min_rate), ',')
  expect rows[1..].map(row => row[..8].join(",")) == expected
}

fn cell_of(reader: csv.Reader, column: Str) -> Ratio {
  (top, bottom) = (reader.get(column) else panic("the report has {column}")).cut('/')
  ratio(top.to_int() else panic("a number"), (bottom else "1").to_int() else panic("a number"))
}

test "a reader of the report can check its sums" (plans: Plans, min_rate: MinRate) {
  weeks = weeks_of(plans)
  text = exact_report(files_of(weeks), min_rate)
  var reader = csv.named_reader(text, ','), tags_seen = 0, fish_in_week = ratio(0, 1)
  while reader.next() {
    fish = cell_of(reader, "fish")
    fish_in_week = fish_in_week.plus(fish.top, fish.bottom)
    if reader.get("result") != "hatchery" {
      expect fish_in_week == cell_of(reader, "week_caught")
      fish_in_week = ratio(0, 1)
      continue
    }

    var product = cell_of(reader, "pool_tags")
    for column in ["sample_factor", "read_factor", "release_factor", "week_share"] {
      factor = cell_of(reader, column)
      product = ratio(product.top * factor.top, product.bottom * factor.bottom)
    }

    expect product == fish
    tags_seen += cell_of(reader, "week_tags").top
  }

  expect tags_seen == weeks.sum(week => week.tags.count(tag => tag is not none))
}

// Changes one byte of a valid file, or cuts the file off there.
test "a damaged file is either refused or expanded" (which: u8, position: u16, new_byte: u8?) {
  plan = Plan { step: :next, tags: [Code.c, none, Code.d], other_sampled: 5, unsampled_tens: 9 }
  var files = files_of(weeks_of([plan, plan]))
  var damaged = copy files[which % 3].bytes
  at = Int(position) % damaged.size
  if new_byte is some(byte) { damaged[at] = byte } else { damaged.truncate(at) }
  files[which % 3] = damaged.utf8_lossy()
  _ = exact_report(files, 20) catch refusal {
    expect not refusal.problems.is_empty()
    return
  }
}
