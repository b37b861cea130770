// Compares the report with a slow model, which has its own fractions, joins one pair of pools at a
// time and scales one tag at a time. The model calls nothing of the program's.
import big { Integer }
import csv
import ./expansion
import ./linking
import ./records
import ./report { Style }
import ./samples { catches_file, recoveries_file, releases_file }
import ./summary { Areas }
import ./week_range { WeekRange }

table Code | hatchery: Str | brood_year: Int | tagged: Int | untagged: Int {
  a        | "Alder"       | 2023            | 900         | 0
  b        | "Cedar"       | 2024            | 900         | 450
  c        | "Cedar"       | 2023            | 900         | 300
  d        | "Cedar"       | 2023            | 700         | 2000
}

// How a week differs from the one before. Three cases mean "adjacent", so that runs are long.
// `start_over` goes back to the first week in a new area, so that the totals have areas to add up.
type Step =
  | next
  | next_too
  | next_again
  | skip_week
  | new_area
  | new_species
  | new_year
  | start_over

type Few = Int where 0 <= it <= 12
type Tags = List<Code?> where it.size <= 4
data Plan { step: Step, tags: Tags, other_sampled: Few, unsampled_tens: Few }
type Plans = List<Plan> where it.size <= 9
type MinRate = Int where 0 <= it <= 100

// The range of --pool, among the weeks that plans give or just beside them.
data Span { start: Few, more_weeks: Few }

fn Span.range(self) -> WeekRange {
  WeekRange { first: 6 + @start, last: 7 + @start + @more_weeks }
}

// What the command line asks for.
data Asked { min_rate: MinRate, named: WeekRange? = none }

data Week { area: Int, species: Int, year: Int, number: Int, caught: Int, sampled: Int, tags: Tags }

// The weeks come out in the order of the report. Areas and weeks pass from one digit to two, since
// areas sort as text and weeks as numbers.
fn weeks_of(plans: Plans) -> List<Week> {
  var weeks = List<Week>(), area = 8, species = 0, year = 2026, number = 8
  for plan in plans {
    number += if plan.step is :skip_week { 2 } else { 1 }
    if plan.step is :new_area { area += 1 }
    if plan.step is :new_species { species += 1 }
    if plan.step is :new_year { year += 1 }
    if plan.step is :start_over { (area, species, year, number) = (area + 1, 0, 2026, 9) }
    sampled = plan.tags.size + plan.other_sampled
    caught = sampled + 10 * plan.unsampled_tens
    weeks.push(Week { area, species, year, number, caught, sampled, tags: plan.tags })
  }

  weeks.sorted_by(week => "{week.area}")
}

fn Week.key(self) -> Text { "{@area},{@species},{@year},{@number}" }

// The catches are given in reverse, and each recovery twice.
fn files_of(weeks: [Week]) -> List<Text> {
  var releases = List<Text>(), catches = List<Text>(), recoveries = List<Text>()
  for species in 0..10 {
    for code in Code.all {
      releases.push(
        "{code.name}{species},{code.hatchery},{species},{code.brood_year},{code.tagged},{code.untagged}"
      )
    }
  }

  for week in reverse weeks {
    catches.push("{week.key()},{week.caught},{week.sampled}")
    for tag in week.tags {
      code = if tag is some(read_code) { "{read_code.name}{week.species}" } else { "unreadable" }
      recoveries.push("{recoveries.size},{week.key()},{code}")
    }
  }

  twice = recoveries + recoveries
  [releases_file(releases), catches_file(catches), recoveries_file(twice)]
}

fn caught_in(pool: [Week]) -> Int { pool.sum(week => week.caught) }
fn sampled_in(pool: [Week]) -> Int { pool.sum(week => week.sampled) }

fn Week.is_just_before(self, other: Week) -> Bool {
  (@area, @species, @year, @number + 1) == (other.area, other.species, other.year, other.number)
}

fn Week.is_unsampled(self) -> Bool { @sampled == 0 and @caught > 0 }

fn are_adjacent(earlier: [Week], later: [Week]) -> Bool {
  a = earlier[earlier.size - 1]
  b = later[0]
  a.is_just_before(b) and min(a.sampled, b.sampled) > 0
}

// Finds the earliest thin pool that has a neighbor. Returns the position of the first of the two.
fn next_join(pools: [List<Week>], min_rate: Int) -> Int? {
  for at, pool in pools {
    if 100 * sampled_in(pool) >= min_rate * caught_in(pool) { continue }
    var best: Int? = none, best_sampled = 0, best_caught = 1
    for join in [at - 1, at] {
      if join < 0 or join + 1 == pools.size or not are_adjacent(pools[join], pools[join + 1]) {
        continue
      }

      both = pools[join] + pools[join + 1]
      if sampled_in(both) * best_caught > best_sampled * caught_in(both) {
        best = join
        best_sampled = sampled_in(both)
        best_caught = caught_in(both)
      }
    }

    if best is not none { return best }
  }

  none
}

fn pools_by_rate(weeks: [Week], min_rate: Int) -> List<List<Week>> {
  var pools = weeks.map(week => List.filled(1, week))
  while next_join(pools, min_rate) is some(at) {
    later = pools.remove(at + 1)
    pools[at].append(later)
  }

  pools
}

// The weeks outside the range are pooled as if there were no others.
fn model_pools(weeks: [Week], asked: Asked) -> List<List<Week>> {
  range = asked.named else return pools_by_rate(weeks, asked.min_rate)
  inside = weeks.filter(week => week.number >= range.first and week.number <= range.last)
  var pools = pools_by_rate(weeks.filter(week => not inside.has(week)), asked.min_rate)
  for at, week in inside {
    if at > 0
        and inside[at - 1].is_just_before(week)
        and not inside[at - 1..at + 1].any(one => one.is_unsampled()) {
      pools[pools.size - 1].push(week)
    } else {
      pools.push([week])
    }
  }

  pools.sorted_by(pool => weeks.find(pool[0]) else panic("one of the weeks"))
}

data Ratio { top: Int, bottom: Int }

fn ratio(top: Int, bottom: Int) -> Ratio {
  common = top.abs().gcd(bottom)
  Ratio { top: top / common, bottom: bottom / common }
}

fn Ratio.plus(self, top: Int, bottom: Int) -> Ratio {
  other = ratio(top, bottom)
  common = @bottom / @bottom.gcd(other.bottom) * other.bottom
  ratio(@top * (common / @bottom) + other.top * (common / other.bottom), common)
}

fn Ratio.shown(self, style: Style, places: Size) -> Text {
  if style is :fractions {
    return if @bottom == 1 { "{@top}" } else { "{@top}/{@bottom}" }
  }

  scale = 10.pow(places)
  units = (2 * @top.abs() * scale + @bottom) / (2 * @bottom)
  "{if @top < 0 { "-" } else { "" }}{units / scale}.{(units % scale).zero_pad(places)}"
}

// One row of the report by area. `source` is its result, hatchery and age, and `factors` are the
// cells from week_tags on.
data Row { week: Week, pool: List<Week>, source: Text, fish: Ratio, factors: Text = ",,,,,," }

fn Code.source(self, week: Week) -> Text { "hatchery,{@hatchery},{week.year - @brood_year}" }

// Ages sort as numbers, and the rest of a source as text.
fn source_order(source: Str) -> (Text, Int) {
  (name, age) = source.cut_last(',')
  (name, (age else "").to_int() else 0)
}

fn Code.factor(self) -> Ratio { ratio(@tagged + @untagged, @tagged) }

fn found_in(pool: [Week]) -> Int { pool.sum(week => week.tags.size) }
fn codes_in(pool: [Week]) -> List<Code> { pool.flat_map(week => week.tags.filter_map(tag => tag)) }

fn model_rows(week: Week, pool: [Week], style: Style) -> List<Row> {
  codes = codes_in(pool)
  if (week.caught > 0 and week.sampled == 0) or (found_in(pool) > 0 and codes.size == 0) {
    return [Row { week, pool, source: "unknown,,", fish: ratio(week.caught, 1) }]
  }

  var by_source = Map<Text, Ratio>(), rest = ratio(week.caught, 1)
  for code in codes {
    share = week_share(week, pool, code.source(week))
    Ratio { top, bottom } = ratio(
      caught_in(pool) * found_in(pool) * (code.tagged + code.untagged) * share.top,
      sampled_in(pool) * codes.size * code.tagged * share.bottom,
    )
    edit fish = by_source.get_or_insert(code.source(week), ratio(0, 1))
    fish = fish.plus(top, bottom)
    rest = rest.plus(-top, bottom)
  }

  estimates = by_source.keys().sorted_by(source => source_order(source)).map(source => {
    Row { week, pool, source, fish: by_source[source], factors: factors(week, pool, source, style) }
  })

  estimates + [Row { week, pool, source: "unassigned,,", fish: rest }]
}

fn week_share(week: Week, pool: [Week], source: Str) -> Ratio {
  week_tags = codes_in([week]).count(code => code.source(week) == source)
  pool_tags = codes_in(pool).count(code => code.source(week) == source)
  fish = ratio(sampled_in(pool) * week_tags, pool_tags).plus(week.caught - week.sampled, 1)
  ratio(fish.top, fish.bottom * caught_in(pool))
}

fn factors(week: Week, pool: [Week], source: Str, style: Style) -> Text {
  codes = codes_in(pool).filter(code => code.source(week) == source)
  week_tags = codes_in([week]).count(code => code.source(week) == source)
  var mean = ratio(0, 1)
  for code in codes {
    mean = mean.plus(code.factor().top, code.factor().bottom * codes.size)
  }

  ratios = [
    ratio(caught_in(pool), sampled_in(pool)),
    ratio(found_in(pool), codes_in(pool).size),
    mean,
    week_share(week, pool, source),
  ]
  listed = Code.all.filter(code => codes.has(code)).map(code => {
    tags = codes.count(other => other == code)
    "{code.name}{week.species} ({tags} x {code.factor().shown(style, 4)})"
  })

  shown = ratios.map(factor => factor.shown(style, 4))
  "{week_tags},{codes.size},{shown.join(",")},{listed.join(" ")}"
}

// Returns the notes that apply to any of the rows. A thin row among `others` counts too.
fn notes(rows: [Row], min_rate: Int, others: [Row] = []) -> Text {
  sampled = rows.filter(row => not row.week.is_unsampled())
  var names = List<Text>()
  if rows.any(row => row.week.sampled == 0 and row.week.caught > 0) { names.push("not_sampled") }
  if sampled.any(row => row.source == "unknown,,") { names.push("no_tag_read") }
  if (sampled + others).any(row => 100 * sampled_in(row.pool) < min_rate * caught_in(row.pool)) {
    names.push("thin")
  }

  if rows.any(row => row.fish.top < 0) { names.push("over_catch") }
  names.join(" ")
}

fn model_season(weeks: [Week], asked: Asked, style: Style) -> List<Row> {
  model_pools(weeks, asked).flat_map(pool => pool.flat_map(week => model_rows(week, pool, style)))
}

fn model_by_area(weeks: [Week], asked: Asked, style: Style) -> List<Text> {
  rows = model_season(weeks, asked, style)
  rows.map(row => {
    Row { week, pool, source, fish, .. } = row
    week_notes = notes(rows.filter(other => other.week == week), asked.min_rate)
    "{week.key()},{source},{fish.shown(style, 2)},{week_notes},{week.caught},{week.sampled},"
      + "{pool[0].number},{pool[pool.size - 1].number},{caught_in(pool)},{sampled_in(pool)},"
      + "{found_in(pool)},{codes_in(pool).size},{row.factors}"
  })
}

fn Row.time(self) -> (Int, Int, Int) { (@week.species, @week.year, @week.number) }

fn model_totals(weeks: [Week], asked: Asked, style: Style) -> List<Text> {
  rows = model_season(weeks, asked, style)
  keys = Set.of(rows.map(row => (row.time(), row.source))).keys()
  keys.sorted_by(((time, source)) => (time, source_order(source))).map(((time, source)) => {
    areas = rows.filter(row => row.time() == time)
    var fish = ratio(0, 1)
    for row in areas {
      if row.source == source { fish = fish.plus(row.fish.top, row.fish.bottom) }
    }

    "{time.0},{time.1},{time.2},{source},{fish.shown(style, 2)},{notes(areas, asked.min_rate)}"
  })
}

// A season's sums can outgrow a Ratio. These are only reduced when they're shown.
data LongRatio { top: Integer = Integer.from_int(0), bottom: Integer = Integer.from_int(1) }

fn LongRatio.plus(self, top: Int, bottom: Int) -> LongRatio {
  LongRatio { top: @top.mul_int(bottom).add(@bottom.mul_int(top)), bottom: @bottom.mul_int(bottom) }
}

fn quotient(top: Integer, bottom: Integer) -> Integer {
  (top.div_rem_truncated(bottom) else panic("a divisor")).quotient
}

fn hundredths(units: Int) -> Text { "{units / 100}.{(units % 100).zero_pad(2)}" }

fn LongRatio.shown(self, style: Style) -> Text {
  if style is :fractions {
    common = @top.magnitude.gcd(@bottom.magnitude).to_integer()
    return "{quotient(@top, common)}/{quotient(@bottom, common)}".trim_suffix("/1")
  }

  units = quotient(@top.abs().mul_int(200).add(@bottom), @bottom.mul_int(2))
  "{if @top.negative { "-" } else { "" }}{hundredths(units.to_int() else panic("a small number"))}"
}

// Counts the points halfway between two hundredths that the square root reaches.
fn LongRatio.root(self) -> Text {
  var units = 0
  for bit in reverse 0..30 {
    halfway = 2 * (units + (1 << bit)) - 1
    if @bottom.mul_int(halfway * halfway).compare(@top.mul_int(40_000)) <= 0 { units += 1 << bit }
  }

  hundredths(units)
}

// The fish that each of a row's tags stands for.
fn tag_weights(pools: [List<Week>], source: Str) -> List<Ratio> {
  pools.flat_map(
    pool => codes_in(pool)
      .filter(code => source == "unassigned,," or takes_in(source, code.source(pool[0])))
      .map(
        code => ratio(
          caught_in(pool) * found_in(pool) * code.factor().top,
          sampled_in(pool) * codes_in(pool).size * code.factor().bottom,
        )
      )
  )
}

fn Week.block(self, areas: Areas) -> (Text, Int, Int) {
  (if areas is :apart { "{@area}," } else { "" }, @species, @year)
}

// The result, hatchery and age of each row that a summary could have, in order.
fn summary_sources() -> List<Text> {
  var sources = List<Text>()
  for hatchery in ["Alder", "Cedar"] {
    for age in 0..20 { sources.push("hatchery,{hatchery},{age}") }
    sources.push("all_ages,{hatchery},")
  }

  sources + ["unassigned,,", "unknown,,"]
}

// Whether a summary's row takes in a weekly row.
fn takes_in(source: Str, weekly: Str) -> Bool {
  weekly == source or (source.strip_prefix("all_ages") is some(rest) and weekly.contains(rest))
}

fn model_summary(weeks: [Week], asked: Asked, areas: Areas, style: Style) -> List<Text> {
  rows = model_season(weeks, asked, style)
  var lines = List<Text>()
  for block in Set.of(weeks.map(week => week.block(areas))).keys().sorted() {
    own_weeks = weeks.filter(week => week.block(areas) == block)
    own_rows = rows.filter(row => row.week.block(areas) == block)
    own_pools = model_pools(weeks, asked).filter(pool => pool[0].block(areas) == block)
    unknown = own_rows.filter(row => row.source == "unknown,,").sum(row => row.week.caught)
    known = caught_in(own_weeks) - unknown
    for source in summary_sources() {
      summed = own_rows.filter(row => takes_in(source, row.source))
      if summed.is_empty() { continue }

      var fish = LongRatio {}, variance = LongRatio {}
      for row in summed { fish = fish.plus(row.fish.top, row.fish.bottom) }
      weights = tag_weights(own_pools, source)
      for w in weights {
        variance = variance.plus(w.top * (w.top - w.bottom), w.bottom * w.bottom)
      }

      share = LongRatio { top: fish.top.mul_int(100), bottom: fish.bottom.mul_int(known) }
      percent = if known == 0 { "" } else { share.shown(style) }
      tags = if source == "unassigned,," { "" } else { "{weights.size}" }
      var measures = "{percent},{tags},{variance.shown(style)},{variance.root()}"
      same_weeks = rows.filter(row => summed.any(one => one.week == row.week))
      unassigned = own_rows.filter(row => row.source == "unassigned,," and source != "unknown,,")
      var names = notes(same_weeks, asked.min_rate, unassigned)
      if source == "unknown,," {
        measures = ",,,"
      } else if weights.size < 10 {
        names.add(" few_tags")
      }

      lines.push(
        "{block.0}{block.1},{block.2},{source},{fish.shown(style)},{measures},{names.trim()},"
          + "{caught_in(own_weeks)},{sampled_in(own_weeks)}"
      )
    }
  }

  lines
}

fn results_of(files: [Text], asked: Asked) -> List<expansion.WeekResult> {
  season = linking.link(records.parse(files[0], files[1], files[2]))
  expansion.expand(season.weeks, asked.min_rate, asked.named)
}

fn exact_report(files: [Text], asked: Asked) -> Text {
  report.by_area(results_of(files, asked), :fractions)
}

// Returns the rows below the header, without any quotes.
fn body_of(text: Str) -> List<Text> { csv.rows(text, ',')[1..].map(row => row.join(",")) }

fn expect_same_as_model(plans: Plans, min_rate: MinRate, named: WeekRange? = none) {
  asked = Asked { min_rate, named }
  weeks = weeks_of(plans)
  results = results_of(files_of(weeks), asked)
  for style in Style.all {
    expect body_of(report.by_area(results, style)) == model_by_area(weeks, asked, style)
    expect body_of(report.totals(results, style)) == model_totals(weeks, asked, style)
    for areas in Areas.all {
      expect body_of(report.season(summary.summarize(results, areas), areas, style))
        == model_summary(weeks, asked, areas, style)
    }
  }
}

test "every cell of every report matches a simple model" (plans: Plans, min_rate: MinRate) {
  expect_same_as_model(plans, min_rate)
}

test "every cell matches the model with a named range too" (
  plans: Plans,
  min_rate: MinRate,
  span: Span,
) {
  expect_same_as_model(plans, min_rate, span.range())
}

test "age 10 comes after age 9" {
  plan = Plan { step: :new_year, tags: [Code.d, Code.b], other_sampled: 0, unsampled_tens: 0 }
  expect_same_as_model(List.filled(7, plan), 0)
}

test "nine tags are few and ten aren't, for an age, for all ages and for a block" {
  four = Plan {
    step: :next,
    tags: [Code.c, Code.d, Code.c, Code.c],
    other_sampled: 3,
    unsampled_tens: 2,
  }

  last = Plan { ..four, step: each(Step.next, Step.start_over), tags: [Code.c, none] }
  tenth = each(Code.a, Code.b, Code.c)
  expect_same_as_model([four, four, last], 20)
  expect_same_as_model([four, four, Plan { ..last, tags: [Code.c, tenth] }], 20)
}

// Generated seasons seldom put two given kinds of week together.
const kinds: List<Plan> = [
  Plan { step: :next, tags: [], other_sampled: 0, unsampled_tens: 0 },  // no catch
  Plan { step: :next, tags: [], other_sampled: 0, unsampled_tens: 3 },  // not sampled
  Plan { step: :next, tags: [], other_sampled: 9, unsampled_tens: 1 },  // no tags
  Plan { step: :next, tags: [none], other_sampled: 4, unsampled_tens: 2 },  // none read, at 20%
  Plan { step: :next, tags: [Code.b, Code.a], other_sampled: 5, unsampled_tens: 3 },  // thin
  Plan { step: :next, tags: [Code.d, none], other_sampled: 0, unsampled_tens: 0 },  // over catch
  Plan { step: :next, tags: [Code.d, Code.c, Code.d], other_sampled: 12, unsampled_tens: 1 },
]

test "each two kinds of week match the model, as neighbors and in one total" {
  second = Plan { ..each(kinds), step: each(Step.next, Step.start_over) }
  expect_same_as_model([each(kinds), second], 20)
}

// These are weeks 9, 10 and 11.
test "each three kinds of week match the model, in a range and at either end of it" {
  (first, last) = each((9, 11), (9, 10), (10, 11))
  expect_same_as_model([each(kinds), each(kinds), each(kinds)], 20, WeekRange { first, last })
}

fn cell_of(reader: csv.Reader, column: Str) -> Ratio {
  (top, bottom) = (reader.get(column) else panic("the report has {column}")).cut('/')
  ratio(top.to_int() else panic("a number"), (bottom else "1").to_int() else panic("a number"))
}

test "a reader of the report can check its sums" (plans: Plans, min_rate: MinRate, span: Span) {
  weeks = weeks_of(plans)
  text = exact_report(files_of(weeks), Asked { min_rate, named: each(none, span.range()) })
  var reader = csv.named_reader(text, ','), tags_seen = 0, fish_in_week = ratio(0, 1)
  while reader.next() {
    fish = cell_of(reader, "fish")
    fish_in_week = fish_in_week.plus(fish.top, fish.bottom)
    if reader.get("result") != "hatchery" {
      expect fish_in_week == cell_of(reader, "week_caught")
      fish_in_week = ratio(0, 1)
      continue
    }

    var product = cell_of(reader, "pool_tags")
    for column in ["sample_factor", "read_factor", "release_factor", "week_share"] {
      factor = cell_of(reader, column)
      product = ratio(product.top * factor.top, product.bottom * factor.bottom)
    }

    expect product == fish
    expect fish.top >= cell_of(reader, "week_tags").top * fish.bottom
    tags_seen += cell_of(reader, "week_tags").top
  }

  expect tags_seen == weeks.sum(week => week.tags.count(tag => tag is not none))
}

// Changes one byte of a valid file, or cuts the file off there.
test "a damaged file is either refused or expanded" (which: u8, position: u16, new_byte: u8?) {
  plan = Plan { step: :next, tags: [Code.c, none, Code.d], other_sampled: 5, unsampled_tens: 9 }
  var files = files_of(weeks_of([plan, plan]))
  var damaged = copy files[which % 3].bytes
  at = Int(position) % damaged.size
  if new_byte is some(byte) { damaged[at] = byte } else { damaged.truncate(at) }
  files[which % 3] = damaged.utf8_lossy()
  _ = exact_report(files, Asked { min_rate: 20 }) catch refusal {
    expect not refusal.problems.is_empty()
    return
  }
}
