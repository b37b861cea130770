// Sums the rows of the weekly report by area over a whole season, and says how firm each sum is.
part proofs/summary

import ./expansion { Origin, Sample, WeekResult }
import ./fraction { Fraction, Ratio, ratios_multiply, sum_of }
import ./note { Note }
import ./records { Release, Year }

// Whether each area has blocks of its own, or the areas are added up.
pub type Areas = apart | together

// What a block is for. There's no area if the areas are added up.
pub data BlockKey { area: Text?, species: Text, year: Year }

// The fish in a row of the summary, and that row's notes.
pub data Total { fish: Fraction, notes: List<Note> }

// The read tags that an estimate rests on.
pub data Evidence { tags: Int, variance: Fraction }

pub data Age { origin: Origin, total: Total, evidence: Evidence }
pub data Hatchery { name: Text, ages: List<Age>, total: Total, evidence: Evidence }

// `known` is the catch that isn't unknown, and `evidence` is all of the block's read tags. A total
// is none if there are no weekly rows to sum.
pub data Block {
  key: BlockKey,
  caught: i128,
  sampled: i128,
  known: i128,
  hatcheries: List<Hatchery>,
  evidence: Evidence,
  unassigned: Total?,
  unknown: Total?,
}

// Returns none if none of the catch is known, or there's no catch.
pub fn Block.percent(self, fish: Fraction) -> Fraction? {
  claim (result is none) == (@known == 0)
  claim if result is some(percent) { percent.equals(100 * fish.top(), @known * fish.bottom()) }

  if @known == 0 { none } else { fish.times(Fraction.of(100, @known)) }
}

pub fn summarize(weeks: [WeekResult], areas: Areas) -> List<Block> {
  proved require every week in weeks { expansion.has_rows_for_tags(week) }
  proved require every week in weeks { expansion.adds_up(week.outcome, week.caught) }

  // Each week is in exactly one block, and each block has a week.
  claim result.all_distinct(block => block.key)
  claim every week in weeks {
    any block in result { is_in(week, block.key, areas) }
  }

  claim every block in result {
    any week in weeks { is_in(week, block.key, areas) }
  }

  // Each read tag counts once in the tags and variance of its hatchery and age, and of its block.
  claim every block in result {
    counts_tags(block, tags_in(weeks_in(weeks, block.key, areas)))
  }

  // Each row sums its own weekly rows, and no fish is lost or made up.
  claim every block in result { sums_fish(block, weeks_in(weeks, block.key, areas)) }
  claim every block in result { comes_to_catch(block) }

  // Every row with a percent says `thin` if any of its block's known catch is, and none does
  // otherwise.
  claim every block in result { marks_thin(block, weeks_in(weeks, block.key, areas)) }

  by_key = weeks.group_by(week => key_of(week, areas))
  keys = by_key.keys().sorted_by(key => (key.area else "", key.species, key.year))
  prove every key in keys { by_key[key] == weeks_in(weeks, key, areas) } by {
    filter_same(weeks, week => key_of(week, areas) == key, week => is_in(week, key, areas))
  }

  // Each key came from a week. Without this step, the proof needs a long search.
  prove every key in keys {
    any week in weeks { is_in(week, key, areas) }
  }

  keys.map(key => block_of(key, by_key[key]))
}

fn key_of(week: WeekResult, areas: Areas) -> BlockKey {
  BlockKey {
    area: if areas is :apart { week.stratum.area } else { none },
    species: week.stratum.species,
    year: week.stratum.year,
  }
}

fn block_of(key: BlockKey, weeks: [WeekResult]) -> Block {
  proved require every week in weeks { expansion.has_rows_for_tags(week) }
  proved require every week in weeks { expansion.adds_up(week.outcome, week.caught) }
  claim result.key == key
  claim counts_tags(result, tags_in(weeks))
  claim sums_fish(result, weeks)
  claim comes_to_catch(result)
  claim marks_thin(result, weeks)

  is_thin = note.is_block_thin(weeks)
  ages = ages_of(weeks, is_thin)
  hatcheries = hatcheries_of(ages, is_thin)
  evidence = combined(hatcheries.map(hatchery => hatchery.evidence))
  proof ages_are_kept(hatcheries, ages)
  proof evidence_adds_up(evidence, hatcheries, ages, tags_in(weeks))
  block = Block {
    key,
    caught: weeks.sum(week => i128(week.caught)),
    sampled: weeks.sum(week => i128(week.sampled)),
    known: weeks.sum(week => if week.outcome is :unknown(_) { 0 } else { i128(week.caught) }),
    hatcheries,
    evidence,
    unassigned: unassigned_of(weeks, evidence.tags, is_thin),
    unknown: unknown_of(weeks),
  }

  proof fish_add_up(block, ages, weeks)
  block
}

// Returns a total for each hatchery and age, in order.
fn ages_of(weeks: [WeekResult], is_thin: Bool) -> List<Age> {
  proved require every week in weeks { expansion.has_rows_for_tags(week) }
  claim result.all_distinct(age => age.origin)
  claim every tag in tags_in(weeks) {
    any age in result { age.origin == tag.origin }
  }

  claim every age in result {
    is_evidence_of(age.evidence, tags_with_origin(tags_in(weeks), age.origin))
  }

  claim are_ages_of(result, credits_in(weeks))
  claim every age in result { age.total.notes.has(:thin) == is_thin }

  weekly = hatchery_rows(weeks)
  rows = weekly.group_by(row => row.origin)
  tags = read_tags(weeks).group_by(tag => tag.origin)
  proof tags_are_in_rows(weeks)
  prove every _, own in tags {
    every tag in own { expansion.can_scale_up(tag.sample) }
  }

  prove every credit in credits_in(weeks) { rows.has(credit.origin) }
  prove every origin, own in rows {
    own.map(row => row.fish.ratio()) == credited_to(credits_in(weeks), origin)
  } by {
    rows_are_credits(weekly, origin)
  }

  origins = rows.keys().sorted()
  prove every tag in tags_in(weeks) { origins.has(tag.origin) }
  ages = origins.map(origin => age_of(origin, rows[origin], tags[origin], is_thin))
  prove ages.map(age => age.origin) == origins
  ages
}

fn age_of(origin: Origin, rows: [HatcheryRow], tags: [ReadTag], is_thin: Bool) -> Age {
  proved require every tag in tags { expansion.can_scale_up(tag.sample) }
  claim result.origin == origin and is_evidence_of(result.evidence, tags)
  claim is_total_of(result.total, rows.map(row => row.fish.ratio()))
  claim result.total.notes.has(:thin) == is_thin

  total = Total {
    fish: fraction.sum(rows.map(row => row.fish)),
    notes: note.of_percent_row(rows.map(row => row.notes), tags.size, is_thin),
  }

  Age { origin, total, evidence: evidence_of(tags) }
}

fn hatcheries_of(ages: [Age], is_thin: Bool) -> List<Hatchery> {
  proved require every age in ages { is_valid(age.evidence) }
  claim are_hatcheries_of(result, ages)
  claim every hatchery in result { is_total_of(hatchery.total, fish_by_age(hatchery)) }
  claim every hatchery in result {
    is_combined(hatchery.evidence, hatchery.ages.map(age => age.evidence))
  }

  claim every hatchery in result { hatchery.total.notes.has(:thin) == is_thin }

  by_name = ages.group_by(age => age.origin.hatchery)
  by_name.keys().map(name => hatchery_of(name, by_name[name], is_thin))
}

fn hatchery_of(name: Str, ages: [Age], is_thin: Bool) -> Hatchery {
  proved require every age in ages { is_valid(age.evidence) }
  claim result.name == name and result.ages == ages
  claim is_total_of(result.total, fish_by_age(result))
  claim is_combined(result.evidence, ages.map(age => age.evidence))
  claim result.total.notes.has(:thin) == is_thin

  evidence = combined(ages.map(age => age.evidence))
  total = Total {
    fish: fraction.sum(ages.map(age => age.total.fish)),
    notes: note.of_percent_row(ages.map(age => age.total.notes), evidence.tags, is_thin),
  }

  Hatchery { name, ages, total, evidence }
}

// One of the weekly report's rows for a hatchery and age.
data HatcheryRow { origin: Origin, fish: Fraction, notes: List<Note> }

fn hatchery_rows(weeks: [WeekResult]) -> List<HatcheryRow> {
  claim result.map(row => credit_of(row)) == credits_in(weeks)

  var rows = List<HatcheryRow>()
  for at, week in weeks {
    invariant rows.map(row => credit_of(row)) == credits_in(weeks[..at])

    notes = note.of_week(week)
    own = week.estimates()
      .map(found => HatcheryRow { origin: found.group.origin, fish: found.fish, notes })
    rows.append(own)
  }

  rows
}

// `tags` is the number of all the block's read tags.
fn unassigned_of(weeks: [WeekResult], tags: Int, is_thin: Bool) -> Total? {
  claim is_total_if_any(result, unassigned_in(weeks))
  claim if result is some(total) { total.notes.has(:thin) == is_thin }

  fish = weeks.filter_map(week => if week.outcome is :estimated(_, rest) { rest } else { none })
  prove fish.map(rest => rest.ratio()) == unassigned_in(weeks)
  if fish.is_empty() { return none }

  notes = weeks.filter_map(week => if week.outcome is :estimated(_, _) {
    note.of_week(week)
  } else {
    none
  })

  Total { fish: fraction.sum(fish), notes: note.of_percent_row(notes, tags, is_thin) }
}

fn unknown_of(weeks: [WeekResult]) -> Total? {
  claim is_total_if_any(result, unknown_in(weeks))

  unknown = weeks.filter(week => week.outcome is :unknown(_))
  if unknown.is_empty() { return none }

  catches = unknown.map(week => Fraction.of(week.caught))
  fish = fraction.sum(catches)
  proof fraction.sum_matches(fish, catches, unknown_in(weeks))
  Total { fish, notes: note.of_weeks(unknown) }
}

// `sample` is that of the pool that the tag was read in.
data ReadTag { origin: Origin, release: Frozen<Release>, sample: Sample }

// A tag is taken from the week that it was found in, so it counts once however long its pool is.
fn read_tags(weeks: [WeekResult]) -> List<ReadTag> {
  claim result == tags_in(weeks)

  weeks.flat_map(week => week.releases.map(release => ReadTag {
    origin: expansion.origin_of(release.value, week.stratum.year),
    release,
    sample: week.sample,
  }))
}

fn evidence_of(tags: [ReadTag]) -> Evidence {
  proved require every tag in tags { expansion.can_scale_up(tag.sample) }
  claim is_evidence_of(result, tags)

  variances = tags.map(variance_of)
  variance = fraction.sum(variances)
  proof fraction.sum_matches(variance, variances, tags.map(tag => tag_variance(tag)))
  proof fraction.sum_is_not_negative(variance, variances)
  Evidence { tags: tags.size, variance }
}

fn variance_of(tag: ReadTag) -> Fraction {
  proved require expansion.can_scale_up(tag.sample)
  claim result.ratio().matches(tag_variance(tag)) and result.top() >= 0

  fish = fish_per_tag(tag)
  one = Fraction.of(1)
  others = fish.minus(one)
  variance = fish.times(others)
  spec w = tag_fish(tag)
  proof one_less(fish, one, others, w)
  proof ratios_multiply(fish, others, variance, w, w.top - w.bottom, w.bottom)
  proof variance_is_not_negative(variance, tag)
  variance
}

// Returns the fish that one tag stands for, which README.md calls w.
fn fish_per_tag(tag: ReadTag) -> Fraction {
  claim result.is_ratio(tag_fish(tag))

  sample = tag.sample
  pool_factor = sample.sample_factor().times(sample.read_factor())
  release_factor = expansion.release_factor(tag.release.value)
  fish = pool_factor.times(release_factor)
  spec per_read = Ratio {
    top: sample.caught * sample.tags_found,
    bottom: sample.sampled * sample.tags_read,
  }

  spec released = tag.release.tagged + tag.release.untagged
  proof ratios_multiply(pool_factor, release_factor, fish, per_read, released, tag.release.tagged)
  fish
}

fn combined(parts: [Evidence]) -> Evidence {
  proved require every one in parts { is_valid(one) }
  claim is_combined(result, parts)

  variances = parts.map(one => one.variance)
  variance = fraction.sum(variances)
  proof fraction.sum_matches(variance, variances, parts.map(one => one.variance.ratio()))
  proof fraction.sum_is_not_negative(variance, variances)
  Evidence { tags: parts.sum(one => one.tags), variance }
}

pub spec fn is_in(week: WeekResult, key: BlockKey, areas: Areas) -> Bool {
  key.species == week.stratum.species
    and key.year == week.stratum.year
    and if areas is :apart { key.area == week.stratum.area } else { key.area is none }
}

pub spec fn weeks_in(weeks: [WeekResult], key: BlockKey, areas: Areas) -> [WeekResult] {
  weeks.filter(week => is_in(week, key, areas))
}

// The fish that one row of the weekly report credits to a hatchery and age.
spec data Credit { origin: Origin, fish: Ratio }

spec fn credits_of(week: WeekResult) -> [Credit] {
  week.estimates().map(found => Credit { origin: found.group.origin, fish: found.fish.ratio() })
}

spec fn credits_in(weeks: [WeekResult]) -> [Credit] { weeks.flat_map(week => credits_of(week)) }

spec fn tags_in(weeks: [WeekResult]) -> [ReadTag] {
  weeks.flat_map(week => week.releases.map(release => ReadTag {
    origin: Origin { hatchery: release.hatchery, age: week.stratum.year - release.brood_year },
    release,
    sample: week.sample,
  }))
}

spec fn tags_with_origin(tags: [ReadTag], origin: Origin) -> [ReadTag] {
  tags.filter(tag => tag.origin == origin)
}

// The fish that a tag stands for, by its pool's two factors and its own release's.
spec fn tag_fish(tag: ReadTag) -> Ratio {
  Ratio {
    top: tag.sample.caught * tag.sample.tags_found * (tag.release.tagged + tag.release.untagged),
    bottom: tag.sample.sampled * tag.sample.tags_read * tag.release.tagged,
  }
}

// This is w × (w − 1).
spec fn tag_variance(tag: ReadTag) -> Ratio {
  w = tag_fish(tag)
  Ratio { top: w.top * (w.top - w.bottom), bottom: w.bottom * w.bottom }
}

spec fn is_valid(evidence: Evidence) -> Bool { evidence.variance.top() >= 0 }

spec fn is_evidence_of(evidence: Evidence, tags: [ReadTag]) -> Bool {
  is_valid(evidence)
    and evidence.tags == tags.size
    and evidence.variance.ratio().matches(sum_of(tags.map(tag => tag_variance(tag))))
}

spec fn is_combined(evidence: Evidence, parts: [Evidence]) -> Bool {
  is_valid(evidence)
    and evidence.tags == parts.sum(one => one.tags)
    and evidence.variance.ratio().matches(sum_of(parts.map(one => one.variance.ratio())))
}

// Whether each hatchery comes once, with only its own ages, and each of those once.
spec fn has_distinct_rows(hatcheries: [Hatchery]) -> Bool {
  hatcheries.all_distinct(hatchery => hatchery.name) and every hatchery in hatcheries {
    hatchery.ages.all_distinct(age => age.origin)
      and every age in hatchery.ages { age.origin.hatchery == hatchery.name }
  }
}

spec fn has_age(hatcheries: [Hatchery], origin: Origin) -> Bool {
  any hatchery in hatcheries {
    any age in hatchery.ages { age.origin == origin }
  }
}

spec fn counts_tags(block: Block, tags: [ReadTag]) -> Bool {
  has_distinct_rows(block.hatcheries)
    and (every tag in tags { has_age(block.hatcheries, tag.origin) })
    and is_evidence_of(block.evidence, tags)
    and every hatchery in block.hatcheries {
      is_combined(hatchery.evidence, hatchery.ages.map(age => age.evidence))
        and every age in hatchery.ages {
          is_evidence_of(age.evidence, tags_with_origin(tags, age.origin))
        }
    }
}

spec fn credited_to(credits: [Credit], origin: Origin) -> [Ratio] {
  credits.filter(credit => credit.origin == origin).map(credit => credit.fish)
}

spec fn unassigned_in(weeks: [WeekResult]) -> [Ratio] {
  weeks.filter_map(week => if week.outcome is :estimated(_, fish) { fish.ratio() } else { none })
}

spec fn unknown_in(weeks: [WeekResult]) -> [Ratio] {
  weeks
    .filter(week => week.outcome is :unknown(_))
    .map(week => Ratio { top: week.caught, bottom: 1 })
}

spec fn fish_by_age(hatchery: Hatchery) -> [Ratio] {
  hatchery.ages.map(age => age.total.fish.ratio())
}

spec fn is_total_of(total: Total, fish: [Ratio]) -> Bool {
  total.fish.ratio().matches(sum_of(fish))
}

spec fn is_total_if_any(total: Total?, fish: [Ratio]) -> Bool {
  if total is some(sum) { fish.size > 0 and is_total_of(sum, fish) } else { fish.size == 0 }
}

spec fn sums_fish(block: Block, weeks: [WeekResult]) -> Bool {
  block.caught == weeks.sum(week => week.caught)
    and block.sampled == weeks.sum(week => week.sampled)
    and block.known
      == weeks.sum(week => if week.outcome is :estimated(_, _) { week.caught } else { 0 })
    and is_total_if_any(block.unassigned, unassigned_in(weeks))
    and is_total_if_any(block.unknown, unknown_in(weeks))
    and (every credit in credits_in(weeks) { has_age(block.hatcheries, credit.origin) })
    and every hatchery in block.hatcheries {
      is_total_of(hatchery.total, fish_by_age(hatchery)) and every age in hatchery.ages {
        is_total_of(age.total, credited_to(credits_in(weeks), age.origin))
      }
    }
}

// Whether the rows for each hatchery and age, and those for the rest, come to exactly the catch.
spec fn comes_to_catch(block: Block) -> Bool {
  sum_of(block.hatcheries.map(hatchery => sum_of(fish_by_age(hatchery))))
    .plus(fish_in(block.unassigned))
    .plus(fish_in(block.unknown))
    .matches(Ratio { top: block.caught, bottom: 1 })
}

spec fn fish_in(total: Total?) -> Ratio {
  if total is some(sum) { sum.fish.ratio() } else { Ratio { top: 0, bottom: 1 } }
}

spec fn has_thin_known_catch(weeks: [WeekResult]) -> Bool {
  any week in weeks { week.outcome is :estimated(_, _) and week.sample.is_thin }
}

spec fn marks_thin(block: Block, weeks: [WeekResult]) -> Bool {
  is_thin = has_thin_known_catch(weeks)
  (if block.unassigned is some(total) { total.notes.has(:thin) == is_thin } else { not is_thin })
    and every hatchery in block.hatcheries {
      hatchery.total.notes.has(:thin) == is_thin
        and every age in hatchery.ages { age.total.notes.has(:thin) == is_thin }
    }
}
