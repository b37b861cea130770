// Scales each pool's tags up to the fish that they stand for, and shares those among its weeks.
part proofs/expansion, proofs/shares

import ./fraction { Fraction, Ratio }
import ./linking { Week }
import ./pooling { Percent, Pool }
import ./records { Count, Release, Stratum, WeekNumber, Year }
import ./week_range { WeekRange }

// What a pool's weeks come to together.
pub data Sample {
  first_week: WeekNumber,
  last_week: WeekNumber,
  caught: i128,
  sampled: i128,
  tags_found: Int,
  tags_read: Int,
  is_thin: Bool,
}

// How many fish were caught for each one that was sampled.
pub fn Sample.sample_factor(self) -> Fraction {
  claim result.equals(@caught, @sampled)

  Fraction.of(@caught, @sampled)
}

// How many tags were found for each one that was read.
pub fn Sample.read_factor(self) -> Fraction {
  claim result.equals(@tags_found, @tags_read)

  Fraction.of(@tags_found, @tags_read)
}

pub data Origin { hatchery: Text, age: Int }
pub Origin is Ordered

// How many of a pool's tags came from one release.
pub data CodeCount { release: Frozen<Release>, tags: Size }

// A pool's tags from one hatchery and age. `release_factor` is the mean of those tags' factors.
pub data Group { origin: Origin, codes: List<CodeCount>, tags: Size, release_factor: Fraction }

// The fish of one group in one week. `week_tags` were found in this very week.
pub data Estimate {
  group: Frozen<Group>,
  week_tags: Size,
  sample_factor: Fraction,
  read_factor: Fraction,
  week_share: Fraction,
  fish: Fraction,
}

pub type Reason = not_sampled | no_tag_read

// `unassigned` is the catch that no tag stands for. It's negative if the estimates exceed the
// catch.
pub type Outcome = unknown(Reason) | estimated(estimates: List<Estimate>, unassigned: Fraction)

// `releases` has an item for each tag that was read in this very week.
pub data WeekResult {
  stratum: Stratum,
  caught: Count,
  sampled: Count,
  releases: List<Frozen<Release>>,
  sample: Sample,
  outcome: Outcome,
}

pub fn WeekResult.estimates(self) -> [Estimate] {
  match @outcome {
    :unknown(_) => []
    :estimated(estimates, _) => estimates
  }
}

pub fn expand(weeks: [Week], min_rate: Percent, named: WeekRange?) -> List<WeekResult> {
  proved require linking.is_in_order(weeks) and linking.has_one_release_per_code(weeks)

  // Every week has its result, and catch that nobody sampled is unknown.
  claim result.size == weeks.size
  claim every at, week in weeks { is_result_for(result[at], week) }

  // A week's estimates and its unassigned fish add up to its catch.
  claim every found in result { adds_up(found.outcome, found.caught) }

  // Each week is expanded from its own pool's sample.
  claim every pool in pooling.pool_weeks(weeks, min_rate, named) {
    is_expanded(result, weeks, pool, min_rate)
  }

  // No hatchery is credited with catch that nobody sampled.
  claim every at, week in weeks {
    if week.sampled == 0 and not is_closed_in(week, named) { result[at].estimates().is_empty() }
  }

  // A closed week gets no share of its pool's fish.
  claim every found in result {
    if found.caught == 0 { has_no_fish(found.estimates()) }
  }

  // No hatchery and age gets fewer fish in a week than the tags that were read from it there.
  claim every at, week in weeks { covers_tags(result[at].estimates(), week) }

  // Sharing a pool's fish among its weeks neither makes nor loses any.
  claim every pool in pooling.pool_weeks(weeks, min_rate, named) {
    is_shared_out(result[pool.start..pool.end])
  }

  claim every found in result { has_rows_for_tags(found) }

  var results = List<WeekResult>()
  pools = pooling.pool_weeks(weeks, min_rate, named)
  for done, pool in pools {
    invariant results.size == if done == 0 { 0 } else { pools[done - 1].end }
    invariant results.size <= weeks.size
      and every at, found in results { is_result_for(found, weeks[at]) }
    invariant every at, found in results {
      if weeks[at].sampled == 0 and not is_closed_in(weeks[at], named) {
        found.estimates().is_empty()
      }
    }

    invariant every at, found in results { covers_tags(found.estimates(), weeks[at]) }
    invariant every pool_done in pools[..done] {
      pool_done.end <= results.size and is_expanded(results, weeks, pool_done, min_rate)
    }

    invariant every pool_done in pools[..done] {
      is_shared_out(results[pool_done.start..pool_done.end])
    }

    proof pool_has_one_year(weeks, pool, named)
    results.append(expand_pool(weeks[pool.start..pool.end], min_rate))
  }

  results
}

pub spec fn is_closed_in(week: Week, named: WeekRange?) -> Bool {
  week.caught == 0 and pooling.is_inside(week, named)
}

pub spec fn has_no_fish(estimates: [Estimate]) -> Bool {
  every found in estimates { found.week_share.top() == 0 and found.fish.top() == 0 }
}

pub spec fn is_result_for(found: WeekResult, week: Week) -> Bool {
  found.stratum == week.stratum
    and found.caught == week.caught
    and found.sampled == week.sampled
    and found.releases == week.tags.filter_map(tag => tag.release)
    and (found.outcome is :unknown(:not_sampled)) == (week.caught > 0 and week.sampled == 0)
}

fn expand_pool(weeks: [Week], min_rate: Percent) -> List<WeekResult> {
  require not weeks.is_empty()
  proved require every week in weeks { week.stratum.year == weeks[0].stratum.year }
  proved require linking.has_one_release_per_code(weeks)
  proved require weeks.size == 1 or every week in weeks { week.sampled > 0 or week.caught == 0 }
  claim result.size == weeks.size
  claim every at, week in weeks { is_result_for(result[at], week) }
  claim every at, week in weeks { is_expansion_of(result[at], week, weeks, min_rate) }
  claim every found in result { adds_up(found.outcome, found.caught) }
  claim every at, week in weeks {
    if week.sampled == 0 and (week.caught > 0 or weeks.size == 1) {
      result[at].estimates().is_empty()
    }
  }

  claim every at, found in result {
    if found.caught == 0 { has_no_fish(found.estimates()) }
  } by {
    closed_week_has_no_fish(found, weeks, at, min_rate)
  }

  claim every at, week in weeks { covers_tags(result[at].estimates(), week) } by {
    own_tags_are_covered(result[at], weeks, at, min_rate)
  }

  claim is_shared_out(result)
  claim every at, found in result { has_rows_for_tags(found) } by {
    tags_have_rows(found, weeks, at, min_rate)
  }

  releases = weeks.flat_map(week => week.tags.filter_map(tag => tag.release))
  sample = sample_of(weeks, releases, min_rate)
  proof releases_are_one_per_code(weeks)
  groups = groups_of(releases, weeks[0].stratum.year)
  results = weeks.map(week => result_of(week, sample, groups))

  proof groups_count_pool(groups, weeks, weeks[0].stratum.year)
  proof shares_add_up(results, weeks, groups, sample, min_rate)
  results
}

// `releases` has an item for each tag that was read.
fn sample_of(weeks: [Week], releases: [Frozen<Release>], min_rate: Percent) -> Sample {
  proved require not weeks.is_empty() and releases == releases_in(weeks)
  claim is_sample_of(result, weeks, min_rate) by { read_tags_are_counted(weeks) }

  Sample {
    first_week: weeks[0].stratum.week,
    last_week: weeks[weeks.size - 1].stratum.week,
    caught: pooling.total_caught(weeks),
    sampled: pooling.total_sampled(weeks),
    tags_found: weeks.sum(week => week.tags.size),
    tags_read: releases.size,
    is_thin: pooling.is_thin(weeks, min_rate),
  }
}

fn result_of(week: Week, sample: Sample, groups: [Frozen<Group>]) -> WeekResult {
  WeekResult {
    stratum: week.stratum,
    caught: week.caught,
    sampled: week.sampled,
    releases: week.tags.filter_map(tag => tag.release),
    sample,
    outcome: outcome_of(week, sample, groups),
  }
}

pub fn origin_of(release: Release, year: Year) -> Origin {
  Origin { hatchery: release.hatchery, age: year - release.brood_year }
}

// `releases` has an item for each tag that was read.
fn groups_of(releases: [Frozen<Release>], year: Year) -> List<Frozen<Group>> {
  proved require are_one_per_code(releases)
  claim result.all_distinct(group => group.origin)
  claim result.sum(group => group.tags) == releases.size
  claim every group in result { is_group_in(group.value, releases, year) }
  claim every release in releases {
    result.any(group => is_from(release.value, group.origin, year))
  }

  by_origin = releases.group_by(release => origin_of(release.value, year))
  groups = by_origin.keys().map(origin => group_of(origin, by_origin[origin]))
  proof groups_count_releases(groups, by_origin, releases, year)
  groups.sorted_by(group => group.origin)
}

// `releases` has an item for each of the group's tags.
fn group_of(origin: Origin, releases: [Frozen<Release>]) -> Frozen<Group> {
  proved require not releases.is_empty() and are_one_per_code(releases)
  claim result.origin == origin and is_group_of(result.value, releases)

  codes = codes_of(releases)
  tags = releases.size
  Frozen.of(Group { origin, codes, tags, release_factor: mean_factor(codes, tags) })
}

// `releases` has an item for each of a group's tags.
fn codes_of(releases: [Frozen<Release>]) -> List<CodeCount> {
  proved require are_one_per_code(releases)
  claim are_codes_in(result, releases)

  by_code = releases.group_by(release => release.tag_code)
  proof sum_by_groups(releases, release => release.tag_code, by_code, _ => 1)
  var codes = List<CodeCount>()
  for _, same in by_code {
    spec entries = by_code.entry_list()

    invariant codes.size + _rest.size() == by_code.size
    invariant every at, code in codes { code.release.tag_code == entries[at].key }
    invariant codes.sum(code => code.tags) == entries[..codes.size].sum(entry => entry.value.size)
    invariant every code in codes { is_code_in(code, releases) }

    proof count_same(
      releases,
      release => release.tag_code == same[0].tag_code,
      release => release == same[0],
    )
    codes.push(CodeCount { release: same[0], tags: same.size })
  }

  prove by_code.entry_list().sum(entry => entry.value.size) == releases.size
  prove codes.sum(code => code.tags) == releases.size
  codes.sorted_by(code => code.release.tag_code[..])
}

fn mean_factor(codes: [CodeCount], tags: Size) -> Fraction {
  claim is_mean_factor(result, codes, tags)

  fish = codes.map(fish_of_code)
  total = fraction.sum(fish)
  proof fraction.sum_matches(total, fish, codes.map(code => fish_for(code)))
  share = Fraction.of(1, tags)
  mean = total.times(share)
  spec all_fish = fraction.sum_of(codes.map(code => fish_for(code)))
  proof fraction.ratios_multiply(total, share, mean, all_fish, 1, tags)
  mean
}

fn fish_of_code(code: CodeCount) -> Fraction {
  claim result.is_ratio(fish_for(code))

  release_factor(code.release.value).times(Fraction.of(code.tags))
}

// How many of a release's fish there are for each one that has a tag.
pub fn release_factor(release: Release) -> Fraction {
  claim result.equals(release.tagged + release.untagged, release.tagged)

  Fraction.of(release.total(), release.tagged)
}

fn outcome_of(week: Week, sample: Sample, groups: [Frozen<Group>]) -> Outcome {
  claim (result is :unknown(:not_sampled)) == (week.caught > 0 and week.sampled == 0)
  claim is_outcome_for(result, week, sample) and adds_up(result, week.caught)
  claim if result is :estimated(estimates, _) {
    estimates.map(found => found.group) == groups and has_own_tags(estimates, week)
  }

  if week.caught > 0 and week.sampled == 0 { return :unknown(:not_sampled) }

  // Some of these fish came from hatcheries, but nothing says which.
  if sample.tags_found > 0 and sample.tags_read == 0 { return :unknown(:no_tag_read) }

  var own_tags = Map<Origin, Int>()
  for at, tag in week.tags {
    invariant every origin: Origin {
      (own_tags.get(origin) else 0) == week.tags[..at].count(
        done => done.release is some(release) and is_from(release.value, origin, week.stratum.year)
      )
    }

    if tag.release is some(release) {
      own_tags.increment(origin_of(release.value, week.stratum.year))
    }
  }

  estimates = groups.map(group => estimate(group, sample, week, own_tags.get(group.origin) else 0))
  :estimated(estimates, fraction.remainder(week.caught, estimates.map(found => found.fish)))
}

fn estimate(group: Frozen<Group>, sample: Sample, week: Week, week_tags: Size) -> Estimate {
  claim result.group == group
  claim result.week_tags == week_tags and is_scaled(result, sample, week)

  sample_factor = sample.sample_factor()
  read_factor = sample.read_factor()

  // The pool's inspected fish go by where the group's tags were found, and the rest by uninspected
  // catch. Both parts are multiplied by the group's tags, to keep them whole.
  inspected = sample.sampled * week_tags
  uninspected = i128(week.caught - week.sampled) * group.tags
  week_share = Fraction.of(inspected + uninspected, sample.caught * group.tags)
  fish =
    fraction.product(group.tags, [sample_factor, read_factor, group.release_factor, week_share])
  Estimate { group, week_tags, sample_factor, read_factor, week_share, fish }
}

pub spec fn adds_up(outcome: Outcome, caught: Int) -> Bool {
  :estimated(estimates, unassigned) = outcome else return true
  unassigned.completes(estimates.map(found => found.fish), caught)
}

// Whether each tag that was read in the week is in one of its estimates, and is only scaled up.
pub spec fn has_rows_for_tags(found: WeekResult) -> Bool {
  every release in found.releases {
    can_scale_up(found.sample) and any one in found.estimates() {
      is_from(release.value, one.group.origin, found.stratum.year)
    }
  }
}

pub spec fn can_scale_up(sample: Sample) -> Bool {
  0 < sample.tags_read <= sample.tags_found <= sample.sampled <= sample.caught
}

pub spec fn covers_tags(estimates: [Estimate], week: Week) -> Bool {
  every origin: Origin {
    fish_from(estimates, origin).top
      >= tags_from(week, origin) * fish_from(estimates, origin).bottom
  }
}

// Whether each hatchery and age's fish, over all of a pool's weeks, are exactly its tags times the
// pool's three factors.
pub spec fn is_shared_out(pool: [WeekResult]) -> Bool {
  every week in pool {
    every found in week.estimates() { is_pool_total(pool_fish(pool, found.group.origin), found) }
  }
}

pub spec fn pool_fish(pool: [WeekResult], origin: Origin) -> Ratio {
  fraction.sum_of(pool.map(week => fish_from(week.estimates(), origin)))
}

pub spec fn is_pool_total(fish: Ratio, found: Estimate) -> Bool {
  factors = [found.sample_factor, found.read_factor, found.group.release_factor]
  fish.bottom > 0
    and fish.top * fraction.bottoms(factors)
      == found.group.tags * fraction.tops(factors) * fish.bottom
}

// A hatchery and age that has no estimate gets no fish.
pub spec fn fish_from(estimates: [Estimate], origin: Origin) -> Ratio {
  at = estimates.find_where(found => found.group.origin == origin)
    else return Ratio { top: 0, bottom: 1 }
  estimates[at].fish.ratio()
}

pub spec fn is_expanded(results: [WeekResult], weeks: [Week], pool: Pool, min_rate: Int) -> Bool {
  pool.start <= pool.end <= min(results.size, weeks.size) and every at in pool.start..pool.end {
    is_expansion_of(results[at], weeks[at], weeks[pool.start..pool.end], min_rate)
  }
}

pub spec fn is_expansion_of(found: WeekResult, week: Week, pool: [Week], min_rate: Int) -> Bool {
  is_sample_of(found.sample, pool, min_rate)
    and is_outcome_for(found.outcome, week, found.sample)
    and if found.outcome is :estimated(estimates, _) {
      are_groups_of(estimates.map(one => one.group), pool) and has_own_tags(estimates, week)
    } else {
      true
    }
}

// Whether the sample counts each of the pool's fish and tags once.
pub spec fn is_sample_of(sample: Sample, pool: [Week], min_rate: Int) -> Bool {
  pool.size > 0
    and sample.first_week == pool[0].stratum.week
    and sample.last_week == pool[pool.size - 1].stratum.week
    and sample.caught == pool.sum(week => week.caught)
    and sample.sampled == pool.sum(week => week.sampled)
    and sample.tags_found == pool.sum(week => week.tags.size)
    and sample.tags_read == pool.sum(week => tags_read(week))
    and sample.is_thin == (sample.sampled > 0 and pooling.is_under_rate(pool, min_rate))
}

// A week is estimated unless nobody sampled its catch, or none of its pool's tags could be read.
pub spec fn is_outcome_for(outcome: Outcome, week: Week, sample: Sample) -> Bool {
  if week.caught > 0 and week.sampled == 0 { return outcome is :unknown(:not_sampled) }
  if sample.tags_found > 0 and sample.tags_read == 0 { return outcome is :unknown(:no_tag_read) }
  outcome is :estimated(estimates, _)
    and every found in estimates { is_scaled(found, sample, week) }
}

// Whether an estimate's factors are those of the sample, and it's exactly its tags times them.
pub spec fn is_scaled(found: Estimate, sample: Sample, week: Week) -> Bool {
  found.sample_factor.equals(sample.caught, sample.sampled)
    and found.read_factor.equals(sample.tags_found, sample.tags_read)
    and found.week_share.equals(
      sample.sampled * found.week_tags + (week.caught - week.sampled) * found.group.tags,
      sample.caught * found.group.tags,
    )
    and found.fish.is_product(found.group.tags, [
      found.sample_factor,
      found.read_factor,
      found.group.release_factor,
      found.week_share,
    ])
}

// Whether each tag that was read in the pool is in the one group for its hatchery and age.
pub spec fn are_groups_of(groups: [Frozen<Group>], pool: [Week]) -> Bool {
  groups.all_distinct(group => group.origin)
    and groups.sum(group => group.tags) == pool.sum(week => tags_read(week))
    and (every origin: Origin {
      groups.any(group => group.origin == origin) or pool.sum(week => tags_from(week, origin)) == 0
    })
    and (every group in groups { are_codes_of(group.value, pool) })
    and (every group in groups {
      is_mean_factor(group.release_factor, group.codes, group.tags)
    })
    and every group in groups {
      group.tags > 0 and group.tags == pool.sum(week => tags_from(week, group.origin))
    }
}

// Whether each of the group's tags is counted once, under its own release.
pub spec fn are_codes_of(group: Group, pool: [Week]) -> Bool {
  group.codes.all_distinct(code => code.release.tag_code)
    and group.codes.sum(code => code.tags) == group.tags
    and every code in group.codes {
      code.tags > 0
        and code.tags == pool.sum(week => week.tags.count(tag => tag.release == code.release))
        and every week in pool { is_from(code.release.value, group.origin, week.stratum.year) }
    }
}

pub spec fn has_own_tags(estimates: [Estimate], week: Week) -> Bool {
  every found in estimates { found.week_tags == tags_from(week, found.group.origin) }
}

pub spec fn tags_read(week: Week) -> Int { week.tags.count(tag => tag.release is not none) }

pub spec fn tags_from(week: Week, origin: Origin) -> Int {
  week.tags.count(
    tag => tag.release is some(release) and is_from(release.value, origin, week.stratum.year)
  )
}

pub spec fn is_from(release: Release, origin: Origin, year: Int) -> Bool {
  release.hatchery == origin.hatchery and release.brood_year + origin.age == year
}

// Whether `mean` is the fish that the codes' tags stand for, divided by the number of tags.
pub spec fn is_mean_factor(mean: Fraction, codes: [CodeCount], tags: Int) -> Bool {
  fish = fraction.sum_of(codes.map(code => fish_for(code)))
  mean.equals(fish.top, fish.bottom * tags)
}

// Each tag stands for its release's untagged fish too.
pub spec fn fish_for(code: CodeCount) -> Ratio {
  Ratio {
    top: code.tags * (code.release.tagged + code.release.untagged),
    bottom: code.release.tagged,
  }
}
