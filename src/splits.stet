// Finds where the range of --pool is split, so that a fishery's weeks in it aren't all one pool.
part proofs/splits

import ./linking { Week }
import ./pooling { Percent, Pool }
import ./records { Fishery, WeekNumber }
import ./week_range { WeekRange }

// Why a week splits the range.
pub type Cause = missing | not_sampled

// A week that splits the range. A missing week has the line of the week after the gap.
pub data Split { week: WeekNumber, cause: Cause, line: Int }

// Returns the earliest split of each fishery whose weeks in the range aren't all one pool.
pub fn find(weeks: [Week], range: WeekRange) -> Map<Fishery, Split> {
  claim every fishery: Fishery {
    result.has(fishery) == any at in 1..weeks.size { is_break(weeks, at, fishery, range) }
  }

  var found = Map<Fishery, Split>()
  for at in 1..weeks.size {
    invariant every key: Fishery {
      found.has(key) == any done in 1..at { is_break(weeks, done, key, range) }
    }

    before = weeks[at - 1]
    after = weeks[at]
    if not pooling.is_named(before, range) or not pooling.is_named(after, range) { continue }
    fishery = after.stratum.fishery()
    if before.stratum.fishery() != fishery or found.has(fishery) { continue }
    if not pooling.can_pool(before, after, range) {
      found[fishery] = split_between(before, after, range)
    }
  }

  found
}

fn split_between(before: Week, after: Week, range: WeekRange) -> Split {
  if not pooling.can_share(before, range) {
    Split { week: before.stratum.week, cause: :not_sampled, line: before.line }
  } else if not after.stratum.follows(before.stratum) {
    Split { week: before.stratum.week + 1, cause: :missing, line: after.line }
  } else {
    Split { week: after.stratum.week, cause: :not_sampled, line: after.line }
  }
}

// A fishery has a split exactly when its weeks in the range aren't all one pool, at any rate.
pub proof fn splits_match_pools(
  weeks: [Week],
  min_rate: Percent,
  fishery: Fishery,
  range: WeekRange,
) {
  require linking.is_in_order(weeks)
  claim if find(weeks, range) returns found
      and pooling.pool_weeks(weeks, min_rate, range) returns pools {
    found.has(fishery) != are_one_pool(weeks, pools, fishery, range)
  }

  if pooling.pool_weeks(weeks, min_rate, range) returns pools {
    breaks_match_pools(weeks, pools, min_rate, fishery, range)
  }
}

// Whether the week at `at` and the one before it are both named weeks of the fishery, and can't
// share a pool.
pub spec fn is_break(weeks: [Week], at: Int, fishery: Fishery, range: WeekRange) -> Bool {
  0 < at < weeks.size
    and is_named_in(weeks[at - 1], fishery, range)
    and is_named_in(weeks[at], fishery, range)
    and not pooling.is_joint(weeks, at, range)
}

pub spec fn is_named_in(week: Week, fishery: Fishery, range: WeekRange) -> Bool {
  week.stratum.area == fishery.area
    and week.stratum.species == fishery.species
    and week.stratum.year == fishery.year
    and pooling.is_inside(week, range)
}

// Whether the fishery's weeks in the range are all in the same pool.
pub spec fn are_one_pool(weeks: [Week], pools: [Pool], fishery: Fishery, range: WeekRange) -> Bool {
  every pool in pools { has_all_or_none(weeks, pool, fishery, range) }
}

pub spec fn has_all_or_none(weeks: [Week], pool: Pool, fishery: Fishery, range: WeekRange) -> Bool {
  every first, one in weeks {
    every second, other in weeks {
      if is_named_in(one, fishery, range) and is_named_in(other, fishery, range) {
        (pool.start <= first < pool.end) == (pool.start <= second < pool.end)
      }
    }
  }
}
