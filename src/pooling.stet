// Joins the weeks that the user named, and joins weeks that were sampled too thinly to the weeks
// beside them.
part proofs/pooling

import ./fraction { Fraction }
import ./linking { Week }
import ./week_range { WeekRange }

pub type Percent = Int where 0 <= it <= 100

// The weeks at start..end, which share one sample. Most pools are a single week.
pub data Pool { start: Size, end: Size }

// Goes through the weeks in order. While the newest pool is thin, it takes in the pool before it or
// the week after it, whichever gives it the higher sampling rate. A pool in the named range takes
// in all that it can, thin or not.
pub fn pool_weeks(weeks: [Week], min_rate: Percent, named: WeekRange?) -> List<Pool> {
  proved require linking.is_in_order(weeks)
  claim covers_once(result, weeks.size)
  claim every pool in result { is_unbroken(weeks, pool, named) }
  claim every pool in result { is_justified(weeks, pool, min_rate, named) }
  claim every pool in result { needs_last_week(weeks, pool, min_rate, named) }
  claim every pool in result { is_finished(weeks, pool, min_rate, named) }
  claim every pool in result {
    if wants_more(weeks, pool, min_rate, named) { has_every_neighbor(weeks, pool, named) }
  }

  // No pool has weeks both inside and outside the range.
  claim every pool in result { is_on_one_side(weeks[pool.start..pool.end], named) }

  // Catch that nobody sampled is never in a pool's catch beside another week's sample.
  claim every pool in result {
    every week in weeks[pool.start..pool.end] {
      if week.caught > 0 and week.sampled == 0 { pool.end == pool.start + 1 }
    }
  }

  var pools = List<Pool>(), next = 0
  while next < weeks.size {
    // The pools so far hold just the weeks before `next`.
    invariant covers_once(pools, next) and next <= weeks.size
    invariant every done in pools { is_unbroken(weeks, done, named) }
    invariant every done in pools { is_finished(weeks, done, min_rate, named) }

    var pool = Pool { start: next, end: next + 1 }
    while is_named(weeks[pool.start], named) or is_thin(weeks[pool.start..pool.end], min_rate) {
      // The newest pool begins where the others end.
      invariant covers_once(pools, pool.start) and pool.start < pool.end <= weeks.size
      invariant is_unbroken(weeks, pool, named) and is_justified(weeks, pool, min_rate, named)
      invariant every done in pools { is_finished(weeks, done, min_rate, named) }
      invariant is_inside(weeks[pool.start], named) == is_inside(weeks[pool.end - 1], named)

      can_look_back = pool.start > 0 and can_pool(weeks[pool.start - 1], weeks[pool.start], named)
      can_look_ahead =
        pool.end < weeks.size and can_pool(weeks[pool.end - 1], weeks[pool.end], named)
      if can_look_back
          and (not can_look_ahead or prefers_earlier(weeks, pools[pools.size - 1], pool)) {
        proof pool_has_one_side(weeks, pools[pools.size - 1], named)
        pool.start = pools.remove(pools.size - 1).start
      } else if can_look_ahead {
        pool.end += 1
      } else {
        break
      }
    }

    pools.push(pool)
    next = pool.end
  }

  prove every pool in pools { is_on_one_side(weeks[pool.start..pool.end], named) } by {
    pool_has_one_side(weeks, pool, named)
  }

  prove every pool in pools {
    if wants_more(weeks, pool, min_rate, named) { has_every_neighbor(weeks, pool, named) }
  } by {
    no_neighbor_elsewhere(weeks, pool, named)
  }

  pools
}

// Whether the weeks were sampled, but at under the minimum rate. Catch that nobody sampled isn't
// thin, since there's no sample to improve or to doubt. It's unknown.
pub fn is_thin(weeks: [Week], min_rate: Percent) -> Bool {
  claim result == (weeks.sum(week => week.sampled) > 0 and is_under_rate(weeks, min_rate))

  sampled = total_sampled(weeks)
  sampled > 0 and 100 * sampled < min_rate * total_caught(weeks)
}

pub fn total_caught(weeks: [Week]) -> i128 { weeks.sum(week => i128(week.caught)) }
pub fn total_sampled(weeks: [Week]) -> i128 { weeks.sum(week => i128(week.sampled)) }

// Whether `pool` gets at least as high a rate from the pool before it as from the week after it.
fn prefers_earlier(weeks: [Week], earlier: Pool, pool: Pool) -> Bool {
  with_earlier = sampling_rate(weeks[earlier.start..pool.end])
  with_later = sampling_rate(weeks[pool.start..pool.end + 1])
  not with_earlier.is_less_than(with_later)
}

fn sampling_rate(weeks: [Week]) -> Fraction {
  Fraction.of(total_sampled(weeks), total_caught(weeks))
}

pub fn can_pool(first: Week, second: Week, named: WeekRange?) -> Bool {
  can_share(first, named)
    and can_share(second, named)
    and second.stratum.follows(first.stratum)
    and is_named(first, named) == is_named(second, named)
}

// A week that nobody sampled stays alone, so that its catch isn't credited to a neighbor's tags. A
// closed week has no catch to credit, and is pooled if it was named.
pub fn can_share(week: Week, named: WeekRange?) -> Bool {
  week.sampled > 0 or (week.caught == 0 and is_named(week, named))
}

pub fn is_named(week: Week, named: WeekRange?) -> Bool {
  named is some(range) and range.first <= week.stratum.week <= range.last
}

// Whether each of the first `count` weeks is in exactly one of the pools.
pub spec fn covers_once(pools: [Pool], count: Int) -> Bool {
  count == (if pools.size == 0 { 0 } else { pools[pools.size - 1].end })
    and (pools.size == 0 or pools[0].start == 0)
    and (every pool in pools { pool.start < pool.end <= count })
    and (every at in 1..pools.size { pools[at].start == pools[at - 1].end })
}

// Whether the week at `at` could share a pool with the one before it in the list.
pub spec fn is_joint(weeks: [Week], at: Int, named: WeekRange?) -> Bool {
  0 < at < weeks.size and are_neighbors(weeks[at - 1], weeks[at], named)
}

pub spec fn is_inside(week: Week, named: WeekRange?) -> Bool {
  range = named else return false
  week.stratum.week >= range.first and week.stratum.week <= range.last
}

pub spec fn is_on_one_side(pool: [Week], named: WeekRange?) -> Bool {
  (every week in pool { is_inside(week, named) })
    or every week in pool { not is_inside(week, named) }
}

// Whether two weeks are adjacent and in one fishery. Both must be outside the range and sampled, or
// both inside it and either sampled or closed.
pub spec fn are_neighbors(before: Week, after: Week, named: WeekRange?) -> Bool {
  before.stratum.area == after.stratum.area
    and before.stratum.species == after.stratum.species
    and before.stratum.year == after.stratum.year
    and before.stratum.week + 1 == after.stratum.week
    and if is_inside(before, named) {
      is_inside(after, named)
        and (before.sampled != 0 or before.caught == 0)
        and (after.sampled != 0 or after.caught == 0)
    } else {
      not is_inside(after, named) and before.sampled != 0 and after.sampled != 0
    }
}

// A pool never crosses a gap or an end of the range, or reaches into another area, species or year,
// or an unsampled week.
pub spec fn is_unbroken(weeks: [Week], pool: Pool, named: WeekRange?) -> Bool {
  every at in pool.start + 1..pool.end { is_joint(weeks, at, named) }
}

// Weeks are only pooled if one of them was thin, or they were named.
pub spec fn is_justified(weeks: [Week], pool: Pool, min_rate: Int, named: WeekRange?) -> Bool {
  pool.end == pool.start + 1 or any at in pool.start..pool.end {
    at < weeks.size
      and (is_inside(weeks[at], named) or 100 * weeks[at].sampled < min_rate * weeks[at].caught)
  }
}

// Outside the range, a pool doesn't grow on once it has enough. Either it would be thin without its
// last week, or it ends in a thin stretch that had to join the weeks before it.
pub spec fn needs_last_week(weeks: [Week], pool: Pool, min_rate: Int, named: WeekRange?) -> Bool {
  pool.start < pool.end <= weeks.size
    and (pool.end == pool.start + 1
      or is_inside(weeks[pool.end - 1], named)
      or is_under_rate(weeks[pool.start..pool.end - 1], min_rate)
      or any at in pool.start + 1..pool.end { is_under_rate(weeks[at..pool.end], min_rate) })
}

pub spec fn wants_more(weeks: [Week], pool: Pool, min_rate: Int, named: WeekRange?) -> Bool {
  pool.start < pool.end <= weeks.size
    and (is_inside(weeks[pool.start], named)
      or is_under_rate(weeks[pool.start..pool.end], min_rate))
}

// A thin or named pool has no week left that it could take in.
pub spec fn is_finished(weeks: [Week], pool: Pool, min_rate: Int, named: WeekRange?) -> Bool {
  pool.start < pool.end <= weeks.size
    and if wants_more(weeks, pool, min_rate, named) {
      not is_joint(weeks, pool.start, named) and not is_joint(weeks, pool.end, named)
    } else {
      true
    }
}

// Whether the pool holds every neighbor of each of its weeks, wherever that is in the list.
pub spec fn has_every_neighbor(weeks: [Week], pool: Pool, named: WeekRange?) -> Bool {
  every first, before in weeks {
    every second, after in weeks {
      if are_neighbors(before, after, named) {
        (pool.start <= first < pool.end) == (pool.start <= second < pool.end)
      }
    }
  }
}

pub spec fn is_under_rate(weeks: [Week], min_rate: Int) -> Bool {
  100 * weeks.sum(week => week.sampled) < min_rate * weeks.sum(week => week.caught)
}
