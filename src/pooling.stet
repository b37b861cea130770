// Joins the weeks that the user named, and joins weeks that were sampled too thinly to the weeks
// beside them.
import ./fraction { Fraction }
import ./linking { Week }
import ./records { WeekNumber }

pub type Percent = Int where 0 <= it <= 100

// The weeks that the user named, to be pooled whatever their sampling rates.
pub data WeekRange { first: WeekNumber, last: WeekNumber } where first < last

pub WeekRange is Shown {
  fn text(self) -> Text { "{@first}-{@last}" }
}

pub WeekRange is FromText {
  fn read(text: Str) -> WeekRange? {
    (before, after) = text.cut('-')
    first = try WeekNumber.of(try before.parse_digits(10))
    last = try WeekNumber.of(try (try after).parse_digits(10))
    if first < last { WeekRange { first, last } } else { none }
  }
}

// The weeks at start..end, which share one sample. Most pools are a single week.
pub data Pool { start: Size, end: Size }

// Goes through the weeks in order. While the newest pool is thin, it takes in the pool before it or
// the week after it, whichever gives it the higher sampling rate. A pool in the named range takes
// in all that it can, thin or not.
pub fn pool_weeks(weeks: [Week], min_rate: Percent, named: WeekRange?) -> List<Pool> {
  proved require linking.is_in_order(weeks)
  claim covers_once(result, weeks.size)
  claim every pool in result { is_unbroken(weeks, pool) }
  claim every pool in result { has_cause(weeks, pool, min_rate) }
  claim every pool in result { needs_last_week(weeks, pool, min_rate) }
  claim every pool in result { is_finished(weeks, pool, min_rate) }
  claim every pool in result {
    if is_under_rate(weeks[pool.start..pool.end], min_rate) { has_every_neighbor(weeks, pool) }
  }

  var pools = List<Pool>(), next = 0
  while next < weeks.size {
    // The pools so far hold just the weeks before `next`.
    invariant covers_once(pools, next) and next <= weeks.size
    invariant every done in pools { is_unbroken(weeks, done) }
    invariant every done in pools { is_finished(weeks, done, min_rate) }

    var pool = Pool { start: next, end: next + 1 }
    while is_named(weeks[pool.start], named) or is_thin(weeks[pool.start..pool.end], min_rate) {
      invariant covers_once(pools, pool.start) and pool.start < pool.end <= weeks.size
      invariant is_unbroken(weeks, pool) and has_cause(weeks, pool, min_rate)
      invariant every done in pools { is_finished(weeks, done, min_rate) }
      invariant needs_last_week(weeks, pool, min_rate)
      invariant every done in pools { needs_last_week(weeks, done, min_rate) }

      can_look_back = pool.start > 0 and can_pool(weeks[pool.start - 1], weeks[pool.start], named)
      can_look_ahead =
        pool.end < weeks.size and can_pool(weeks[pool.end - 1], weeks[pool.end], named)
      if can_look_back
          and (not can_look_ahead or prefers_earlier(weeks, pools[pools.size - 1], pool)) {
        pool.start = pools.remove(pools.size - 1).start
      } else if can_look_ahead {
        pool.end += 1
      } else {
        break
      }
    }

    pools.push(pool)
    next = pool.end
  }

  prove every pool in pools {
    if is_under_rate(weeks[pool.start..pool.end], min_rate) { has_every_neighbor(weeks, pool) }
  } by {
    no_neighbor_elsewhere(weeks, pool)
  }

  pools
}

pub fn is_thin(weeks: [Week], min_rate: Percent) -> Bool {
  claim result == is_under_rate(weeks, min_rate)

  100 * total_sampled(weeks) < min_rate * total_caught(weeks)
}

pub fn total_caught(weeks: [Week]) -> i128 { weeks.sum(week => i128(week.caught)) }
pub fn total_sampled(weeks: [Week]) -> i128 { weeks.sum(week => i128(week.sampled)) }

// Whether `pool` gets at least as high a rate from the pool before it as from the week after it.
fn prefers_earlier(weeks: [Week], earlier: Pool, pool: Pool) -> Bool {
  with_earlier = sampling_rate(weeks[earlier.start..pool.end])
  with_later = sampling_rate(weeks[pool.start..pool.end + 1])
  not with_earlier.is_less_than(with_later)
}

fn sampling_rate(weeks: [Week]) -> Fraction {
  Fraction.of(total_sampled(weeks), total_caught(weeks))
}

fn can_pool(first: Week, second: Week, named: WeekRange?) -> Bool {
  can_share(first, named)
    and can_share(second, named)
    and second.stratum.follows(first.stratum)
    and is_named(first, named) == is_named(second, named)
}

// A week that nobody sampled stays alone, so that its catch isn't credited to a neighbor's tags. A
// closed week has no catch to credit, and is pooled if it was named.
fn can_share(week: Week, named: WeekRange?) -> Bool {
  week.sampled > 0 or (week.caught == 0 and is_named(week, named))
}

fn is_named(week: Week, named: WeekRange?) -> Bool {
  named is some(range) and range.first <= week.stratum.week <= range.last
}

// Whether each of the first `count` weeks is in exactly one of the pools.
pub spec fn covers_once(pools: [Pool], count: Int) -> Bool {
  count == (if pools.size == 0 { 0 } else { pools[pools.size - 1].end })
    and (pools.size == 0 or pools[0].start == 0)
    and (every pool in pools { pool.start < pool.end <= count })
    and (every at in 1..pools.size { pools[at].start == pools[at - 1].end })
}

// Whether the week at `at` could share a pool with the one before it in the list.
pub spec fn is_joint(weeks: [Week], at: Int) -> Bool {
  0 < at < weeks.size and are_neighbors(weeks[at - 1], weeks[at])
}

// Whether two weeks are adjacent, in one fishery, and both sampled.
pub spec fn are_neighbors(before: Week, after: Week) -> Bool {
  before.stratum.area == after.stratum.area
    and before.stratum.species == after.stratum.species
    and before.stratum.year == after.stratum.year
    and before.stratum.week + 1 == after.stratum.week
    and before.sampled != 0
    and after.sampled != 0
}

// A pool never crosses a gap, or reaches into another area, species or year, or an unsampled week.
pub spec fn is_unbroken(weeks: [Week], pool: Pool) -> Bool {
  every at in pool.start + 1..pool.end { is_joint(weeks, at) }
}

// Weeks are only pooled if one of them was thin.
pub spec fn has_cause(weeks: [Week], pool: Pool, min_rate: Int) -> Bool {
  pool.end == pool.start + 1 or any at in pool.start..pool.end {
    at < weeks.size and 100 * weeks[at].sampled < min_rate * weeks[at].caught
  }
}

// A pool doesn't grow on once it has enough. Either it would be thin without its last week, or it
// ends in a thin stretch that had to join the weeks before it.
pub spec fn needs_last_week(weeks: [Week], pool: Pool, min_rate: Int) -> Bool {
  pool.start < pool.end <= weeks.size
    and (pool.end == pool.start + 1
      or is_under_rate(weeks[pool.start..pool.end - 1], min_rate)
      or any at in pool.start + 1..pool.end { is_under_rate(weeks[at..pool.end], min_rate) })
}

// A pool only stays thin if there's no week left that it could take in.
pub spec fn is_finished(weeks: [Week], pool: Pool, min_rate: Int) -> Bool {
  pool.start <= pool.end <= weeks.size
    and if is_under_rate(weeks[pool.start..pool.end], min_rate) {
      not is_joint(weeks, pool.start) and not is_joint(weeks, pool.end)
    } else {
      true
    }
}

// Whether the pool holds every neighbor of each of its weeks, wherever that is in the list.
pub spec fn has_every_neighbor(weeks: [Week], pool: Pool) -> Bool {
  every first, before in weeks {
    every second, after in weeks {
      if are_neighbors(before, after) {
        (pool.start <= first < pool.end) == (pool.start <= second < pool.end)
      }
    }
  }
}

proof fn no_neighbor_elsewhere(weeks: [Week], pool: Pool) {
  require linking.is_in_order(weeks)
  require not is_joint(weeks, pool.start) and not is_joint(weeks, pool.end)
  claim has_every_neighbor(weeks, pool)
}

pub spec fn is_under_rate(weeks: [Week], min_rate: Int) -> Bool {
  100 * weeks.sum(week => week.sampled) < min_rate * weeks.sum(week => week.caught)
}
