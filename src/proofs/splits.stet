// Lemmas that relate the splits of the range to the pools.
part of splits

proof fn breaks_match_pools(
  weeks: [Week],
  pools: [Pool],
  min_rate: Int,
  fishery: Fishery,
  range: WeekRange,
) {
  require linking.is_in_order(weeks), pooling.covers_once(pools, weeks.size)
  require every pool in pools {
    pooling.is_unbroken(weeks, pool, range) and pooling.is_finished(weeks, pool, min_rate, range)
  }

  claim are_one_pool(weeks, pools, fishery, range)
    == every at in 1..weeks.size { not is_break(weeks, at, fishery, range) }

  prove every at in 1..weeks.size {
    if is_break(weeks, at, fishery, range) { not are_one_pool(weeks, pools, fishery, range) }
  } by {
    break_parts_pools(weeks, pools, at, fishery, range)
  }

  if every at in 1..weeks.size { not is_break(weeks, at, fishery, range) } {
    prove every pool in pools { has_all_or_none(weeks, pool, fishery, range) } by {
      pool_takes_all(weeks, pool, min_rate, fishery, range)
    }
  }
}

proof fn has_pool(pools: [Pool], count: Int, at: Int) {
  require pooling.covers_once(pools, count), 0 <= at < count
  claim any pool in pools { pool.start <= at < pool.end }

  last = pools.size - 1
  if at < pools[last].start { has_pool(pools[..last], pools[last].start, at) }
}

proof fn break_parts_pools(
  weeks: [Week],
  pools: [Pool],
  at: Int,
  fishery: Fishery,
  range: WeekRange,
) {
  require pooling.covers_once(pools, weeks.size),
    every pool in pools { pooling.is_unbroken(weeks, pool, range) }
  require is_break(weeks, at, fishery, range)
  claim not are_one_pool(weeks, pools, fishery, range)

  has_pool(pools, weeks.size, at)
}

// A fishery's named weeks are next to each other in the list, so a pool could only part them at one
// of its ends.
proof fn pool_takes_all(
  weeks: [Week],
  pool: Pool,
  min_rate: Int,
  fishery: Fishery,
  range: WeekRange,
) {
  require linking.is_in_order(weeks), pooling.is_unbroken(weeks, pool, range)
  require pooling.is_finished(weeks, pool, min_rate, range)
  require not is_break(weeks, pool.start, fishery, range),
    not is_break(weeks, pool.end, fishery, range)
  claim has_all_or_none(weeks, pool, fishery, range)

  pooling.pool_has_one_side(weeks, pool, range)
}
