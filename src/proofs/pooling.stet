// Lemmas that say which weeks a pool can hold.
part of pooling

pub proof fn pool_has_one_side(weeks: [Week], pool: Pool, named: WeekRange?) {
  require pool.start < pool.end <= weeks.size, is_unbroken(weeks, pool, named)
  claim every at in pool.start..pool.end {
    is_inside(weeks[at], named) == is_inside(weeks[pool.start], named)
  }
}

proof fn no_neighbor_elsewhere(weeks: [Week], pool: Pool, named: WeekRange?) {
  require linking.is_in_order(weeks)
  require not is_joint(weeks, pool.start, named) and not is_joint(weeks, pool.end, named)
  claim has_every_neighbor(weeks, pool, named)
}
