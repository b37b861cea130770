// Lemmas about how a pool's fish are shared among its weeks.
part of expansion

// The top of a week's share, over the pool's catch times the group's tags.
spec fn weight(week: Week, group: Group, sample: Sample) -> Int {
  sample.sampled * tags_from(week, group.origin) + (week.caught - week.sampled) * group.tags
}

// What an estimate comes to, once the pool's catch and the group's tags are canceled.
proof fn estimate_by_weight(found: Estimate, week: Week, sample: Sample) {
  require is_scaled(found, sample, week), found.week_tags == tags_from(week, found.group.origin)
  require sample.caught > 0, found.group.tags > 0
  claim found.fish.equals(
    weight(week, found.group.value, sample) * sample.tags_found * found.group.release_factor.top(),
    sample.sampled * sample.tags_read * found.group.release_factor.bottom(),
  )

  mean = found.group.release_factor
  tags = found.group.tags
  top = weight(week, found.group.value, sample)
  factors = [found.sample_factor, found.read_factor, mean, found.week_share]
  prove fraction.tops(factors)
      == found.sample_factor.top() * found.read_factor.top() * mean.top()
        * found.week_share.top() by {
    unfold fraction.tops(factors) 5
  }

  prove fraction.bottoms(factors)
    == found.sample_factor.bottom() * found.read_factor.bottom() * mean.bottom()
      * found.week_share.bottom()

  swap_factor(
    found.fish,
    found.sample_factor,
    tags * found.read_factor.top() * mean.top() * found.week_share.top(),
    found.read_factor.bottom() * mean.bottom() * found.week_share.bottom(),
    sample.caught,
    sample.sampled,
  )
  swap_factor(
    found.fish,
    found.week_share,
    tags * sample.caught * mean.top() * sample.tags_found,
    sample.sampled * mean.bottom() * sample.tags_read,
    top,
    sample.caught * tags,
  )
}

proof fn counts_are_nested(pool: [Week], origin: Origin) {
  claim pool.sum(week => tags_from(week, origin))
    <= pool.sum(week => tags_read(week))
    <= pool.sum(week => week.tags.size)
    <= pool.sum(week => week.sampled)
    <= pool.sum(week => week.caught)
}

proof fn tags_stand_for_themselves(codes: [CodeCount]) {
  claim fraction.sum_of(codes.map(code => fish_for(code))).top
    >= codes.sum(code => code.tags) * fraction.sum_of(codes.map(code => fish_for(code))).bottom

  if codes.size > 0 { tags_stand_for_themselves(codes[..codes.size - 1]) }
}

proof fn estimate_covers_tags(found: Estimate, week: Week, sample: Sample) {
  require is_scaled(found, sample, week), found.week_tags == tags_from(week, found.group.origin)
  require 0
    < found.group.tags
    <= sample.tags_read
    <= sample.tags_found
    <= sample.sampled
    <= sample.caught
  require is_mean_factor(found.group.release_factor, found.group.codes, found.group.tags)
  require found.group.codes.sum(code => code.tags) == found.group.tags
  claim found.fish.top() >= found.week_tags * found.fish.bottom()

  mean = found.group.release_factor
  tags_stand_for_themselves(found.group.codes)
  prove mean.top() >= mean.bottom()
  estimate_by_weight(found, week, sample)
  top = weight(week, found.group.value, sample)
  prove top >= sample.sampled * found.week_tags
  product_grows(sample.tags_read, mean.bottom(), sample.tags_found, mean.top())
  product_grows(
    sample.sampled * found.week_tags,
    sample.tags_read * mean.bottom(),
    top,
    sample.tags_found * mean.top(),
  )
  is_at_least(
    found.fish,
    top * sample.tags_found * mean.top(),
    sample.sampled * sample.tags_read * mean.bottom(),
    found.week_tags,
  )
}

proof fn own_tags_are_covered(found: WeekResult, pool: [Week], at: Int, min_rate: Int) {
  require 0 <= at < pool.size, is_expansion_of(found, pool[at], pool, min_rate)
  claim covers_tags(found.estimates(), pool[at])

  prove every one in found.estimates() { one.fish.top() >= one.week_tags * one.fish.bottom() } by {
    counts_are_nested(pool, one.group.origin)
    estimate_covers_tags(one, pool[at], found.sample)
  }

  prove every origin: Origin {
    tags_from(pool[at], origin) == 0 or found.estimates().any(one => one.group.origin == origin)
  }
}

proof fn tags_have_rows(found: WeekResult, pool: [Week], at: Int, min_rate: Int) {
  require 0 <= at < pool.size, is_expansion_of(found, pool[at], pool, min_rate)
  require is_result_for(found, pool[at])
  claim has_rows_for_tags(found)

  prove every release in found.releases {
    can_scale_up(found.sample) and any one in found.estimates() {
      is_from(release.value, one.group.origin, found.stratum.year)
    }
  } by {
    origin = origin_of(release.value, found.stratum.year)
    prove pool.sum(week => tags_from(week, origin)) > 0
  }
}

proof fn closed_week_has_no_fish(found: WeekResult, pool: [Week], at: Int, min_rate: Int) {
  require 0 <= at < pool.size, is_expansion_of(found, pool[at], pool, min_rate)
  require pool[at].caught == 0
  claim has_no_fish(found.estimates())

  prove every one in found.estimates() { one.week_share.top() == 0 and one.fish.top() == 0 } by {
    counts_are_nested(pool, one.group.origin)
    estimate_is_zero(one, pool[at], found.sample)
  }
}

proof fn estimate_is_zero(found: Estimate, week: Week, sample: Sample) {
  require is_scaled(found, sample, week), found.week_tags == 0, week.caught == 0
  require sample.caught > 0, found.group.tags > 0
  claim found.week_share.top() == 0 and found.fish.top() == 0

  prove found.week_share.equals(0, sample.caught * found.group.tags)
  prove found.week_share.top() == 0

  factors = [found.sample_factor, found.read_factor, found.group.release_factor, found.week_share]
  prove fraction.tops(factors) == 0 by { unfold fraction.tops(factors) 5 }
  prove fraction.bottoms(factors) > 0 by { unfold fraction.bottoms(factors) 5 }
}

// In a product, a factor can be replaced by any ratio that it equals.
proof fn swap_factor(
  product: Fraction,
  factor: Fraction,
  rest_top: Int,
  rest_bottom: Int,
  top: Int,
  bottom: Int,
) {
  require product.equals(rest_top * factor.top(), rest_bottom * factor.bottom())
  require factor.equals(top, bottom)
  claim product.equals(rest_top * top, rest_bottom * bottom)
}

proof fn is_at_least(number: Fraction, top: Int, bottom: Int, least: Int) {
  require number.equals(top, bottom), bottom > 0, top >= least * bottom
  claim number.top() >= least * number.bottom()
}

// Whether `fish` is `parts` of the equal parts in which a group's fish are shared.
spec fn is_weighted(fish: Ratio, parts: Int, group: Group, sample: Sample) -> Bool {
  fish.bottom > 0
    and fish.top * (sample.sampled * sample.tags_read * group.release_factor.bottom())
      == parts * (sample.tags_found * group.release_factor.top()) * fish.bottom
}

proof fn shares_add_up(
  results: [WeekResult],
  pool: [Week],
  groups: [Frozen<Group>],
  sample: Sample,
  min_rate: Int,
) {
  require results.size == pool.size,
    is_sample_of(sample, pool, min_rate),
    are_groups_of(groups, pool)
  require pool.size == 1 or every week in pool { week.sampled > 0 or week.caught == 0 }
  require every at, week in pool { has_groups(results[at], week, groups, sample) }
  claim is_shared_out(results)

  prove every week in results {
    every found in week.estimates() { is_pool_total(pool_fish(results, found.group.origin), found) }
  } by {
    counts_are_nested(pool, found.group.origin)
    prove groups.has(found.group)
    prove every other, own in pool {
      is_weighted(
        fish_from(results[other].estimates(), found.group.origin),
        weight(own, found.group.value, sample),
        found.group.value,
        sample,
      )
    } by {
      week_is_weighted(results[other], own, groups, found.group, sample)
    }

    weighted_sum(results, pool, found.group.value, sample)
    sum_of_weights(pool, found.group.value, sample)
    whole_weight(pool_fish(results, found.group.origin), found, sample)
  }
}

spec fn has_groups(found: WeekResult, week: Week, groups: [Frozen<Group>], sample: Sample) -> Bool {
  is_outcome_for(found.outcome, week, sample)
    and if found.outcome is :estimated(estimates, _) {
      estimates.map(one => one.group) == groups and has_own_tags(estimates, week)
    } else {
      true
    }
}

proof fn week_is_weighted(
  found: WeekResult,
  week: Week,
  groups: [Frozen<Group>],
  group: Frozen<Group>,
  sample: Sample,
) {
  require has_groups(found, week, groups, sample),
    groups.has(group),
    groups.all_distinct(one => one.origin)
  require week.sampled > 0 or week.caught == 0,
    sample.tags_read > 0,
    sample.caught > 0,
    group.tags > 0
  claim is_weighted(
    fish_from(found.estimates(), group.origin),
    weight(week, group.value, sample),
    group.value,
    sample,
  )

  if groups.find(group) is some(at) { estimate_by_weight(found.estimates()[at], week, sample) }
}

proof fn weighted_sum(results: [WeekResult], pool: [Week], group: Group, sample: Sample) {
  require results.size == pool.size
  require every at, week in pool {
    is_weighted(
      fish_from(results[at].estimates(), group.origin),
      weight(week, group, sample),
      group,
      sample,
    )
  }

  claim is_weighted(
    pool_fish(results, group.origin),
    pool.sum(week => weight(week, group, sample)),
    group,
    sample,
  )

  if pool.size > 0 {
    last = pool.size - 1
    weighted_sum(results[..last], pool[..last], group, sample)
    weights_add(
      pool_fish(results[..last], group.origin),
      fish_from(results[last].estimates(), group.origin),
      pool_fish(results, group.origin),
      pool[..last].sum(week => weight(week, group, sample)),
      weight(pool[last], group, sample),
      group,
      sample,
    )
  }
}

proof fn weights_add(
  a: Ratio,
  b: Ratio,
  both: Ratio,
  a_parts: Int,
  b_parts: Int,
  group: Group,
  sample: Sample,
) {
  require is_weighted(a, a_parts, group, sample), is_weighted(b, b_parts, group, sample)
  require both.top == a.top * b.bottom + b.top * a.bottom, both.bottom == a.bottom * b.bottom
  claim is_weighted(both, a_parts + b_parts, group, sample)
}

proof fn sum_of_weights(pool: [Week], group: Group, sample: Sample) {
  claim pool.sum(week => weight(week, group, sample))
    == sample.sampled * pool.sum(week => tags_from(week, group.origin))
      + (pool.sum(week => week.caught) - pool.sum(week => week.sampled)) * group.tags

  if pool.size > 0 { sum_of_weights(pool[..pool.size - 1], group, sample) }
}

proof fn whole_weight(fish: Ratio, found: Estimate, sample: Sample) {
  require is_weighted(fish, sample.caught * found.group.tags, found.group.value, sample)
  require found.sample_factor.equals(sample.caught, sample.sampled), sample.sampled > 0
  require found.read_factor.equals(sample.tags_found, sample.tags_read), sample.tags_read > 0
  claim is_pool_total(fish, found)

  mean = found.group.release_factor
  factors = [found.sample_factor, found.read_factor, mean]
  prove fraction.tops(factors) == found.sample_factor.top() * found.read_factor.top() * mean.top()

  prove fraction.bottoms(factors)
    == found.sample_factor.bottom() * found.read_factor.bottom() * mean.bottom()

  tags = found.group.tags
  use_factor(
    found.sample_factor,
    sample.caught,
    sample.sampled,
    fish.top * sample.tags_read * mean.bottom(),
    tags * sample.tags_found * mean.top() * fish.bottom,
  )
}

proof fn use_factor(factor: Fraction, top: Int, bottom: Int, left: Int, right: Int) {
  require factor.equals(top, bottom), bottom > 0, left * bottom == right * top
  claim left * factor.bottom() == right * factor.top()
}
