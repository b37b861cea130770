// Lemmas about how a pool's fish are shared among its weeks.
part of expansion

// The top of a week's share, over the pool's catch times the group's tags.
spec fn weight(week: Week, group: Group, sample: Sample) -> Int {
  sample.sampled * tags_from(week, group.origin) + (week.caught - week.sampled) * group.tags
}

// What an estimate comes to, once the pool's catch and the group's tags are canceled.
proof fn estimate_by_weight(found: Estimate, week: Week, sample: Sample) {
  require is_scaled(found, sample, week), found.week_tags == tags_from(week, found.group.origin)
  require sample.caught > 0, found.group.tags > 0
  claim found.fish.equals(
    weight(week, found.group.value, sample) * sample.tags_found * found.group.release_factor.top(),
    sample.sampled * sample.tags_read * found.group.release_factor.bottom(),
  )

  mean = found.group.release_factor
  tags = found.group.tags
  top = weight(week, found.group.value, sample)
  factors = [found.sample_factor, found.read_factor, mean, found.week_share]
  prove fraction.tops(factors)
      == found.sample_factor.top() * found.read_factor.top() * mean.top()
        * found.week_share.top() by {
    unfold fraction.tops(factors) 5
  }

  prove fraction.bottoms(factors)
      == found.sample_factor.bottom() * found.read_factor.bottom() * mean.bottom()
        * found.week_share.bottom() by {
    unfold fraction.bottoms(factors) 5
  }

  swap_factor(
    found.fish,
    found.sample_factor,
    tags * found.read_factor.top() * mean.top() * found.week_share.top(),
    found.read_factor.bottom() * mean.bottom() * found.week_share.bottom(),
    sample.caught,
    sample.sampled,
  )
  swap_factor(
    found.fish,
    found.read_factor,
    tags * sample.caught * mean.top() * found.week_share.top(),
    sample.sampled * mean.bottom() * found.week_share.bottom(),
    sample.tags_found,
    sample.tags_read,
  )
  swap_factor(
    found.fish,
    found.week_share,
    tags * sample.caught * mean.top() * sample.tags_found,
    sample.sampled * mean.bottom() * sample.tags_read,
    top,
    sample.caught * tags,
  )
}

proof fn counts_are_nested(pool: [Week], origin: Origin) {
  claim pool.sum(week => tags_from(week, origin))
    <= pool.sum(week => tags_read(week))
    <= pool.sum(week => week.tags.size)
    <= pool.sum(week => week.sampled)
    <= pool.sum(week => week.caught)
}

proof fn tags_stand_for_themselves(codes: [CodeCount]) {
  claim fraction.sum_of(codes.map(code => fish_for(code))).top
    >= codes.sum(code => code.tags) * fraction.sum_of(codes.map(code => fish_for(code))).bottom

  if codes.size > 0 { tags_stand_for_themselves(codes[..codes.size - 1]) }
}

proof fn estimate_covers_tags(found: Estimate, week: Week, sample: Sample) {
  require is_scaled(found, sample, week), found.week_tags == tags_from(week, found.group.origin)
  require 0
    < found.group.tags
    <= sample.tags_read
    <= sample.tags_found
    <= sample.sampled
    <= sample.caught
  require is_mean_factor(found.group.release_factor, found.group.codes, found.group.tags)
  require found.group.codes.sum(code => code.tags) == found.group.tags
  claim found.fish.top() >= found.week_tags * found.fish.bottom()

  mean = found.group.release_factor
  tags_stand_for_themselves(found.group.codes)
  prove mean.top() >= mean.bottom()
  estimate_by_weight(found, week, sample)
  top = weight(week, found.group.value, sample)
  prove top >= sample.sampled * found.week_tags
  product_grows(sample.tags_read, mean.bottom(), sample.tags_found, mean.top())
  product_grows(
    sample.sampled * found.week_tags,
    sample.tags_read * mean.bottom(),
    top,
    sample.tags_found * mean.top(),
  )
  is_at_least(
    found.fish,
    top * sample.tags_found * mean.top(),
    sample.sampled * sample.tags_read * mean.bottom(),
    found.week_tags,
  )
}

proof fn own_tags_are_covered(found: WeekResult, pool: [Week], at: Int, min_rate: Int) {
  require 0 <= at < pool.size, is_expansion_of(found, pool[at], pool, min_rate)
  claim covers_tags(found.estimates(), pool[at])

  prove every one in found.estimates() { one.fish.top() >= one.week_tags * one.fish.bottom() } by {
    counts_are_nested(pool, one.group.origin)
    estimate_covers_tags(one, pool[at], found.sample)
  }

  prove every origin: Origin {
    tags_from(pool[at], origin) == 0 or found.estimates().any(one => one.group.origin == origin)
  } by {
    counts_are_nested(pool, origin)
    prove tags_from(pool[at], origin) <= pool.sum(week => tags_from(week, origin))
  }
}

// In a product, a factor can be replaced by any ratio that it equals.
proof fn swap_factor(
  product: Fraction,
  factor: Fraction,
  rest_top: Int,
  rest_bottom: Int,
  top: Int,
  bottom: Int,
) {
  require product.equals(rest_top * factor.top(), rest_bottom * factor.bottom())
  require factor.equals(top, bottom)
  claim product.equals(rest_top * top, rest_bottom * bottom)
}

proof fn is_at_least(number: Fraction, top: Int, bottom: Int, least: Int) {
  require number.equals(top, bottom), bottom > 0, top >= least * bottom
  claim number.top() >= least * number.bottom()
}
