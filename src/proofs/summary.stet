// Lemmas about adding up a block's rows.
part of summary

spec fn are_hatcheries_of(hatcheries: [Hatchery], ages: [Age]) -> Bool {
  hatcheries.all_distinct(hatchery => hatchery.name)
    and (every age in ages {
      any hatchery in hatcheries { hatchery.name == age.origin.hatchery }
    })
    and every hatchery in hatcheries {
      hatchery.ages == ages.filter(age => age.origin.hatchery == hatchery.name)
    }
}

proof fn ages_are_kept(hatcheries: [Hatchery], ages: [Age]) {
  require are_hatcheries_of(hatcheries, ages), ages.all_distinct(age => age.origin)
  claim has_distinct_rows(hatcheries)
  claim every age in ages { has_age(hatcheries, age.origin) }
  claim every hatchery in hatcheries {
    every age in hatchery.ages { ages.has(age) }
  }
}

spec fn share_of(row: HatcheryRow) -> Share {
  Share { origin: row.origin, fish: row.total.fish.ratio() }
}

proof fn tags_are_in_rows(weeks: [WeekResult]) {
  require every week in weeks { expansion.has_rows_for_tags(week) }
  claim every tag in tags_in(weeks) { expansion.can_scale_up(tag.sample) }
  claim every tag in tags_in(weeks) {
    any share in shares_in(weeks) { share.origin == tag.origin }
  }

  if weeks.last() is some(last) {
    earlier = weeks[..weeks.size - 1]
    tags_are_in_rows(earlier)
    prove every tag in tags_in([last]) {
      any share in shares_of(last) { share.origin == tag.origin }
    }

    prove tags_in(weeks) == tags_in(earlier) + tags_in([last])
    prove shares_in(weeks) == shares_in(earlier) + shares_of(last)
  }
}

proof fn one_less(number: Fraction, one: Fraction, less: Fraction, ratio: Ratio) {
  require number.is_ratio(ratio), one.equals(1, 1)
  require less.equals(
    number.top() * one.bottom() - one.top() * number.bottom(),
    number.bottom() * one.bottom(),
  )
  claim less.equals(ratio.top - ratio.bottom, ratio.bottom)
}

// A tag stands for at least one fish.
proof fn variance_is_not_negative(variance: Fraction, tag: ReadTag) {
  require expansion.can_scale_up(tag.sample), variance.is_ratio(tag_variance(tag))
  claim variance.top() >= 0

  Sample { caught, sampled, tags_found, tags_read, .. } = tag.sample
  prove caught * tags_found >= sampled * tags_read
  prove tag_fish(tag).top >= tag_fish(tag).bottom > 0
  prove tag_variance(tag).top >= 0 and tag_variance(tag).bottom > 0
}

proof fn evidence_adds_up(
  evidence: Evidence,
  hatcheries: [Hatchery],
  ages: [Age],
  tags: [ReadTag],
) {
  require is_combined(evidence, hatcheries.map(hatchery => hatchery.evidence))
  require are_hatcheries_of(hatcheries, ages), ages.all_distinct(age => age.origin)
  require every hatchery in hatcheries {
    is_combined(hatchery.evidence, hatchery.ages.map(age => age.evidence))
  }

  require every tag in tags {
    any age in ages { age.origin == tag.origin }
  }

  require every age in ages { is_evidence_of(age.evidence, tags_from(tags, age.origin)) }
  claim is_evidence_of(evidence, tags)

  names = hatcheries.map(hatchery => hatchery.name)
  origins = ages.map(age => age.origin)
  by_hatchery = hatcheries.map(hatchery => hatchery.evidence.variance.ratio())
  by_age = ages.map(age => age.evidence.variance.ratio())
  fraction.totals_add_up(tags, tag => tag.origin, tag => tag_variance(tag), origins, by_age)
  fraction.totals_add_up(
    ages,
    age => age.origin.hatchery,
    age => age.evidence.variance.ratio(),
    names,
    by_hatchery,
  )
  fraction.matches_chain(evidence.variance.ratio(), sum_of(by_hatchery), sum_of(by_age))
  fraction.matches_chain(
    evidence.variance.ratio(),
    sum_of(by_age),
    sum_of(tags.map(tag => tag_variance(tag))),
  )
  counts_add_up(tags, tag => tag.origin, _ => 1, origins, ages.map(age => age.evidence.tags))
  prove every hatchery in hatcheries {
    hatchery.evidence.tags == hatchery.ages.sum(age => age.evidence.tags)
  }

  counts_add_up(
    ages,
    age => age.origin.hatchery,
    age => age.evidence.tags,
    names,
    hatcheries.map(hatchery => hatchery.evidence.tags),
  )
}

// This is `fraction.totals_add_up` for whole numbers.
proof fn counts_add_up<T: Exact, K: Exact + Equal>(
  items: [T],
  key: fn(T) -> K,
  amount: fn(T) -> Int,
  keys: [K],
  totals: [Int],
) {
  require keys.all_distinct(name => name), every item in items { keys.has(key(item)) }
  require totals.size == keys.size
  require every at, name in keys {
    totals[at] == items.filter(item => key(item) == name).sum(amount)
  }

  claim totals.sum() == items.sum(amount)

  if keys.size > 0 {
    last = keys.size - 1
    own_key = keys[last]
    others = items.filter(item => key(item) != own_key)
    prove every name in keys[..last] {
      others.filter(item => key(item) == name) == items.filter(item => key(item) == name)
    } by {
      fraction.filter_narrows(items, item => key(item) != own_key, item => key(item) == name)
    }

    counts_add_up(others, key, amount, keys[..last], totals[..last])
  }
}
