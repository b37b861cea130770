// Lemmas about adding up a block's rows.
part of summary

spec fn are_hatcheries_of(hatcheries: [Hatchery], ages: [Age]) -> Bool {
  hatcheries.all_distinct(hatchery => hatchery.name)
    and (every age in ages {
      any hatchery in hatcheries { hatchery.name == age.origin.hatchery }
    })
    and every hatchery in hatcheries {
      hatchery.ages == ages.filter(age => age.origin.hatchery == hatchery.name)
    }
}

proof fn ages_are_kept(hatcheries: [Hatchery], ages: [Age]) {
  require are_hatcheries_of(hatcheries, ages), ages.all_distinct(age => age.origin)
  claim has_distinct_rows(hatcheries)
  claim every age in ages { has_age(hatcheries, age.origin) }
  claim every hatchery in hatcheries {
    every age in hatchery.ages { ages.has(age) }
  }
}

spec fn credit_of(row: HatcheryRow) -> Credit {
  Credit { origin: row.origin, fish: row.fish.ratio() }
}

proof fn tags_are_in_rows(weeks: [WeekResult]) {
  require every week in weeks { expansion.has_rows_for_tags(week) }
  claim every tag in tags_in(weeks) { expansion.can_scale_up(tag.sample) }
  claim every tag in tags_in(weeks) {
    any credit in credits_in(weeks) { credit.origin == tag.origin }
  }

  if weeks.last() is some(last) {
    earlier = weeks[..weeks.size - 1]
    tags_are_in_rows(earlier)
    prove every tag in tags_in([last]) {
      any credit in credits_of(last) { credit.origin == tag.origin }
    }

    prove credits_in(weeks) == credits_in(earlier) + credits_of(last)
  }
}

proof fn one_less(number: Fraction, one: Fraction, less: Fraction, ratio: Ratio) {
  require number.is_ratio(ratio), one.equals(1, 1)
  require less.equals(
    number.top() * one.bottom() - one.top() * number.bottom(),
    number.bottom() * one.bottom(),
  )
  claim less.equals(ratio.top - ratio.bottom, ratio.bottom)
}

proof fn variance_is_not_negative(variance: Fraction, tag: ReadTag) {
  require expansion.can_scale_up(tag.sample), variance.is_ratio(tag_variance(tag))
  claim variance.top() >= 0

  // No factor is under 1, so neither is w, and w × (w − 1) can't be negative.
  prove tag_fish(tag).top >= tag_fish(tag).bottom > 0
}

proof fn evidence_adds_up(
  evidence: Evidence,
  hatcheries: [Hatchery],
  ages: [Age],
  tags: [ReadTag],
) {
  require is_combined(evidence, hatcheries.map(hatchery => hatchery.evidence))
  require are_hatcheries_of(hatcheries, ages), ages.all_distinct(age => age.origin)
  require every hatchery in hatcheries {
    is_combined(hatchery.evidence, hatchery.ages.map(age => age.evidence))
  }

  require every tag in tags {
    any age in ages { age.origin == tag.origin }
  }

  require every age in ages {
    is_evidence_of(age.evidence, tags_with_origin(tags, age.origin))
  }

  claim is_evidence_of(evidence, tags)

  names = hatcheries.map(hatchery => hatchery.name)
  origins = ages.map(age => age.origin)
  by_hatchery = hatcheries.map(hatchery => hatchery.evidence.variance.ratio())
  by_age = ages.map(age => age.evidence.variance.ratio())
  fraction.totals_add_up(tags, tag => tag.origin, tag => tag_variance(tag), origins, by_age)
  fraction.totals_add_up(
    ages,
    age => age.origin.hatchery,
    age => age.evidence.variance.ratio(),
    names,
    by_hatchery,
  )
  fraction.matches_chain(evidence.variance.ratio(), sum_of(by_hatchery), sum_of(by_age))
  fraction.matches_chain(
    evidence.variance.ratio(),
    sum_of(by_age),
    sum_of(tags.map(tag => tag_variance(tag))),
  )
  counts_add_up(tags, tag => tag.origin, _ => 1, origins, ages.map(age => age.evidence.tags))
  prove every hatchery in hatcheries {
    hatchery.evidence.tags == hatchery.ages.sum(age => age.evidence.tags)
  }

  counts_add_up(
    ages,
    age => age.origin.hatchery,
    age => age.evidence.tags,
    names,
    hatcheries.map(hatchery => hatchery.evidence.tags),
  )
}

// This is `fraction.totals_add_up` for whole numbers.
proof fn counts_add_up<T: Exact, K: Exact + Equal>(
  items: [T],
  key: fn(T) -> K,
  amount: fn(T) -> Int,
  keys: [K],
  totals: [Int],
) {
  require keys.all_distinct(name => name), every item in items { keys.has(key(item)) }
  require totals.size == keys.size
  require every at, name in keys {
    totals[at] == items.filter(item => key(item) == name).sum(amount)
  }

  claim totals.sum() == items.sum(amount)

  if keys.size > 0 {
    last = keys.size - 1
    own_key = keys[last]
    others = items.filter(item => key(item) != own_key)

    counts_add_up(others, key, amount, keys[..last], totals[..last])
  }
}

spec fn are_ages_of(ages: [Age], credits: [Credit]) -> Bool {
  (every credit in credits {
    any age in ages { age.origin == credit.origin }
  }) and every age in ages { is_total_of(age.total, credited_to(credits, age.origin)) }
}

proof fn rows_are_credits(rows: [HatcheryRow], origin: Origin) {
  claim rows.filter(row => row.origin == origin).map(row => row.fish.ratio())
    == credited_to(rows.map(row => credit_of(row)), origin)

  if rows.size > 0 { rows_are_credits(rows[..rows.size - 1], origin) }
}

proof fn fish_add_up(block: Block, ages: [Age], weeks: [WeekResult]) {
  require every week in weeks { expansion.adds_up(week.outcome, week.caught) }
  require are_hatcheries_of(block.hatcheries, ages), ages.all_distinct(age => age.origin)
  require are_ages_of(ages, credits_in(weeks)), block.caught == weeks.sum(week => week.caught)
  require is_total_if_any(block.unassigned, unassigned_in(weeks))
  require is_total_if_any(block.unknown, unknown_in(weeks))
  claim comes_to_catch(block)

  names = block.hatcheries.map(hatchery => hatchery.name)
  origins = ages.map(age => age.origin)
  by_hatchery = block.hatcheries.map(hatchery => sum_of(fish_by_age(hatchery)))
  by_age = ages.map(age => age.total.fish.ratio())
  fraction.totals_add_up(
    credits_in(weeks),
    credit => credit.origin,
    credit => credit.fish,
    origins,
    by_age,
  )
  fraction.totals_add_up(
    ages,
    age => age.origin.hatchery,
    age => age.total.fish.ratio(),
    names,
    by_hatchery,
  )

  credited = sum_of(by_hatchery)
  (credits, unassigned, unknown) =
    (credited_in(weeks), sum_of(unassigned_in(weeks)), sum_of(unknown_in(weeks)))
  fraction.matches_chain(credited, sum_of(by_age), credits)
  fraction.additions_match(credited, credits, fish_in(block.unassigned), unassigned)
  known = credited.plus(fish_in(block.unassigned))
  fraction.additions_match(known, credits.plus(unassigned), fish_in(block.unknown), unknown)
  weeks_add_up(weeks)
  fraction.matches_chain(known.plus(fish_in(block.unknown)), fish_of_weeks(weeks), Ratio {
    top: block.caught,
    bottom: 1,
  })
}

spec fn credited_in(weeks: [WeekResult]) -> Ratio {
  sum_of(credits_in(weeks).map(credit => credit.fish))
}

spec fn fish_of_weeks(weeks: [WeekResult]) -> Ratio {
  credited_in(weeks).plus(sum_of(unassigned_in(weeks))).plus(sum_of(unknown_in(weeks)))
}

proof fn weeks_add_up(weeks: [WeekResult]) {
  require every week in weeks { expansion.adds_up(week.outcome, week.caught) }
  claim fish_of_weeks(weeks).matches(Ratio { top: weeks.sum(week => week.caught), bottom: 1 })

  if weeks.last() is some(last) {
    earlier = weeks[..weeks.size - 1]
    weeks_add_up(earlier)
    week_adds_up(last)
    weeks_join(earlier, [last])
    fraction.additions_match(
      fish_of_weeks(earlier),
      Ratio { top: earlier.sum(week => week.caught), bottom: 1 },
      fish_of_weeks([last]),
      Ratio { top: last.caught, bottom: 1 },
    )
  }
}

proof fn week_adds_up(week: WeekResult) {
  require expansion.adds_up(week.outcome, week.caught)
  claim fish_of_weeks([week]).matches(Ratio { top: week.caught, bottom: 1 })

  prove credits_in([week]).map(credit => credit.fish)
    == week.estimates().map(found => found.fish).map(fish => fish.ratio())

  if week.outcome is :estimated(_, fish) {
    prove unassigned_in([week]) == [fish.ratio()] and unknown_in([week]).size == 0
  }
}

proof fn weeks_join(first: [WeekResult], second: [WeekResult]) {
  claim fish_of_weeks(first + second) == fish_of_weeks(first).plus(fish_of_weeks(second))

  both = first + second
  prove credits_in(both).map(credit => credit.fish)
    == credits_in(first).map(credit => credit.fish) + credits_in(second).map(credit => credit.fish)
  prove unknown_in(both) == unknown_in(first) + unknown_in(second)
  fraction.sums_join(
    credits_in(first).map(credit => credit.fish),
    credits_in(second).map(credit => credit.fish),
  )
  fraction.sums_join(unknown_in(first), unknown_in(second))
  fraction.pairs_regroup(
    credited_in(first),
    credited_in(second),
    sum_of(unassigned_in(first)),
    sum_of(unassigned_in(second)),
  )
  fraction.pairs_regroup(
    credited_in(first).plus(sum_of(unassigned_in(first))),
    credited_in(second).plus(sum_of(unassigned_in(second))),
    sum_of(unknown_in(first)),
    sum_of(unknown_in(second)),
  )
}
