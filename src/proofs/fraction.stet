// Lemmas about adding and multiplying fractions.
part of fraction

pub proof fn sums_join(first: [Ratio], second: [Ratio]) {
  claim sum_of(first + second) == sum_of(first).plus(sum_of(second))

  if second.size > 0 { sums_join(first, second[..second.size - 1]) }
}

// In a sum, each term can be replaced by any ratio that's the same number.
pub proof fn sums_match(first: [Ratio], second: [Ratio]) {
  require first.size == second.size, every at, term in first { term.matches(second[at]) }
  claim sum_of(first).matches(sum_of(second))

  if first.size > 0 {
    last = first.size - 1
    sums_match(first[..last], second[..last])
    additions_match(sum_of(first[..last]), sum_of(second[..last]), first[last], second[last])
  }
}

pub proof fn additions_match(a: Ratio, same_as_a: Ratio, b: Ratio, same_as_b: Ratio) {
  require a.matches(same_as_a), b.matches(same_as_b)
  claim a.plus(b).matches(same_as_a.plus(same_as_b))
}

pub proof fn matches_chain(first: Ratio, second: Ratio, third: Ratio) {
  require first.matches(second), second.matches(third)
  claim first.matches(third)
}

// What `sum` returns is also the sum of any ratios that are the same numbers as its terms.
pub proof fn sum_matches(total: Fraction, terms: [Fraction], ratios: [Ratio]) {
  require total.is_ratio(sum_of(terms.map(term => term.ratio())))
  require terms.size == ratios.size, every at, term in terms { term.ratio().matches(ratios[at]) }
  claim total.ratio().matches(sum_of(ratios))

  sums_match(terms.map(term => term.ratio()), ratios)
}

proof fn ratios_add(first: Fraction, second: Fraction, both: Fraction, a: Ratio, b: Ratio) {
  require first.is_ratio(a), second.is_ratio(b)
  require both.equals(
    first.top() * second.bottom() + second.top() * first.bottom(),
    first.bottom() * second.bottom(),
  )
  claim both.equals(a.top * b.bottom + b.top * a.bottom, a.bottom * b.bottom)
}

pub proof fn ratios_multiply(
  first: Fraction,
  second: Fraction,
  both: Fraction,
  ratio: Ratio,
  top: Int,
  bottom: Int,
) {
  require first.is_ratio(ratio), second.equals(top, bottom)
  require both.equals(first.top() * second.top(), first.bottom() * second.bottom())
  claim both.equals(ratio.top * top, ratio.bottom * bottom)
}

// A sum can be split in two by a test of its items.
proof fn sum_splits<T: Exact>(items: [T], is_first: fn(T) -> Bool, amount: fn(T) -> Ratio) {
  claim sum_of(items.map(amount)) == sum_of(items.filter(is_first).map(amount))
    .plus(sum_of(items.filter(item => not is_first(item)).map(amount)))

  if items.last() is some(last) {
    earlier = items[..items.size - 1]
    first = earlier.filter(is_first).map(amount)
    second = earlier.filter(item => not is_first(item)).map(amount)
    sum_splits(earlier, is_first, amount)
    prove sum_of(items.map(amount)) == sum_of(earlier.map(amount)).plus(amount(last))
    if is_first(last) {
      prove items.filter(is_first).map(amount) == first + [amount(last)]
      prove items.filter(item => not is_first(item)).map(amount) == second
      prove sum_of(first + [amount(last)]) == sum_of(first).plus(amount(last))
    } else {
      prove items.filter(is_first).map(amount) == first
      prove items.filter(item => not is_first(item)).map(amount) == second + [amount(last)]
      prove sum_of(second + [amount(last)]) == sum_of(second).plus(amount(last))
    }

    terms_regroup(sum_of(first), sum_of(second), amount(last))
  }
}

pub proof fn pairs_regroup(a: Ratio, b: Ratio, c: Ratio, d: Ratio) {
  claim a.plus(b).plus(c.plus(d)) == a.plus(c).plus(b.plus(d))
}

proof fn terms_regroup(a: Ratio, b: Ratio, c: Ratio) {
  claim a.plus(b).plus(c) == a.plus(b.plus(c))
  claim a.plus(b).plus(c) == a.plus(c).plus(b)
}

proof fn filter_narrows<T: Exact>(items: [T], wide: fn(T) -> Bool, narrow: fn(T) -> Bool) {
  require every item in items { wide(item) or not narrow(item) }
  claim items.filter(wide).filter(narrow) == items.filter(narrow)

  if items.size > 0 { filter_narrows(items[..items.size - 1], wide, narrow) }
}

// If each item has one of the keys, then the totals for the keys add up to the sum of all the
// items.
pub proof fn totals_add_up<T: Exact, K: Exact + Equal>(
  items: [T],
  key: fn(T) -> K,
  amount: fn(T) -> Ratio,
  keys: [K],
  totals: [Ratio],
) {
  require keys.all_distinct(name => name), every item in items { keys.has(key(item)) }
  require totals.size == keys.size
  require every at, name in keys {
    totals[at].matches(sum_of(items.filter(item => key(item) == name).map(amount)))
  }

  claim sum_of(totals).matches(sum_of(items.map(amount)))

  if keys.size > 0 {
    last = keys.size - 1
    own_key = keys[last]
    own = items.filter(item => key(item) == own_key)
    others = items.filter(item => key(item) != own_key)
    prove every name in keys[..last] {
      others.filter(item => key(item) == name) == items.filter(item => key(item) == name)
    } by {
      filter_narrows(items, item => key(item) != own_key, item => key(item) == name)
    }

    totals_add_up(others, key, amount, keys[..last], totals[..last])
    sum_splits(items, item => key(item) != own_key, amount)
    additions_match(
      sum_of(totals[..last]),
      sum_of(others.map(amount)),
      totals[last],
      sum_of(own.map(amount)),
    )
  }
}

pub proof fn sum_is_not_negative(total: Fraction, terms: [Fraction]) {
  require total.is_ratio(sum_of(terms.map(term => term.ratio())))
  require every term in terms { term.top() >= 0 }
  claim total.top() >= 0

  top_is_not_negative(terms.map(term => term.ratio()))
}

proof fn top_is_not_negative(terms: [Ratio]) {
  require every term in terms { term.top >= 0 and term.bottom > 0 }
  claim sum_of(terms).top >= 0
}
