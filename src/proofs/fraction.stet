// Lemmas about adding and multiplying fractions.
part of fraction

pub proof fn sums_join(first: [Ratio], second: [Ratio]) {
  claim sum_of(first + second) == sum_of(first).plus(sum_of(second))

  if second.size > 0 { sums_join(first, second[..second.size - 1]) }
}

// In a sum, each term can be replaced by any ratio that's the same number.
pub proof fn sums_match(first: [Ratio], second: [Ratio]) {
  require first.size == second.size, every at, term in first { term.matches(second[at]) }
  claim sum_of(first).matches(sum_of(second))

  if first.size > 0 {
    last = first.size - 1
    sums_match(first[..last], second[..last])
    additions_match(sum_of(first[..last]), sum_of(second[..last]), first[last], second[last])
  }
}

pub proof fn additions_match(a: Ratio, same_as_a: Ratio, b: Ratio, same_as_b: Ratio) {
  require a.matches(same_as_a), b.matches(same_as_b)
  claim a.plus(b).matches(same_as_a.plus(same_as_b))
}

pub proof fn matches_chain(first: Ratio, second: Ratio, third: Ratio) {
  require first.matches(second), second.matches(third)
  claim first.matches(third)
}

// What `sum` returns is also the sum of any ratios that are the same numbers as its terms.
pub proof fn sum_matches(total: Fraction, terms: [Fraction], ratios: [Ratio]) {
  require total.is_ratio(sum_of(terms.map(term => term.ratio())))
  require terms.size == ratios.size, every at, term in terms { term.ratio().matches(ratios[at]) }
  claim total.ratio().matches(sum_of(ratios))

  sums_match(terms.map(term => term.ratio()), ratios)
  matches_chain(total.ratio(), sum_of(terms.map(term => term.ratio())), sum_of(ratios))
}

proof fn ratios_add(first: Fraction, second: Fraction, both: Fraction, a: Ratio, b: Ratio) {
  require first.is_ratio(a), second.is_ratio(b)
  require both.equals(
    first.top() * second.bottom() + second.top() * first.bottom(),
    first.bottom() * second.bottom(),
  )
  claim both.equals(a.top * b.bottom + b.top * a.bottom, a.bottom * b.bottom)
}

pub proof fn ratios_multiply(
  first: Fraction,
  second: Fraction,
  both: Fraction,
  ratio: Ratio,
  top: Int,
  bottom: Int,
) {
  require first.is_ratio(ratio), second.equals(top, bottom)
  require both.equals(first.top() * second.top(), first.bottom() * second.bottom())
  claim both.equals(ratio.top * top, ratio.bottom * bottom)
}
