// Lemmas about adding and multiplying fractions.
part of fraction

// Adding `term`, which is the number `ratio`, to the sum of some terms gives the sum of them all.
pub proof fn sum_grows(
  so_far: Fraction,
  term: Fraction,
  next: Fraction,
  terms: [Ratio],
  ratio: Ratio,
) {
  require so_far.is_ratio(sum_of(terms)), term.is_ratio(ratio)
  require next.equals(
    so_far.top() * term.bottom() + term.top() * so_far.bottom(),
    so_far.bottom() * term.bottom(),
  )
  claim next.is_ratio(sum_of(terms + [ratio]))

  ratios_add(so_far, term, next, sum_of(terms), ratio)
}

proof fn ratios_add(first: Fraction, second: Fraction, both: Fraction, a: Ratio, b: Ratio) {
  require first.is_ratio(a), second.is_ratio(b)
  require both.equals(
    first.top() * second.bottom() + second.top() * first.bottom(),
    first.bottom() * second.bottom(),
  )
  claim both.equals(a.top * b.bottom + b.top * a.bottom, a.bottom * b.bottom)
}

pub proof fn ratios_multiply(
  first: Fraction,
  second: Fraction,
  both: Fraction,
  ratio: Ratio,
  top: Int,
  bottom: Int,
) {
  require first.is_ratio(ratio), second.equals(top, bottom)
  require both.equals(first.top() * second.top(), first.bottom() * second.bottom())
  claim both.equals(ratio.top * top, ratio.bottom * bottom)
}
