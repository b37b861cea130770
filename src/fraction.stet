// Exact fractions of any size. A season's sum has a factor in its denominator for each release, so
// it soon outgrows a machine word.
part proofs/fraction

import big { Integer }

pub type Fraction { numerator: Integer, denominator: Integer }
  claim @denominator.value() > 0

pub spec fn Fraction.top(self) -> Int { @numerator.value() }
pub spec fn Fraction.bottom(self) -> Int { @denominator.value() }

// Whether this is the number top / bottom.
pub spec fn Fraction.equals(self, top: Int, bottom: Int) -> Bool {
  @top() * bottom == top * @bottom()
}

pub fn Fraction.of(top: i128, bottom: i128 = 1) -> Fraction {
  require bottom > 0
  claim result.equals(top, bottom)

  lowest_terms(Integer.from_i128(top), Integer.from_i128(bottom))
}

pub fn Fraction.plus(self, other: Fraction) -> Fraction {
  claim result.equals(@top() * other.bottom() + other.top() * @bottom(), @bottom() * other.bottom())

  top = @numerator.mul(other.denominator).add(other.numerator.mul(@denominator))
  lowest_terms(top, @denominator.mul(other.denominator))
}

pub fn Fraction.minus(self, other: Fraction) -> Fraction {
  claim result.equals(@top() * other.bottom() - other.top() * @bottom(), @bottom() * other.bottom())

  top = @numerator.mul(other.denominator).sub(other.numerator.mul(@denominator))
  lowest_terms(top, @denominator.mul(other.denominator))
}

pub fn Fraction.times(self, other: Fraction) -> Fraction {
  claim result.equals(@top() * other.top(), @bottom() * other.bottom())

  lowest_terms(@numerator.mul(other.numerator), @denominator.mul(other.denominator))
}

// Adds each half by itself. One by one, every small term would be added to a long total, which
// would then have to be reduced again.
pub fn sum(terms: [Fraction]) -> Fraction {
  claim result.is_ratio(sum_of(terms.map(term => term.ratio())))

  if terms.size == 0 { return Fraction.of(0) }
  if terms.size == 1 { return terms[0] }

  half = terms.size / 2
  first = sum(terms[..half])
  second = sum(terms[half..])
  both = first.plus(second)
  spec ratios = terms.map(term => term.ratio())
  proof sums_join(ratios[..half], ratios[half..])
  proof ratios_add(first, second, both, sum_of(ratios[..half]), sum_of(ratios[half..]))
  both
}

// Returns `count` times all of the factors.
pub fn product(count: Int, factors: [Fraction]) -> Fraction {
  claim result.is_product(count, factors)

  var so_far = Fraction.of(count)
  for at, factor in factors {
    // Nothing has been lost to rounding so far.
    invariant so_far.is_product(count, factors[..at])

    next = so_far.times(factor)
    proof product_grows(so_far, factor, next, count * tops(factors[..at]), bottoms(factors[..at]))
    so_far = next
  }

  so_far
}

pub spec fn Fraction.is_product(self, count: Int, factors: [Fraction]) -> Bool {
  @equals(count * tops(factors), bottoms(factors))
}

pub spec fn tops(factors: [Fraction]) -> Int {
  last = factors.last() else return 1
  tops(factors[..factors.size - 1]) * last.top()
}

pub spec fn bottoms(factors: [Fraction]) -> Int {
  last = factors.last() else return 1
  bottoms(factors[..factors.size - 1]) * last.bottom()
}

proof fn product_grows(so_far: Fraction, factor: Fraction, next: Fraction, top: Int, bottom: Int) {
  require so_far.equals(top, bottom)
  require next.equals(so_far.top() * factor.top(), so_far.bottom() * factor.bottom())
  claim next.equals(top * factor.top(), bottom * factor.bottom())
}

// A number in a claim. It's top / bottom, which needn't be in lowest terms.
pub spec data Ratio { top: Int, bottom: Int }

pub spec fn Fraction.ratio(self) -> Ratio { Ratio { top: @top(), bottom: @bottom() } }

pub spec fn Ratio.plus(self, other: Ratio) -> Ratio {
  Ratio { top: @top * other.bottom + other.top * @bottom, bottom: @bottom * other.bottom }
}

// Whether the two are the same number.
pub spec fn Ratio.matches(self, other: Ratio) -> Bool {
  @bottom > 0 and other.bottom > 0 and @top * other.bottom == other.top * @bottom
}

pub spec fn sum_of(terms: [Ratio]) -> Ratio {
  claim if terms.all(term => term.bottom > 0) { result.bottom > 0 }

  last = terms.last() else return Ratio { top: 0, bottom: 1 }
  earlier = sum_of(terms[..terms.size - 1])
  Ratio {
    top: earlier.top * last.bottom + last.top * earlier.bottom,
    bottom: earlier.bottom * last.bottom,
  }
}

pub spec fn Fraction.is_ratio(self, ratio: Ratio) -> Bool { @equals(ratio.top, ratio.bottom) }

// Returns what's left of `whole` once all of the parts are taken from it.
pub fn remainder(whole: Int, parts: [Fraction]) -> Fraction {
  claim result.completes(parts, whole)

  Fraction.of(whole).minus(sum(parts))
}

// Whether this and the parts add up to exactly `whole`.
pub spec fn Fraction.completes(self, parts: [Fraction], whole: Int) -> Bool {
  taken = sum_of(parts.map(share => share.ratio()))
  taken.top * @bottom() + @top() * taken.bottom == whole * taken.bottom * @bottom()
}

pub fn Fraction.is_less_than(self, other: Fraction) -> Bool {
  claim result == (@top() * other.bottom() < other.top() * @bottom())

  @numerator.mul(other.denominator).compare(other.numerator.mul(@denominator)) < 0
}

pub fn Fraction.is_negative(self) -> Bool {
  claim result == (@top() < 0)

  @numerator.sign() < 0
}

// Writes the fraction in lowest terms, as in 5/4, or as a whole number if it is one.
pub fn Fraction.exact_text(self) -> Text {
  if @denominator.to_int() == 1 { "{@numerator}" } else { "{@numerator}/{@denominator}" }
}

// Rounds to the nearest decimal, with halves away from zero. A negative number keeps its sign even
// if it rounds to zero.
pub fn Fraction.decimal_text(self, places: Size) -> Text {
  require 1 <= places <= 18

  units = @numerator.abs().mul_int(10.pow(places)).div_rounded(@denominator, :half_up)
    else panic("a denominator is positive")
  sign = if @is_negative() { "-" } else { "" }
  "{sign}{with_point(units, places)}"
}

// Writes the square root to two decimals, with halves rounded up.
pub fn Fraction.root_text(self) -> Text { with_point(@root_in_hundredths(), 2) }

fn Fraction.root_in_hundredths(self) -> Integer {
  require not @is_negative()

  // The true root is less than half a hundredth above the result, and at most that far below it.
  claim result.value() >= 0
  claim 200 * 200 * @top() < squared(2 * result.value() + 1) * @bottom()
  claim result.value() == 0 or squared(2 * result.value() - 1) * @bottom() <= 200 * 200 * @top()

  // The root is worked out in whole halves of a hundredth, which is enough to round it.
  halves = whole_root(divide_down(@numerator.mul_int(200 * 200), @denominator))
  divide_down(halves.add_int(1), Integer.from_int(2))
}

spec fn squared(number: Int) -> Int { number * number }

// The library's square root is tested but not proved, so this checks it.
fn whole_root(number: Integer) -> Integer {
  claim result.value() >= 0
  claim squared(result.value()) <= number.value() < squared(result.value() + 1)

  root = number.magnitude.sqrt().to_integer()
  next = root.add_int(1)
  if root.mul(root).compare(number) > 0 or next.mul(next).compare(number) <= 0 {
    panic("a square root is rounded down")
  }

  root
}

fn divide_down(number: Integer, divisor: Integer) -> Integer {
  (number.div_rem_floor(divisor) else panic("a divisor isn't zero")).quotient
}

fn with_point(units: Integer, places: Size) -> Text {
  digits = units.decimal().pad_start(places + 1, '0')
  point = digits.size - places
  "{digits[..point]}.{digits[point..]}"
}

fn lowest_terms(top: Integer, bottom: Integer) -> Fraction {
  proved require bottom.value() > 0
  claim result.equals(top.value(), bottom.value())

  common = top.magnitude.gcd(bottom.magnitude).to_integer()
  Fraction { numerator: divide_exactly(top, common), denominator: divide_exactly(bottom, common) }
}

// The library's gcd is tested but not proved, so this checks that it really is a divisor.
fn divide_exactly(number: Integer, divisor: Integer) -> Integer {
  claim divisor.value() != 0 and result.value() * divisor.value() == number.value()

  division = number.div_rem_floor(divisor) else panic("a gcd isn't zero")
  if not division.remainder.is_zero() { panic("a gcd leaves no remainder") }
  division.quotient
}
