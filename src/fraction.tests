type Denominator = i32 where it > 0

test "fractions are kept in lowest terms" {
  expect Fraction.of(10, 8).exact_text() == "5/4"
  expect Fraction.of(-10, 5).exact_text() == "-2"
  expect Fraction.of(0, 7).exact_text() == "0"
  expect Fraction.of(1, 3).plus(Fraction.of(1, 6)).exact_text() == "1/2"
  expect Fraction.of(1, 3).minus(Fraction.of(1, 2)).exact_text() == "-1/6"
  expect Fraction.of(2, 3).times(Fraction.of(9, 4)).exact_text() == "3/2"
}

test "a remainder is exact, and may be negative" {
  expect remainder(7, []).exact_text() == "7"
  expect remainder(1, [Fraction.of(1, 3), Fraction.of(1, 2)]).exact_text() == "1/6"
  expect remainder(1, [Fraction.of(2, 3), Fraction.of(1, 2)]).exact_text() == "-1/6"
}

test "a sum is the same as adding one term at a time" (pairs: List<(i32, Denominator)>) {
  terms = pairs.map(((top, bottom)) => Fraction.of(top, bottom))
  var total = Fraction.of(0)
  for term in terms { total = total.plus(term) }
  expect sum(terms) == total
}

test "a product may outgrow a machine word" {
  large = Fraction.of(Int.max_value())
  expect large.times(large).times(large).exact_text()
    == "784637716923335095224261902710254454442933591094742482943"
}

test "decimals round halves away from zero" {
  expect Fraction.of(2, 3).decimal_text(4) == "0.6667"
  expect Fraction.of(1, 8).decimal_text(2) == "0.13"
  expect Fraction.of(-1, 8).decimal_text(2) == "-0.13"
  expect Fraction.of(19_999, 200).decimal_text(2) == "100.00"
  expect Fraction.of(0).decimal_text(2) == "0.00"
  expect Fraction.of(-1, 1000).decimal_text(2) == "-0.00"
}

test "adding and then subtracting loses nothing" (a: i32, b: Denominator, c: i32, d: Denominator) {
  first = Fraction.of(a, b)
  second = Fraction.of(c, d)
  expect first.plus(second).minus(second) == first
  expect first.is_less_than(second) == (Int(a) * d < Int(c) * b)
}

test "a square root has two decimals" {
  expect Fraction.of(0).root_text() == "0.00"
  expect Fraction.of(2).root_text() == "1.41"
  expect Fraction.of(9, 64).root_text() == "0.38"
  expect Fraction.of(1, 1_000_000).root_text() == "0.00"
  large = Fraction.of(Int.max_value())
  expect large.times(large).root_text() == "9223372036854775807.00"
}

// A float couldn't tell these squares apart.
test "a root that is just a half rounds up, and one a hair under it rounds down" (below: u64) {
  half = Fraction.of(2 * i128(below) + 1, 200)
  square = half.times(half)
  hair = Fraction.of(1, Int.max_value())
  expect square.root_text() == Fraction.of(i128(below) + 1, 100).decimal_text(2)
  expect square.minus(hair).root_text() == Fraction.of(below, 100).decimal_text(2)
}
