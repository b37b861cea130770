import ./linking
import ./samples { records_of }

// Returns the week numbers of each pool.
fn pools_of(catches: [Text], min_rate: Percent = 20, named: WeekRange? = none) -> Text {
  weeks = linking.link(records_of(catches: catches)).weeks
  pool_weeks(weeks, min_rate, named)
    .map(pool => weeks[pool.start..pool.end].map(week => "{week.stratum.week}").join("+"))
    .join(" ")
}

// Pools weeks 1, 2, 3 and so on, each of which has a catch of 100.
fn pools_with_samples(samples: [Int], min_rate: Percent = 20, named: WeekRange? = none) -> Text {
  var rows = List<Text>()
  for at, sampled in samples { rows.push("7,coho,2026,{at + 1},100,{sampled}") }
  pools_of(rows, min_rate, named)
}

test "a week at the minimum rate isn't thin" {
  expect pools_with_samples([20, 20, 100]) == "1 2 3"
  expect pools_with_samples([19, 21, 100]) == "1+2 3"
  expect pools_with_samples([1, 1], min_rate: 0) == "1 2"
  expect pools_with_samples([]) == ""
}

test "a thin week joins the neighbor that gives the higher rate, or the earlier on a tie" {
  expect pools_with_samples([50, 5, 40]) == "1+2 3"
  expect pools_with_samples([40, 5, 50]) == "1 2+3"
  expect pools_with_samples([40, 5, 40]) == "1+2 3"
}

test "a pool grows until it has enough, or has run out of weeks" {
  expect pools_with_samples([5, 5, 50, 30]) == "1+2+3 4"
  expect pools_with_samples([30, 50, 20, 5]) == "1 2+3+4"
  expect pools_with_samples([10, 40, 10]) == "1+2+3"
  expect pools_with_samples([5, 5, 5]) == "1+2+3"
}

test "a week that nobody sampled stays alone, and separates its neighbors" {
  expect pools_with_samples([5, 0, 90]) == "1 2 3"
  expect pools_with_samples([0, 0]) == "1 2"
}

test "a pool doesn't cross a gap, an area, a species or a year" {
  other = each(
    "7,coho,2026,33,100,90",
    "8,coho,2026,32,100,90",
    "7,pink,2026,32,100,90",
    "7,coho,2027,32,100,90",
  )
  expect not pools_of(["7,coho,2026,31,100,5", other]).contains("+")
  expect pools_of(["7,coho,2027,1,100,90", "7,coho,2026,52,100,5"]) == "52 1"
}

test "the largest counts don't overflow" {
  most = Int.max_value()
  expect pools_of([
    "7,coho,2026,1,{most},{most}",
    "7,coho,2026,2,{most},1",
    "7,coho,2026,3,{most},{most}",
  ]) == "1+2 3"
}

const two_to_four = WeekRange { first: 2, last: 4 }

test "the named weeks form one pool, whatever their rates" {
  min_rate = each(0, 20)
  expect pools_with_samples([50, 50, 100, 50, 50], min_rate, two_to_four) == "1 2+3+4 5"
  expect pools_with_samples([50, 1, 100, 50, 50], min_rate, two_to_four) == "1 2+3+4 5"
  expect pools_with_samples([], min_rate, two_to_four) == ""
}

test "no pool crosses either end of the range, however thin it is" {
  expect pools_with_samples([90, 1, 1, 1, 90], named: two_to_four) == "1 2+3+4 5"
  expect pools_with_samples([1, 90, 90, 90, 1], named: two_to_four) == "1 2+3+4 5"
  expect pools_with_samples([1, 90, 90, 90, 1, 40, 40], named: two_to_four) == "1 2+3+4 5+6 7"
}

test "catches that begin or end inside the range pool the weeks that they have" {
  expect pools_of(
    ["7,coho,2026,1,9,9", "7,coho,2026,2,9,9", "8,coho,2026,3,9,9", "8,coho,2026,4,9,9"],
    named: two_to_four,
  ) == "1 2 3+4"
}

test "a named pool doesn't cross a gap, an area, a species or a year" {
  other = each("7,coho,2026,4,9,9", "8,coho,2026,3,9,9", "7,pink,2026,3,9,9", "7,coho,2027,3,9,9")
  expect not pools_of(["7,coho,2026,2,9,9", other], named: two_to_four).contains("+")
}

test "a closed week is pooled inside the range, and not outside it" {
  open = each(0..=5)
  rows =
    [1, 2, 3, 4, 5].map(week => "7,coho,2026,{week},{if week == open { "9,1" } else { "0,0" }}")
  expect pools_of(rows, named: two_to_four) == "1 2+3+4 5"
}

test "a named week that nobody sampled stays alone, and splits the range" {
  all = WeekRange { first: 1, last: 54 }
  expect pools_with_samples([50, 50, 0, 50, 50], named: all) == "1+2 3 4+5"
  expect pools_with_samples([0, 50, 50, 0, 0], named: all) == "1 2+3 4 5"
  expect pools_of(["7,coho,2026,1,0,0", "7,coho,2026,2,9,0"], named: all) == "1 2"
}
