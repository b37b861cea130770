import ./linking
import ./samples { records_of }

// Returns the week numbers of each pool.
fn pools_of(catches: [Str], min_rate: Percent = 20) -> Text {
  weeks = linking.link(records_of(catches: catches)).weeks
  pool_weeks(weeks, min_rate)
    .map(pool => weeks[pool.start..pool.end].map(week => "{week.stratum.week}").join("+"))
    .join(" ")
}

// Pools weeks 1, 2, 3 and so on, each of which has a catch of 100.
fn pools_with_samples(samples: [Int], min_rate: Percent = 20) -> Text {
  var rows = List<Text>()
  for at, sampled in samples { rows.push("7,coho,2026,{at + 1},100,{sampled}") }
  pools_of(rows.map(row => row[..]), min_rate)
}

test "a week at the minimum rate isn't thin" {
  expect pools_with_samples([20, 20, 100]) == "1 2 3"
  expect pools_with_samples([19, 21, 100]) == "1+2 3"
  expect pools_with_samples([1, 1], min_rate: 0) == "1 2"
  expect pools_with_samples([]) == ""
}

test "a thin week joins the neighbor that gives the higher rate, or the earlier on a tie" {
  expect pools_with_samples([50, 5, 40]) == "1+2 3"
  expect pools_with_samples([40, 5, 50]) == "1 2+3"
  expect pools_with_samples([40, 5, 40]) == "1+2 3"
}

test "a pool grows until it has enough, or has run out of weeks" {
  expect pools_with_samples([5, 5, 50, 30]) == "1+2+3 4"
  expect pools_with_samples([30, 50, 20, 5]) == "1 2+3+4"
  expect pools_with_samples([10, 40, 10]) == "1+2+3"
  expect pools_with_samples([5, 5, 5]) == "1+2+3"
}

test "a week that nobody sampled stays alone, and separates its neighbors" {
  expect pools_with_samples([5, 0, 90]) == "1 2 3"
  expect pools_with_samples([0, 0]) == "1 2"
}

test "a pool doesn't cross a gap, an area, a species or a year" {
  other = each(
    "7,coho,2026,33,100,90",
    "8,coho,2026,32,100,90",
    "7,pink,2026,32,100,90",
    "7,coho,2027,32,100,90",
  )
  expect not pools_of(["7,coho,2026,31,100,5", other]).contains("+")
  expect pools_of(["7,coho,2027,1,100,90", "7,coho,2026,52,100,5"]) == "52 1"
}

test "the largest counts don't overflow" {
  most = Int.max_value()
  expect pools_of([
    "7,coho,2026,1,{most},{most}",
    "7,coho,2026,2,{most},1",
    "7,coho,2026,3,{most},{most}",
  ]) == "1+2 3"
}
