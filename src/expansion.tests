import ./linking
import ./report
import ./samples { records_of }
import ./summary

const releases: List<Text> = [
  "A,Cedar,coho,2023,100,300",
  "B,Cedar,coho,2023,300,100",
  "C,Cedar,coho,2024,100,0",
  "D,Alder,coho,2023,100,0",
  "E,Alder,coho,2023,1,999",
]

// Each catch is "week,caught,sampled", and each tag "week,code". Returns a line for each week.
fn expanded(catches: [Str], tags: [Str], named: WeekRange? = none) -> List<Text> {
  var recoveries = List<Text>()
  for id, tag in tags { recoveries.push("{id},7,coho,2026,{tag}") }
  rows = catches.map(row => "7,coho,2026,{row}")
  season = linking.link(records_of(releases, rows, recoveries))
  expand(season.weeks, 20, named).map(week => match week.outcome {
    :unknown(reason) => "{week.caught} {reason.name}"
    :estimated(estimates, unassigned) => {
      parts = estimates.map(found => {
        "{found.group.origin.hatchery}{found.group.origin.age}={found.fish.exact_text()} "
      })

      "{parts.join("")}rest={unassigned.exact_text()}"
    }
  })
}

test "a tag is scaled for unsampled fish, unreadable tags and the untagged share" {
  expect expanded(["1,100,100"], ["1,D"]) == ["Alder3=1 rest=99"]
  expect expanded(["1,100,30"], ["1,D"]) == ["Alder3=10/3 rest=290/3"]
  expect expanded(["1,100,100"], ["1,D", "1,C", "1,unreadable"])
    == ["Alder3=3/2 Cedar2=3/2 rest=97"]
  expect expanded(["1,100,100"], ["1,A"]) == ["Cedar3=4 rest=96"]
  expect expanded(["1,100,30"], ["1,A", "1,unreadable"]) == ["Cedar3=80/3 rest=220/3"]
}

test "releases of one hatchery and age each keep their own untagged share" {
  // 4 + 4 + 4/3. Adding the two releases together first would give 6.
  expect expanded(["1,100,100"], ["1,A", "1,B", "1,A"]) == ["Cedar3=28/3 rest=272/3"]
}

test "a pool's fish are shared by where its tags were found, and by uninspected catch" {
  expect expanded(["1,300,10", "2,100,90"], ["2,D", "1,unreadable"])
    == ["Alder3=29/5 rest=1471/5", "Alder3=11/5 rest=489/5"]
}

test "a week's own tags can take it over its catch" {
  expect expanded(["1,2,2", "2,998,98"], ["1,A"]) == ["Cedar3=4 rest=-2", "Cedar3=36 rest=962"]
}

test "catch that nobody sampled is unknown, even between well sampled weeks" {
  expect expanded(["1,10,10", "2,500,0", "3,10,10"], ["1,D", "3,D"])
    == ["Alder3=1 rest=9", "500 not_sampled", "Alder3=1 rest=9"]
}

test "a sample with no tags is unassigned, and one with only unreadable tags is unknown" {
  expect expanded(["1,100,50", "2,100,50", "3,0,0"], ["2,unreadable"])
    == ["rest=100", "100 no_tag_read", "rest=0"]
}

test "an estimate isn't cut down to fit the catch" {
  expect expanded(["1,100,50"], ["1,E"]) == ["Alder3=2000 rest=-1900"]
}

const one_to_three = WeekRange { first: 1, last: 3 }

test "a closed week gets no fish of its named pool" {
  expect expanded(["1,0,0", "2,100,50", "3,0,0"], ["2,D"], one_to_three)
    == ["Alder3=0 rest=0", "Alder3=2 rest=98", "Alder3=0 rest=0"]
  expect expanded(["1,0,0", "2,100,50"], ["2,unreadable"], one_to_three)
    == ["0 no_tag_read", "100 no_tag_read"]
  expect expanded(["1,0,0", "2,0,0"], [], one_to_three) == ["rest=0", "rest=0"]
}

test "catch that nobody sampled is unknown, even in the named range" {
  expect expanded(["1,10,10", "2,10,5", "3,500,0"], ["1,D"], one_to_three)
    == ["Alder3=1 rest=9", "Alder3=1/3 rest=29/3", "500 not_sampled"]
}

type Amount = Int where it >= 0

// Counts of any size that the files allow, with the earliest brood and the latest catch.
test "each week's estimate covers its tags in hand, and together they cover all" (
  first: Amount,
  second: Amount,
  untagged: Amount,
  tagged: Amount,
  min_rate: Percent,
) {
  named: WeekRange? = each(none, WeekRange { first: 53, last: 54 })
  season = linking.link(
    records_of(
      [
        "A,Cedar,coho,1000,{max(tagged, 2)},{untagged}",
        "B,Cedar,coho,1000,{max(untagged, 1)},{tagged}",
      ],
      [
        "7,coho,9999,53,{max(first, 2)},2",
        "7,coho,9999,54,{max(max(first, second), 2)},{max(min(first, second), 2)}",
      ],
      [
        "a,7,coho,9999,53,A", "b,7,coho,9999,53,unreadable", "c,7,coho,9999,54,A",
        "d,7,coho,9999,54,B",
      ],
    )
  )

  results = expand(season.weeks, min_rate, named)
  var fish = Fraction.of(0)
  for week in results {
    expect week.estimates().map(found => found.group.origin.age) == [8999]
    expect not week.estimates()[0].fish.is_less_than(Fraction.of(week.estimates()[0].week_tags))
    fish = fish.plus(week.estimates()[0].fish)
  }

  expect not fish.is_less_than(Fraction.of(4))
  expect report.by_area(results, :decimals).lines().size == 5
  expect report.totals(results, :decimals).lines().size == 5
  expect report.season(summary.summarize(results, :apart), :apart, :decimals).lines().size == 4
}

test "a season with no catch has no rows" { expect expanded([], []) == [] }
