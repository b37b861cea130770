import server/scenarios { run_command }
import ./linking
import ./report
import ./samples { records_of }
import ./summary
import ./tool { weekly_report, with_tool, write_catches, write_recoveries, write_releases }

const releases: List<Text> = [
  "A,Cedar,coho,2023,100,300",
  "B,Cedar,coho,2023,300,100",
  "C,Cedar,coho,2024,100,0",
  "D,Alder,coho,2023,100,0",
  "E,Alder,coho,2023,1,999",
]

// Each catch is "week,caught,sampled", and each tag "week,code". Returns a line for each week.
fn expanded(catches: [Str], tags: [Str], named: WeekRange? = none) -> List<Text> {
  var recoveries = List<Text>()
  for id, tag in tags { recoveries.push("{id},7,coho,2026,{tag}") }
  rows = catches.map(row => "7,coho,2026,{row}")
  season = linking.link(records_of(releases, rows, recoveries))
  expand(season.weeks, 20, named).map(week => match week.outcome {
    :unknown(reason) => "{week.caught} {reason.name}"
    :estimated(estimates, unassigned) => {
      parts = estimates.map(found => {
        "{found.group.origin.hatchery}{found.group.origin.age}={found.fish.exact_text()} "
      })

      "{parts.join("")}rest={unassigned.exact_text()}"
    }
  })
}

test "a tag is scaled for unsampled fish, unreadable tags and the untagged share" {
  expect expanded(["1,100,100"], ["1,D"]) == ["Alder3=1 rest=99"]
  expect expanded(["1,100,30"], ["1,D"]) == ["Alder3=10/3 rest=290/3"]
  expect expanded(["1,100,100"], ["1,D", "1,C", "1,unreadable"])
    == ["Alder3=3/2 Cedar2=3/2 rest=97"]
  expect expanded(["1,100,100"], ["1,A"]) == ["Cedar3=4 rest=96"]
  expect expanded(["1,100,30"], ["1,A", "1,unreadable"]) == ["Cedar3=80/3 rest=220/3"]
}

test "releases of one hatchery and age each keep their own untagged share" {
  // 4 + 4 + 4/3. Adding the two releases together first would give 6.
  expect expanded(["1,100,100"], ["1,A", "1,B", "1,A"]) == ["Cedar3=28/3 rest=272/3"]
}

test "a pool's fish are shared by where its tags were found, and by uninspected catch" {
  expect expanded(["1,300,10", "2,100,90"], ["2,D", "1,unreadable"])
    == ["Alder3=29/5 rest=1471/5", "Alder3=11/5 rest=489/5"]
}

test "a week's own tags can take it over its catch" {
  expect expanded(["1,2,2", "2,998,98"], ["1,A"]) == ["Cedar3=4 rest=-2", "Cedar3=36 rest=962"]
}

test "catch that nobody sampled is unknown, even between well sampled weeks" {
  expect expanded(["1,10,10", "2,500,0", "3,10,10"], ["1,D", "3,D"])
    == ["Alder3=1 rest=9", "500 not_sampled", "Alder3=1 rest=9"]
}

test "a sample with no tags is unassigned, and one with only unreadable tags is unknown" {
  expect expanded(["1,100,50", "2,100,50", "3,0,0"], ["2,unreadable"])
    == ["rest=100", "100 no_tag_read", "rest=0"]
}

test "an estimate isn't cut down to fit the catch" {
  expect expanded(["1,100,50"], ["1,E"]) == ["Alder3=2000 rest=-1900"]
}

const one_to_three = WeekRange { first: 1, last: 3 }

test "a closed week gets no fish of its named pool" {
  expect expanded(["1,0,0", "2,100,50", "3,0,0"], ["2,D"], one_to_three)
    == ["Alder3=0 rest=0", "Alder3=2 rest=98", "Alder3=0 rest=0"]
  expect expanded(["1,0,0", "2,100,50"], ["2,unreadable"], one_to_three)
    == ["0 no_tag_read", "100 no_tag_read"]
  expect expanded(["1,0,0", "2,0,0"], [], one_to_three) == ["rest=0", "rest=0"]
}

test "catch that nobody sampled is unknown, even in the named range" {
  expect expanded(["1,10,10", "2,10,5", "3,500,0"], ["1,D"], one_to_three)
    == ["Alder3=1 rest=9", "Alder3=1/3 rest=29/3", "500 not_sampled"]
}

type Amount = Int where it >= 0

// Counts of any size that the files allow, with the earliest brood and the latest catch.
test "each week's estimate covers its tags in hand, and together they cover all" (
  first: Amount,
  second: Amount,
  untagged: Amount,
  tagged: Amount,
  min_rate: Percent,
) {
  named: WeekRange? = each(none, WeekRange { first: 53, last: 54 })
  season = linking.link(
    records_of(
      [
        "A,Cedar,coho,1000,{max(tagged, 2)},{untagged}",
        "B,Cedar,coho,1000,{max(untagged, 1)},{tagged}",
      ],
      [
        "7,coho,9999,53,{max(first, 2)},2",
        "7,coho,9999,54,{max(max(first, second), 2)},{max(min(first, second), 2)}",
      ],
      [
        "a,7,coho,9999,53,A", "b,7,coho,9999,53,unreadable", "c,7,coho,9999,54,A",
        "d,7,coho,9999,54,B",
      ],
    )
  )

  results = expand(season.weeks, min_rate, named)
  var fish = Fraction.of(0)
  for week in results {
    expect week.estimates().map(found => found.group.origin.age) == [8999]
    expect not week.estimates()[0].fish.is_less_than(Fraction.of(week.estimates()[0].week_tags))
    fish = fish.plus(week.estimates()[0].fish)
  }

  expect not fish.is_less_than(Fraction.of(4))
  expect report.by_area(results, :decimals).lines().size == 5
  expect report.totals(results, :decimals).lines().size == 5
  expect report.season(summary.summarize(results, :apart), :apart, :decimals).lines().size == 4
}

test "a season with no catch has no rows" { expect expanded([], []) == [] }

test "a fully inspected week keeps its own tags when it's pooled" with scenarios {
  with_tool(() => {
    write_releases([
      "210101,Cedar Creek,coho,2023,1000,1000",
      "210102,Cedar Creek,coho,2023,1000,0",
      "050311,Alder Bay,coho,2023,1000,3000",
    ])
    write_catches(["7B,coho,2026,36,20,20", "7B,coho,2026,37,980,180"])
    write_recoveries([
      "H1,7B,coho,2026,36,210102", "H2,7B,coho,2026,36,210102", "H3,7B,coho,2026,36,210102",
      "H4,7B,coho,2026,36,210102", "H5,7B,coho,2026,36,210102",
    ])
    expect run_command("r c t") == weekly_report([
      "7B,coho,2026,36,hatchery,Cedar Creek,3,5.00,,20,20,36,37,1000,200,5,5,5,5,5.0000,1.0000,1.0000,0.2000,210102 (5 x 1.0000)",
      "7B,coho,2026,36,unassigned,,,15.00,,20,20,36,37,1000,200,5,5,,,,,,,",
      "7B,coho,2026,37,hatchery,Cedar Creek,3,20.00,,980,180,36,37,1000,200,5,5,0,5,5.0000,1.0000,1.0000,0.8000,210102 (5 x 1.0000)",
      "7B,coho,2026,37,unassigned,,,960.00,,980,180,36,37,1000,200,5,5,,,,,,,",
    ])
  })
}

test "each hatchery has its own share of a week, which is printed even if it's 0" with scenarios {
  with_tool(() => {
    write_releases([
      "210101,Cedar Creek,coho,2023,1000,1000",
      "210102,Cedar Creek,coho,2023,1000,0",
      "050311,Alder Bay,coho,2023,1000,3000",
    ])
    write_catches(["7B,coho,2026,36,600,30", "7B,coho,2026,37,170,170", "7B,coho,2026,38,70,0"])
    write_recoveries([
      "H1,7B,coho,2026,36,050311", "H2,7B,coho,2026,37,210101", "H3,7B,coho,2026,37,210102",
      "H4,7B,coho,2026,37,unreadable",
    ])
    expect run_command("r c t --exact") == weekly_report([
      "7B,coho,2026,36,hatchery,Alder Bay,3,308/15,,600,30,36,37,770,200,4,3,1,1,77/20,4/3,4,1,050311 (1 x 4)",
      "7B,coho,2026,36,hatchery,Cedar Creek,3,57/5,,600,30,36,37,770,200,4,3,0,2,77/20,4/3,3/2,57/77,210101 (1 x 2) 210102 (1 x 1)",
      "7B,coho,2026,36,unassigned,,,8521/15,,600,30,36,37,770,200,4,3,,,,,,,",
      "7B,coho,2026,37,hatchery,Alder Bay,3,0,,170,170,36,37,770,200,4,3,0,1,77/20,4/3,4,0,050311 (1 x 4)",
      "7B,coho,2026,37,hatchery,Cedar Creek,3,4,,170,170,36,37,770,200,4,3,2,2,77/20,4/3,3/2,20/77,210101 (1 x 2) 210102 (1 x 1)",
      "7B,coho,2026,37,unassigned,,,166,,170,170,36,37,770,200,4,3,,,,,,,",
      "7B,coho,2026,38,unknown,,,70,not_sampled,70,0,38,38,70,0,0,0,,,,,,,",
    ])
  })
}
