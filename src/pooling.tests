import server/scenarios { CommandResult, run_command }
import ./linking
import ./samples { records_of }
import ./tool {
  season_report, totals_report, weekly_report, with_tool, write_catches, write_recoveries,
  write_releases,
}

// Returns the week numbers of each pool.
fn pools_of(catches: [Text], min_rate: Percent = 20, named: WeekRange? = none) -> Text {
  weeks = linking.link(records_of(catches: catches)).weeks
  pool_weeks(weeks, min_rate, named)
    .map(pool => weeks[pool.start..pool.end].map(week => "{week.stratum.week}").join("+"))
    .join(" ")
}

// Pools weeks 1, 2, 3 and so on, each of which has a catch of 100.
fn pools_with_samples(samples: [Int], min_rate: Percent = 20, named: WeekRange? = none) -> Text {
  var rows = List<Text>()
  for at, sampled in samples { rows.push("7,coho,2026,{at + 1},100,{sampled}") }
  pools_of(rows, min_rate, named)
}

test "a week at the minimum rate isn't thin" {
  expect pools_with_samples([20, 20, 100]) == "1 2 3"
  expect pools_with_samples([19, 21, 100]) == "1+2 3"
  expect pools_with_samples([1, 1], min_rate: 0) == "1 2"
  expect pools_with_samples([]) == ""
}

test "a thin week joins the neighbor that gives the higher rate, or the earlier on a tie" {
  expect pools_with_samples([50, 5, 40]) == "1+2 3"
  expect pools_with_samples([40, 5, 50]) == "1 2+3"
  expect pools_with_samples([40, 5, 40]) == "1+2 3"
}

test "a pool grows until it has enough, or has run out of weeks" {
  expect pools_with_samples([5, 5, 50, 30]) == "1+2+3 4"
  expect pools_with_samples([30, 50, 20, 5]) == "1 2+3+4"
  expect pools_with_samples([10, 40, 10]) == "1+2+3"
  expect pools_with_samples([5, 5, 5]) == "1+2+3"
}

test "a week that nobody sampled stays alone, and separates its neighbors" {
  expect pools_with_samples([5, 0, 90]) == "1 2 3"
  expect pools_with_samples([0, 0]) == "1 2"
}

test "a pool doesn't cross a gap, an area, a species or a year" {
  other = each(
    "7,coho,2026,33,100,90",
    "8,coho,2026,32,100,90",
    "7,pink,2026,32,100,90",
    "7,coho,2027,32,100,90",
  )
  expect not pools_of(["7,coho,2026,31,100,5", other]).contains("+")
  expect pools_of(["7,coho,2027,1,100,90", "7,coho,2026,52,100,5"]) == "52 1"
}

test "the largest counts don't overflow" {
  most = Int.max_value()
  expect pools_of([
    "7,coho,2026,1,{most},{most}",
    "7,coho,2026,2,{most},1",
    "7,coho,2026,3,{most},{most}",
  ]) == "1+2 3"
}

const two_to_four = WeekRange { first: 2, last: 4 }

test "the named weeks form one pool, whatever their rates" {
  min_rate = each(0, 20)
  expect pools_with_samples([50, 50, 100, 50, 50], min_rate, two_to_four) == "1 2+3+4 5"
  expect pools_with_samples([50, 1, 100, 50, 50], min_rate, two_to_four) == "1 2+3+4 5"
  expect pools_with_samples([], min_rate, two_to_four) == ""
}

test "no pool crosses either end of the range, however thin it is" {
  expect pools_with_samples([90, 1, 1, 1, 90], named: two_to_four) == "1 2+3+4 5"
  expect pools_with_samples([1, 90, 90, 90, 1], named: two_to_four) == "1 2+3+4 5"
  expect pools_with_samples([1, 90, 90, 90, 1, 40, 40], named: two_to_four) == "1 2+3+4 5+6 7"
}

test "catches that begin or end inside the range pool the weeks that they have" {
  expect pools_of(
    ["7,coho,2026,1,9,9", "7,coho,2026,2,9,9", "8,coho,2026,3,9,9", "8,coho,2026,4,9,9"],
    named: two_to_four,
  ) == "1 2 3+4"
}

test "a named pool doesn't cross a gap, an area, a species or a year" {
  other = each("7,coho,2026,4,9,9", "8,coho,2026,3,9,9", "7,pink,2026,3,9,9", "7,coho,2027,3,9,9")
  expect not pools_of(["7,coho,2026,2,9,9", other], named: two_to_four).contains("+")
}

test "a closed week is pooled inside the range, and not outside it" {
  open = each(0..=5)
  rows =
    [1, 2, 3, 4, 5].map(week => "7,coho,2026,{week},{if week == open { "9,1" } else { "0,0" }}")
  expect pools_of(rows, named: two_to_four) == "1 2+3+4 5"
}

test "a named week that nobody sampled stays alone, and splits the range" {
  all = WeekRange { first: 1, last: 54 }
  expect pools_with_samples([50, 50, 0, 50, 50], named: all) == "1+2 3 4+5"
  expect pools_with_samples([0, 50, 50, 0, 0], named: all) == "1 2+3 4 5"
  expect pools_of(["7,coho,2026,1,0,0", "7,coho,2026,2,9,0"], named: all) == "1 2"
}

// The rest run the whole command, and check the estimates that its pools give.

test "a thin week joins its better neighbor, the earlier on a tie, and never another year"
    with scenarios {
  with_tool(() => {
    write_releases(["A,Cedar Creek,coho,2023,100,300", "B,Alder Bay,coho,2024,100,100"])
    write_catches([
      "7,coho,2026,31,100,40", "7,coho,2026,32,100,5", "7,coho,2026,33,100,40",
      "8,coho,2026,31,100,40", "8,coho,2026,32,100,5", "8,coho,2026,33,100,45",
      "9,coho,2026,52,100,5", "9,coho,2027,1,100,90",
    ])
    write_recoveries(["H1,7,coho,2026,32,A", "H2,8,coho,2026,32,A"])
    expect run_command("r c t") == weekly_report([
      "7,coho,2026,31,hatchery,Cedar Creek,3,5.33,,100,40,31,32,200,45,1,1,0,1,4.4444,1.0000,4.0000,0.3000,A (1 x 4.0000)",
      "7,coho,2026,31,unassigned,,,94.67,,100,40,31,32,200,45,1,1,,,,,,,",
      "7,coho,2026,32,hatchery,Cedar Creek,3,12.44,,100,5,31,32,200,45,1,1,1,1,4.4444,1.0000,4.0000,0.7000,A (1 x 4.0000)",
      "7,coho,2026,32,unassigned,,,87.56,,100,5,31,32,200,45,1,1,,,,,,,",
      "7,coho,2026,33,unassigned,,,100.00,,100,40,33,33,100,40,0,0,,,,,,,",
      "8,coho,2026,31,unassigned,,,100.00,,100,40,31,31,100,40,0,0,,,,,,,",
      "8,coho,2026,32,hatchery,Cedar Creek,3,11.60,,100,5,32,33,200,50,1,1,1,1,4.0000,1.0000,4.0000,0.7250,A (1 x 4.0000)",
      "8,coho,2026,32,unassigned,,,88.40,,100,5,32,33,200,50,1,1,,,,,,,",
      "8,coho,2026,33,hatchery,Cedar Creek,3,4.40,,100,45,32,33,200,50,1,1,0,1,4.0000,1.0000,4.0000,0.2750,A (1 x 4.0000)",
      "8,coho,2026,33,unassigned,,,95.60,,100,45,32,33,200,50,1,1,,,,,,,",
      "9,coho,2026,52,unassigned,,,100.00,thin,100,5,52,52,100,5,0,0,,,,,,,",
      "9,coho,2027,1,unassigned,,,100.00,,100,90,1,1,100,90,0,0,,,,,,,",
    ])
  })
}

test "--min-rate 0 pools nothing" with scenarios {
  with_tool(() => {
    write_releases(["A,Cedar,coho,2023,100,300", "B,Cedar,coho,2023,300,100"])
    write_catches(["7,coho,2026,1,3000,1", "7,coho,2026,2,80,80"])
    write_recoveries(["a,7,coho,2026,2,A"])
    expect run_command("r c t --totals --min-rate 0") == totals_report([
      "coho,2026,1,unassigned,,,3000.00,",
      "coho,2026,2,hatchery,Cedar,3,4.00,",
      "coho,2026,2,unassigned,,,76.00,",
    ])
  })
}

test "--pool joins weeks that aren't thin" with scenarios {
  with_tool(() => {
    write_releases([
      "210101,Cedar Creek,chinook,2022,50000,150000",
      "050311,Alder Bay,chinook,2023,100000,100000",
    ])
    write_catches([
      "7B,chinook,2026,31,300,60", "7B,chinook,2026,32,100,40", "7B,chinook,2026,33,200,50",
    ])
    write_recoveries([
      "H001,7B,chinook,2026,31,210101", "H002,7B,chinook,2026,32,210101",
      "H003,7B,chinook,2026,32,050311", "H004,7B,chinook,2026,33,050311",
    ])
    expect run_command("r c t --pool 31-32") == weekly_report([
      "7B,chinook,2026,31,hatchery,Alder Bay,3,4.80,,300,60,31,32,400,100,3,3,0,1,4.0000,1.0000,2.0000,0.6000,050311 (1 x 2.0000)",
      "7B,chinook,2026,31,hatchery,Cedar Creek,4,23.20,,300,60,31,32,400,100,3,3,1,2,4.0000,1.0000,4.0000,0.7250,210101 (2 x 4.0000)",
      "7B,chinook,2026,31,unassigned,,,272.00,,300,60,31,32,400,100,3,3,,,,,,,",
      "7B,chinook,2026,32,hatchery,Alder Bay,3,3.20,,100,40,31,32,400,100,3,3,1,1,4.0000,1.0000,2.0000,0.4000,050311 (1 x 2.0000)",
      "7B,chinook,2026,32,hatchery,Cedar Creek,4,8.80,,100,40,31,32,400,100,3,3,1,2,4.0000,1.0000,4.0000,0.2750,210101 (2 x 4.0000)",
      "7B,chinook,2026,32,unassigned,,,88.00,,100,40,31,32,400,100,3,3,,,,,,,",
      "7B,chinook,2026,33,hatchery,Alder Bay,3,8.00,,200,50,33,33,200,50,1,1,1,1,4.0000,1.0000,2.0000,1.0000,050311 (1 x 2.0000)",
      "7B,chinook,2026,33,unassigned,,,192.00,,200,50,33,33,200,50,1,1,,,,,,,",
    ])
  })
}

test "a closed week is in the named pool, with a share of 0" with scenarios {
  with_tool(() => {
    write_releases([
      "210101,Cedar Creek,chinook,2022,50000,150000",
      "050311,Alder Bay,chinook,2023,100000,100000",
    ])
    write_catches([
      "7B,chinook,2026,31,400,20", "7B,chinook,2026,32,0,0", "7B,chinook,2026,33,200,130",
    ])
    write_recoveries([
      "H001,7B,chinook,2026,31,210101", "H002,7B,chinook,2026,33,210101",
      "H003,7B,chinook,2026,33,unreadable",
    ])
    expect run_command("r c t --pool 31-33 --exact") == weekly_report([
      "7B,chinook,2026,31,hatchery,Cedar Creek,4,182/5,,400,20,31,33,600,150,3,2,1,2,4,3/2,4,91/120,210101 (2 x 4)",
      "7B,chinook,2026,31,unassigned,,,1818/5,,400,20,31,33,600,150,3,2,,,,,,,",
      "7B,chinook,2026,32,hatchery,Cedar Creek,4,0,,0,0,31,33,600,150,3,2,0,2,4,3/2,4,0,210101 (2 x 4)",
      "7B,chinook,2026,32,unassigned,,,0,,0,0,31,33,600,150,3,2,,,,,,,",
      "7B,chinook,2026,33,hatchery,Cedar Creek,4,58/5,,200,130,31,33,600,150,3,2,1,2,4,3/2,4,29/120,210101 (2 x 4)",
      "7B,chinook,2026,33,unassigned,,,942/5,,200,130,31,33,600,150,3,2,,,,,,,",
    ])
  })
}

test "a closed week in a named pool with no tag read is unknown, with the pool's notes"
    with scenarios {
  with_tool(() => {
    write_releases(["A,Cedar Creek,coho,2023,100,300", "B,Alder Bay,coho,2024,100,100"])
    write_catches([
      "7,coho,2026,5,80,0", "7,coho,2026,6,0,0", "7,coho,2026,7,200,10", "8,coho,2026,6,50,0",
    ])
    write_recoveries(["H1,7,coho,2026,7,unreadable"])
    expect run_command("r c t --pool 05-09") == weekly_report(
      [
        "7,coho,2026,5,unknown,,,80.00,not_sampled,80,0,5,5,80,0,0,0,,,,,,,",
        "7,coho,2026,6,unknown,,,0.00,no_tag_read thin,0,0,6,7,200,10,1,0,,,,,,,",
        "7,coho,2026,7,unknown,,,200.00,no_tag_read thin,200,10,6,7,200,10,1,0,,,,,,,",
        "8,coho,2026,6,unknown,,,50.00,not_sampled,50,0,6,6,50,0,0,0,,,,,,,",
      ],
      stderr: "c:2: warning: --pool 5-9 is split for coho in area 7 in 2026: week 5 was not sampled\n",
    )
  })
}

test "a named pool stays thin, and the weeks outside it pool among themselves" with scenarios {
  with_tool(() => {
    write_releases([
      "210101,Cedar Creek,chinook,2022,50000,150000",
      "050311,Alder Bay,chinook,2023,100000,100000",
    ])
    write_catches([
      "7B,chinook,2026,30,100,90", "7B,chinook,2026,31,200,20", "7B,chinook,2026,32,200,20",
      "7B,chinook,2026,33,100,10", "7B,chinook,2026,34,100,40",
    ])
    write_recoveries([
      "H001,7B,chinook,2026,30,050311", "H002,7B,chinook,2026,31,210101",
      "H003,7B,chinook,2026,33,050311",
    ])
    expect run_command("r c t --pool 31-32") == weekly_report([
      "7B,chinook,2026,30,hatchery,Alder Bay,3,2.22,,100,90,30,30,100,90,1,1,1,1,1.1111,1.0000,2.0000,1.0000,050311 (1 x 2.0000)",
      "7B,chinook,2026,30,unassigned,,,97.78,,100,90,30,30,100,90,1,1,,,,,,,",
      "7B,chinook,2026,31,hatchery,Cedar Creek,4,22.00,thin,200,20,31,32,400,40,1,1,1,1,10.0000,1.0000,4.0000,0.5500,210101 (1 x 4.0000)",
      "7B,chinook,2026,31,unassigned,,,178.00,thin,200,20,31,32,400,40,1,1,,,,,,,",
      "7B,chinook,2026,32,hatchery,Cedar Creek,4,18.00,thin,200,20,31,32,400,40,1,1,0,1,10.0000,1.0000,4.0000,0.4500,210101 (1 x 4.0000)",
      "7B,chinook,2026,32,unassigned,,,182.00,thin,200,20,31,32,400,40,1,1,,,,,,,",
      "7B,chinook,2026,33,hatchery,Alder Bay,3,5.60,,100,10,33,34,200,50,1,1,1,1,4.0000,1.0000,2.0000,0.7000,050311 (1 x 2.0000)",
      "7B,chinook,2026,33,unassigned,,,94.40,,100,10,33,34,200,50,1,1,,,,,,,",
      "7B,chinook,2026,34,hatchery,Alder Bay,3,2.40,,100,40,33,34,200,50,1,1,0,1,4.0000,1.0000,2.0000,0.3000,050311 (1 x 2.0000)",
      "7B,chinook,2026,34,unassigned,,,97.60,,100,40,33,34,200,50,1,1,,,,,,,",
    ])
  })
}

test "each area pools the named weeks that it has, and no thin week joins them" with scenarios {
  with_tool(() => {
    write_releases([
      "210101,Cedar Creek,chinook,2022,50000,150000",
      "050311,Alder Bay,chinook,2023,100000,100000",
    ])
    write_catches([
      "7B,chinook,2026,30,100,5", "7B,chinook,2026,31,100,80", "7C,chinook,2026,32,100,50",
      "7C,chinook,2026,33,300,50",
    ])
    write_recoveries([
      "H001,7B,chinook,2026,30,210101", "H002,7B,chinook,2026,31,050311",
      "H003,7C,chinook,2026,32,050311",
    ])
    expect run_command("r c t --pool 31-33") == weekly_report([
      "7B,chinook,2026,30,hatchery,Cedar Creek,4,80.00,thin,100,5,30,30,100,5,1,1,1,1,20.0000,1.0000,4.0000,1.0000,210101 (1 x 4.0000)",
      "7B,chinook,2026,30,unassigned,,,20.00,thin,100,5,30,30,100,5,1,1,,,,,,,",
      "7B,chinook,2026,31,hatchery,Alder Bay,3,2.50,,100,80,31,31,100,80,1,1,1,1,1.2500,1.0000,2.0000,1.0000,050311 (1 x 2.0000)",
      "7B,chinook,2026,31,unassigned,,,97.50,,100,80,31,31,100,80,1,1,,,,,,,",
      "7C,chinook,2026,32,hatchery,Alder Bay,3,3.00,,100,50,32,33,400,100,1,1,1,1,4.0000,1.0000,2.0000,0.3750,050311 (1 x 2.0000)",
      "7C,chinook,2026,32,unassigned,,,97.00,,100,50,32,33,400,100,1,1,,,,,,,",
      "7C,chinook,2026,33,hatchery,Alder Bay,3,5.00,,300,50,32,33,400,100,1,1,0,1,4.0000,1.0000,2.0000,0.6250,050311 (1 x 2.0000)",
      "7C,chinook,2026,33,unassigned,,,295.00,,300,50,32,33,400,100,1,1,,,,,,,",
    ])
  })
}

test "--pool works with --min-rate 0, --season and --totals" with scenarios {
  with_tool(() => {
    write_releases([
      "210101,Cedar Creek,chinook,2022,50000,150000",
      "050311,Alder Bay,chinook,2023,100000,100000",
    ])
    write_catches([
      "7B,chinook,2026,31,400,20", "7B,chinook,2026,32,0,0", "7B,chinook,2026,33,200,130",
      "7C,chinook,2026,31,200,50",
    ])
    write_recoveries([
      "H001,7B,chinook,2026,31,210101", "H002,7B,chinook,2026,33,210101",
      "H003,7B,chinook,2026,33,050311", "H004,7C,chinook,2026,31,210101",
    ])
    expect run_command("r c t --pool 31-33 --min-rate 0 --season --totals")
      == season_report(:together, [
        "chinook,2026,hatchery,Alder Bay,3,8.00,1.00,1,56.00,7.48,few_tags,800,200",
        "chinook,2026,all_ages,Alder Bay,,8.00,1.00,1,56.00,7.48,few_tags,800,200",
        "chinook,2026,hatchery,Cedar Creek,4,48.00,6.00,3,720.00,26.83,few_tags,800,200",
        "chinook,2026,all_ages,Cedar Creek,,48.00,6.00,3,720.00,26.83,few_tags,800,200",
        "chinook,2026,unassigned,,,744.00,93.00,,776.00,27.86,few_tags,800,200",
      ])
  })
}

test "the widest range pools the sampled weeks, and leaves unsampled catch unknown" with scenarios {
  with_tool(() => {
    write_releases(["A,Cedar,coho,2023,100,300", "B,Cedar,coho,2023,300,100"])
    write_catches(["7,coho,2026,1,300,10", "7,coho,2026,2,100,80", "7,coho,2026,3,70,0"])
    write_recoveries(["a,7,coho,2026,1,B", "b,7,coho,2026,2,A", "c,7,coho,2026,2,unreadable"])
    expect run_command("r c t --min-rate 0 --pool=01-54") == CommandResult {
      stdout: run_command("r c t").stdout,
      stderr: "c:4: warning: --pool 1-54 is split for coho in area 7 in 2026: week 3 was not sampled\n",
    }
  })
}

test "a range that holds no week of the catches changes nothing" with scenarios {
  with_tool(() => {
    options = each("", " --totals", " --season --exact")
    write_releases(["A,Cedar,coho,2023,100,300", "B,Cedar,coho,2023,300,100"])
    write_catches(["7,coho,2026,1,300,10", "7,coho,2026,2,100,80", "7,coho,2026,3,70,0"])
    write_recoveries(["a,7,coho,2026,1,B", "b,7,coho,2026,2,A", "c,7,coho,2026,2,unreadable"])
    expect run_command("r c t --pool 4-54{options}") == run_command("r c t{options}")
  })
}
