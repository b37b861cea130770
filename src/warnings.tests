// Each kind of warning has its plain cases, and then a generator that tries it with every report.
import csv
import server/scenarios { CommandResult, run_command, write_file }
import ./pooling
import ./samples { recoveries_file }
import ./tool {
  season_report, totals_report, with_tool, write_catches, write_recoveries, write_releases,
}

const reports: [Str] = ["", " --totals", " --season", " --season --totals --exact"]

// Ages that are unlikely.

test "a mistyped brood year gets a warning, at its release's line" with scenarios {
  with_tool(() => {
    write_releases(["A,Cedar Creek,coho,2003,100,300"])
    write_catches(["7,coho,2026,31,1000,250"])
    write_recoveries(["H1,7,coho,2026,31,A", "H2,7,coho,2026,31,A"])
    expect run_command("r c t --totals") == totals_report(
      ["coho,2026,31,hatchery,Cedar Creek,23,32.00,", "coho,2026,31,unassigned,,,968.00,"],
      stderr: "r:2: warning: tag code A gives an unlikely age, 23\n",
    )
  })
}

type ReleaseIndex = Int where 0 <= it <= 2
type BroodYear = Int where 2016 <= it <= 2026
type CatchYear = Int where 2026 <= it <= 2028

// A tag with no release is unreadable.
data Found { release: ReleaseIndex?, year: CatchYear, is_in_area_8: Bool }
type FoundTags = List<Found> where it.size <= 8

// The first two releases are of one hatchery and species, so they can be in one row of a report.
fn expect_age_warnings(brood_years: [BroodYear; 3], tags: [Found]) {
  (codes, species) = (["C", "A", "B"], ["coho", "coho", "chinook"])
  var releases = List<Text>(), catches = List<Text>(), recoveries = List<Text>(), expected = ""
  for id, tag in tags {
    area = if tag.is_in_area_8 { 8 } else { 7 }
    week = "{area},{species[tag.release else 0]},{tag.year},1"
    catches.push_unique("{week},100,50")
    recoveries.push("{id},{week},{if tag.release is some(at) { codes[at] } else { "unreadable" }}")
  }

  for at, brood_year in brood_years {
    releases.push("{codes[at]},Cedar,{species[at]},{brood_year},100,0")
    for age in [0, 9, 10, 11, 12] {
      if tags.any(tag => tag.release == at and tag.year == brood_year + age) {
        expected.add("r:{at + 2}: warning: tag code {codes[at]} gives an unlikely age, {age}\n")
      }
    }
  }

  write_releases(releases)
  write_catches(catches)
  write_recoveries(recoveries)
  for report in reports {
    found = run_command("r c t{report}")
    expect (found.exit_code, found.stderr) == (0, expected)
  }
}

test "each release gets one warning for each unlikely age that was recovered" (
  brood_years: [BroodYear; 3],
  tags: FoundTags,
) with scenarios {
  with_tool(() => expect_age_warnings(brood_years, tags))
}

test "ages 1 to 8 are likely, and a release with no recovered tag has no age" with scenarios {
  brood_year: BroodYear = each(2016..=2026)
  tag = Found { release: each(0, 2), year: 2026, is_in_area_8: false }
  tags = [Found { ..tag, year: 2027 }, tag, Found { ..tag, is_in_area_8: true }]
  with_tool(() => expect_age_warnings([brood_year; 3], tags))
}

// Splits of the range of --pool.

test "a missing week that splits the range gets a warning, at the week after it" with scenarios {
  with_tool(() => {
    write_releases(["A,Cedar Creek,coho,2023,100,300"])
    write_catches(["7,coho,2026,31,1000,300", "7,coho,2026,33,1000,900"])
    write_recoveries(["H1,7,coho,2026,31,A", "H2,7,coho,2026,31,A"])
    expect run_command("r c t --pool 31-33 --season") == season_report(
      :apart,
      [
        "7,coho,2026,hatchery,Cedar Creek,3,26.67,1.33,2,328.89,18.14,few_tags,2000,1200",
        "7,coho,2026,all_ages,Cedar Creek,,26.67,1.33,2,328.89,18.14,few_tags,2000,1200",
        "7,coho,2026,unassigned,,,1973.33,98.67,,328.89,18.14,few_tags,2000,1200",
      ],
      stderr: "c:3: warning: --pool 31-33 is split for coho in area 7 in 2026: week 32 is missing\n",
    )
  })
}

test "a range that is split twice gets one warning, for the earlier week" with scenarios {
  with_tool(() => {
    write_releases(["A,Cedar Creek,coho,2023,100,300"])
    write_catches([
      "7,coho,2026,31,1000,300", "7,coho,2026,33,1000,900", "7,coho,2026,32,1,0",
      "7,coho,2026,35,100,50",
    ])
    write_recoveries(["H1,7,coho,2026,31,A", "H2,7,coho,2026,31,A"])
    expect run_command("r c t --pool 30-35 --totals") == totals_report(
      [
        "coho,2026,31,hatchery,Cedar Creek,3,26.67,",
        "coho,2026,31,unassigned,,,973.33,",
        "coho,2026,32,unknown,,,1.00,not_sampled",
        "coho,2026,33,unassigned,,,1000.00,",
        "coho,2026,35,unassigned,,,100.00,",
      ],
      stderr: "c:4: warning: --pool 30-35 is split for coho in area 7 in 2026: week 32 was not sampled\n",
    )
  })
}

// What the catches say of a week, as its fish caught and sampled.
table Fished | counts: Str? {
  sampled    | "100,50"
  thin       | "100,1"
  closed     | "0,0"
  unsampled  | "100,0"
  missing    | none
}

// Each differs from the one before it in one way, and they're in the order of the report.
const fisheries: [(Str, Str, Int)] = [
  ("7", "chum", 2026),
  ("7", "coho", 2026),
  ("7", "coho", 2027),
  ("8", "coho", 2027),
]

// One fishery's weeks 1 to 7.
type Plan = [Fished; 7]

fn expect_split_warnings(plans: [Plan], first: Int, last: Int, min_rate: Int) {
  var rows = List<Text>()
  for at, plan in plans {
    (area, species, year) = fisheries[at]
    for week in 1..=7 {
      counts = plan[week - 1].counts else continue
      rows.push("{area},{species},{year},{week},{counts}")
    }
  }

  write_catches(rows)
  write_recoveries([])
  option = "--pool {first}-{last}"
  command = "r c t --min-rate {min_rate} {option}"

  // The weekly report shows which weeks ended up in which pool.
  printed = csv.rows(run_command(command).stdout, ',')
  column = printed[0].find("pool_first_week") else panic("the report has that column")
  pool_of = Map.of(printed, row => (row[..4].join(","), row[column]))

  var expected = ""
  range = [1, 2, 3, 4, 5, 6, 7].filter(week => first <= week <= last)
  for at, plan in plans {
    (area, species, year) = fisheries[at]
    key = "{area},{species},{year}"
    entered = range.filter(week => plan[week - 1] is not :missing)
    if Set.of(entered.map(week => pool_of["{key},{week}"])).size <= 1 { continue }

    cause = range.filter(week => week >= entered[0] and plan[week - 1] is :missing | :unsampled)[0]
    shown = entered.filter(week => week >= cause)[0]
    row = rows.find_where(text => text.starts_with("{key},{shown},")) else panic("it was entered")
    reason = if plan[cause - 1] is :missing { "is missing" } else { "was not sampled" }
    expected.add("c:{row + 2}: warning: {option} is split for {species} in area {area} in {year}: ")
    expected.add("week {cause} {reason}\n")
  }

  for report in reports {
    found = run_command("{command}{report}")
    expect (found.exit_code, found.stderr) == (0, expected)
  }
}

type PlannedWeek = Int where 1 <= it <= 7
data Ends { first: PlannedWeek, last: PlannedWeek } where first < last

test "I'm warned just when a fishery's named weeks aren't all one pool" (
  plans: [Plan; 4],
  ends: Ends,
  min_rate: pooling.Percent,
) with scenarios {
  with_tool(() => expect_split_warnings(plans, ends.first, ends.last, min_rate))
}

test "each three kinds of named week get the right warning, or none" with scenarios {
  plan: Plan = [
    :sampled,
    :missing,
    each(Fished.all),
    each(Fished.all),
    each(Fished.all),
    :unsampled,
    :thin,
  ]
  with_tool(() => expect_split_warnings([plan], 3, 5, 20))
}

// Rows with the id of an earlier row.

test "a repeated recovery gets a warning, and changes nothing" with scenarios {
  with_tool(() => {
    write_file("once", recoveries_file(["a,7,coho,2026,1,B"]))
    write_file("twice", recoveries_file(["a,7,coho,2026,1,B", "a,7,coho,2026,1,B"]))
    expect run_command("r c twice") == CommandResult {
      stdout: run_command("r c once").stdout,
      stderr: "twice:3: warning: recovery a is repeated, and counts once\n",
    }

    expect run_command("r c twice --season") == CommandResult {
      stdout: run_command("r c once --season").stdout,
      stderr: "twice:3: warning: recovery a is repeated, and counts once\n",
    }
  })
}

test "two fish with a placeholder id count once, and aren't called a repeat" with scenarios {
  with_tool(() => {
    write_releases(["A,Cedar Creek,coho,2023,100,300"])
    write_catches(["7,coho,2026,31,1000,250"])
    header = "recovery_id,area,species,year,week,tag_code,length"
    write_file("t", "{header}\nNA,7,coho,2026,31,A,61\nNA,7,coho,2026,31,A,70\n")
    expect run_command("r c t --season --totals") == season_report(
      :together,
      [
        "coho,2026,hatchery,Cedar Creek,3,16.00,1.60,1,240.00,15.49,few_tags,1000,250",
        "coho,2026,all_ages,Cedar Creek,,16.00,1.60,1,240.00,15.49,few_tags,1000,250",
        "coho,2026,unassigned,,,984.00,98.40,,240.00,15.49,few_tags,1000,250",
      ],
      stderr: "t:3: warning: recovery NA differs from line 2 and may be another fish, but counts once\n",
    )
  })
}

// A cell in an ignored column, as it's typed and as it's compared.
table Remark | typed: Str | value: Str {
  blank      | ""         | ""
  spaces     | "  "       | ""
  small      | "f"        | "f"
  padded     | "\u{a0}f " | "f"
  quoted     | `"f"`      | "f"
  capital    | "F"        | "F"
  comma      | `"f,"`     | "f,"
  comma_too  | `",f"`     | ",f"
}

// Each of an entry's cells that is read has one value, which `is_retyped` writes in another way.
data Entry { has_placeholder: Bool, is_retyped: Bool, remarks: [Remark; 3] }
type Entries = List<Entry> where it.size <= 6

fn Entry.id(self) -> Str {
  if @has_placeholder { "NA" } else { "H1" }
}

// The ignored columns are at both ends and in the middle. Two share a name, and one has none.
fn entries_file(entries: [Entry]) -> Text {
  var text = "note,recovery_id,area,species,,year,week,tag_code,note\n"
  for entry in entries {
    [first, second, third] = entry.remarks
    rest = if entry.is_retyped { " 2026,01,UNREADABLE" } else { "2026,1,unreadable" }
    text.add("{first.typed},{entry.id()},7,coho,{second.typed},{rest},{third.typed}\n")
  }

  text
}

fn expect_repeat_warnings(entries: [Entry]) {
  var expected = "", firsts = List<Entry>()
  for at, entry in entries {
    first = entries.find_where(other => other.id() == entry.id()) else panic("it's one of them")
    if first == at {
      firsts.push(entry)
      continue
    }

    is_same = entries[first].remarks.map(one => one.value) == entry.remarks.map(one => one.value)
    expected.add("t:{at + 2}: warning: recovery {entry.id()} ")
    expected.add(
      if is_same {
        "is repeated, and counts once\n"
      } else {
        "differs from line {first + 2} and may be another fish, but counts once\n"
      }
    )
  }

  write_file("t", entries_file(entries))
  write_file("once", entries_file(firsts))
  for report in reports {
    expect run_command("r c t{report}")
      == CommandResult { stdout: run_command("r c once{report}").stdout, stderr: expected }
  }
}

test "a row is called a repeat just if its ignored cells are those of its id's first row" (
  entries: Entries,
) with scenarios {
  with_tool(() => expect_repeat_warnings(entries))
}

test "each ignored cell is compared by itself, with the first row's" with scenarios {
  first = Entry { has_placeholder: true, is_retyped: false, remarks: [:comma, :small, :blank] }
  var second = Entry { ..first, is_retyped: true }
  second.remarks[each(0..3)] = each(Remark.all)
  moved = Entry { ..first, remarks: [:comma, :blank, :small] }
  split_elsewhere = Entry { ..first, remarks: [:small, :comma_too, :blank] }
  with_tool(() => expect_repeat_warnings([first, second, second, moved, split_elsewhere, first]))
}
