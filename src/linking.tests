import ./samples { problems_of, records_of }

const two_releases: List<Text> = ["A,Cedar,coho,2023,100,0", "B,Alder,coho,2024,100,0"]

// Lists each week, with each of its tags and that tag's hatchery.
fn outline(season: Season) -> List<Text> {
  season.weeks.map(week => {
    tags = week.tags.map(tag => " {tag.id}={tag.release?.hatchery else "?"}")
    "{week.stratum.area}/{week.stratum.week}{tags.join("")}"
  })
}

test "a tag goes to its own week and release, and the weeks are sorted" {
  season = link(
    records_of(
      two_releases,
      ["8,coho,2026,9,50,10", "7,coho,2026,10,50,10", "7,coho,2026,9,50,10"],
      ["a,7,coho,2026,10,B", "b,8,coho,2026,9,A", "c,7,coho,2026,10,unreadable"],
    )
  )

  expect outline(season) == ["7/9", "7/10 a=Alder c=?", "8/9 b=Cedar"]
}

test "a recovery that is entered twice counts once" {
  season = link(
    records_of(two_releases, ["7,coho,2026,9,50,1"], ["a,7,coho,2026,9,A", "a,7,coho,2026,9,A"])
  )

  expect outline(season) == ["7/9 a=Cedar"]
  expect season.repeats.map(repeat => repeat.line) == [3]
}

test "every repeat of a recovery is reported" {
  rows: List<Text> = ["a,7,coho,2026,9,A", "b,7,coho,2026,9,unreadable"]
  season = link(records_of(two_releases, ["7,coho,2026,9,50,2"], rows + rows + rows))
  expect season.repeats.map(repeat => repeat.line) == [4, 5, 6, 7]
}

test "a release or a week that is entered twice is refused" {
  expect problems_of(
    () => link(
      records_of(
        ["A,Cedar,coho,2023,100,0", "A,Alder,coho,2023,100,0"],
        ["7,coho,2026,9,50,10", "7,coho,2026,9,50,10"],
      )
    )
  )
    == [
      "releases:3: tag code A is also on line 2",
      "catches:3: coho in area 7, week 9 of 2026 is also on line 2",
    ]
}

test "every recovery that contradicts the other records is reported" {
  expect problems_of(
    () => link(
      records_of(
        two_releases,
        ["7,coho,2026,9,50,1", "7,coho,2026,10,50,0", "7,chum,2026,9,50,9", "7,coho,2023,9,50,9"],
        [
          "a,7,coho,2026,9,A",
          "a,7,coho,2026,9,B",
          "a,7,coho,2023,9,A",
          "b,7,coho,2026,9,A",
          "c,7,coho,2026,10,unreadable",
          "d,7,coho,2026,11,A",
          "e,7,chum,2026,9,A",
          "f,7,chum,2026,9,C",
          "g,7,coho,2023,9,B",
        ],
      )
    )
  )
    == [
      "recoveries:3: recovery a has other details on line 2",
      "recoveries:4: recovery a has other details on line 2",
      "recoveries:5: coho in area 7, week 9 of 2026 has more tags than sampled fish (1)",
      "recoveries:6: coho in area 7, week 10 of 2026 has more tags than sampled fish (0)",
      "recoveries:7: coho in area 7, week 11 of 2026 has no catch record",
      "recoveries:8: tag code A is for coho, not chum",
      "recoveries:9: no release has tag code C",
      "recoveries:10: tag code B was caught before its brood year, 2024",
    ]
}

test "a release can't have more recoveries than tagged fish" {
  expect problems_of(
    () => link(
      records_of(
        ["A,Cedar,coho,2023,1,99", "B,Cedar,coho,2023,1,99"],
        ["7,coho,2026,9,50,10"],
        ["a,7,coho,2026,9,A", "b,7,coho,2026,9,A", "c,7,coho,2026,9,B", "c,7,coho,2026,9,B"],
      )
    )
  ) == ["releases:2: tag code A has more recoveries (2) than tagged fish (1)"]
}

test "each release with too many recoveries is reported on its own line" {
  expect problems_of(
    () => link(
      records_of(
        ["A,Cedar,coho,2023,1,0", "B,Cedar,coho,2023,1,0", "C,Cedar,coho,2023,1,0"],
        ["7,coho,2026,9,50,10", "8,coho,2026,9,50,10"],
        ["a,7,coho,2026,9,C", "b,8,coho,2026,9,C", "c,7,coho,2026,9,B", "d,8,coho,2026,9,B"],
      )
    )
  )
    == [
      "releases:3: tag code B has more recoveries (2) than tagged fish (1)",
      "releases:4: tag code C has more recoveries (2) than tagged fish (1)",
    ]
}
