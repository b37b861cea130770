// Finds what could make a figure mislead, in records that were accepted.
import ./expansion
import ./linking { Repeat, Season, Week }
import ./problem { FileKind }
import ./splits
import ./week_range { WeekRange }

// Something to check on a line of one of the three files. It changes no report.
pub data Warning { file: FileKind, line: Int, message: Text }

const oldest_likely_age = 8

// Returns the warnings in order of file and line.
pub fn of_season(season: Season, named: WeekRange?) -> List<Warning> {
  // The catches get one warning for each split, and no other.
  claim result.count(warning => warning.file is :catches)
    == if named is some(range) { splits.find(season.weeks, range).size } else { 0 }

  var found = of_ages(season.weeks) + season.repeats.map(of_repeat)
  prove found.count(warning => warning.file is :catches) == 0
  if named is some(range) { found.append(of_splits(season.weeks, range)) }
  found.sorted_by(warning => (Int(warning.file), warning.line))
}

// An age that few salmon are caught at suggests a mistyped brood year.
fn of_ages(weeks: [Week]) -> List<Warning> {
  claim every warning in result { warning.file is :releases }

  var unlikely = Set<(Int, Int, Text)>()
  for week in weeks {
    for tag in week.tags {
      release = tag.release else continue
      age = expansion.origin_of(release.value, week.stratum.year).age
      if age == 0 or age > oldest_likely_age { unlikely.add((release.line, age, release.tag_code)) }
    }
  }

  unlikely.keys().sorted().map(((line, age, code)) => Warning {
    file: :releases,
    line,
    message: "tag code {code} gives an unlikely age, {age}",
  })
}

fn of_splits(weeks: [Week], range: WeekRange) -> List<Warning> {
  claim every warning in result { warning.file is :catches }
  claim result.size == splits.find(weeks, range).size

  splits.find(weeks, range).map((fishery, split) => Warning {
    file: :catches,
    line: split.line,
    message: "--pool {range} is split for {fishery}: week {split.week} {words_for(split.cause)}",
  })
}

table words_for(cause: splits.Cause) -> Str {
  :missing     => "is missing"
  :not_sampled => "was not sampled"
}

fn of_repeat(repeat: Repeat) -> Warning {
  message = if repeat.has_same_ignored_cells {
    "recovery {repeat.id} is repeated, and counts once"
  } else {
    "recovery {repeat.id} differs from line {repeat.first_line} and may be another fish, but counts once"
  }

  Warning { file: :recoveries, line: repeat.line, message }
}
