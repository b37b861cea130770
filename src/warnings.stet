// Finds what could make a figure mislead, in records that were accepted.
import ./linking { Repeat, Season, Week }
import ./pooling { WeekRange }
import ./sheet { Problem }

// Returns the warnings in order of file and line.
pub fn of_season(season: Season, named: WeekRange?) -> List<Problem> {
  var found = season.repeats.map(of_repeat)
  if named is some(range) { found.append(of_splits(season.weeks, range)) }
  found.sorted_by(warning => (Int(warning.file), warning.line))
}

fn of_splits(weeks: [Week], range: WeekRange) -> List<Problem> {
  pooling.splits(weeks, range).map((fishery, split) => Problem {
    file: :catches,
    line: split.line,
    message: "--pool {range} is split for {fishery}: week {split.week} {split.cause.words}",
  })
}

fn of_repeat(repeat: Repeat) -> Problem {
  message = if repeat.has_same_ignored_cells {
    "recovery {repeat.id} is repeated, and counts once"
  } else {
    "recovery {repeat.id} differs from line {repeat.first_line} and may be another fish, but counts once"
  }

  Problem { file: :recoveries, line: repeat.line, message }
}
