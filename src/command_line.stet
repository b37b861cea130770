// Reads the options, and says which files and which report they ask for.
import cli
import ./pooling
import ./problem { FileKind }
import ./report
import ./week_range { WeekRange }

// Estimates which hatcheries a fishery's salmon came from, and prints the estimates as CSV.
pub data Options {
  releases: cli.File,  // columns: tag_code, hatchery, species, brood_year, tagged, untagged
  catches: cli.File,  // columns: area, species, year, week, caught, sampled
  recoveries: cli.File,  // columns: recovery_id, area, species, year, week, tag_code
  min_rate: pooling.Percent = 20,  // pool a week if less than this much of its catch was sampled
  pool: WeekRange?,  // pool these weeks whatever their sampling rates, as in 31-33
  season: Bool,  // sum up the season, with standard errors, in place of the weekly report
  totals: Bool,  // add up the areas, and leave out the factors
  exact: Bool,  // print fractions in place of rounded decimals
}

pub Options is cli.Cli {
  releases as "RELEASES",
  catches as "CATCHES",
  recoveries as "RECOVERIES",
  min_rate as "--min-rate PERCENT",
  pool as "--pool FIRST-LAST"
}

// Fails with a cli.Error if the command line is wrong. `cli.read` answers --help and ends the
// program, so a wrong --pool isn't reported until after it.
pub fn read() -> Options {
  pool_error = check_pool(Env.args().map(arg => "{arg}"))

  // cli would blame `--pool 31 33` on the number of files, so our own words come first.
  options = cli.read<Options>("expand-tags") catch error { fail pool_error else error }

  // cli accepts a second --pool, and lets it replace the first.
  if pool_error is some(error) { fail error }
  options
}

// Returns what's wrong with --pool, from the arguments as they were typed.
fn check_pool(args: [Text]) -> cli.Error? {
  var values = List<Text>()
  for at, arg in args {
    if arg == "--" { break }
    if arg == "--pool" { values.push(args.get(at + 1) else "") }
    if arg.strip_prefix("--pool=") is some(value) { values.push(value) }
  }

  if values.size > 1 {
    return cli.invalid("expand-tags", "--pool can only be given once")
  }

  if values.all(value => WeekRange.read(value) is not none) { return none }
  cli.invalid("expand-tags", "--pool takes two weeks from 1 to 54, the earlier first, as in 31-33")
}

pub fn Options.file(self, kind: FileKind) -> cli.File {
  match kind {
    :releases => @releases
    :catches => @catches
    :recoveries => @recoveries
  }
}

pub fn Options.report(self) -> report.Kind {
  match (@season, @totals) {
    (false, false) => :by_area
    (false, true) => :totals
    (true, false) => :season(:apart)
    (true, true) => :season(:together)
  }
}

pub fn Options.style(self) -> report.Style {
  if @exact { :fractions } else { :decimals }
}
