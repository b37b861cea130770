// expand-tags RELEASES CATCHES RECOVERIES
//
// Reads the three files, and writes the estimates to standard output.
import cli
import io
import system
import ./expansion
import ./linking
import ./pooling
import ./problem { FileKind, Problem, Refusal }
import ./records
import ./report
import ./summary
import ./warnings
import ./week_range { WeekRange }

// Estimates which hatcheries a fishery's salmon came from, and prints the estimates as CSV.
data Options {
  releases: cli.File,  // columns: tag_code, hatchery, species, brood_year, tagged, untagged
  catches: cli.File,  // columns: area, species, year, week, caught, sampled
  recoveries: cli.File,  // columns: recovery_id, area, species, year, week, tag_code
  min_rate: pooling.Percent = 20,  // pool a week if less than this much of its catch was sampled
  pool: WeekRange?,  // pool these weeks whatever their sampling rates, as in 31-33
  season: Bool,  // sum up the season, with standard errors, in place of the weekly report
  totals: Bool,  // add up the areas, and leave out the factors
  exact: Bool,  // print fractions in place of rounded decimals
}

Options is cli.Cli {
  releases as "RELEASES",
  catches as "CATCHES",
  recoveries as "RECOVERIES",
  min_rate as "--min-rate PERCENT",
  pool as "--pool FIRST-LAST"
}

fn Options.file(self, kind: FileKind) -> cli.File {
  match kind {
    :releases => @releases
    :catches => @catches
    :recoveries => @recoveries
  }
}

// cli lets a second --pool replace the first, and blames `--pool 31 33` on the number of files. So
// this looks at the arguments themselves.
fn pool_error() -> cli.Error? {
  args = Env.args().map(arg => "{arg}")
  var values = List<Text>()
  for at, arg in args {
    if arg == "--" { break }
    if arg == "--pool" { values.push(args.get(at + 1) else "") }
    if arg.strip_prefix("--pool=") is some(value) { values.push(value) }
  }

  if values.size > 1 {
    return cli.invalid("expand-tags", "--pool can only be given once")
  }

  if values.all(value => WeekRange.read(value) is not none) { return none }
  cli.invalid("expand-tags", "--pool takes two weeks from 1 to 54, the earlier first, as in 31-33")
}

fn read_season(options: Options) -> linking.Season {
  linking.link(
    records.parse(
      io.read_text(options.releases.path()),
      io.read_text(options.catches.path()),
      io.read_text(options.recoveries.path()),
    )
  )
}

fn message_of(problem: Problem, options: Options) -> Text {
  other = problem.other else return problem.message
  "{problem.message} at {options.file(other.file).text()}:{other.line}"
}

fn log_at(file: cli.File, line: Int, message: Str) {
  Log.line(system.unquoted_line("{file.text()}:{line}: {message}"))
}

fn main() -> u8 {
  // Nothing but help is printed unless the records were accepted.
  claim before io.with_stdout(_) { linking.link returned _ }
  claim never uses Stdout except [io.with_stdout, cli.read, cli.report]

  // Each stage gets all that the one before it returned, unchanged.
  claim before linking.link(given) {
    last records.parse returned parsed and identical(given, parsed)
  }

  claim before expansion.expand(given, _, _) {
    last linking.link returned linked and identical(given, linked.weeks)
  }

  claim before report.by_area(given, _) {
    last expansion.expand returned results and identical(given, results)
  }

  claim before report.totals(given, _) {
    last expansion.expand returned results and identical(given, results)
  }

  claim before summary.summarize(given, _) {
    last expansion.expand returned results and identical(given, results)
  }

  claim before report.season(given, _, _) {
    last summary.summarize returned blocks and identical(given, blocks)
  }

  // The weeks are pooled by the rate and the range that were asked for.
  claim before expansion.expand(_, min_rate, named) {
    last cli.read<Options> returned asked and min_rate == asked.min_rate and named == asked.pool
  }

  // No report is printed without looking for warnings, in the same records and range.
  claim before io.with_stdout(_) { warnings.of_season returned _ }
  claim before warnings.of_season(given, named) {
    last linking.link returned linked
      and identical(given, linked)
      and last cli.read<Options> returned asked
      and named == asked.pool
  }

  options = cli.read<Options>("expand-tags") catch e { return cli.report(pool_error() else e) }
  if pool_error() is some(e) { return cli.report(e) }

  season = read_season(options) catch e {
    match e {
      io.Error(error) => return io.report(2, "expand-tags: {error}")
      Refusal(refusal) => {
        for problem in refusal.problems {
          log_at(options.file(problem.file), problem.line, message_of(problem, options))
        }

        return 1
      }
    }
  }

  for warning in warnings.of_season(season, options.pool) {
    log_at(options.file(warning.file), warning.line, "warning: {warning.message}")
  }

  weeks = expansion.expand(season.weeks, options.min_rate, options.pool)
  style: report.Style = if options.exact { :fractions } else { :decimals }
  output = if options.season {
    areas: summary.Areas = if options.totals { :together } else { :apart }
    report.season(summary.summarize(weeks, areas), areas, style)
  } else if options.totals {
    report.totals(weeks, style)
  } else {
    report.by_area(weeks, style)
  }

  io.with_stdout(add => add(output)) catch e {
    return io.report(3, "expand-tags: the output is incomplete: {e}")
  }

  0
}
