// expand-tags RELEASES CATCHES RECOVERIES
//
// Reads the three files, and writes the estimates to standard output.
import cli
import io
import system
import ./expansion
import ./linking
import ./pooling
import ./records
import ./report
import ./sheet
import ./summary

// Estimates which hatcheries a fishery's salmon came from, and prints the estimates as CSV.
data Options {
  releases: cli.File,  // columns: tag_code, hatchery, species, brood_year, tagged, untagged
  catches: cli.File,  // columns: area, species, year, week, caught, sampled
  recoveries: cli.File,  // columns: recovery_id, area, species, year, week, tag_code
  min_rate: pooling.Percent = 20,  // pool a week if less than this much of its catch was sampled
  season: Bool,  // sum up the season, with standard errors, in place of the weekly report
  totals: Bool,  // add up the areas, and leave out the factors
  exact: Bool,  // print fractions in place of rounded decimals
}

Options is cli.Cli {
  releases as "RELEASES",
  catches as "CATCHES",
  recoveries as "RECOVERIES",
  min_rate as "--min-rate PERCENT"
}

fn Options.file(self, kind: sheet.Kind) -> cli.File {
  match kind {
    :releases => @releases
    :catches => @catches
    :recoveries => @recoveries
  }
}

fn read_season(options: Options) -> linking.Season {
  linking.link(
    records.parse(
      io.read_text(options.releases.path()),
      io.read_text(options.catches.path()),
      io.read_text(options.recoveries.path()),
    )
  )
}

fn message_of(problem: sheet.Problem, options: Options) -> Text {
  other = problem.other else return problem.message
  "{problem.message} at {options.file(other.file).text()}:{other.line}"
}

fn log_at(file: cli.File, line: Int, message: Str) {
  Log.line(system.unquoted_line("{file.text()}:{line}: {message}"))
}

fn main() -> u8 {
  // Nothing but help is printed unless the records were accepted.
  claim before io.with_stdout(_) { linking.link returned _ }
  claim never uses Stdout except [io.with_stdout, cli.read, cli.report]

  // Each stage gets all that the one before it returned, unchanged.
  claim before linking.link(given) {
    last records.parse returned parsed and identical(given, parsed)
  }

  claim before expansion.expand(given, _, _) {
    last linking.link returned linked and identical(given, linked.weeks)
  }

  claim before report.by_area(given, _) {
    last expansion.expand returned results and identical(given, results)
  }

  claim before report.totals(given, _) {
    last expansion.expand returned results and identical(given, results)
  }

  claim before summary.summarize(given, _) {
    last expansion.expand returned results and identical(given, results)
  }

  claim before report.season(given, _, _) {
    last summary.summarize returned blocks and identical(given, blocks)
  }

  // The weeks are pooled by the rate that was asked for.
  claim before expansion.expand(_, min_rate, _) {
    last cli.read<Options> returned asked and min_rate == asked.min_rate
  }

  options = cli.read<Options>("expand-tags") catch e { return cli.report(e) }
  season = read_season(options) catch e {
    match e {
      io.Error(error) => return io.report(2, "expand-tags: {error}")
      records.Refusal(refusal) => {
        for problem in refusal.problems {
          log_at(options.file(problem.file), problem.line, message_of(problem, options))
        }

        return 1
      }
    }
  }

  for repeat in season.repeats {
    log_at(
      options.recoveries,
      repeat.line,
      "warning: recovery {repeat.id} is repeated, and counts once",
    )
  }

  weeks = expansion.expand(season.weeks, options.min_rate, none)
  style: report.Style = if options.exact { :fractions } else { :decimals }
  output = if options.season {
    areas: summary.Areas = if options.totals { :together } else { :apart }
    report.season(summary.summarize(weeks, areas), areas, style)
  } else if options.totals {
    report.totals(weeks, style)
  } else {
    report.by_area(weeks, style)
  }

  io.with_stdout(add => add(output)) catch e {
    return io.report(3, "expand-tags: the output is incomplete: {e}")
  }

  0
}
