// expand-tags RELEASES CATCHES RECOVERIES
//
// Reads the three files, and writes the estimates to standard output.
import cli
import io
import ./command_line { Options }
import ./expansion { WeekResult }
import ./linking
import ./messages
import ./problem { Refusal }
import ./records
import ./report
import ./summary
import ./warnings

fn read_season(options: Options) -> linking.Season {
  linking.link(
    records.parse(
      io.read_text(options.releases.path()),
      io.read_text(options.catches.path()),
      io.read_text(options.recoveries.path()),
    )
  )
}

fn report_of(weeks: [WeekResult], kind: report.Kind, style: report.Style) -> Text {
  proved require every week in weeks { expansion.has_rows_for_tags(week) }
  proved require every week in weeks { expansion.adds_up(week.outcome, week.caught) }

  match kind {
    :by_area => report.by_area(weeks, style)
    :totals => report.totals(weeks, style)
    :season(areas) => report.season(summary.summarize(weeks, areas), areas, style)
  }
}

fn main() -> u8 {
  // Nothing but help is printed unless the records were accepted.
  claim before io.with_stdout(_) { linking.link returned _ }
  claim never uses Stdout except [io.with_stdout, cli.read, cli.report]

  // Each stage gets all that the one before it returned, unchanged.
  claim before linking.link(given) {
    last records.parse returned parsed and identical(given, parsed)
  }

  claim before expansion.expand(given, _, _) {
    last linking.link returned linked and identical(given, linked.weeks)
  }

  claim before report.by_area(given, _) {
    last expansion.expand returned results and identical(given, results)
  }

  claim before report.totals(given, _) {
    last expansion.expand returned results and identical(given, results)
  }

  claim before summary.summarize(given, _) {
    last expansion.expand returned results and identical(given, results)
  }

  claim before report.season(given, _, _) {
    last summary.summarize returned blocks and identical(given, blocks)
  }

  // The weeks are pooled by the rate and the range that were asked for.
  claim before expansion.expand(_, min_rate, named) {
    last cli.read<Options> returned asked and min_rate == asked.min_rate and named == asked.pool
  }

  // No report is printed without looking for warnings, in the same records and range.
  claim before io.with_stdout(_) { warnings.of_season returned _ }
  claim before warnings.of_season(given, named) {
    last linking.link returned linked
      and identical(given, linked)
      and last cli.read<Options> returned asked
      and named == asked.pool
  }

  options = command_line.read() catch e { return cli.report(e) }
  season = read_season(options) catch e {
    match e {
      io.Error(error) => return io.report(2, "expand-tags: {error}")
      Refusal(refusal) => {
        messages.log_refusal(refusal, options)
        return 1
      }
    }
  }

  messages.log_warnings(warnings.of_season(season, options.pool), options)
  weeks = expansion.expand(season.weeks, options.min_rate, options.pool)
  output = report_of(weeks, options.report(), options.style())
  io.with_stdout(add => add(output)) catch e {
    return io.report(3, "expand-tags: the output is incomplete: {e}")
  }

  0
}
