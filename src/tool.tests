// Runs the real main on a simulated machine for other modules' tests, and writes out the reports
// that they expect.
import server/scenarios { CommandResult, write_file }
import ./main
import ./samples { catches_file, recoveries_file, releases_file }
import ./summary { Areas }

// Runs a test's commands on a machine that has a small season in the files r, c and t. A test
// whose figures or messages depend on the records writes its own, so that they can be checked
// there.
pub fn with_tool(scene: fn()) {
  releases = releases_file(["A,Cedar,coho,2023,100,300", "B,Cedar,coho,2023,300,100"])
  catches = catches_file(["7,coho,2026,1,300,10", "7,coho,2026,2,100,80", "7,coho,2026,3,70,0"])
  recoveries =
    recoveries_file(["a,7,coho,2026,1,B", "b,7,coho,2026,2,A", "c,7,coho,2026,2,unreadable"])
  scenarios.run(
    main.main,
    autostart: false,
    files: [("r", releases), ("c", catches), ("t", recoveries)],
    scene,
  )
}

pub fn write_releases(rows: [Text]) { write_file("r", releases_file(rows)) }
pub fn write_catches(rows: [Text]) { write_file("c", catches_file(rows)) }
pub fn write_recoveries(rows: [Text]) { write_file("t", recoveries_file(rows)) }

// Each of these is a run that succeeds, and prints the rows under that report's header.
pub fn weekly_report(rows: [Str], stderr: Str = "") -> CommandResult {
  header = "area,species,year,week,result,hatchery,age,fish,notes,week_caught,week_sampled,"
    + "pool_first_week,pool_last_week,pool_caught,pool_sampled,pool_tags_found,pool_tags_read,"
    + "week_tags,pool_tags,sample_factor,read_factor,release_factor,week_share,tag_codes"
  printed(header, rows, stderr)
}

pub fn totals_report(rows: [Str], stderr: Str = "") -> CommandResult {
  printed("species,year,week,result,hatchery,age,fish,notes", rows, stderr)
}

pub fn season_report(areas: Areas, rows: [Str], stderr: Str = "") -> CommandResult {
  header =
    "species,year,result,hatchery,age,fish,percent,tags,variance,std_error,notes,caught,sampled"
  printed("{if areas is :apart { "area," } else { "" }}{header}", rows, stderr)
}

fn printed(header: Str, rows: [Str], stderr: Str) -> CommandResult {
  CommandResult { stdout: "{([header] + rows).join("\n")}\n", stderr }
}
