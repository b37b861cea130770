// Which rows get which notes.
import server/scenarios { run_command }
import ./tool {
  season_report, totals_report, weekly_report, with_tool, write_catches, write_recoveries,
  write_releases,
}

test "doubtful weeks have notes" with scenarios {
  with_tool(() => {
    write_releases(["A,Cedar,coho,2023,100,300", "B,Cedar,coho,2023,300,100"])
    write_catches(["7,coho,2026,1,100,1", "8,coho,2026,1,10,5"])
    write_recoveries(["a,7,coho,2026,1,A", "b,8,coho,2026,1,unreadable"])
    expect run_command("r c t") == weekly_report([
      "7,coho,2026,1,hatchery,Cedar,3,400.00,thin over_catch,100,1,1,1,100,1,1,1,1,1,100.0000,1.0000,4.0000,1.0000,A (1 x 4.0000)",
      // The CSV writer quotes a row that has a minus sign.
      `"7","coho","2026","1","unassigned","","","-300.00","thin over_catch","100","1","1","1","100","1","1","1","","","","","","",""`,
      "8,coho,2026,1,unknown,,,10.00,no_tag_read,10,5,1,1,10,5,1,0,,,,,,,",
    ])
  })
}

test "a week is thin under 20% unless --min-rate says otherwise" with scenarios {
  with_tool(() => {
    write_catches(["7,coho,2026,1,1000,199", "7,coho,2026,3,1000,200"])
    write_recoveries([])
    expect run_command("r c t --totals") == totals_report([
      "coho,2026,1,unassigned,,,1000.00,thin", "coho,2026,3,unassigned,,,1000.00,",
    ])
  })
}

test "a thin week with no tags marks the hatchery whose percent it lowers" with scenarios {
  with_tool(() => {
    write_releases(["A,Cedar Creek,coho,2023,100,300"])
    write_catches(["7,coho,2026,31,1000,250", "7,coho,2026,33,9000,1"])
    write_recoveries(["H1,7,coho,2026,31,A", "H2,7,coho,2026,31,A"])
    expect run_command("r c t --season") == season_report(:apart, [
      "7,coho,2026,hatchery,Cedar Creek,3,32.00,0.32,2,480.00,21.91,thin few_tags,10000,251",
      "7,coho,2026,all_ages,Cedar Creek,,32.00,0.32,2,480.00,21.91,thin few_tags,10000,251",
      "7,coho,2026,unassigned,,,9968.00,99.68,,480.00,21.91,thin few_tags,10000,251",
    ])
  })
}

test "a thin week marks only its own block, and only unknown if its catch is" with scenarios {
  with_tool(() => {
    write_releases(["A,Cedar Creek,coho,2023,100,300", "B,Alder Bay,coho,2024,100,100"])
    write_catches([
      "7,coho,2026,31,1000,250", "7,coho,2026,33,500,10", "8,coho,2026,31,400,200",
      "8,coho,2026,33,600,300", "8,coho,2026,35,1000,10",
    ])
    write_recoveries([
      "H1,7,coho,2026,31,A", "H2,7,coho,2026,31,A", "H3,7,coho,2026,33,unreadable",
      "H4,8,coho,2026,31,B",
    ])
    expect run_command("r c t --season") == season_report(:apart, [
      "7,coho,2026,hatchery,Cedar Creek,3,32.00,3.20,2,480.00,21.91,few_tags,1500,260",
      "7,coho,2026,all_ages,Cedar Creek,,32.00,3.20,2,480.00,21.91,few_tags,1500,260",
      "7,coho,2026,unassigned,,,968.00,96.80,,480.00,21.91,few_tags,1500,260",
      "7,coho,2026,unknown,,,500.00,,,,,no_tag_read thin,1500,260",
      "8,coho,2026,hatchery,Alder Bay,2,4.00,0.20,1,12.00,3.46,thin few_tags,2000,510",
      "8,coho,2026,all_ages,Alder Bay,,4.00,0.20,1,12.00,3.46,thin few_tags,2000,510",
      "8,coho,2026,unassigned,,,1996.00,99.80,,12.00,3.46,thin few_tags,2000,510",
    ])
  })
}

test "with --totals, one area's thin week marks every area's hatcheries" with scenarios {
  with_tool(() => {
    write_releases(["A,Cedar Creek,coho,2023,100,300", "B,Alder Bay,coho,2024,100,100"])
    write_catches(["7,coho,2026,31,1000,250", "8,coho,2026,31,400,200", "9,coho,2026,31,600,6"])
    write_recoveries(["H1,7,coho,2026,31,A", "H2,7,coho,2026,31,A", "H3,8,coho,2026,31,B"])
    expect run_command("r c t --season --totals --exact") == season_report(:together, [
      "coho,2026,hatchery,Alder Bay,2,4,1/5,1,12,3.46,thin few_tags,2000,456",
      "coho,2026,all_ages,Alder Bay,,4,1/5,1,12,3.46,thin few_tags,2000,456",
      "coho,2026,hatchery,Cedar Creek,3,32,8/5,2,480,21.91,thin few_tags,2000,456",
      "coho,2026,all_ages,Cedar Creek,,32,8/5,2,480,21.91,thin few_tags,2000,456",
      "coho,2026,unassigned,,,1964,491/5,,492,22.18,thin few_tags,2000,456",
    ])
  })
}

test "a thin week marks every hatchery, but over_catch only those that it has rows for"
    with scenarios {
  with_tool(() => {
    write_releases(["A,Cedar Creek,coho,2023,100,300", "B,Alder Bay,coho,2026,100,100"])
    write_catches(["7,coho,2026,31,1000,250", "7,coho,2026,33,100,1"])
    write_recoveries(["H1,7,coho,2026,31,B", "H2,7,coho,2026,33,A"])
    expect run_command("r c t --season") == season_report(
      :apart,
      [
        "7,coho,2026,hatchery,Alder Bay,0,8.00,0.73,1,56.00,7.48,thin few_tags,1100,251",
        "7,coho,2026,all_ages,Alder Bay,,8.00,0.73,1,56.00,7.48,thin few_tags,1100,251",
        "7,coho,2026,hatchery,Cedar Creek,3,400.00,36.36,1,159600.00,399.50,thin over_catch few_tags,1100,251",
        "7,coho,2026,all_ages,Cedar Creek,,400.00,36.36,1,159600.00,399.50,thin over_catch few_tags,1100,251",
        "7,coho,2026,unassigned,,,692.00,62.91,,159656.00,399.57,thin over_catch few_tags,1100,251",
      ],
      stderr: "r:3: warning: tag code B gives an unlikely age, 0\n",
    )
  })
}
