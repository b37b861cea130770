// The weekly reports, and how the reports are written for a spreadsheet or a program.
import server/scenarios { CommandResult, run_command }
import ./tool {
  totals_report, weekly_report, with_tool, write_catches, write_recoveries, write_releases,
}

test "estimates are printed with their factors" with scenarios {
  with_tool(() => {
    write_releases(["A,Cedar,coho,2023,100,300", "B,Cedar,coho,2023,300,100"])
    write_catches(["7,coho,2026,1,300,10", "7,coho,2026,2,100,80", "7,coho,2026,3,70,0"])
    write_recoveries(["a,7,coho,2026,1,B", "b,7,coho,2026,2,A", "c,7,coho,2026,2,unreadable"])
    expect run_command("r c t") == weekly_report([
      "7,coho,2026,1,hatchery,Cedar,3,29.78,,300,10,1,2,400,90,3,2,1,2,4.4444,1.5000,2.6667,0.8375,A (1 x 4.0000) B (1 x 1.3333)",
      "7,coho,2026,1,unassigned,,,270.22,,300,10,1,2,400,90,3,2,,,,,,,",
      "7,coho,2026,2,hatchery,Cedar,3,5.78,,100,80,1,2,400,90,3,2,1,2,4.4444,1.5000,2.6667,0.1625,A (1 x 4.0000) B (1 x 1.3333)",
      "7,coho,2026,2,unassigned,,,94.22,,100,80,1,2,400,90,3,2,,,,,,,",
      "7,coho,2026,3,unknown,,,70.00,not_sampled,70,0,3,3,70,0,0,0,,,,,,,",
    ])
  })
}

test "--exact prints fractions, and --min-rate decides what is pooled" with scenarios {
  with_tool(() => {
    write_releases(["A,Cedar,coho,2023,100,300", "B,Cedar,coho,2023,300,100"])
    write_catches(["7,coho,2026,1,300,10", "7,coho,2026,2,100,80", "7,coho,2026,3,70,0"])
    write_recoveries(["a,7,coho,2026,1,B", "b,7,coho,2026,2,A", "c,7,coho,2026,2,unreadable"])
    expect run_command("r c t --exact --min-rate 3") == weekly_report([
      "7,coho,2026,1,hatchery,Cedar,3,40,,300,10,1,1,300,10,1,1,1,1,30,1,4/3,1,B (1 x 4/3)",
      "7,coho,2026,1,unassigned,,,260,,300,10,1,1,300,10,1,1,,,,,,,",
      "7,coho,2026,2,hatchery,Cedar,3,10,,100,80,2,2,100,80,2,1,1,1,5/4,2,4,1,A (1 x 4)",
      "7,coho,2026,2,unassigned,,,90,,100,80,2,2,100,80,2,1,,,,,,,",
      "7,coho,2026,3,unknown,,,70,not_sampled,70,0,3,3,70,0,0,0,,,,,,,",
    ])
  })
}

test "--totals adds up the areas before it rounds, and keeps unknown catch apart" with scenarios {
  with_tool(() => {
    write_releases(["A,Cedar,coho,2023,100,300", "B,Cedar,coho,2023,300,100"])
    write_catches([
      "7,coho,2026,10,9,9", "8,coho,2026,9,9,9", "9,coho,2026,9,9,9", "6,coho,2026,9,70,0",
    ])
    write_recoveries(["a,8,coho,2026,9,B", "b,9,coho,2026,9,B"])
    expect run_command("r c t --totals") == totals_report([
      "coho,2026,9,hatchery,Cedar,3,2.67,not_sampled",
      "coho,2026,9,unassigned,,,15.33,not_sampled",
      "coho,2026,9,unknown,,,70.00,not_sampled",
      "coho,2026,10,unassigned,,,9.00,",
    ])
  })
}

test "--totals follows --exact and --min-rate" with scenarios {
  with_tool(() => {
    write_releases(["A,Cedar,coho,2023,100,300", "B,Cedar,coho,2023,300,100"])
    write_catches(["7,coho,2026,1,300,10", "7,coho,2026,2,100,80", "7,coho,2026,3,70,0"])
    write_recoveries(["a,7,coho,2026,1,B", "b,7,coho,2026,2,A", "c,7,coho,2026,2,unreadable"])
    expect run_command("r c t --totals --exact --min-rate 30") == totals_report([
      "coho,2026,1,hatchery,Cedar,3,268/9,thin",
      "coho,2026,1,unassigned,,,2432/9,thin",
      "coho,2026,2,hatchery,Cedar,3,52/9,thin",
      "coho,2026,2,unassigned,,,848/9,thin",
      "coho,2026,3,unknown,,,70,not_sampled",
    ])
  })
}

test "--totals adds up the shares of pooled weeks" with scenarios {
  with_tool(() => {
    write_releases([
      "210101,Cedar Creek,coho,2023,1000,1000",
      "210102,Cedar Creek,coho,2023,1000,0",
      "050311,Alder Bay,coho,2023,1000,3000",
    ])
    write_catches(["H1,coho,2026,36,600,30", "H1,coho,2026,37,400,220", "7C,coho,2026,36,200,50"])
    write_recoveries([
      "h1,H1,coho,2026,36,050311", "h2,H1,coho,2026,37,210101", "h3,H1,coho,2026,37,Unreadable",
      "h4,7C,coho,2026,36,210101", "h5,7C,coho,2026,36,UNREADABLE",
    ])
    expect run_command("r c t --totals") == totals_report([
      "coho,2026,36,hatchery,Alder Bay,3,19.68,",
      "coho,2026,36,hatchery,Cedar Creek,3,22.84,",
      "coho,2026,36,unassigned,,,757.48,",
      "coho,2026,37,hatchery,Alder Bay,3,4.32,",
      "coho,2026,37,hatchery,Cedar Creek,3,5.16,",
      "coho,2026,37,unassigned,,,390.52,",
    ])
  })
}

test "a spreadsheet keeps a name's accents, and doesn't run it" with scenarios {
  with_tool(() => {
    write_releases(["A,=Río,coho,2023,1,0", "B,Cedar,coho,2023,1,0"])
    for_people = run_command("r c t").stdout
    expect for_people.starts_with("\u{feff}area,") and for_people.contains("'=Río")
    for_programs = run_command("r c t --exact").stdout
    expect for_programs.starts_with("area,") and for_programs.contains(",=Río,")
  })
}

test "a summary is guarded for a spreadsheet, unless it's exact" with scenarios {
  with_tool(() => {
    write_releases(["A,=Río,coho,2023,1,999", "B,Cedar,coho,2023,1,0"])
    write_catches(["7,coho,2026,1,300,10", "7,coho,2026,2,100,80", "7,coho,2026,3,70,0"])
    write_recoveries(["a,7,coho,2026,1,B", "b,7,coho,2026,2,A", "c,7,coho,2026,2,unreadable"])
    for_people = run_command("r c t --season").stdout
    expect for_people.starts_with("\u{feff}area,") and for_people.count("'=Río") == 2
    expect for_people.contains(`"unassigned","","","-6273.33","-1568.33",`)
    for_programs = run_command("r c t --season --exact").stdout
    expect for_programs.starts_with("area,") and for_programs.count(",=Río,") == 2
  })
}

test "--totals is guarded for a spreadsheet too" with scenarios {
  with_tool(() => {
    write_releases(["A,=Río,coho,2023,100,300"])
    write_catches(["7,coho,2026,31,100,1"])
    write_recoveries(["H1,7,coho,2026,31,A"])
    expected = totals_report([
      `"coho","2026","31","hatchery","'=Río","3","400.00","thin over_catch"`,
      `"coho","2026","31","unassigned","","","-300.00","thin over_catch"`,
    ])
    expect run_command("r c t --totals") == CommandResult { stdout: "\u{feff}{expected.stdout}" }
  })
}
