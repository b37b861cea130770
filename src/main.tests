// These tests run the real main on a simulated machine.
import server/scenarios { CommandResult, run_command, start_command, write_file }
import ./samples { recoveries_file, spans_lines }
import ./tool {
  season_report, totals_report, weekly_report, with_tool, write_catches, write_recoveries,
  write_releases,
}

test "estimates are printed with their factors" with scenarios {
  with_tool(() => {
    write_releases(["A,Cedar,coho,2023,100,300", "B,Cedar,coho,2023,300,100"])
    write_catches(["7,coho,2026,1,300,10", "7,coho,2026,2,100,80", "7,coho,2026,3,70,0"])
    write_recoveries(["a,7,coho,2026,1,B", "b,7,coho,2026,2,A", "c,7,coho,2026,2,unreadable"])
    expect run_command("r c t") == weekly_report([
      "7,coho,2026,1,hatchery,Cedar,3,29.78,,300,10,1,2,400,90,3,2,1,2,4.4444,1.5000,2.6667,0.8375,A (1 x 4.0000) B (1 x 1.3333)",
      "7,coho,2026,1,unassigned,,,270.22,,300,10,1,2,400,90,3,2,,,,,,,",
      "7,coho,2026,2,hatchery,Cedar,3,5.78,,100,80,1,2,400,90,3,2,1,2,4.4444,1.5000,2.6667,0.1625,A (1 x 4.0000) B (1 x 1.3333)",
      "7,coho,2026,2,unassigned,,,94.22,,100,80,1,2,400,90,3,2,,,,,,,",
      "7,coho,2026,3,unknown,,,70.00,not_sampled,70,0,3,3,70,0,0,0,,,,,,,",
    ])
  })
}

test "--exact prints fractions, and --min-rate decides what is pooled" with scenarios {
  with_tool(() => {
    write_releases(["A,Cedar,coho,2023,100,300", "B,Cedar,coho,2023,300,100"])
    write_catches(["7,coho,2026,1,300,10", "7,coho,2026,2,100,80", "7,coho,2026,3,70,0"])
    write_recoveries(["a,7,coho,2026,1,B", "b,7,coho,2026,2,A", "c,7,coho,2026,2,unreadable"])
    expect run_command("r c t --exact --min-rate 3") == weekly_report([
      "7,coho,2026,1,hatchery,Cedar,3,40,,300,10,1,1,300,10,1,1,1,1,30,1,4/3,1,B (1 x 4/3)",
      "7,coho,2026,1,unassigned,,,260,,300,10,1,1,300,10,1,1,,,,,,,",
      "7,coho,2026,2,hatchery,Cedar,3,10,,100,80,2,2,100,80,2,1,1,1,5/4,2,4,1,A (1 x 4)",
      "7,coho,2026,2,unassigned,,,90,,100,80,2,2,100,80,2,1,,,,,,,",
      "7,coho,2026,3,unknown,,,70,not_sampled,70,0,3,3,70,0,0,0,,,,,,,",
    ])
  })
}

test "--totals adds up the areas before it rounds, and keeps unknown catch apart" with scenarios {
  with_tool(() => {
    write_releases(["A,Cedar,coho,2023,100,300", "B,Cedar,coho,2023,300,100"])
    write_catches([
      "7,coho,2026,10,9,9", "8,coho,2026,9,9,9", "9,coho,2026,9,9,9", "6,coho,2026,9,70,0",
    ])
    write_recoveries(["a,8,coho,2026,9,B", "b,9,coho,2026,9,B"])
    expect run_command("r c t --totals") == totals_report([
      "coho,2026,9,hatchery,Cedar,3,2.67,not_sampled",
      "coho,2026,9,unassigned,,,15.33,not_sampled",
      "coho,2026,9,unknown,,,70.00,not_sampled",
      "coho,2026,10,unassigned,,,9.00,",
    ])
  })
}

test "--totals follows --exact and --min-rate" with scenarios {
  with_tool(() => {
    write_releases(["A,Cedar,coho,2023,100,300", "B,Cedar,coho,2023,300,100"])
    write_catches(["7,coho,2026,1,300,10", "7,coho,2026,2,100,80", "7,coho,2026,3,70,0"])
    write_recoveries(["a,7,coho,2026,1,B", "b,7,coho,2026,2,A", "c,7,coho,2026,2,unreadable"])
    expect run_command("r c t --totals --exact --min-rate 30") == totals_report([
      "coho,2026,1,hatchery,Cedar,3,268/9,thin",
      "coho,2026,1,unassigned,,,2432/9,thin",
      "coho,2026,2,hatchery,Cedar,3,52/9,thin",
      "coho,2026,2,unassigned,,,848/9,thin",
      "coho,2026,3,unknown,,,70,not_sampled",
    ])
  })
}

test "a fully inspected week keeps its own tags when it's pooled" with scenarios {
  with_tool(() => {
    write_releases([
      "210101,Cedar Creek,coho,2023,1000,1000",
      "210102,Cedar Creek,coho,2023,1000,0",
      "050311,Alder Bay,coho,2023,1000,3000",
    ])
    write_catches(["7B,coho,2026,36,20,20", "7B,coho,2026,37,980,180"])
    write_recoveries([
      "H1,7B,coho,2026,36,210102", "H2,7B,coho,2026,36,210102", "H3,7B,coho,2026,36,210102",
      "H4,7B,coho,2026,36,210102", "H5,7B,coho,2026,36,210102",
    ])
    expect run_command("r c t") == weekly_report([
      "7B,coho,2026,36,hatchery,Cedar Creek,3,5.00,,20,20,36,37,1000,200,5,5,5,5,5.0000,1.0000,1.0000,0.2000,210102 (5 x 1.0000)",
      "7B,coho,2026,36,unassigned,,,15.00,,20,20,36,37,1000,200,5,5,,,,,,,",
      "7B,coho,2026,37,hatchery,Cedar Creek,3,20.00,,980,180,36,37,1000,200,5,5,0,5,5.0000,1.0000,1.0000,0.8000,210102 (5 x 1.0000)",
      "7B,coho,2026,37,unassigned,,,960.00,,980,180,36,37,1000,200,5,5,,,,,,,",
    ])
  })
}

test "each hatchery has its own share of a week, which is printed even if it's 0" with scenarios {
  with_tool(() => {
    write_releases([
      "210101,Cedar Creek,coho,2023,1000,1000",
      "210102,Cedar Creek,coho,2023,1000,0",
      "050311,Alder Bay,coho,2023,1000,3000",
    ])
    write_catches(["7B,coho,2026,36,600,30", "7B,coho,2026,37,170,170", "7B,coho,2026,38,70,0"])
    write_recoveries([
      "H1,7B,coho,2026,36,050311", "H2,7B,coho,2026,37,210101", "H3,7B,coho,2026,37,210102",
      "H4,7B,coho,2026,37,unreadable",
    ])
    expect run_command("r c t --exact") == weekly_report([
      "7B,coho,2026,36,hatchery,Alder Bay,3,308/15,,600,30,36,37,770,200,4,3,1,1,77/20,4/3,4,1,050311 (1 x 4)",
      "7B,coho,2026,36,hatchery,Cedar Creek,3,57/5,,600,30,36,37,770,200,4,3,0,2,77/20,4/3,3/2,57/77,210101 (1 x 2) 210102 (1 x 1)",
      "7B,coho,2026,36,unassigned,,,8521/15,,600,30,36,37,770,200,4,3,,,,,,,",
      "7B,coho,2026,37,hatchery,Alder Bay,3,0,,170,170,36,37,770,200,4,3,0,1,77/20,4/3,4,0,050311 (1 x 4)",
      "7B,coho,2026,37,hatchery,Cedar Creek,3,4,,170,170,36,37,770,200,4,3,2,2,77/20,4/3,3/2,20/77,210101 (1 x 2) 210102 (1 x 1)",
      "7B,coho,2026,37,unassigned,,,166,,170,170,36,37,770,200,4,3,,,,,,,",
      "7B,coho,2026,38,unknown,,,70,not_sampled,70,0,38,38,70,0,0,0,,,,,,,",
    ])
  })
}

test "--totals adds up the shares of pooled weeks" with scenarios {
  with_tool(() => {
    write_releases([
      "210101,Cedar Creek,coho,2023,1000,1000",
      "210102,Cedar Creek,coho,2023,1000,0",
      "050311,Alder Bay,coho,2023,1000,3000",
    ])
    write_catches(["H1,coho,2026,36,600,30", "H1,coho,2026,37,400,220", "7C,coho,2026,36,200,50"])
    write_recoveries([
      "h1,H1,coho,2026,36,050311", "h2,H1,coho,2026,37,210101", "h3,H1,coho,2026,37,Unreadable",
      "h4,7C,coho,2026,36,210101", "h5,7C,coho,2026,36,UNREADABLE",
    ])
    expect run_command("r c t --totals") == totals_report([
      "coho,2026,36,hatchery,Alder Bay,3,19.68,",
      "coho,2026,36,hatchery,Cedar Creek,3,22.84,",
      "coho,2026,36,unassigned,,,757.48,",
      "coho,2026,37,hatchery,Alder Bay,3,4.32,",
      "coho,2026,37,hatchery,Cedar Creek,3,5.16,",
      "coho,2026,37,unassigned,,,390.52,",
    ])
  })
}

test "--season sums the exact weekly rows" with scenarios {
  with_tool(() => {
    write_releases(["A,Cedar,coho,2023,100,300", "B,Cedar,coho,2023,300,100"])
    write_catches(["7,coho,2026,1,300,10", "7,coho,2026,2,100,80", "7,coho,2026,3,70,0"])
    write_recoveries(["a,7,coho,2026,1,B", "b,7,coho,2026,2,A", "c,7,coho,2026,2,unreadable"])
    expect run_command("r c t --season --exact") == season_report(:apart, [
      "7,coho,2026,hatchery,Cedar,3,320/9,80/9,2,61120/81,27.47,few_tags,470,90",
      "7,coho,2026,all_ages,Cedar,,320/9,80/9,2,61120/81,27.47,few_tags,470,90",
      "7,coho,2026,unassigned,,,3280/9,820/9,,61120/81,27.47,few_tags,470,90",
      "7,coho,2026,unknown,,,70,,,,,not_sampled,470,90",
    ])
  })
}

test "--season has a block for each area, which --totals adds up" with scenarios {
  with_tool(() => {
    write_releases([
      "210101,Cedar Creek,chinook,2022,50000,150000",
      "210102,Cedar Creek,chinook,2022,75000,25000",
      "050311,Alder Bay,chinook,2023,100000,100000",
    ])
    write_catches([
      "7B,chinook,2026,31,400,120", "7B,chinook,2026,32,600,30", "7B,chinook,2026,33,400,220",
      "7B,chinook,2026,34,150,0", "7C,chinook,2026,31,200,50",
    ])
    write_recoveries([
      "H001,7B,chinook,2026,31,210101", "H002,7B,chinook,2026,31,210102",
      "H003,7B,chinook,2026,31,unreadable", "H004,7B,chinook,2026,32,050311",
      "H005,7B,chinook,2026,33,210101", "H006,7B,chinook,2026,33,050311",
      "H007,7C,chinook,2026,31,210101",
    ])
    expect run_command("r c t --season") == season_report(:apart, [
      "7B,chinook,2026,hatchery,Alder Bay,3,16.00,1.14,2,112.00,10.58,few_tags,1550,370",
      "7B,chinook,2026,all_ages,Alder Bay,,16.00,1.14,2,112.00,10.58,few_tags,1550,370",
      "7B,chinook,2026,hatchery,Cedar Creek,4,42.67,3.05,3,657.78,25.65,few_tags,1550,370",
      "7B,chinook,2026,all_ages,Cedar Creek,,42.67,3.05,3,657.78,25.65,few_tags,1550,370",
      "7B,chinook,2026,unassigned,,,1341.33,95.81,,769.78,27.74,few_tags,1550,370",
      "7B,chinook,2026,unknown,,,150.00,,,,,not_sampled,1550,370",
      "7C,chinook,2026,hatchery,Cedar Creek,4,16.00,8.00,1,240.00,15.49,few_tags,200,50",
      "7C,chinook,2026,all_ages,Cedar Creek,,16.00,8.00,1,240.00,15.49,few_tags,200,50",
      "7C,chinook,2026,unassigned,,,184.00,92.00,,240.00,15.49,few_tags,200,50",
    ])

    expect run_command("r c t --season --totals") == season_report(:together, [
      "chinook,2026,hatchery,Alder Bay,3,16.00,1.00,2,112.00,10.58,few_tags,1750,420",
      "chinook,2026,all_ages,Alder Bay,,16.00,1.00,2,112.00,10.58,few_tags,1750,420",
      "chinook,2026,hatchery,Cedar Creek,4,58.67,3.67,4,897.78,29.96,few_tags,1750,420",
      "chinook,2026,all_ages,Cedar Creek,,58.67,3.67,4,897.78,29.96,few_tags,1750,420",
      "chinook,2026,unassigned,,,1525.33,95.33,,1009.78,31.78,few_tags,1750,420",
      "chinook,2026,unknown,,,150.00,,,,,not_sampled,1750,420",
    ])
  })
}

test "a pooled tag counts once, with its own release's factor" with scenarios {
  with_tool(() => {
    write_releases([
      "210101,Cedar Creek,coho,2023,1000,1000",
      "210102,Cedar Creek,coho,2023,1000,0",
      "210201,Cedar Creek,coho,2024,1000,2000",
      "050311,Alder Bay,coho,2023,1000,3000",
    ])
    write_catches(["7B,coho,2026,36,600,30", "7B,coho,2026,37,400,220", "7B,coho,2026,38,100,50"])
    write_recoveries([
      "H1,7B,coho,2026,36,210101", "H2,7B,coho,2026,37,210102", "H3,7B,coho,2026,37,210201",
      "H4,7B,coho,2026,37,unreadable", "H5,7B,coho,2026,38,210101",
    ])
    expect run_command("r c t --season --exact") == season_report(:apart, [
      "7B,coho,2026,hatchery,Cedar Creek,2,16,16/11,1,240,15.49,few_tags,1100,300",
      "7B,coho,2026,hatchery,Cedar Creek,3,20,20/11,3,1244/9,11.76,few_tags,1100,300",
      "7B,coho,2026,all_ages,Cedar Creek,,36,36/11,4,3404/9,19.45,few_tags,1100,300",
      "7B,coho,2026,unassigned,,,1064,1064/11,,3404/9,19.45,few_tags,1100,300",
    ])
  })
}

test "a summary rounds only its sums, and ten tags aren't few" with scenarios {
  with_tool(() => {
    write_releases([
      "210101,Cedar Creek,coho,2023,1000,1000",
      "210102,Cedar Creek,coho,2023,1000,0",
      "210201,Cedar Creek,coho,2024,1000,2000",
      "050311,Alder Bay,coho,2023,1000,3000",
    ])
    write_catches([
      "7B,coho,2026,36,100,30", "7B,coho,2026,37,100,30", "7B,coho,2026,38,100,30",
      "7C,coho,2026,36,50,50", "8,coho,2026,36,9,8",
    ])
    write_recoveries([
      "H1,7B,coho,2026,36,210102", "H2,7B,coho,2026,37,210102", "H3,7B,coho,2026,38,210102",
      "H4,7B,coho,2026,36,050311", "H5,7B,coho,2026,36,050311", "H6,7B,coho,2026,36,050311",
      "H7,7B,coho,2026,36,050311", "H8,7B,coho,2026,36,050311", "H9,7B,coho,2026,36,050311",
      "H10,7C,coho,2026,36,210102", "H11,7C,coho,2026,36,210102", "H12,7C,coho,2026,36,210102",
      "H13,7C,coho,2026,36,210102", "H14,7C,coho,2026,36,210102", "H15,7C,coho,2026,36,210102",
      "H16,7C,coho,2026,36,210102", "H17,7C,coho,2026,36,210102", "H18,7C,coho,2026,36,210102",
      "H19,7C,coho,2026,36,210102", "H20,8,coho,2026,36,210102",
    ])
    expect run_command("r c t --season") == season_report(:apart, [
      "7B,coho,2026,hatchery,Alder Bay,3,80.00,26.67,6,986.67,31.41,few_tags,300,90",
      "7B,coho,2026,all_ages,Alder Bay,,80.00,26.67,6,986.67,31.41,few_tags,300,90",
      "7B,coho,2026,hatchery,Cedar Creek,3,10.00,3.33,3,23.33,4.83,few_tags,300,90",
      "7B,coho,2026,all_ages,Cedar Creek,,10.00,3.33,3,23.33,4.83,few_tags,300,90",
      "7B,coho,2026,unassigned,,,210.00,70.00,,1010.00,31.78,few_tags,300,90",
      "7C,coho,2026,hatchery,Cedar Creek,3,10.00,20.00,10,0.00,0.00,,50,50",
      "7C,coho,2026,all_ages,Cedar Creek,,10.00,20.00,10,0.00,0.00,,50,50",
      "7C,coho,2026,unassigned,,,40.00,80.00,,0.00,0.00,,50,50",
      "8,coho,2026,hatchery,Cedar Creek,3,1.13,12.50,1,0.14,0.38,few_tags,9,8",
      "8,coho,2026,all_ages,Cedar Creek,,1.13,12.50,1,0.14,0.38,few_tags,9,8",
      "8,coho,2026,unassigned,,,7.88,87.50,,0.14,0.38,few_tags,9,8",
    ])
  })
}

test "a summary leaves out rows with nothing to sum, and keeps each row's notes" with scenarios {
  with_tool(() => {
    write_releases([
      "210101,Cedar Creek,coho,2023,1000,1000",
      "210102,Cedar Creek,coho,2023,1000,0",
      "210201,Cedar Creek,coho,2024,1000,2000",
      "050311,Alder Bay,coho,2023,1000,3000",
    ])
    write_catches([
      "7B,coho,2025,52,80,0", "7B,coho,2026,1,0,0", "7B,coho,2026,2,200,10",
      "7B,chum,2026,44,300,90", "10,coho,2026,36,500,50", "10,coho,2026,38,100,50",
    ])
    write_recoveries([
      "H1,7B,coho,2026,2,unreadable", "H2,10,coho,2026,36,210101", "H3,10,coho,2026,38,050311",
    ])
    expect run_command("r c t --season") == season_report(:apart, [
      "10,coho,2026,hatchery,Alder Bay,3,8.00,1.33,1,56.00,7.48,thin few_tags,600,100",
      "10,coho,2026,all_ages,Alder Bay,,8.00,1.33,1,56.00,7.48,thin few_tags,600,100",
      "10,coho,2026,hatchery,Cedar Creek,3,20.00,3.33,1,380.00,19.49,thin few_tags,600,100",
      "10,coho,2026,all_ages,Cedar Creek,,20.00,3.33,1,380.00,19.49,thin few_tags,600,100",
      "10,coho,2026,unassigned,,,572.00,95.33,,436.00,20.88,thin few_tags,600,100",
      "7B,chum,2026,unassigned,,,300.00,100.00,,0.00,0.00,few_tags,300,90",
      "7B,coho,2025,unknown,,,80.00,,,,,not_sampled,80,0",
      "7B,coho,2026,unassigned,,,0.00,,,0.00,0.00,few_tags,200,10",
      "7B,coho,2026,unknown,,,200.00,,,,,no_tag_read thin,200,10",
    ])
  })
}

test "a summary adds negative weeks as they are" with scenarios {
  with_tool(() => {
    write_releases([
      "210101,Cedar Creek,coho,2023,1000,1000",
      "210102,Cedar Creek,coho,2023,1000,0",
      "210201,Cedar Creek,coho,2024,1000,2000",
      "050311,Alder Bay,coho,2023,1000,3000",
    ])
    write_catches(["7B,coho,2026,36,2,2", "7B,coho,2026,37,10,1", "7C,coho,2026,36,3,3"])
    write_recoveries([
      "H1,7B,coho,2026,36,050311", "H2,7B,coho,2026,37,210102", "H3,7C,coho,2026,36,210201",
    ])
    expect run_command("r c t --season --totals --exact --min-rate 0") == season_report(:together, [
      "coho,2026,hatchery,Alder Bay,3,4,80/3,1,12,3.46,over_catch few_tags,15,6",
      "coho,2026,all_ages,Alder Bay,,4,80/3,1,12,3.46,over_catch few_tags,15,6",
      "coho,2026,hatchery,Cedar Creek,2,3,20,1,6,2.45,few_tags,15,6",
      "coho,2026,hatchery,Cedar Creek,3,10,200/3,1,90,9.49,few_tags,15,6",
      "coho,2026,all_ages,Cedar Creek,,13,260/3,2,96,9.80,few_tags,15,6",
      "coho,2026,unassigned,,,-2,-40/3,,108,10.39,over_catch few_tags,15,6",
    ])
  })
}

test "a summary is guarded for a spreadsheet, unless it's exact" with scenarios {
  with_tool(() => {
    write_releases(["A,=Río,coho,2023,1,999", "B,Cedar,coho,2023,1,0"])
    write_catches(["7,coho,2026,1,300,10", "7,coho,2026,2,100,80", "7,coho,2026,3,70,0"])
    write_recoveries(["a,7,coho,2026,1,B", "b,7,coho,2026,2,A", "c,7,coho,2026,2,unreadable"])
    for_people = run_command("r c t --season").stdout
    expect for_people.starts_with("\u{feff}area,") and for_people.count("'=Río") == 2
    expect for_people.contains(`"unassigned","","","-6273.33","-1568.33",`)
    for_programs = run_command("r c t --season --exact").stdout
    expect for_programs.starts_with("area,") and for_programs.count(",=Río,") == 2
  })
}

test "a season with no catch records has only a header" with scenarios {
  with_tool(() => {
    write_catches([])
    write_recoveries([])
    expect run_command("r c t --season") == season_report(:apart, [])
  })
}

test "--season refuses bad records, and prints no summary" with scenarios {
  with_tool(() => {
    write_releases([
      "210101,Cedar Creek,coho,2023,1000,1000",
      "210102,Cedar Creek,coho,2023,1000,0",
      "210201,Cedar Creek,coho,2024,1000,2000",
      "050311,Alder Bay,coho,2023,1000,3000",
    ])
    write_catches(["7B,coho,2026,36,400,100"])
    write_recoveries(["H1,7B,coho,2026,36,210101", "H2,7B,coho,2026,36,999999"])
    expect run_command("r c t --season")
      == CommandResult { exit_code: 1, stderr: "t:3: no release has tag code 999999\n" }
  })
}

test "a week is thin under 20% unless --min-rate says otherwise" with scenarios {
  with_tool(() => {
    write_catches(["7,coho,2026,1,1000,199", "7,coho,2026,3,1000,200"])
    write_recoveries([])
    expect run_command("r c t --totals") == totals_report([
      "coho,2026,1,unassigned,,,1000.00,thin", "coho,2026,3,unassigned,,,1000.00,",
    ])
  })
}

test "--min-rate 0 pools nothing" with scenarios {
  with_tool(() => {
    write_releases(["A,Cedar,coho,2023,100,300", "B,Cedar,coho,2023,300,100"])
    write_catches(["7,coho,2026,1,3000,1", "7,coho,2026,2,80,80"])
    write_recoveries(["a,7,coho,2026,2,A"])
    expect run_command("r c t --totals --min-rate 0") == totals_report([
      "coho,2026,1,unassigned,,,3000.00,",
      "coho,2026,2,hatchery,Cedar,3,4.00,",
      "coho,2026,2,unassigned,,,76.00,",
    ])
  })
}

test "--pool joins weeks that aren't thin" with scenarios {
  with_tool(() => {
    write_releases([
      "210101,Cedar Creek,chinook,2022,50000,150000",
      "050311,Alder Bay,chinook,2023,100000,100000",
    ])
    write_catches([
      "7B,chinook,2026,31,300,60", "7B,chinook,2026,32,100,40", "7B,chinook,2026,33,200,50",
    ])
    write_recoveries([
      "H001,7B,chinook,2026,31,210101", "H002,7B,chinook,2026,32,210101",
      "H003,7B,chinook,2026,32,050311", "H004,7B,chinook,2026,33,050311",
    ])
    expect run_command("r c t --pool 31-32") == weekly_report([
      "7B,chinook,2026,31,hatchery,Alder Bay,3,4.80,,300,60,31,32,400,100,3,3,0,1,4.0000,1.0000,2.0000,0.6000,050311 (1 x 2.0000)",
      "7B,chinook,2026,31,hatchery,Cedar Creek,4,23.20,,300,60,31,32,400,100,3,3,1,2,4.0000,1.0000,4.0000,0.7250,210101 (2 x 4.0000)",
      "7B,chinook,2026,31,unassigned,,,272.00,,300,60,31,32,400,100,3,3,,,,,,,",
      "7B,chinook,2026,32,hatchery,Alder Bay,3,3.20,,100,40,31,32,400,100,3,3,1,1,4.0000,1.0000,2.0000,0.4000,050311 (1 x 2.0000)",
      "7B,chinook,2026,32,hatchery,Cedar Creek,4,8.80,,100,40,31,32,400,100,3,3,1,2,4.0000,1.0000,4.0000,0.2750,210101 (2 x 4.0000)",
      "7B,chinook,2026,32,unassigned,,,88.00,,100,40,31,32,400,100,3,3,,,,,,,",
      "7B,chinook,2026,33,hatchery,Alder Bay,3,8.00,,200,50,33,33,200,50,1,1,1,1,4.0000,1.0000,2.0000,1.0000,050311 (1 x 2.0000)",
      "7B,chinook,2026,33,unassigned,,,192.00,,200,50,33,33,200,50,1,1,,,,,,,",
    ])
  })
}

test "a closed week is in the named pool, with a share of 0" with scenarios {
  with_tool(() => {
    write_releases([
      "210101,Cedar Creek,chinook,2022,50000,150000",
      "050311,Alder Bay,chinook,2023,100000,100000",
    ])
    write_catches([
      "7B,chinook,2026,31,400,20", "7B,chinook,2026,32,0,0", "7B,chinook,2026,33,200,130",
    ])
    write_recoveries([
      "H001,7B,chinook,2026,31,210101", "H002,7B,chinook,2026,33,210101",
      "H003,7B,chinook,2026,33,unreadable",
    ])
    expect run_command("r c t --pool 31-33 --exact") == weekly_report([
      "7B,chinook,2026,31,hatchery,Cedar Creek,4,182/5,,400,20,31,33,600,150,3,2,1,2,4,3/2,4,91/120,210101 (2 x 4)",
      "7B,chinook,2026,31,unassigned,,,1818/5,,400,20,31,33,600,150,3,2,,,,,,,",
      "7B,chinook,2026,32,hatchery,Cedar Creek,4,0,,0,0,31,33,600,150,3,2,0,2,4,3/2,4,0,210101 (2 x 4)",
      "7B,chinook,2026,32,unassigned,,,0,,0,0,31,33,600,150,3,2,,,,,,,",
      "7B,chinook,2026,33,hatchery,Cedar Creek,4,58/5,,200,130,31,33,600,150,3,2,1,2,4,3/2,4,29/120,210101 (2 x 4)",
      "7B,chinook,2026,33,unassigned,,,942/5,,200,130,31,33,600,150,3,2,,,,,,,",
    ])
  })
}

test "a named pool stays thin, and the weeks outside it pool among themselves" with scenarios {
  with_tool(() => {
    write_releases([
      "210101,Cedar Creek,chinook,2022,50000,150000",
      "050311,Alder Bay,chinook,2023,100000,100000",
    ])
    write_catches([
      "7B,chinook,2026,30,100,90", "7B,chinook,2026,31,200,20", "7B,chinook,2026,32,200,20",
      "7B,chinook,2026,33,100,10", "7B,chinook,2026,34,100,40",
    ])
    write_recoveries([
      "H001,7B,chinook,2026,30,050311", "H002,7B,chinook,2026,31,210101",
      "H003,7B,chinook,2026,33,050311",
    ])
    expect run_command("r c t --pool 31-32") == weekly_report([
      "7B,chinook,2026,30,hatchery,Alder Bay,3,2.22,,100,90,30,30,100,90,1,1,1,1,1.1111,1.0000,2.0000,1.0000,050311 (1 x 2.0000)",
      "7B,chinook,2026,30,unassigned,,,97.78,,100,90,30,30,100,90,1,1,,,,,,,",
      "7B,chinook,2026,31,hatchery,Cedar Creek,4,22.00,thin,200,20,31,32,400,40,1,1,1,1,10.0000,1.0000,4.0000,0.5500,210101 (1 x 4.0000)",
      "7B,chinook,2026,31,unassigned,,,178.00,thin,200,20,31,32,400,40,1,1,,,,,,,",
      "7B,chinook,2026,32,hatchery,Cedar Creek,4,18.00,thin,200,20,31,32,400,40,1,1,0,1,10.0000,1.0000,4.0000,0.4500,210101 (1 x 4.0000)",
      "7B,chinook,2026,32,unassigned,,,182.00,thin,200,20,31,32,400,40,1,1,,,,,,,",
      "7B,chinook,2026,33,hatchery,Alder Bay,3,5.60,,100,10,33,34,200,50,1,1,1,1,4.0000,1.0000,2.0000,0.7000,050311 (1 x 2.0000)",
      "7B,chinook,2026,33,unassigned,,,94.40,,100,10,33,34,200,50,1,1,,,,,,,",
      "7B,chinook,2026,34,hatchery,Alder Bay,3,2.40,,100,40,33,34,200,50,1,1,0,1,4.0000,1.0000,2.0000,0.3000,050311 (1 x 2.0000)",
      "7B,chinook,2026,34,unassigned,,,97.60,,100,40,33,34,200,50,1,1,,,,,,,",
    ])
  })
}

test "each area pools the named weeks that it has, and no thin week joins them" with scenarios {
  with_tool(() => {
    write_releases([
      "210101,Cedar Creek,chinook,2022,50000,150000",
      "050311,Alder Bay,chinook,2023,100000,100000",
    ])
    write_catches([
      "7B,chinook,2026,30,100,5", "7B,chinook,2026,31,100,80", "7C,chinook,2026,32,100,50",
      "7C,chinook,2026,33,300,50",
    ])
    write_recoveries([
      "H001,7B,chinook,2026,30,210101", "H002,7B,chinook,2026,31,050311",
      "H003,7C,chinook,2026,32,050311",
    ])
    expect run_command("r c t --pool 31-33") == weekly_report([
      "7B,chinook,2026,30,hatchery,Cedar Creek,4,80.00,thin,100,5,30,30,100,5,1,1,1,1,20.0000,1.0000,4.0000,1.0000,210101 (1 x 4.0000)",
      "7B,chinook,2026,30,unassigned,,,20.00,thin,100,5,30,30,100,5,1,1,,,,,,,",
      "7B,chinook,2026,31,hatchery,Alder Bay,3,2.50,,100,80,31,31,100,80,1,1,1,1,1.2500,1.0000,2.0000,1.0000,050311 (1 x 2.0000)",
      "7B,chinook,2026,31,unassigned,,,97.50,,100,80,31,31,100,80,1,1,,,,,,,",
      "7C,chinook,2026,32,hatchery,Alder Bay,3,3.00,,100,50,32,33,400,100,1,1,1,1,4.0000,1.0000,2.0000,0.3750,050311 (1 x 2.0000)",
      "7C,chinook,2026,32,unassigned,,,97.00,,100,50,32,33,400,100,1,1,,,,,,,",
      "7C,chinook,2026,33,hatchery,Alder Bay,3,5.00,,300,50,32,33,400,100,1,1,0,1,4.0000,1.0000,2.0000,0.6250,050311 (1 x 2.0000)",
      "7C,chinook,2026,33,unassigned,,,295.00,,300,50,32,33,400,100,1,1,,,,,,,",
    ])
  })
}

test "--pool works with --min-rate 0, --season and --totals" with scenarios {
  with_tool(() => {
    write_releases([
      "210101,Cedar Creek,chinook,2022,50000,150000",
      "050311,Alder Bay,chinook,2023,100000,100000",
    ])
    write_catches([
      "7B,chinook,2026,31,400,20", "7B,chinook,2026,32,0,0", "7B,chinook,2026,33,200,130",
      "7C,chinook,2026,31,200,50",
    ])
    write_recoveries([
      "H001,7B,chinook,2026,31,210101", "H002,7B,chinook,2026,33,210101",
      "H003,7B,chinook,2026,33,050311", "H004,7C,chinook,2026,31,210101",
    ])
    expect run_command("r c t --pool 31-33 --min-rate 0 --season --totals")
      == season_report(:together, [
        "chinook,2026,hatchery,Alder Bay,3,8.00,1.00,1,56.00,7.48,few_tags,800,200",
        "chinook,2026,all_ages,Alder Bay,,8.00,1.00,1,56.00,7.48,few_tags,800,200",
        "chinook,2026,hatchery,Cedar Creek,4,48.00,6.00,3,720.00,26.83,few_tags,800,200",
        "chinook,2026,all_ages,Cedar Creek,,48.00,6.00,3,720.00,26.83,few_tags,800,200",
        "chinook,2026,unassigned,,,744.00,93.00,,776.00,27.86,few_tags,800,200",
      ])
  })
}

test "the widest range pools the sampled weeks, and leaves unsampled catch unknown" with scenarios {
  with_tool(() => {
    write_releases(["A,Cedar,coho,2023,100,300", "B,Cedar,coho,2023,300,100"])
    write_catches(["7,coho,2026,1,300,10", "7,coho,2026,2,100,80", "7,coho,2026,3,70,0"])
    write_recoveries(["a,7,coho,2026,1,B", "b,7,coho,2026,2,A", "c,7,coho,2026,2,unreadable"])
    expect run_command("r c t --min-rate 0 --pool=01-54") == CommandResult {
      stdout: run_command("r c t").stdout,
      stderr: "c:4: warning: --pool 1-54 is split for coho in area 7 in 2026: week 3 was not sampled\n",
    }
  })
}

test "a range that holds no week of the catches changes nothing" with scenarios {
  with_tool(() => {
    options = each("", " --totals", " --season --exact")
    write_releases(["A,Cedar,coho,2023,100,300", "B,Cedar,coho,2023,300,100"])
    write_catches(["7,coho,2026,1,300,10", "7,coho,2026,2,100,80", "7,coho,2026,3,70,0"])
    write_recoveries(["a,7,coho,2026,1,B", "b,7,coho,2026,2,A", "c,7,coho,2026,2,unreadable"])
    expect run_command("r c t --pool 4-54{options}") == run_command("r c t{options}")
  })
}

test "--pool takes only two weeks in order, joined by one hyphen" with scenarios {
  with_tool(() => {
    range = each(
      "32-31",
      "53-55",
      "31-31",
      "0-3",
      "31",
      "31-",
      "-31",
      "-3-4",
      "31--33",
      "31-32-33",
      "+31-33",
      "31-+33",
      "31.0-33",
      "31,33",
      "31\u{2013}33",
      "a-b",
      "1-99999999999999999999",
      "31 33",
      "31 - 33",
      "",
    )
    expect run_command("r c t --pool{each(" ", "=")}{range}") == CommandResult {
      exit_code: 2,
      stderr: "expand-tags: --pool takes two weeks from 1 to 54, the earlier first, as in 31-33 (see --help)\n",
    }
  })
}

test "--pool can't be given twice, though other options can" with scenarios {
  with_tool(() => {
    write_releases(["A,Cedar,coho,2023,100,300", "B,Cedar,coho,2023,300,100"])
    write_catches(["7,coho,2026,1,300,10", "7,coho,2026,2,100,80", "7,coho,2026,3,70,0"])
    write_recoveries(["a,7,coho,2026,1,B", "b,7,coho,2026,2,A", "c,7,coho,2026,2,unreadable"])
    expect run_command("r c t --pool 31-32 {each("--pool 34-35", "--pool=31-32")}")
      == CommandResult {
        exit_code: 2,
        stderr: "expand-tags: --pool can only be given once (see --help)\n",
      }

    expect run_command("r c t --min-rate 50 --pool 2-3 --min-rate 0") == CommandResult {
      stdout: run_command("r c t --min-rate 0").stdout,
      stderr: "c:4: warning: --pool 2-3 is split for coho in area 7 in 2026: week 3 was not sampled\n",
    }
  })
}

test "after --, a file may be named --pool" with scenarios {
  with_tool(() => {
    write_file("--pool", recoveries_file([]))
    expect run_command("--pool 1-2 -- r c --pool").exit_code == 0
  })
}

test "the help describes --pool" with scenarios {
  with_tool(() => {
    expect run_command("--help").stdout
      .contains("--pool FIRST-LAST   pool these weeks whatever their sampling rates, as in 31-33\n")
  })
}

test "a thin week with no tags marks the hatchery whose percent it lowers" with scenarios {
  with_tool(() => {
    write_releases(["A,Cedar Creek,coho,2023,100,300"])
    write_catches(["7,coho,2026,31,1000,250", "7,coho,2026,33,9000,1"])
    write_recoveries(["H1,7,coho,2026,31,A", "H2,7,coho,2026,31,A"])
    expect run_command("r c t --season") == season_report(:apart, [
      "7,coho,2026,hatchery,Cedar Creek,3,32.00,0.32,2,480.00,21.91,thin few_tags,10000,251",
      "7,coho,2026,all_ages,Cedar Creek,,32.00,0.32,2,480.00,21.91,thin few_tags,10000,251",
      "7,coho,2026,unassigned,,,9968.00,99.68,,480.00,21.91,thin few_tags,10000,251",
    ])
  })
}

test "a thin week marks only its own block, and only unknown if its catch is" with scenarios {
  with_tool(() => {
    write_releases(["A,Cedar Creek,coho,2023,100,300", "B,Alder Bay,coho,2024,100,100"])
    write_catches([
      "7,coho,2026,31,1000,250", "7,coho,2026,33,500,10", "8,coho,2026,31,400,200",
      "8,coho,2026,33,600,300", "8,coho,2026,35,1000,10",
    ])
    write_recoveries([
      "H1,7,coho,2026,31,A", "H2,7,coho,2026,31,A", "H3,7,coho,2026,33,unreadable",
      "H4,8,coho,2026,31,B",
    ])
    expect run_command("r c t --season") == season_report(:apart, [
      "7,coho,2026,hatchery,Cedar Creek,3,32.00,3.20,2,480.00,21.91,few_tags,1500,260",
      "7,coho,2026,all_ages,Cedar Creek,,32.00,3.20,2,480.00,21.91,few_tags,1500,260",
      "7,coho,2026,unassigned,,,968.00,96.80,,480.00,21.91,few_tags,1500,260",
      "7,coho,2026,unknown,,,500.00,,,,,no_tag_read thin,1500,260",
      "8,coho,2026,hatchery,Alder Bay,2,4.00,0.20,1,12.00,3.46,thin few_tags,2000,510",
      "8,coho,2026,all_ages,Alder Bay,,4.00,0.20,1,12.00,3.46,thin few_tags,2000,510",
      "8,coho,2026,unassigned,,,1996.00,99.80,,12.00,3.46,thin few_tags,2000,510",
    ])
  })
}

test "with --totals, one area's thin week marks every area's hatcheries" with scenarios {
  with_tool(() => {
    write_releases(["A,Cedar Creek,coho,2023,100,300", "B,Alder Bay,coho,2024,100,100"])
    write_catches(["7,coho,2026,31,1000,250", "8,coho,2026,31,400,200", "9,coho,2026,31,600,6"])
    write_recoveries(["H1,7,coho,2026,31,A", "H2,7,coho,2026,31,A", "H3,8,coho,2026,31,B"])
    expect run_command("r c t --season --totals --exact") == season_report(:together, [
      "coho,2026,hatchery,Alder Bay,2,4,1/5,1,12,3.46,thin few_tags,2000,456",
      "coho,2026,all_ages,Alder Bay,,4,1/5,1,12,3.46,thin few_tags,2000,456",
      "coho,2026,hatchery,Cedar Creek,3,32,8/5,2,480,21.91,thin few_tags,2000,456",
      "coho,2026,all_ages,Cedar Creek,,32,8/5,2,480,21.91,thin few_tags,2000,456",
      "coho,2026,unassigned,,,1964,491/5,,492,22.18,thin few_tags,2000,456",
    ])
  })
}

test "doubtful weeks have notes" with scenarios {
  with_tool(() => {
    write_releases(["A,Cedar,coho,2023,100,300", "B,Cedar,coho,2023,300,100"])
    write_catches(["7,coho,2026,1,100,1", "8,coho,2026,1,10,5"])
    write_recoveries(["a,7,coho,2026,1,A", "b,8,coho,2026,1,unreadable"])
    expect run_command("r c t") == weekly_report([
      "7,coho,2026,1,hatchery,Cedar,3,400.00,thin over_catch,100,1,1,1,100,1,1,1,1,1,100.0000,1.0000,4.0000,1.0000,A (1 x 4.0000)",
      // The CSV writer quotes a row that has a minus sign.
      `"7","coho","2026","1","unassigned","","","-300.00","thin over_catch","100","1","1","1","100","1","1","1","","","","","","",""`,
      "8,coho,2026,1,unknown,,,10.00,no_tag_read,10,5,1,1,10,5,1,0,,,,,,,",
    ])
  })
}

test "a spreadsheet keeps a name's accents, and doesn't run it" with scenarios {
  with_tool(() => {
    write_releases(["A,=Río,coho,2023,1,0", "B,Cedar,coho,2023,1,0"])
    for_people = run_command("r c t").stdout
    expect for_people.starts_with("\u{feff}area,") and for_people.contains("'=Río")
    for_programs = run_command("r c t --exact").stdout
    expect for_programs.starts_with("area,") and for_programs.contains(",=Río,")
  })
}

test "bad records give their lines, and no estimates" with scenarios {
  with_tool(() => {
    write_releases(["A,Cedar,coho,2023,1,0", "A,Cedar,coho,2023,1,0"])
    write_catches(["7,coho,2026,1,300,10", "7,coho,2026,2,100,80", "7,coho,2026,3,70,0"])
    write_recoveries(["a,7,coho,2026,1,B", "b,7,coho,2026,2,A", "c,7,coho,2026,2,unreadable"])
    expect run_command("r c t") == CommandResult {
      exit_code: 1,
      stderr: "r:3: tag code A is also on line 2\nt:2: no release has tag code B\n",
    }

    expect run_command("r t t")
      == CommandResult { exit_code: 1, stderr: "t:1: the header lacks caught, sampled\n" }
  })
}

test "a row of totals is refused, and doesn't double the catch" with scenarios {
  with_tool(() => {
    area = each("Total", "Subtotal", "7 TOTAL")
    write_releases(["A,Cedar Creek,coho,2023,100,300"])
    write_catches(["7,coho,2026,31,1000,250", "{area},coho,2026,31,1000,250"])
    write_recoveries(["H1,7,coho,2026,31,A", "H2,7,coho,2026,31,A"])
    expect run_command("r c t --season --totals")
      == CommandResult { exit_code: 1, stderr: "c:3: area {area} looks like a row of totals\n" }
  })
}

test "a recovery that is entered again in another case is refused" with scenarios {
  with_tool(() => {
    write_releases([
      "210101,Cedar Creek,coho,2023,1000,1000",
      "210102,Cedar Creek,coho,2023,1000,0",
      "050311,Alder Bay,coho,2023,1000,3000",
    ])
    write_catches(["7B,coho,2026,36,400,100"])
    write_recoveries(["H1,7B,coho,2026,36,210101", "h1,7B,coho,2026,36,210101"])
    expect run_command("r c t") == CommandResult {
      exit_code: 1,
      stderr: "t:3: recovery_id h1 differs only in case from H1 at t:2\n",
    }
  })
}

test "a week that is entered again with its area in another case is refused" with scenarios {
  with_tool(() => {
    write_releases([
      "210101,Cedar Creek,coho,2023,1000,1000",
      "210102,Cedar Creek,coho,2023,1000,0",
      "050311,Alder Bay,coho,2023,1000,3000",
    ])
    write_catches(["7B,coho,2026,36,400,100", "7b,coho,2026,36,400,100"])
    write_recoveries(["H1,7B,coho,2026,36,210101"])
    expect run_command("r c t") == CommandResult {
      exit_code: 1,
      stderr: "c:3: area 7b differs only in case from 7B at c:2\n",
    }
  })
}

test "two spellings in two files are refused, with both files' names" with scenarios {
  with_tool(() => {
    write_releases(["A,Cedar,coho,2023,100,300", "B,Cedar,coho,2023,300,100"])
    write_catches(["7,Coho,2026,36,400,100"])
    write_recoveries([])
    expect run_command("r c t") == CommandResult {
      exit_code: 1,
      stderr: "c:2: species Coho differs only in case from coho at r:2\n",
    }
  })
}

test "a recovery that is entered again with a zero-width space is refused" with scenarios {
  with_tool(() => {
    write_releases([
      "210101,Cedar Creek,coho,2023,1000,1000",
      "210102,Cedar Creek,coho,2023,1000,0",
      "050311,Alder Bay,coho,2023,1000,3000",
    ])
    write_catches(["7B,coho,2026,36,400,100"])
    write_recoveries(["H1,7B,coho,2026,36,210101", "H1\u{200b},7B,coho,2026,36,210101"])
    expect run_command("r c t") == CommandResult {
      exit_code: 1,
      stderr: "t:3: recovery_id has an invisible character, U+200B\n",
    }
  })
}

test "stray quotes in two different columns don't hide a row" with scenarios {
  with_tool(() => {
    write_releases([
      "210101,Cedar Creek,coho,2023,1000,1000",
      "210102,Cedar Creek,coho,2023,1000,0",
      "050311,Alder Bay,coho,2023,1000,3000",
    ])
    write_catches(["7B,coho,2026,36,400,100"])
    header = "recovery_id,length,area,species,year,week,tag_code,note"
    write_file("t", "{header}\nH1,28,7B,coho,2026,36,210101,\"dark\nH2,30\"\n")
    expect run_command("r c t") == CommandResult { exit_code: 1, stderr: "t:2: {spans_lines}\n" }
  })
}

test "an honest note of two lines is refused too" with scenarios {
  with_tool(() => {
    write_releases([
      "210101,Cedar Creek,coho,2023,1000,1000",
      "210102,Cedar Creek,coho,2023,1000,0",
      "050311,Alder Bay,coho,2023,1000,3000",
    ])
    rows = "7B,coho,2026,36,400,100,calm\n7B,coho,2026,37,400,100,\"high wind\nboats in early\"\n"
    write_file("c", "area,species,year,week,caught,sampled,note\n{rows}")
    write_recoveries(["H1,7B,coho,2026,36,210101"])
    expect run_command("r c t") == CommandResult { exit_code: 1, stderr: "c:3: {spans_lines}\n" }
  })
}

test "a wrong command line or an unreadable file ends with 2" with scenarios {
  with_tool(() => {
    expect run_command("r c x")
      == CommandResult { exit_code: 2, stderr: "expand-tags: \"x\": no such file or folder\n" }
    write_file("latin1", [0xed])
    expect run_command("r c latin1").exit_code == 2
    expect run_command("r c").exit_code == 2
    expect run_command("r c t --min-rate 101").exit_code == 2
    expect run_command("--help").stdout.contains("usage")
  })
}

test "a reader that goes away ends the tool with 141" with scenarios {
  with_tool(() => {
    process = start_command("r c t")
    process.close_output()
    expect process.wait_for_exit(1m) == 141
  })
}
