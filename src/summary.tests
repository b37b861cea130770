// The summary that --season prints. note.tests has the rules for its notes.
import server/scenarios { run_command }
import ./tool { season_report, with_tool, write_catches, write_recoveries, write_releases }

test "--season sums the exact weekly rows" with scenarios {
  with_tool(() => {
    write_releases(["A,Cedar,coho,2023,100,300", "B,Cedar,coho,2023,300,100"])
    write_catches(["7,coho,2026,1,300,10", "7,coho,2026,2,100,80", "7,coho,2026,3,70,0"])
    write_recoveries(["a,7,coho,2026,1,B", "b,7,coho,2026,2,A", "c,7,coho,2026,2,unreadable"])
    expect run_command("r c t --season --exact") == season_report(:apart, [
      "7,coho,2026,hatchery,Cedar,3,320/9,80/9,2,61120/81,27.47,few_tags,470,90",
      "7,coho,2026,all_ages,Cedar,,320/9,80/9,2,61120/81,27.47,few_tags,470,90",
      "7,coho,2026,unassigned,,,3280/9,820/9,,61120/81,27.47,few_tags,470,90",
      "7,coho,2026,unknown,,,70,,,,,not_sampled,470,90",
    ])
  })
}

test "--season has a block for each area, which --totals adds up" with scenarios {
  with_tool(() => {
    write_releases([
      "210101,Cedar Creek,chinook,2022,50000,150000",
      "210102,Cedar Creek,chinook,2022,75000,25000",
      "050311,Alder Bay,chinook,2023,100000,100000",
    ])
    write_catches([
      "7B,chinook,2026,31,400,120", "7B,chinook,2026,32,600,30", "7B,chinook,2026,33,400,220",
      "7B,chinook,2026,34,150,0", "7C,chinook,2026,31,200,50",
    ])
    write_recoveries([
      "H001,7B,chinook,2026,31,210101", "H002,7B,chinook,2026,31,210102",
      "H003,7B,chinook,2026,31,unreadable", "H004,7B,chinook,2026,32,050311",
      "H005,7B,chinook,2026,33,210101", "H006,7B,chinook,2026,33,050311",
      "H007,7C,chinook,2026,31,210101",
    ])
    expect run_command("r c t --season") == season_report(:apart, [
      "7B,chinook,2026,hatchery,Alder Bay,3,16.00,1.14,2,112.00,10.58,few_tags,1550,370",
      "7B,chinook,2026,all_ages,Alder Bay,,16.00,1.14,2,112.00,10.58,few_tags,1550,370",
      "7B,chinook,2026,hatchery,Cedar Creek,4,42.67,3.05,3,657.78,25.65,few_tags,1550,370",
      "7B,chinook,2026,all_ages,Cedar Creek,,42.67,3.05,3,657.78,25.65,few_tags,1550,370",
      "7B,chinook,2026,unassigned,,,1341.33,95.81,,769.78,27.74,few_tags,1550,370",
      "7B,chinook,2026,unknown,,,150.00,,,,,not_sampled,1550,370",
      "7C,chinook,2026,hatchery,Cedar Creek,4,16.00,8.00,1,240.00,15.49,few_tags,200,50",
      "7C,chinook,2026,all_ages,Cedar Creek,,16.00,8.00,1,240.00,15.49,few_tags,200,50",
      "7C,chinook,2026,unassigned,,,184.00,92.00,,240.00,15.49,few_tags,200,50",
    ])

    expect run_command("r c t --season --totals") == season_report(:together, [
      "chinook,2026,hatchery,Alder Bay,3,16.00,1.00,2,112.00,10.58,few_tags,1750,420",
      "chinook,2026,all_ages,Alder Bay,,16.00,1.00,2,112.00,10.58,few_tags,1750,420",
      "chinook,2026,hatchery,Cedar Creek,4,58.67,3.67,4,897.78,29.96,few_tags,1750,420",
      "chinook,2026,all_ages,Cedar Creek,,58.67,3.67,4,897.78,29.96,few_tags,1750,420",
      "chinook,2026,unassigned,,,1525.33,95.33,,1009.78,31.78,few_tags,1750,420",
      "chinook,2026,unknown,,,150.00,,,,,not_sampled,1750,420",
    ])
  })
}

test "a pooled tag counts once, with its own release's factor" with scenarios {
  with_tool(() => {
    write_releases([
      "210101,Cedar Creek,coho,2023,1000,1000",
      "210102,Cedar Creek,coho,2023,1000,0",
      "210201,Cedar Creek,coho,2024,1000,2000",
      "050311,Alder Bay,coho,2023,1000,3000",
    ])
    write_catches(["7B,coho,2026,36,600,30", "7B,coho,2026,37,400,220", "7B,coho,2026,38,100,50"])
    write_recoveries([
      "H1,7B,coho,2026,36,210101", "H2,7B,coho,2026,37,210102", "H3,7B,coho,2026,37,210201",
      "H4,7B,coho,2026,37,unreadable", "H5,7B,coho,2026,38,210101",
    ])
    expect run_command("r c t --season --exact") == season_report(:apart, [
      "7B,coho,2026,hatchery,Cedar Creek,2,16,16/11,1,240,15.49,few_tags,1100,300",
      "7B,coho,2026,hatchery,Cedar Creek,3,20,20/11,3,1244/9,11.76,few_tags,1100,300",
      "7B,coho,2026,all_ages,Cedar Creek,,36,36/11,4,3404/9,19.45,few_tags,1100,300",
      "7B,coho,2026,unassigned,,,1064,1064/11,,3404/9,19.45,few_tags,1100,300",
    ])
  })
}

test "a summary rounds only its sums, and ten tags aren't few" with scenarios {
  with_tool(() => {
    write_releases([
      "210101,Cedar Creek,coho,2023,1000,1000",
      "210102,Cedar Creek,coho,2023,1000,0",
      "210201,Cedar Creek,coho,2024,1000,2000",
      "050311,Alder Bay,coho,2023,1000,3000",
    ])
    write_catches([
      "7B,coho,2026,36,100,30", "7B,coho,2026,37,100,30", "7B,coho,2026,38,100,30",
      "7C,coho,2026,36,50,50", "8,coho,2026,36,9,8",
    ])
    write_recoveries([
      "H1,7B,coho,2026,36,210102", "H2,7B,coho,2026,37,210102", "H3,7B,coho,2026,38,210102",
      "H4,7B,coho,2026,36,050311", "H5,7B,coho,2026,36,050311", "H6,7B,coho,2026,36,050311",
      "H7,7B,coho,2026,36,050311", "H8,7B,coho,2026,36,050311", "H9,7B,coho,2026,36,050311",
      "H10,7C,coho,2026,36,210102", "H11,7C,coho,2026,36,210102", "H12,7C,coho,2026,36,210102",
      "H13,7C,coho,2026,36,210102", "H14,7C,coho,2026,36,210102", "H15,7C,coho,2026,36,210102",
      "H16,7C,coho,2026,36,210102", "H17,7C,coho,2026,36,210102", "H18,7C,coho,2026,36,210102",
      "H19,7C,coho,2026,36,210102", "H20,8,coho,2026,36,210102",
    ])
    expect run_command("r c t --season") == season_report(:apart, [
      "7B,coho,2026,hatchery,Alder Bay,3,80.00,26.67,6,986.67,31.41,few_tags,300,90",
      "7B,coho,2026,all_ages,Alder Bay,,80.00,26.67,6,986.67,31.41,few_tags,300,90",
      "7B,coho,2026,hatchery,Cedar Creek,3,10.00,3.33,3,23.33,4.83,few_tags,300,90",
      "7B,coho,2026,all_ages,Cedar Creek,,10.00,3.33,3,23.33,4.83,few_tags,300,90",
      "7B,coho,2026,unassigned,,,210.00,70.00,,1010.00,31.78,few_tags,300,90",
      "7C,coho,2026,hatchery,Cedar Creek,3,10.00,20.00,10,0.00,0.00,,50,50",
      "7C,coho,2026,all_ages,Cedar Creek,,10.00,20.00,10,0.00,0.00,,50,50",
      "7C,coho,2026,unassigned,,,40.00,80.00,,0.00,0.00,,50,50",
      "8,coho,2026,hatchery,Cedar Creek,3,1.13,12.50,1,0.14,0.38,few_tags,9,8",
      "8,coho,2026,all_ages,Cedar Creek,,1.13,12.50,1,0.14,0.38,few_tags,9,8",
      "8,coho,2026,unassigned,,,7.88,87.50,,0.14,0.38,few_tags,9,8",
    ])
  })
}

test "a summary leaves out rows with nothing to sum, and keeps each row's notes" with scenarios {
  with_tool(() => {
    write_releases([
      "210101,Cedar Creek,coho,2023,1000,1000",
      "210102,Cedar Creek,coho,2023,1000,0",
      "210201,Cedar Creek,coho,2024,1000,2000",
      "050311,Alder Bay,coho,2023,1000,3000",
    ])
    write_catches([
      "7B,coho,2025,52,80,0", "7B,coho,2026,1,0,0", "7B,coho,2026,2,200,10",
      "7B,chum,2026,44,300,90", "10,coho,2026,36,500,50", "10,coho,2026,38,100,50",
    ])
    write_recoveries([
      "H1,7B,coho,2026,2,unreadable", "H2,10,coho,2026,36,210101", "H3,10,coho,2026,38,050311",
    ])
    expect run_command("r c t --season") == season_report(:apart, [
      "10,coho,2026,hatchery,Alder Bay,3,8.00,1.33,1,56.00,7.48,thin few_tags,600,100",
      "10,coho,2026,all_ages,Alder Bay,,8.00,1.33,1,56.00,7.48,thin few_tags,600,100",
      "10,coho,2026,hatchery,Cedar Creek,3,20.00,3.33,1,380.00,19.49,thin few_tags,600,100",
      "10,coho,2026,all_ages,Cedar Creek,,20.00,3.33,1,380.00,19.49,thin few_tags,600,100",
      "10,coho,2026,unassigned,,,572.00,95.33,,436.00,20.88,thin few_tags,600,100",
      "7B,chum,2026,unassigned,,,300.00,100.00,,0.00,0.00,few_tags,300,90",
      "7B,coho,2025,unknown,,,80.00,,,,,not_sampled,80,0",
      "7B,coho,2026,unassigned,,,0.00,,,0.00,0.00,few_tags,200,10",
      "7B,coho,2026,unknown,,,200.00,,,,,no_tag_read thin,200,10",
    ])
  })
}

test "a summary adds negative weeks as they are" with scenarios {
  with_tool(() => {
    write_releases([
      "210101,Cedar Creek,coho,2023,1000,1000",
      "210102,Cedar Creek,coho,2023,1000,0",
      "210201,Cedar Creek,coho,2024,1000,2000",
      "050311,Alder Bay,coho,2023,1000,3000",
    ])
    write_catches(["7B,coho,2026,36,2,2", "7B,coho,2026,37,10,1", "7C,coho,2026,36,3,3"])
    write_recoveries([
      "H1,7B,coho,2026,36,050311", "H2,7B,coho,2026,37,210102", "H3,7C,coho,2026,36,210201",
    ])
    expect run_command("r c t --season --totals --exact --min-rate 0") == season_report(:together, [
      "coho,2026,hatchery,Alder Bay,3,4,80/3,1,12,3.46,over_catch few_tags,15,6",
      "coho,2026,all_ages,Alder Bay,,4,80/3,1,12,3.46,over_catch few_tags,15,6",
      "coho,2026,hatchery,Cedar Creek,2,3,20,1,6,2.45,few_tags,15,6",
      "coho,2026,hatchery,Cedar Creek,3,10,200/3,1,90,9.49,few_tags,15,6",
      "coho,2026,all_ages,Cedar Creek,,13,260/3,2,96,9.80,few_tags,15,6",
      "coho,2026,unassigned,,,-2,-40/3,,108,10.39,over_catch few_tags,15,6",
    ])
  })
}

test "a season with no catch records has only a header" with scenarios {
  with_tool(() => {
    write_catches([])
    write_recoveries([])
    expect run_command("r c t --season") == season_report(:apart, [])
  })
}
