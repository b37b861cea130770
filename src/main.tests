// These tests run the real main on a simulated machine.
import server/scenarios { CommandResult, run_command, start_command, write_file }
import ./samples { recoveries_file, spans_lines }
import ./tool {
  season_report, totals_report, weekly_report, with_tool, write_catches, write_recoveries,
  write_releases,
}

test "a fully inspected week keeps its own tags when it's pooled" with scenarios {
  with_tool(() => {
    write_releases([
      "210101,Cedar Creek,coho,2023,1000,1000",
      "210102,Cedar Creek,coho,2023,1000,0",
      "050311,Alder Bay,coho,2023,1000,3000",
    ])
    write_catches(["7B,coho,2026,36,20,20", "7B,coho,2026,37,980,180"])
    write_recoveries([
      "H1,7B,coho,2026,36,210102", "H2,7B,coho,2026,36,210102", "H3,7B,coho,2026,36,210102",
      "H4,7B,coho,2026,36,210102", "H5,7B,coho,2026,36,210102",
    ])
    expect run_command("r c t") == weekly_report([
      "7B,coho,2026,36,hatchery,Cedar Creek,3,5.00,,20,20,36,37,1000,200,5,5,5,5,5.0000,1.0000,1.0000,0.2000,210102 (5 x 1.0000)",
      "7B,coho,2026,36,unassigned,,,15.00,,20,20,36,37,1000,200,5,5,,,,,,,",
      "7B,coho,2026,37,hatchery,Cedar Creek,3,20.00,,980,180,36,37,1000,200,5,5,0,5,5.0000,1.0000,1.0000,0.8000,210102 (5 x 1.0000)",
      "7B,coho,2026,37,unassigned,,,960.00,,980,180,36,37,1000,200,5,5,,,,,,,",
    ])
  })
}

test "each hatchery has its own share of a week, which is printed even if it's 0" with scenarios {
  with_tool(() => {
    write_releases([
      "210101,Cedar Creek,coho,2023,1000,1000",
      "210102,Cedar Creek,coho,2023,1000,0",
      "050311,Alder Bay,coho,2023,1000,3000",
    ])
    write_catches(["7B,coho,2026,36,600,30", "7B,coho,2026,37,170,170", "7B,coho,2026,38,70,0"])
    write_recoveries([
      "H1,7B,coho,2026,36,050311", "H2,7B,coho,2026,37,210101", "H3,7B,coho,2026,37,210102",
      "H4,7B,coho,2026,37,unreadable",
    ])
    expect run_command("r c t --exact") == weekly_report([
      "7B,coho,2026,36,hatchery,Alder Bay,3,308/15,,600,30,36,37,770,200,4,3,1,1,77/20,4/3,4,1,050311 (1 x 4)",
      "7B,coho,2026,36,hatchery,Cedar Creek,3,57/5,,600,30,36,37,770,200,4,3,0,2,77/20,4/3,3/2,57/77,210101 (1 x 2) 210102 (1 x 1)",
      "7B,coho,2026,36,unassigned,,,8521/15,,600,30,36,37,770,200,4,3,,,,,,,",
      "7B,coho,2026,37,hatchery,Alder Bay,3,0,,170,170,36,37,770,200,4,3,0,1,77/20,4/3,4,0,050311 (1 x 4)",
      "7B,coho,2026,37,hatchery,Cedar Creek,3,4,,170,170,36,37,770,200,4,3,2,2,77/20,4/3,3/2,20/77,210101 (1 x 2) 210102 (1 x 1)",
      "7B,coho,2026,37,unassigned,,,166,,170,170,36,37,770,200,4,3,,,,,,,",
      "7B,coho,2026,38,unknown,,,70,not_sampled,70,0,38,38,70,0,0,0,,,,,,,",
    ])
  })
}

test "--season refuses bad records, and prints no summary" with scenarios {
  with_tool(() => {
    write_releases([
      "210101,Cedar Creek,coho,2023,1000,1000",
      "210102,Cedar Creek,coho,2023,1000,0",
      "210201,Cedar Creek,coho,2024,1000,2000",
      "050311,Alder Bay,coho,2023,1000,3000",
    ])
    write_catches(["7B,coho,2026,36,400,100"])
    write_recoveries(["H1,7B,coho,2026,36,210101", "H2,7B,coho,2026,36,999999"])
    expect run_command("r c t --season")
      == CommandResult { exit_code: 1, stderr: "t:3: no release has tag code 999999\n" }
  })
}

test "--min-rate 0 pools nothing" with scenarios {
  with_tool(() => {
    write_releases(["A,Cedar,coho,2023,100,300", "B,Cedar,coho,2023,300,100"])
    write_catches(["7,coho,2026,1,3000,1", "7,coho,2026,2,80,80"])
    write_recoveries(["a,7,coho,2026,2,A"])
    expect run_command("r c t --totals --min-rate 0") == totals_report([
      "coho,2026,1,unassigned,,,3000.00,",
      "coho,2026,2,hatchery,Cedar,3,4.00,",
      "coho,2026,2,unassigned,,,76.00,",
    ])
  })
}

test "--pool joins weeks that aren't thin" with scenarios {
  with_tool(() => {
    write_releases([
      "210101,Cedar Creek,chinook,2022,50000,150000",
      "050311,Alder Bay,chinook,2023,100000,100000",
    ])
    write_catches([
      "7B,chinook,2026,31,300,60", "7B,chinook,2026,32,100,40", "7B,chinook,2026,33,200,50",
    ])
    write_recoveries([
      "H001,7B,chinook,2026,31,210101", "H002,7B,chinook,2026,32,210101",
      "H003,7B,chinook,2026,32,050311", "H004,7B,chinook,2026,33,050311",
    ])
    expect run_command("r c t --pool 31-32") == weekly_report([
      "7B,chinook,2026,31,hatchery,Alder Bay,3,4.80,,300,60,31,32,400,100,3,3,0,1,4.0000,1.0000,2.0000,0.6000,050311 (1 x 2.0000)",
      "7B,chinook,2026,31,hatchery,Cedar Creek,4,23.20,,300,60,31,32,400,100,3,3,1,2,4.0000,1.0000,4.0000,0.7250,210101 (2 x 4.0000)",
      "7B,chinook,2026,31,unassigned,,,272.00,,300,60,31,32,400,100,3,3,,,,,,,",
      "7B,chinook,2026,32,hatchery,Alder Bay,3,3.20,,100,40,31,32,400,100,3,3,1,1,4.0000,1.0000,2.0000,0.4000,050311 (1 x 2.0000)",
      "7B,chinook,2026,32,hatchery,Cedar Creek,4,8.80,,100,40,31,32,400,100,3,3,1,2,4.0000,1.0000,4.0000,0.2750,210101 (2 x 4.0000)",
      "7B,chinook,2026,32,unassigned,,,88.00,,100,40,31,32,400,100,3,3,,,,,,,",
      "7B,chinook,2026,33,hatchery,Alder Bay,3,8.00,,200,50,33,33,200,50,1,1,1,1,4.0000,1.0000,2.0000,1.0000,050311 (1 x 2.0000)",
      "7B,chinook,2026,33,unassigned,,,192.00,,200,50,33,33,200,50,1,1,,,,,,,",
    ])
  })
}

test "a closed week is in the named pool, with a share of 0" with scenarios {
  with_tool(() => {
    write_releases([
      "210101,Cedar Creek,chinook,2022,50000,150000",
      "050311,Alder Bay,chinook,2023,100000,100000",
    ])
    write_catches([
      "7B,chinook,2026,31,400,20", "7B,chinook,2026,32,0,0", "7B,chinook,2026,33,200,130",
    ])
    write_recoveries([
      "H001,7B,chinook,2026,31,210101", "H002,7B,chinook,2026,33,210101",
      "H003,7B,chinook,2026,33,unreadable",
    ])
    expect run_command("r c t --pool 31-33 --exact") == weekly_report([
      "7B,chinook,2026,31,hatchery,Cedar Creek,4,182/5,,400,20,31,33,600,150,3,2,1,2,4,3/2,4,91/120,210101 (2 x 4)",
      "7B,chinook,2026,31,unassigned,,,1818/5,,400,20,31,33,600,150,3,2,,,,,,,",
      "7B,chinook,2026,32,hatchery,Cedar Creek,4,0,,0,0,31,33,600,150,3,2,0,2,4,3/2,4,0,210101 (2 x 4)",
      "7B,chinook,2026,32,unassigned,,,0,,0,0,31,33,600,150,3,2,,,,,,,",
      "7B,chinook,2026,33,hatchery,Cedar Creek,4,58/5,,200,130,31,33,600,150,3,2,1,2,4,3/2,4,29/120,210101 (2 x 4)",
      "7B,chinook,2026,33,unassigned,,,942/5,,200,130,31,33,600,150,3,2,,,,,,,",
    ])
  })
}

test "a named pool stays thin, and the weeks outside it pool among themselves" with scenarios {
  with_tool(() => {
    write_releases([
      "210101,Cedar Creek,chinook,2022,50000,150000",
      "050311,Alder Bay,chinook,2023,100000,100000",
    ])
    write_catches([
      "7B,chinook,2026,30,100,90", "7B,chinook,2026,31,200,20", "7B,chinook,2026,32,200,20",
      "7B,chinook,2026,33,100,10", "7B,chinook,2026,34,100,40",
    ])
    write_recoveries([
      "H001,7B,chinook,2026,30,050311", "H002,7B,chinook,2026,31,210101",
      "H003,7B,chinook,2026,33,050311",
    ])
    expect run_command("r c t --pool 31-32") == weekly_report([
      "7B,chinook,2026,30,hatchery,Alder Bay,3,2.22,,100,90,30,30,100,90,1,1,1,1,1.1111,1.0000,2.0000,1.0000,050311 (1 x 2.0000)",
      "7B,chinook,2026,30,unassigned,,,97.78,,100,90,30,30,100,90,1,1,,,,,,,",
      "7B,chinook,2026,31,hatchery,Cedar Creek,4,22.00,thin,200,20,31,32,400,40,1,1,1,1,10.0000,1.0000,4.0000,0.5500,210101 (1 x 4.0000)",
      "7B,chinook,2026,31,unassigned,,,178.00,thin,200,20,31,32,400,40,1,1,,,,,,,",
      "7B,chinook,2026,32,hatchery,Cedar Creek,4,18.00,thin,200,20,31,32,400,40,1,1,0,1,10.0000,1.0000,4.0000,0.4500,210101 (1 x 4.0000)",
      "7B,chinook,2026,32,unassigned,,,182.00,thin,200,20,31,32,400,40,1,1,,,,,,,",
      "7B,chinook,2026,33,hatchery,Alder Bay,3,5.60,,100,10,33,34,200,50,1,1,1,1,4.0000,1.0000,2.0000,0.7000,050311 (1 x 2.0000)",
      "7B,chinook,2026,33,unassigned,,,94.40,,100,10,33,34,200,50,1,1,,,,,,,",
      "7B,chinook,2026,34,hatchery,Alder Bay,3,2.40,,100,40,33,34,200,50,1,1,0,1,4.0000,1.0000,2.0000,0.3000,050311 (1 x 2.0000)",
      "7B,chinook,2026,34,unassigned,,,97.60,,100,40,33,34,200,50,1,1,,,,,,,",
    ])
  })
}

test "each area pools the named weeks that it has, and no thin week joins them" with scenarios {
  with_tool(() => {
    write_releases([
      "210101,Cedar Creek,chinook,2022,50000,150000",
      "050311,Alder Bay,chinook,2023,100000,100000",
    ])
    write_catches([
      "7B,chinook,2026,30,100,5", "7B,chinook,2026,31,100,80", "7C,chinook,2026,32,100,50",
      "7C,chinook,2026,33,300,50",
    ])
    write_recoveries([
      "H001,7B,chinook,2026,30,210101", "H002,7B,chinook,2026,31,050311",
      "H003,7C,chinook,2026,32,050311",
    ])
    expect run_command("r c t --pool 31-33") == weekly_report([
      "7B,chinook,2026,30,hatchery,Cedar Creek,4,80.00,thin,100,5,30,30,100,5,1,1,1,1,20.0000,1.0000,4.0000,1.0000,210101 (1 x 4.0000)",
      "7B,chinook,2026,30,unassigned,,,20.00,thin,100,5,30,30,100,5,1,1,,,,,,,",
      "7B,chinook,2026,31,hatchery,Alder Bay,3,2.50,,100,80,31,31,100,80,1,1,1,1,1.2500,1.0000,2.0000,1.0000,050311 (1 x 2.0000)",
      "7B,chinook,2026,31,unassigned,,,97.50,,100,80,31,31,100,80,1,1,,,,,,,",
      "7C,chinook,2026,32,hatchery,Alder Bay,3,3.00,,100,50,32,33,400,100,1,1,1,1,4.0000,1.0000,2.0000,0.3750,050311 (1 x 2.0000)",
      "7C,chinook,2026,32,unassigned,,,97.00,,100,50,32,33,400,100,1,1,,,,,,,",
      "7C,chinook,2026,33,hatchery,Alder Bay,3,5.00,,300,50,32,33,400,100,1,1,0,1,4.0000,1.0000,2.0000,0.6250,050311 (1 x 2.0000)",
      "7C,chinook,2026,33,unassigned,,,295.00,,300,50,32,33,400,100,1,1,,,,,,,",
    ])
  })
}

test "--pool works with --min-rate 0, --season and --totals" with scenarios {
  with_tool(() => {
    write_releases([
      "210101,Cedar Creek,chinook,2022,50000,150000",
      "050311,Alder Bay,chinook,2023,100000,100000",
    ])
    write_catches([
      "7B,chinook,2026,31,400,20", "7B,chinook,2026,32,0,0", "7B,chinook,2026,33,200,130",
      "7C,chinook,2026,31,200,50",
    ])
    write_recoveries([
      "H001,7B,chinook,2026,31,210101", "H002,7B,chinook,2026,33,210101",
      "H003,7B,chinook,2026,33,050311", "H004,7C,chinook,2026,31,210101",
    ])
    expect run_command("r c t --pool 31-33 --min-rate 0 --season --totals")
      == season_report(:together, [
        "chinook,2026,hatchery,Alder Bay,3,8.00,1.00,1,56.00,7.48,few_tags,800,200",
        "chinook,2026,all_ages,Alder Bay,,8.00,1.00,1,56.00,7.48,few_tags,800,200",
        "chinook,2026,hatchery,Cedar Creek,4,48.00,6.00,3,720.00,26.83,few_tags,800,200",
        "chinook,2026,all_ages,Cedar Creek,,48.00,6.00,3,720.00,26.83,few_tags,800,200",
        "chinook,2026,unassigned,,,744.00,93.00,,776.00,27.86,few_tags,800,200",
      ])
  })
}

test "the widest range pools the sampled weeks, and leaves unsampled catch unknown" with scenarios {
  with_tool(() => {
    write_releases(["A,Cedar,coho,2023,100,300", "B,Cedar,coho,2023,300,100"])
    write_catches(["7,coho,2026,1,300,10", "7,coho,2026,2,100,80", "7,coho,2026,3,70,0"])
    write_recoveries(["a,7,coho,2026,1,B", "b,7,coho,2026,2,A", "c,7,coho,2026,2,unreadable"])
    expect run_command("r c t --min-rate 0 --pool=01-54") == CommandResult {
      stdout: run_command("r c t").stdout,
      stderr: "c:4: warning: --pool 1-54 is split for coho in area 7 in 2026: week 3 was not sampled\n",
    }
  })
}

test "a range that holds no week of the catches changes nothing" with scenarios {
  with_tool(() => {
    options = each("", " --totals", " --season --exact")
    write_releases(["A,Cedar,coho,2023,100,300", "B,Cedar,coho,2023,300,100"])
    write_catches(["7,coho,2026,1,300,10", "7,coho,2026,2,100,80", "7,coho,2026,3,70,0"])
    write_recoveries(["a,7,coho,2026,1,B", "b,7,coho,2026,2,A", "c,7,coho,2026,2,unreadable"])
    expect run_command("r c t --pool 4-54{options}") == run_command("r c t{options}")
  })
}

test "--pool takes only two weeks in order, joined by one hyphen" with scenarios {
  with_tool(() => {
    range = each(
      "32-31",
      "53-55",
      "31-31",
      "0-3",
      "31",
      "31-",
      "-31",
      "-3-4",
      "31--33",
      "31-32-33",
      "+31-33",
      "31-+33",
      "31.0-33",
      "31,33",
      "31\u{2013}33",
      "a-b",
      "1-99999999999999999999",
      "31 33",
      "31 - 33",
      "",
    )
    expect run_command("r c t --pool{each(" ", "=")}{range}") == CommandResult {
      exit_code: 2,
      stderr: "expand-tags: --pool takes two weeks from 1 to 54, the earlier first, as in 31-33 (see --help)\n",
    }
  })
}

test "--pool can't be given twice, though other options can" with scenarios {
  with_tool(() => {
    write_releases(["A,Cedar,coho,2023,100,300", "B,Cedar,coho,2023,300,100"])
    write_catches(["7,coho,2026,1,300,10", "7,coho,2026,2,100,80", "7,coho,2026,3,70,0"])
    write_recoveries(["a,7,coho,2026,1,B", "b,7,coho,2026,2,A", "c,7,coho,2026,2,unreadable"])
    expect run_command("r c t --pool 31-32 {each("--pool 34-35", "--pool=31-32")}")
      == CommandResult {
        exit_code: 2,
        stderr: "expand-tags: --pool can only be given once (see --help)\n",
      }

    expect run_command("r c t --min-rate 50 --pool 2-3 --min-rate 0") == CommandResult {
      stdout: run_command("r c t --min-rate 0").stdout,
      stderr: "c:4: warning: --pool 2-3 is split for coho in area 7 in 2026: week 3 was not sampled\n",
    }
  })
}

test "after --, a file may be named --pool" with scenarios {
  with_tool(() => {
    write_file("--pool", recoveries_file([]))
    expect run_command("--pool 1-2 -- r c --pool").exit_code == 0
  })
}

test "the help describes --pool" with scenarios {
  with_tool(() => {
    expect run_command("--help").stdout
      .contains("--pool FIRST-LAST   pool these weeks whatever their sampling rates, as in 31-33\n")
  })
}

test "bad records give their lines, and no estimates" with scenarios {
  with_tool(() => {
    write_releases(["A,Cedar,coho,2023,1,0", "A,Cedar,coho,2023,1,0"])
    write_catches(["7,coho,2026,1,300,10", "7,coho,2026,2,100,80", "7,coho,2026,3,70,0"])
    write_recoveries(["a,7,coho,2026,1,B", "b,7,coho,2026,2,A", "c,7,coho,2026,2,unreadable"])
    expect run_command("r c t") == CommandResult {
      exit_code: 1,
      stderr: "r:3: tag code A is also on line 2\nt:2: no release has tag code B\n",
    }

    expect run_command("r t t")
      == CommandResult { exit_code: 1, stderr: "t:1: the header lacks caught, sampled\n" }
  })
}

test "a row of totals is refused, and doesn't double the catch" with scenarios {
  with_tool(() => {
    area = each("Total", "Subtotal", "7 TOTAL")
    write_releases(["A,Cedar Creek,coho,2023,100,300"])
    write_catches(["7,coho,2026,31,1000,250", "{area},coho,2026,31,1000,250"])
    write_recoveries(["H1,7,coho,2026,31,A", "H2,7,coho,2026,31,A"])
    expect run_command("r c t --season --totals")
      == CommandResult { exit_code: 1, stderr: "c:3: area {area} looks like a row of totals\n" }
  })
}

test "a recovery that is entered again in another case is refused" with scenarios {
  with_tool(() => {
    write_releases([
      "210101,Cedar Creek,coho,2023,1000,1000",
      "210102,Cedar Creek,coho,2023,1000,0",
      "050311,Alder Bay,coho,2023,1000,3000",
    ])
    write_catches(["7B,coho,2026,36,400,100"])
    write_recoveries(["H1,7B,coho,2026,36,210101", "h1,7B,coho,2026,36,210101"])
    expect run_command("r c t") == CommandResult {
      exit_code: 1,
      stderr: "t:3: recovery_id h1 differs only in case from H1 at t:2\n",
    }
  })
}

test "a week that is entered again with its area in another case is refused" with scenarios {
  with_tool(() => {
    write_releases([
      "210101,Cedar Creek,coho,2023,1000,1000",
      "210102,Cedar Creek,coho,2023,1000,0",
      "050311,Alder Bay,coho,2023,1000,3000",
    ])
    write_catches(["7B,coho,2026,36,400,100", "7b,coho,2026,36,400,100"])
    write_recoveries(["H1,7B,coho,2026,36,210101"])
    expect run_command("r c t") == CommandResult {
      exit_code: 1,
      stderr: "c:3: area 7b differs only in case from 7B at c:2\n",
    }
  })
}

test "two spellings in two files are refused, with both files' names" with scenarios {
  with_tool(() => {
    write_releases(["A,Cedar,coho,2023,100,300", "B,Cedar,coho,2023,300,100"])
    write_catches(["7,Coho,2026,36,400,100"])
    write_recoveries([])
    expect run_command("r c t") == CommandResult {
      exit_code: 1,
      stderr: "c:2: species Coho differs only in case from coho at r:2\n",
    }
  })
}

test "a recovery that is entered again with a zero-width space is refused" with scenarios {
  with_tool(() => {
    write_releases([
      "210101,Cedar Creek,coho,2023,1000,1000",
      "210102,Cedar Creek,coho,2023,1000,0",
      "050311,Alder Bay,coho,2023,1000,3000",
    ])
    write_catches(["7B,coho,2026,36,400,100"])
    write_recoveries(["H1,7B,coho,2026,36,210101", "H1\u{200b},7B,coho,2026,36,210101"])
    expect run_command("r c t") == CommandResult {
      exit_code: 1,
      stderr: "t:3: recovery_id has an invisible character, U+200B\n",
    }
  })
}

test "stray quotes in two different columns don't hide a row" with scenarios {
  with_tool(() => {
    write_releases([
      "210101,Cedar Creek,coho,2023,1000,1000",
      "210102,Cedar Creek,coho,2023,1000,0",
      "050311,Alder Bay,coho,2023,1000,3000",
    ])
    write_catches(["7B,coho,2026,36,400,100"])
    header = "recovery_id,length,area,species,year,week,tag_code,note"
    write_file("t", "{header}\nH1,28,7B,coho,2026,36,210101,\"dark\nH2,30\"\n")
    expect run_command("r c t") == CommandResult { exit_code: 1, stderr: "t:2: {spans_lines}\n" }
  })
}

test "an honest note of two lines is refused too" with scenarios {
  with_tool(() => {
    write_releases([
      "210101,Cedar Creek,coho,2023,1000,1000",
      "210102,Cedar Creek,coho,2023,1000,0",
      "050311,Alder Bay,coho,2023,1000,3000",
    ])
    rows = "7B,coho,2026,36,400,100,calm\n7B,coho,2026,37,400,100,\"high wind\nboats in early\"\n"
    write_file("c", "area,species,year,week,caught,sampled,note\n{rows}")
    write_recoveries(["H1,7B,coho,2026,36,210101"])
    expect run_command("r c t") == CommandResult { exit_code: 1, stderr: "c:3: {spans_lines}\n" }
  })
}

test "a wrong command line or an unreadable file ends with 2" with scenarios {
  with_tool(() => {
    expect run_command("r c x")
      == CommandResult { exit_code: 2, stderr: "expand-tags: \"x\": no such file or folder\n" }
    write_file("latin1", [0xed])
    expect run_command("r c latin1").exit_code == 2
    expect run_command("r c").exit_code == 2
    expect run_command("r c t --min-rate 101").exit_code == 2
    expect run_command("--help").stdout.contains("usage")
  })
}

test "a reader that goes away ends the tool with 141" with scenarios {
  with_tool(() => {
    process = start_command("r c t")
    process.close_output()
    expect process.wait_for_exit(1m) == 141
  })
}
