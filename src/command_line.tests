import server/scenarios { CommandResult, run_command, write_file }
import ./samples { recoveries_file }
import ./tool { with_tool, write_catches, write_recoveries, write_releases }

test "--pool takes only two weeks in order, joined by one hyphen" with scenarios {
  with_tool(() => {
    range = each(
      "32-31",
      "53-55",
      "31-31",
      "0-3",
      "31",
      "31-",
      "-31",
      "-3-4",
      "31--33",
      "31-32-33",
      "+31-33",
      "31-+33",
      "31.0-33",
      "31,33",
      "31\u{2013}33",
      "a-b",
      "1-99999999999999999999",
      "31 33",
      "31 - 33",
      "",
    )
    expect run_command("r c t --pool{each(" ", "=")}{range}") == CommandResult {
      exit_code: 2,
      stderr: "expand-tags: --pool takes two weeks from 1 to 54, the earlier first, as in 31-33 (see --help)\n",
    }
  })
}

test "--pool can't be given twice, though other options can" with scenarios {
  with_tool(() => {
    write_releases(["A,Cedar,coho,2023,100,300", "B,Cedar,coho,2023,300,100"])
    write_catches(["7,coho,2026,1,300,10", "7,coho,2026,2,100,80", "7,coho,2026,3,70,0"])
    write_recoveries(["a,7,coho,2026,1,B", "b,7,coho,2026,2,A", "c,7,coho,2026,2,unreadable"])
    expect run_command("r c t --pool 31-32 {each("--pool 34-35", "--pool=31-32")}")
      == CommandResult {
        exit_code: 2,
        stderr: "expand-tags: --pool can only be given once (see --help)\n",
      }

    expect run_command("r c t --min-rate 50 --pool 2-3 --min-rate 0") == CommandResult {
      stdout: run_command("r c t --min-rate 0").stdout,
      stderr: "c:4: warning: --pool 2-3 is split for coho in area 7 in 2026: week 3 was not sampled\n",
    }
  })
}

test "after --, a file may be named --pool" with scenarios {
  with_tool(() => {
    write_file("--pool", recoveries_file([]))
    expect run_command("--pool 1-2 -- r c --pool").exit_code == 0
  })
}

test "the help describes --pool" with scenarios {
  with_tool(() => {
    expect run_command("--help").stdout
      .contains("--pool FIRST-LAST   pool these weeks whatever their sampling rates, as in 31-33\n")
  })
}

test "--help is answered even if --pool is wrong" with scenarios {
  with_tool(() => {
    expect run_command("--help {each("--pool 31", "--pool 1-2 --pool 3-4")}")
      == run_command("--help")
  })
}
