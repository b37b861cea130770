// The example in README.md, and how a run ends when it fails. The tests of each rule are beside the
// module that has it.
import server/scenarios { CommandResult, run_command, start_command, write_file }
import ./tool { weekly_report, with_tool, write_catches, write_recoveries, write_releases }

const example_releases: [u8] = embed "../example/releases.csv"
const example_catches: [u8] = embed "../example/catches.csv"
const example_recoveries: [u8] = embed "../example/recoveries.csv"

test "the files in example/ give the weekly report that README.md shows" with scenarios {
  with_tool(() => {
    write_file("r", example_releases)
    write_file("c", example_catches)
    write_file("t", example_recoveries)
    expect run_command("r c t") == weekly_report([
      "7B,chinook,2026,31,hatchery,Cedar Creek,4,26.67,,400,120,31,31,400,120,3,2,2,2,3.3333,1.5000,2.6667,1.0000,210101 (1 x 4.0000) 210102 (1 x 1.3333)",
      "7B,chinook,2026,31,unassigned,,,373.33,,400,120,31,31,400,120,3,2,,,,,,,",
      "7B,chinook,2026,32,hatchery,Alder Bay,3,11.12,,600,30,32,33,1000,250,3,3,1,2,4.0000,1.0000,2.0000,0.6950,050311 (2 x 2.0000)",
      "7B,chinook,2026,32,hatchery,Cedar Creek,4,9.12,,600,30,32,33,1000,250,3,3,0,1,4.0000,1.0000,4.0000,0.5700,210101 (1 x 4.0000)",
      "7B,chinook,2026,32,unassigned,,,579.76,,600,30,32,33,1000,250,3,3,,,,,,,",
      "7B,chinook,2026,33,hatchery,Alder Bay,3,4.88,,400,220,32,33,1000,250,3,3,1,2,4.0000,1.0000,2.0000,0.3050,050311 (2 x 2.0000)",
      "7B,chinook,2026,33,hatchery,Cedar Creek,4,6.88,,400,220,32,33,1000,250,3,3,1,1,4.0000,1.0000,4.0000,0.4300,210101 (1 x 4.0000)",
      "7B,chinook,2026,33,unassigned,,,388.24,,400,220,32,33,1000,250,3,3,,,,,,,",
      "7B,chinook,2026,34,unknown,,,150.00,not_sampled,150,0,34,34,150,0,0,0,,,,,,,",
      "7C,chinook,2026,31,hatchery,Cedar Creek,4,16.00,,200,50,31,31,200,50,1,1,1,1,4.0000,1.0000,4.0000,1.0000,210101 (1 x 4.0000)",
      "7C,chinook,2026,31,unassigned,,,184.00,,200,50,31,31,200,50,1,1,,,,,,,",
    ])
  })
}

test "bad records give their lines, and no estimates" with scenarios {
  with_tool(() => {
    write_releases(["A,Cedar,coho,2023,1,0", "A,Cedar,coho,2023,1,0"])
    write_catches(["7,coho,2026,1,300,10", "7,coho,2026,2,100,80", "7,coho,2026,3,70,0"])
    write_recoveries(["a,7,coho,2026,1,B", "b,7,coho,2026,2,A", "c,7,coho,2026,2,unreadable"])
    expect run_command("r c t") == CommandResult {
      exit_code: 1,
      stderr: "r:3: tag code A is also on line 2\nt:2: no release has tag code B\n",
    }

    expect run_command("r t t")
      == CommandResult { exit_code: 1, stderr: "t:1: the header lacks caught, sampled\n" }
  })
}

test "--season refuses bad records, and prints no summary" with scenarios {
  with_tool(() => {
    write_releases([
      "210101,Cedar Creek,coho,2023,1000,1000",
      "210102,Cedar Creek,coho,2023,1000,0",
      "210201,Cedar Creek,coho,2024,1000,2000",
      "050311,Alder Bay,coho,2023,1000,3000",
    ])
    write_catches(["7B,coho,2026,36,400,100"])
    write_recoveries(["H1,7B,coho,2026,36,210101", "H2,7B,coho,2026,36,999999"])
    expect run_command("r c t --season")
      == CommandResult { exit_code: 1, stderr: "t:3: no release has tag code 999999\n" }
  })
}

test "the bad rows of all three files are reported together" with scenarios {
  with_tool(() => {
    write_releases(["A,Cedar Creek,coho,23,100,300"])
    write_catches(["7,coho,2026,31,100,250"])
    write_recoveries(["H1,7,coho,2026,31,A", "H2,7,coho,2026,31,"])
    expect run_command("r c t") == CommandResult {
      exit_code: 1,
      stderr: "r:2: brood_year should be a whole number from 1000 to 9999, not \"23\"\n"
        + "c:2: more fish were sampled (250) than caught (100)\n"
        + "t:3: tag_code is blank\n",
    }
  })
}

test "a refusal comes with no warning, and a repeated recovery takes no sampled fish"
    with scenarios {
  with_tool(() => {
    write_releases(["A,Cedar Creek,coho,2023,100,300", "B,Alder Bay,coho,2024,100,100"])
    write_catches(["7,coho,2026,31,100,1"])
    write_recoveries(["H1,7,coho,2026,31,A", "H1,7,coho,2026,31,A", "H2,7,coho,2026,31,unreadable"])
    expect run_command("r c t") == CommandResult {
      exit_code: 1,
      stderr: "t:4: coho in area 7, week 31 of 2026 has more tags than sampled fish (1)\n",
    }
  })
}

test "a wrong command line or an unreadable file ends with 2" with scenarios {
  with_tool(() => {
    expect run_command("r c x")
      == CommandResult { exit_code: 2, stderr: "expand-tags: \"x\": no such file or folder\n" }
    write_file("latin1", [0xed])
    expect run_command("r c latin1").exit_code == 2
    expect run_command("r c").exit_code == 2
    expect run_command("r c t --min-rate 101").exit_code == 2
    expect run_command("--help").stdout.contains("usage")
  })
}

test "a reader that goes away ends the tool with 141" with scenarios {
  with_tool(() => {
    process = start_command("r c t")
    process.close_output()
    expect process.wait_for_exit(1m) == 141
  })
}
