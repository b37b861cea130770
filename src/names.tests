import server/scenarios { CommandResult, run_command }
import ./linking
import ./samples { problems_of, records_of }
import ./tool { with_tool, write_catches, write_recoveries, write_releases }

fn refusals(releases: [Text] = [], catches: [Text] = [], recoveries: [Text] = []) -> List<Text> {
  problems_of(() => linking.link(records_of(releases, catches, recoveries)))
}

test "each kind of name is checked in each file, before what else its spelling causes" {
  expect refusals(
    ["a1,Cedar,coho,2023,9,0", "A1,CEDAR,Coho,2023,9,0"],
    ["7b,coho,2026,9,50,10", "7B,COHO,2026,9,50,10"],
    ["x,7b,coho,2026,9,a1", "X,7B,cohO,2026,9,A1"],
  )
    == [
      "recoveries:3: recovery_id X differs only in case from x at recoveries:2",
      "catches:3: area 7B differs only in case from 7b at catches:2",
      "releases:3: species Coho differs only in case from coho at releases:2",
      "catches:3: species COHO differs only in case from coho at releases:2",
      "recoveries:3: species cohO differs only in case from coho at releases:2",
      "releases:3: hatchery CEDAR differs only in case from Cedar at releases:2",
      "releases:3: tag_code A1 differs only in case from a1 at releases:2",
      "recoveries:3: tag code A1 is for Coho, not cohO",
    ]
}

test "an extra spelling is reported once, however often it's used" {
  expect refusals(
    ["a1,Cedar,coho,2023,9,0"],
    ["7b,coho,2026,9,50,10"],
    ["x,7b,coho,2026,9,a1", "y,7B,coho,2026,9,A1", "z,7B,coho,2026,9,A1"],
  )
    == [
      "recoveries:3: area 7B differs only in case from 7b at catches:2",
      "recoveries:3: tag_code A1 differs only in case from a1 at releases:2",
      "recoveries:3: no release has tag code A1",
      "recoveries:4: no release has tag code A1",
    ]
}

test "names of different kinds never clash, and unreadable may be in any case" {
  expect refusals(
    ["abc,abC,aBc,2023,9,0"],
    ["aBC,aBc,2026,9,50,10"],
    ["Abc,aBC,aBc,2026,9,abc", "x,aBC,aBc,2026,9,unreadable", "y,aBC,aBc,2026,9,UNREADABLE"],
  ) == []
}

test "names that merely look alike are different names" {
  (first, second) =
    each(("Río", "RÍo"), ("é", "e\u{301}"), ("K", "\u{212a}"), ("a b", "a  b"), ("@", "`"))
  expect refusals(["A,{first},coho,2023,9,0", "B,{second},coho,2023,9,0"]) == []
}

test "a recovery that is entered again in another case is refused" with scenarios {
  with_tool(() => {
    write_releases([
      "210101,Cedar Creek,coho,2023,1000,1000",
      "210102,Cedar Creek,coho,2023,1000,0",
      "050311,Alder Bay,coho,2023,1000,3000",
    ])
    write_catches(["7B,coho,2026,36,400,100"])
    write_recoveries(["H1,7B,coho,2026,36,210101", "h1,7B,coho,2026,36,210101"])
    expect run_command("r c t") == CommandResult {
      exit_code: 1,
      stderr: "t:3: recovery_id h1 differs only in case from H1 at t:2\n",
    }
  })
}

test "a week that is entered again with its area in another case is refused" with scenarios {
  with_tool(() => {
    write_releases([
      "210101,Cedar Creek,coho,2023,1000,1000",
      "210102,Cedar Creek,coho,2023,1000,0",
      "050311,Alder Bay,coho,2023,1000,3000",
    ])
    write_catches(["7B,coho,2026,36,400,100", "7b,coho,2026,36,400,100"])
    write_recoveries(["H1,7B,coho,2026,36,210101"])
    expect run_command("r c t") == CommandResult {
      exit_code: 1,
      stderr: "c:3: area 7b differs only in case from 7B at c:2\n",
    }
  })
}

test "two spellings in two files are refused, with both files' names" with scenarios {
  with_tool(() => {
    write_releases(["A,Cedar,coho,2023,100,300", "B,Cedar,coho,2023,300,100"])
    write_catches(["7,Coho,2026,36,400,100"])
    write_recoveries([])
    expect run_command("r c t") == CommandResult {
      exit_code: 1,
      stderr: "c:2: species Coho differs only in case from coho at r:2\n",
    }
  })
}
