import server/scenarios { CommandResult, run_command, write_file }
import ./samples {
  catches_file, problems_of, records_of, recoveries_file, releases_file, spans_lines,
}
import ./tool { weekly_report, with_tool, write_catches, write_recoveries, write_releases }

fn parse_catches(text: Str) -> List<Catch> {
  parse(releases_file([]), text, recoveries_file([])).catches
}

fn parse_recoveries(text: Str) -> List<Recovery> {
  parse(releases_file([]), catches_file([]), text).recoveries
}

fn week_31() -> Stratum {
  Stratum { area: "7B", species: "coho", year: 2026, week: 31 }
}

test "each kind of record is read" {
  found = records_of(
    ["050123,Cedar Creek,coho,2023,100,300"],
    ["7B,coho,2026,31,50,10"],
    ["a,7B,coho,2026,31,050123", "b,7B,coho,2026,31,Unreadable"],
  )

  expect found.releases == [
    Release {
      line: 2,
      tag_code: "050123",
      hatchery: "Cedar Creek",
      species: "coho",
      brood_year: 2023,
      tagged: 100,
      untagged: 300,
    },
  ]
  expect found.catches == [Catch { line: 2, stratum: week_31(), caught: 50, sampled: 10 }]
  expect found.recoveries == [
    Recovery { line: 2, id: "a", stratum: week_31(), tag_code: "050123", ignored_cells: "" },
    Recovery { line: 3, id: "b", stratum: week_31(), tag_code: none, ignored_cells: "" },
  ]
}

test "names, ids and codes keep their case and zeros, and lose only the spaces around them" {
  found = records_of(["\u{a0}05aB\u{a0}, Cedar  Creek ,Coho,2023,1,0"], recoveries: [
    "\u{a0}0aB ,07b,Coho\u{a0},2026,31, 05aB",
  ])

  expect found.releases.map(
    release => [release.tag_code, release.hatchery, release.species].join("/")
  ) == ["05aB/Cedar  Creek/Coho"]
  stratum = Stratum { ..week_31(), area: "07b", species: "Coho" }
  expect found.recoveries
    == [Recovery { line: 2, id: "0aB", stratum, tag_code: "05aB", ignored_cells: "" }]
}

const one_of_each: [Str] = ["A,H,coho,2023,1,0", "7B,coho,2026,31,50,10", "a,7B,coho,2026,31,A"]

// Each cell that holds a name, as its file, its position and its column.
const name_cells: [(Int, Int, Str)] = [
  (0, 0, "tag_code"),
  (0, 1, "hatchery"),
  (0, 2, "species"),
  (1, 0, "area"),
  (1, 1, "species"),
  (2, 0, "recovery_id"),
  (2, 1, "area"),
  (2, 2, "species"),
  (2, 5, "tag_code"),
]

fn problems_with_name(file: Int, position: Int, name: Str) -> List<Text> {
  var rows = one_of_each.map(row => "{row}")
  var cells = rows[file].split(',').map(cell => "{cell}")
  cells[position] = "\"{name.replace(`"`, `""`)}\""
  rows[file] = cells.join(",")
  problems_of(() => records_of([rows[0]], [rows[1]], [rows[2]]))
}

// Tries all of Latin-1, and the characters around the other two. Line breaks have their own rule.
test "a name is refused just if a control character, U+200B or U+FEFF is left once it's trimmed" {
  (file, position, column) = each(name_cells)
  for range in [(0, 0xff), (0x2000, 0x202f), (0xfefe, 0xff00)] {
    for code in range.0..=range.1 {
      if code == 10 or code == 13 { continue }
      char = Char.of(u32(code)) else panic("these are characters")
      is_invisible = code < 0x20 or 0x7f <= code <= 0x9f or code == 0x200b or code == 0xfeff
      message = "{column} has an invisible character, U+{code.hex(4).upper_ascii()}"
      refusal: List<Text> = ["{["releases", "catches", "recoveries"][file]}:2: {message}"]
      for (name, is_inside) in [("x{char}y", true), (" {char}x", false), ("x{char} ", false)] {
        is_refused = is_invisible and (is_inside or not char.is_space())
        expect problems_with_name(file, position, name) == if is_refused { refusal } else { [] }
      }
    }
  }
}

table Affix | text: Str {
  nothing   | ""
  letters   | "Sub"
  number    | "7 B"
  mark      | "s:"
  accent    | "í"
  begun     | "to"
}

// With a letter left out, the word is an honest name, such as "Toal".
test "a name with total in it, in any case, is refused just if it's an area" (
  start: Affix,
  capitals: [Bool; 5],
  end: Affix,
) {
  (file, position, column) = each(name_cells)
  left_out = each(none, 0, 2, 4)
  var name = "{start.text}"
  for at, letter in ["t", "o", "t", "a", "l"] {
    if left_out != at {
      name.add(if capitals[at] { letter.upper_ascii() } else { letter })
    }
  }

  name.add(end.text)
  refusal: List<Text> = [
    "{["releases", "catches", "recoveries"][file]}:2: area {name} looks like a row of totals",
  ]
  is_refused = column == "area" and left_out is none
  expect problems_with_name(file, position, name) == if is_refused { refusal } else { [] }
}

test "a row of totals is called that, whatever else is wrong with it" {
  expect problems_of(
    () => records_of(catches: ["Total,,,,1000,250", "7,coho,2026,31,5,6"], recoveries: [
      ",Total,,,,2",
    ])
  )
    == [
      "catches:2: area Total looks like a row of totals",
      "catches:3: more fish were sampled (6) than caught (5)",
      "recoveries:2: area Total looks like a row of totals",
    ]
}

test "a negative count is refused" {
  range = `should be a whole number from 0 to 9223372036854775807, not "-1"`
  expect problems_of(
    () => records_of(["A,H,coho,2023,1,-1"], ["7B,coho,2026,31,-1,0", "7B,coho,2026,32,5,-1"])
  ) == ["releases:2: untagged {range}", "catches:2: caught {range}", "catches:3: sampled {range}"]
}

test "a row with only one cell filled in is refused, and not skipped" {
  var cells = List<Text>.filled(6, "")
  at = each(0..6)
  cells[at] = "7"
  expect problems_of(() => records_of(recoveries: [cells.join(",")]))
    == ["recoveries:2: {if at == 0 { "area" } else { "recovery_id" }} is blank"]
}

test "a spreadsheet's export is read, whatever its separator and order of columns" {
  text = "\u{feff}Sampled,Caught, Week ,Year,Species,Area,Notes\r\n,,,,,,\r\n10, 50 ,31,2026,coho,7B,\"a, b\"\r\n"
  expect parse_catches(text.replace(",", each(",", ";", "\t", "|")))
    == [Catch { line: 3, stratum: week_31(), caught: 50, sampled: 10 }]
}

test "every bad row of every file is reported" {
  expect problems_of(
    () => records_of(
      ["A,H,coho,23,1,0", "B,H,coho,2023,0,5", "unreadable,H,coho,2023,1,0"],
      [
        "7B,coho,2026,55,5,1", "7B,coho,2026,31,5,6", "7B,coho,2026,32,5,",
        "7B,coho,2026,33,1.5,-1",
      ],
      ["a,7B,coho,2026,31,"],
    )
  )
    == [
      `releases:2: brood_year should be a whole number from 1000 to 9999, not "23"`,
      `releases:3: tagged should be a whole number from 1 to 9223372036854775807, not "0"`,
      "releases:4: a release needs a real tag_code",
      `catches:2: week should be a whole number from 1 to 54, not "55"`,
      "catches:3: more fish were sampled (6) than caught (5)",
      "catches:4: sampled is blank",
      `catches:5: caught should be a whole number from 0 to 9223372036854775807, not "1.5"`,
      "recoveries:2: tag_code is blank",
    ]
}

test "a file that isn't a table of the right columns is refused" {
  expect problems_of(() => parse_catches("area,species,year,week\n"))
    == ["catches:1: the header lacks caught, sampled"]
  expect problems_of(() => parse_catches(""))
    == ["catches:1: the header lacks area, species, year, week, caught, sampled"]
  expect problems_of(() => records_of(catches: ["7B,coho,2026,31,1,200,50"]))
    == ["catches:2: a row has a different number of cells than the header"]
  expect problems_of(() => records_of(catches: ["\"7B,coho"]))
    == ["catches:2: a quote isn't closed"]
}

// Returns the ids of the recoveries in a file that has a column of notes.
fn ids_with_notes(notes: [Str], separator: Str = ",") -> List<Text> {
  var text = "recovery_id,area,species,year,week,tag_code,notes\n"
  for at, note in notes { text.add("{at},7,coho,2026,31,A,{note}\n") }
  parse_recoveries(text.replace(",", separator)).map(found => found.id)
}

test "ditto marks don't hide the rows between them" {
  notes: List<Str> = each(["dock", `"`, `"`], ["dock", `"big`, "", `about 30"`])
  expect problems_of(() => ids_with_notes(notes, each(",", ";", "\t", "|")))
    == ["recoveries:3: {spans_lines}"]
}

test "stray quotes don't hide rows among ragged lines" {
  between = each("\nc,7,coho,2026,31,A\n", "\n,,\n", "\nc,7,coho,2026,31,A,thin, dark\n", "\r")
  rows = "a,7,coho,2026,31,A,\"{between}b,7,coho,2026,31,A,\"\n"
  text = "recovery_id,area,species,year,week,tag_code,notes\n{rows}"
  expect problems_of(() => parse_recoveries(text)) == ["recoveries:2: {spans_lines}"]
}

test "a stray quote doesn't hide rows if its note has a comma" {
  expect problems_of(() => ids_with_notes([`"big, dark`, "", `about 30"`]))
    == ["recoveries:2: {spans_lines}"]
}

test "a stray quote in the header doesn't hide rows" {
  text = "recovery_id,area,species,year,week,tag_code,\"notes\na,7,coho,2026,31,A,30\"\n"
  expect problems_of(() => parse_recoveries(text)) == ["recoveries:1: {spans_lines}"]
}

test "a quoted note may have separators" {
  expect ids_with_notes([`"thin, dark"`, `"a,b,c,d,e,f,g"`]) == ["0", "1"]
}

test "every note that spans lines is refused, however few its separators" {
  notes: [Str] = ["\"thin,\ndark\"", "\"two\nlines\"", "\"a,b,c,\nd,e\"", "\"a,b,c,\nd,e,f\""]
  expect problems_of(() => ids_with_notes(notes))
    == [2, 4, 6, 8].map(line => "recoveries:{line}: {spans_lines}")
}

test "a broken quote isn't taken for the cell that spans lines in the row before it" {
  broken = each(`"b`, `b"`, `"b"b`)
  problems = problems_of(() => records_of(recoveries: ["a,7,coho,2026,31,\"A\nB\"", broken]))
  expect problems.size == 2 and problems[0] == "recoveries:2: {spans_lines}"
  expect problems[1].starts_with("recoveries:4: ") and not problems[1].contains(spans_lines)
}

test "a blank row is skipped, whatever its length and wherever it is" {
  blank = each("", "  ", ",,", ",,,,,", ",,,,,,,,", "\u{a0},")
  text = "{blank}\narea,species,year,week,caught,sampled\n{blank}\n7B,coho,2026,31,50,10\n{blank}\n"
  expect parse_catches(text) == [Catch { line: 4, stratum: week_31(), caught: 50, sampled: 10 }]
}

test "blank lines don't change which separator is used" {
  header = "area,species,year,week,caught,sampled\n"
  row = "7B,coho,2026,31,50,10\n"
  text = each(
    " \n{header}{row}".replace(",", "|"),
    "{" \n".repeat(25)}{header}{row}".replace(",", ";"),
    "{header}{row}\t\n\t\n\t\n\t\n",
  )
  expect parse_catches(text).map(found => found.caught) == [50]
}

test "commas in the notes of a file with semicolons don't hide which row is wrong" {
  text = "area;species;year;week;caught;sampled;gear, boat\n7B;coho;2026;31;50;10;net, 2;x\n"
  expect problems_of(() => parse_catches(text))
    == ["catches:2: a row has a different number of cells than the header"]
}

test "two columns may have one name, unless it's one that is read" {
  header = "area,species,year,week,caught,sampled"
  expect parse_catches("{header},Note,note\n7B,coho,2026,31,50,10,a,b\n").size == 1
  expect problems_of(() => parse_catches("{header},Note,Caught\n7B,coho,2026,31,50,10,a,90\n"))
    == ["catches:1: two columns have the same name"]
}

test "a row that is too short or too long ends the reading of its file" {
  wrong = each("7B,coho,2026,31,50", "7B,coho,2026,31,50,10,")
  expect problems_of(() => records_of(catches: [wrong, "7B,coho,2026,55,5,1"]))
    == ["catches:2: a row has a different number of cells than the header"]
}

test "each file has its own separator, order of columns and blank rows" with scenarios {
  with_tool(() => {
    write_file(
      "r",
      "Hatchery;Tag_Code;Species;Brood_Year;Untagged;Tagged;Note\r\nCedar Creek;A;coho;2023;300;100;net pens, late\r\n;;;;;;\r\nAlder Bay;B;coho;2024;100;100;\r\n",
    )
    write_file(
      "c",
      "\nsampled\tcaught\tweek\tyear\tspecies\tarea\n 250 \t1000\t31\t2026\tcoho\t7\n",
    )
    write_file(
      "t",
      "length|tag_code|recovery_id|area|species|year|week\n61|A|H1|7|coho|2026|31\n55|B|H2|7|coho|2026|31\n 61 |A|H1|7|coho|2026|31\n",
    )
    expect run_command("r c t") == weekly_report(
      [
        "7,coho,2026,31,hatchery,Alder Bay,2,8.00,,1000,250,31,31,1000,250,2,2,1,1,4.0000,1.0000,2.0000,1.0000,B (1 x 2.0000)",
        "7,coho,2026,31,hatchery,Cedar Creek,3,16.00,,1000,250,31,31,1000,250,2,2,1,1,4.0000,1.0000,4.0000,1.0000,A (1 x 4.0000)",
        "7,coho,2026,31,unassigned,,,976.00,,1000,250,31,31,1000,250,2,2,,,,,,,",
      ],
      stderr: "t:4: warning: recovery H1 is repeated, and counts once\n",
    )
  })
}

test "a row of totals is refused, and doesn't double the catch" with scenarios {
  with_tool(() => {
    area = each("Total", "Subtotal", "7 TOTAL")
    write_releases(["A,Cedar Creek,coho,2023,100,300"])
    write_catches(["7,coho,2026,31,1000,250", "{area},coho,2026,31,1000,250"])
    write_recoveries(["H1,7,coho,2026,31,A", "H2,7,coho,2026,31,A"])
    expect run_command("r c t --season --totals")
      == CommandResult { exit_code: 1, stderr: "c:3: area {area} looks like a row of totals\n" }
  })
}

test "a recovery that is entered again with a zero-width space is refused" with scenarios {
  with_tool(() => {
    write_releases([
      "210101,Cedar Creek,coho,2023,1000,1000",
      "210102,Cedar Creek,coho,2023,1000,0",
      "050311,Alder Bay,coho,2023,1000,3000",
    ])
    write_catches(["7B,coho,2026,36,400,100"])
    write_recoveries(["H1,7B,coho,2026,36,210101", "H1\u{200b},7B,coho,2026,36,210101"])
    expect run_command("r c t") == CommandResult {
      exit_code: 1,
      stderr: "t:3: recovery_id has an invisible character, U+200B\n",
    }
  })
}

test "stray quotes in two different columns don't hide a row" with scenarios {
  with_tool(() => {
    write_releases([
      "210101,Cedar Creek,coho,2023,1000,1000",
      "210102,Cedar Creek,coho,2023,1000,0",
      "050311,Alder Bay,coho,2023,1000,3000",
    ])
    write_catches(["7B,coho,2026,36,400,100"])
    header = "recovery_id,length,area,species,year,week,tag_code,note"
    write_file("t", "{header}\nH1,28,7B,coho,2026,36,210101,\"dark\nH2,30\"\n")
    expect run_command("r c t") == CommandResult { exit_code: 1, stderr: "t:2: {spans_lines}\n" }
  })
}

test "an honest note of two lines is refused too" with scenarios {
  with_tool(() => {
    write_releases([
      "210101,Cedar Creek,coho,2023,1000,1000",
      "210102,Cedar Creek,coho,2023,1000,0",
      "050311,Alder Bay,coho,2023,1000,3000",
    ])
    rows = "7B,coho,2026,36,400,100,calm\n7B,coho,2026,37,400,100,\"high wind\nboats in early\"\n"
    write_file("c", "area,species,year,week,caught,sampled,note\n{rows}")
    write_recoveries(["H1,7B,coho,2026,36,210101"])
    expect run_command("r c t") == CommandResult { exit_code: 1, stderr: "c:3: {spans_lines}\n" }
  })
}
