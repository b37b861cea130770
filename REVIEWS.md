# Reviews

## 2027-01-09, after `--pool` was added

**No bug was found.**

### What was tried

- 1,500 generated seasons, in all four reports, exact or rounded, against a model written for this
  review. Every cell matched. They had closed, unsampled and missing weeks, tied rates, unreadable
  and repeated tags, counts up to 2^63 − 1, all four separators, and runs with and without `--pool`.
- The 23 given cases, and about 30 odd or malformed command lines.
- Odd files: empty, cut short, doubled, UTF-16, Latin-1, CR line ends, stray quotes, odd numbers and
  names, a link, a pipe, and the program's own report.
- 200,000 tags from 5,000 releases, in four shapes. A report took up to 4 seconds, or up to 32 with
  `--pool 1-54`.

### For the owner to decide

These follow README.md and NOTES.md, but could hurt a user. The worst is first. The examples have
one area, and one release with 100 fish tagged and 300 untagged.

1. **`--pool` can fail to pool the named weeks, and doesn't say so.** Weeks 31 and 33 each caught
   1,000 fish, with 300 and 900 sampled, and week 31 had two tags. With a catch of 0 entered for week
   32, `--pool 31-33 --season` gives the hatchery 13.33 fish. If week 32 has no row, or has one fish
   that nobody sampled, the range is split and it gives 26.67. There's no warning or note of the
   split, and `--season` and `--totals` have no column that shows it. A closure may well have no row.
   Should a missing week count as closed, or should a split range get a warning? These are the two
   open questions in NOTES.md.
2. **A file that was cut short in its last number is accepted.** If the catches end in
   `7,coho,2026,31,1000,30` in place of `…,300`, two tags give 266.67 fish in place of 26.67. Only
   the missing line break shows it, and honest files may lack that too. Should it get a warning?
3. **Some invisible characters still make one name into two.** A recovery entered as `a`, and again
   with U+200E or U+2060 after it, counts twice with no warning. `Cedar Creek` with a no-break space
   is a second hatchery. That's within the agreed limit on names that look alike, but text pasted
   from mail or the web can hold these. Should they be refused too?
4. **One unreadable tag can make a whole named pool unknown.** Week 31 had 900 of 1,000 fish sampled
   and no tags. Week 32 had 5 of 10 sampled and one unreadable tag. `--pool 31-32` takes the unknown
   catch from 10 fish to 1,010, with the note `no_tag_read`. That was settled for thin pools. Is it
   wanted for named ones?
5. **A long pool can take gigabytes.** The 200,000 tags, over 100 areas and 200 hatcheries, make 3.6
   million weekly rows with `--pool 1-54`. Even `--season --totals` then takes 4.7 GB. Could real
   records be that wide?

## 2027-01-09, a second look at the same code

**No bug was found.** This review looked where the one above didn't.

### What was tried

- 4,000 generated sets of files, most with one planted fault of 16 kinds. They had shuffled and extra
  columns, blank rows, mixed line ends, quotes and byte-order marks. Every refusal and warning named
  just the right file and line, and neither the layout nor the order of rows changed a report.
- Names that a spreadsheet could run or convert, negative figures, joined files, rows of totals,
  other kinds of line end, 18 more sets of options, and a closed output.
- 200,000 tags in ten shapes, from 1 to 1,000 hatcheries and 4 to 2,000 areas. A summary took up to
  18 seconds. The slowest report was the weekly `--totals` over 300 areas and two hatcheries, at 28
  seconds, or 55 with `--pool 1-54`.
- 200,000 bad or repeated rows, a million blank rows and 16,000 columns. Each took under 5 seconds.

### For the owner to decide

These too follow README.md and NOTES.md, and the worst is first. Each changes one thing in these
records: a release with 100 fish tagged and 300 untagged, a week 31 with 1,000 caught and 250 sampled,
and two tags. `--season --totals` gives that hatchery 32.00 fish, or 3.20 percent. Every run exits
with 0, and only item 4 gets a warning.

1. **A thin week can sink a hatchery's `percent` without marking its row.** Add a week 33 with 9,000
   caught, one sampled and no tags. The hatchery falls to 0.32 percent, with the same notes and
   standard error, and only `unassigned` says `thin`. With none sampled, it stays at 3.20. Should
   every row with a `percent` say `thin` if some of the block's known catch is?
2. **Recoveries that are missing count as no tags found.** With the file's last line gone, the
   hatchery gets 16.00 fish. With only the header, all 1,000 are `unassigned`, with a standard error
   of 0.00. The same would happen while the lab is still reading tags. Should a file with no
   recoveries get a warning, or the catches have a count of tags found to check against?
3. **A row of totals counts as an area.** Add `Total,coho,2026,31,1000,250` to the catches. The catch
   becomes 2,000, and the hatchery 1.60 percent. It's refused if its species, year or week is blank.
   Should an area named `Total` get a warning?
4. **Two fish with a placeholder id count as one.** Give both recoveries the id `NA`, or
   `2.02607E+11` as a spreadsheet saves a long number, and lengths of 61 and 70. The hatchery gets
   16.00 fish, and the warning calls it a repeat. Counting such rows once was settled. Should the
   warning say that their other columns differ?
5. **A thousands separator can shift a row's numbers.** If the releases have a last column `note`, the
   hand-typed row `A,Cedar,coho,2023,50,000,150000` is read as 50 tagged and 0 untagged. That gives
   8.00 fish in place of 32.00. It's refused if the row has its last comma. Should a count such as
   `000` be refused?
6. **Any age from 0 up is accepted.** A brood year typed as 2003 for 2023 gives coho of age 23, and
   the year 2026 gives age 0. Should an unlikely age get a warning?
