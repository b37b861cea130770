# Notes

## Open questions about the spec

None.

## Rules that must always hold

1. Each recovered tag counts once: none is dropped, and none is counted twice.
2. A week is pooled only with adjacent weeks in the same area and species, and only because one of
   them was sampled too thinly or `--pool` names them. Every week is in exactly one pool.
3. Catch that nobody sampled is reported as unknown, and is never credited to a hatchery.
4. A week's estimate is exactly its tags times the factors that are shown beside it. Nothing is
   rounded until it is printed.
5. Every fish that was caught is accounted for: a week's rows add up to its catch.
6. Records that contradict each other give no estimates, and I'm told which lines to mend.
7. A hatchery and age never gets fewer fish in a week than the tags read from it in that week.
8. For each hatchery and age, a pool's weeks add up to exactly
   `pool_tags × sample_factor × read_factor × release_factor`.
9. In accepted records, every line that isn't blank or the header is one record, and no two names
   of one kind differ only in the case of A to Z.
10. In a summary, a block's `hatchery`, `unassigned` and `unknown` rows add up to exactly its catch,
    and each `all_ages` row is exactly the sum of its hatchery's ages.
11. Each read tag counts once in the `tags` and `variance` of its hatchery and age, however many
    weeks its pool covers.
12. A variance is never negative, and `std_error` is its true square root, correctly rounded.
13. No pool has weeks both inside and outside the range of `--pool`.
14. I'm warned exactly when an area, species and year's weeks in the range of `--pool` aren't all
    one pool.
15. If any of a block's known catch is thin, every row with a `percent` says so.

## Other rules

- Names must match exactly, apart from the spaces around them, so `050311` isn't `50311`. Column
  names and the tag code `unreadable` may be in any case.
- Two spellings that differ only in case are a contradiction, and are reported before the others.
  Each extra spelling gets one message, at its first line, which also gives the first spelling's
  file and line. Releases come first, then catches, then recoveries. Different kinds never clash.
- Tabs and Unicode's other white space count as spaces around a name, and are dropped. Inside a name,
  a tab is a control character. The message gives the first invisible character's code point.
- A header is refused if it names a column twice, unless that's one of the columns that are ignored.
- A blank cell is refused, and never read as zero or as unreadable. A wholly blank row is skipped.
- A row of totals is refused as that, even if it also has blank or wrong cells.
- Counts are whole numbers without separators, years have four digits, and a release has at least
  one tagged fish.
- A recovery id is unique across all areas and years. Two rows with one id are refused if their
  area, species, year, week or tag code differs. Rows that differ only in ignored columns are one
  recovery, with a warning. Ignored cells are compared as text, so `61.0` isn't `61` and `F`
  isn't `f`.
- Two rows for one tag code, or for one area, species and week, are refused even if they agree.
- Also refused: more fish sampled than caught, more tags than sampled fish, more recoveries of a code
  than fish tagged with it, a recovery in a week with no catch record, a tag code that no release
  has, and a tag whose release is of another species or a later brood year.
- A cell spans lines if it has an LF or a CR. It's refused at the line where its row begins, and so
  is a broken quote. A row that holds only a quoted line break is refused, and isn't blank.
- Bad rows in all three files are reported together, but a file is only read as far as a bad header,
  a broken quote or a one-line row of the wrong length. Contradictions are reported once all the
  rows can be read.
- There is no longest pool, and since pools form in order, they aren't always the shortest possible.
- If both neighbors give a thin pool the same rate, it joins the earlier.
- A week that is missing from the catches, has a catch of 0 or wasn't sampled separates the weeks on
  either side, unless it's a catch of 0 inside the range of `--pool`. A week with a catch of 0 is
  reported as 0 fish unassigned.
- A closed week in a named pool has the pool's notes `thin` and `no_tag_read`, and with the latter
  its 0 fish are unknown. It counts for `pool_first_week` and `pool_last_week`. A pool of only closed
  weeks isn't thin.
- The numbers of `--pool` may have leading zeros, as in `05-09`, but no sign or space. Any other
  option may be given twice, and the last one counts.
- A week that wasn't sampled splits the range even as its first or last week, unless it's the only
  week there. The warning gives the range without leading zeros.
- Warnings come before the report, in order of line: the releases', then the catches', then the
  recoveries'. One release's go from the youngest age up. Records that are refused get none.
- Rows are sorted by area (as text), species, year, week, hatchery and age.
- In the weekly report with `--totals`, a row has the notes of every area for that species and week.
  Apart from `thin`, a summary's row has only the notes of the rows by area that it sums, even those
  of 0 fish.
- A summary's blocks are sorted by area (as text), species and year.
- Halves round away from zero, and each row is rounded by itself, so printed rows may not add up to
  the last decimal. A negative `fish` or `percent` that rounds to zero is printed as `-0.00`.
- Without `--exact`, the output is written for a spreadsheet: a cell that could run as a formula
  gets a `'`, a row with a minus sign may be quoted, and text that isn't ASCII gets a byte-order mark.
  An area such as `8-2` is written as it is, though a spreadsheet may take it for a date.
