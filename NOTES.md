# Notes

## Rules that must always hold

1. Each recovered tag counts once: none is dropped, and none is counted twice. In a summary, a read
   tag counts once in the `tags` and `variance` of its hatchery and age, however long its pool is.
2. Every week is in exactly one pool. It's pooled only with adjacent weeks in the same area and
   species, and only because one of them was sampled too thinly or `--pool` names them. No pool has
   weeks both inside and outside the range of `--pool`.
3. Catch that nobody sampled is reported as unknown, and is never credited to a hatchery.
4. A week's estimate is exactly its tags times the factors that are shown beside it, and over a pool,
   a hatchery and age's estimates add up to exactly
   `pool_tags × sample_factor × read_factor × release_factor`. Nothing is rounded until it's printed.
5. Every fish that was caught is accounted for. A week's rows add up to exactly its catch, and so do
   a block's `hatchery`, `unassigned` and `unknown` rows in a summary. Each `all_ages` row is exactly
   the sum of its hatchery's ages.
6. Records that contradict each other give no estimates, and I'm told which lines to mend.
7. A hatchery and age never gets fewer fish in a week than the tags read from it in that week.
8. In accepted records, every line that isn't blank or the header is one record, and no two names
   of one kind differ only in the case of A to Z.
9. A variance is never negative, and `std_error` is its true square root, correctly rounded.
10. I'm warned exactly when an area, species and year's weeks in the range of `--pool` aren't all
    one pool.
11. If any of a block's known catch is thin, every row with a `percent` says so.

## Other rules

### Reading the files

- Names must match exactly, so `050311` isn't `50311`. The spaces around a name are dropped, and so
  are tabs and Unicode's other white space there. Inside a name, a tab is a control character, and
  the message gives the first invisible character's code point. Column names and the tag code
  `unreadable` may be in any case.
- A header is refused if it names a column twice, unless that's one of the columns that are ignored.
- A blank cell is refused, and never read as zero or as unreadable.
- A row of totals is refused as that, even if it also has blank or wrong cells.
- Counts are whole numbers without separators, years have four digits, and a release has at least
  one tagged fish. A row with more fish sampled than caught is refused.
- A cell spans lines if it has an LF or a CR. It's refused at the line where its row begins, and so
  is a broken quote. A row that holds only a quoted line break is refused, and isn't blank.
- Bad rows in all three files are reported together, but a file is only read as far as a bad header,
  a broken quote or a one-line row of the wrong length.

### Contradictions

These are reported once all the rows can be read.

- Two names of one kind differ only in the case of A to Z. This is reported before the others. Each
  extra spelling gets one message, at its first line, which also gives the first spelling's file and
  line. Releases come first, then catches, then recoveries.
- Two rows are for one tag code, or for one area, species and week, even if they agree.
- Two rows have one recovery id, and differ in area, species, year, week or tag code. So an id is
  unique across all areas and years.
- A recovery is in a week with no catch record, or has a tag code that no release has.
- A tag's release is of another species, or has a brood year later than the catch.
- A week has more tags than sampled fish, or a tag code has more recoveries than tagged fish.

### Pooling

- If both neighbors give a thin pool the same rate, it joins the earlier. Pools form in order and
  may be of any length, so they aren't always the shortest possible.
- A week that is missing from the catches or wasn't sampled separates the weeks on either side. One
  that wasn't sampled splits the range of `--pool` even as its first or last week, unless it's the
  only week there.
- Outside the range of `--pool`, a closed week separates the weeks on either side too, and is
  reported as 0 fish unassigned. Inside it, the week counts for `pool_first_week` and
  `pool_last_week`, and has its pool's notes `thin` and `no_tag_read`. With the latter, its 0 fish
  are unknown. A pool of only closed weeks isn't thin.
- The numbers of `--pool` may have leading zeros, as in `05-09`, which a warning leaves out. They
  may have no sign or space.

### Warnings and reports

- Warnings come before the report, in order of line: the releases', then the catches', then the
  recoveries'. One release's go from the youngest age up. Records that are refused get none.
- Two rows with one id have their ignored cells compared as text, so `61.0` isn't `61` and `F`
  isn't `f`.
- Weekly rows are sorted by area (as text), species, year, week, hatchery and age, and a summary's
  blocks by the first three of those.
- In the weekly report with `--totals`, a row has the notes of every area for that species and week.
  A summary's row has the notes of the rows that it sums even if those have 0 fish.
- Halves round away from zero, and each row is rounded by itself, so printed rows may not add up to
  the last decimal. A negative `fish` or `percent` that rounds to zero is printed as `-0.00`.
- Without `--exact`, the output is written for a spreadsheet: a cell that could run as a formula
  gets a `'`, a row with a minus sign may be quoted, and text that isn't ASCII gets a byte-order mark.
