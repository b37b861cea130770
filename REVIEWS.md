# Reviews

## 2027-01-09, after `--pool` was added

**No bug was found.**

### What was tried

- 1,500 generated seasons, in all four reports, exact or rounded, against a model written for this
  review. Every cell matched. They had closed, unsampled and missing weeks, tied rates, unreadable
  and repeated tags, counts up to 2^63 − 1, all four separators, and runs with and without `--pool`.
- The 23 given cases, and about 30 odd or malformed command lines.
- Odd files: empty, cut short, doubled, UTF-16, Latin-1, CR line ends, stray quotes, odd numbers and
  names, a link, a pipe, and the program's own report.
- 200,000 tags from 5,000 releases, in four shapes. A report took up to 4 seconds, or up to 32 with
  `--pool 1-54`.

### For the owner to decide

These follow README.md and NOTES.md, but could hurt a user. The worst is first. The examples have
one area, and one release with 100 fish tagged and 300 untagged.

1. **`--pool` can fail to pool the named weeks, and doesn't say so.** Weeks 31 and 33 each caught
   1,000 fish, with 300 and 900 sampled, and week 31 had two tags. With a catch of 0 entered for week
   32, `--pool 31-33 --season` gives the hatchery 13.33 fish. If week 32 has no row, or has one fish
   that nobody sampled, the range is split and it gives 26.67. There's no warning or note of the
   split, and `--season` and `--totals` have no column that shows it. A closure may well have no row.
   Should a missing week count as closed, or should a split range get a warning? These are the two
   open questions in NOTES.md.
2. **A file that was cut short in its last number is accepted.** If the catches end in
   `7,coho,2026,31,1000,30` in place of `…,300`, two tags give 266.67 fish in place of 26.67. Only
   the missing line break shows it, and honest files may lack that too. Should it get a warning?
3. **Some invisible characters still make one name into two.** A recovery entered as `a`, and again
   with U+200E or U+2060 after it, counts twice with no warning. `Cedar Creek` with a no-break space
   is a second hatchery. That's within the agreed limit on names that look alike, but text pasted
   from mail or the web can hold these. Should they be refused too?
4. **One unreadable tag can make a whole named pool unknown.** Week 31 had 900 of 1,000 fish sampled
   and no tags. Week 32 had 5 of 10 sampled and one unreadable tag. `--pool 31-32` takes the unknown
   catch from 10 fish to 1,010, with the note `no_tag_read`. That was settled for thin pools. Is it
   wanted for named ones?
5. **A long pool can take gigabytes.** The 200,000 tags, over 100 areas and 200 hatcheries, make 3.6
   million weekly rows with `--pool 1-54`. Even `--season --totals` then takes 4.7 GB. Could real
   records be that wide?
