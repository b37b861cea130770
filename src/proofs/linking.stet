// What the loop in `link` keeps true.
part of linking

spec fn has_catches(weeks: Map<Stratum, Week>, catches: [Catch]) -> Bool {
  weeks.size == catches.size and every record in catches {
    weeks.get(record.stratum) is some(week) and is_week_of(week, record)
  }
}

spec fn has_strata(weeks: Map<Stratum, Week>, catches: [Catch]) -> Bool {
  every stratum: Stratum {
    weeks.has(stratum) == catches.any(record => record.stratum == stratum)
  }
}

// Whether each tag is linked as the recovery with its id says.
spec fn Tally.has_links(self, releases: Map<Text, Frozen<Release>>) -> Bool {
  every stratum, week in @weeks {
    every tag in week.tags {
      @counted.get(tag.id) is some(recovery) and recovery.stratum == stratum and match tag.release {
        some(release) => recovery.tag_code is some(code) and releases.get(code) == release
        none => recovery.tag_code is none
      }
    }
  }
}

// Whether just the recoveries in `done` were entered, and nothing was wrong with any of them.
spec fn Tally.has_entered(self, done: [Recovery], records: Records) -> Bool {
  @counted.values() == without_repeats(done)
    and (every id: Text { @counted.has(id) == is_recovered(done, id) })
    and (every recovery in done {
      @counted.get(recovery.id) is some(first) and have_same_details(first, recovery)
    })
    and every recovery in done {
      has_catch(recovery, records.catches) and has_release(recovery, records.releases)
    }
}

spec fn Tally.accepts(self, recovery: Recovery, releases: Map<Text, Frozen<Release>>) -> Bool {
  if @counted.get(recovery.id) is some(first) { return have_same_details(first, recovery) }
  week = @weeks.get(recovery.stratum) else return false
  week.tags.size < week.sampled and fits_release(recovery, releases)
}

spec fn fits_release(recovery: Recovery, releases: Map<Text, Frozen<Release>>) -> Bool {
  code = recovery.tag_code else return true
  release = releases.get(code) else return false
  release.species == recovery.stratum.species and release.brood_year <= recovery.stratum.year
}

// In consistent records, the next recovery agrees with any repeat, or its week has room for it.
proof fn accepts_consistent(
  tally: Tally,
  records: Records,
  at: Int,
  releases: Map<Text, Frozen<Release>>,
) {
  require 0 <= at < records.recoveries.size, are_consistent(records)
  require has_catches(tally.weeks, records.catches),
    tally.has_entered(records.recoveries[..at], records)
  require fits_release(records.recoveries[at], releases)
  claim tally.accepts(records.recoveries[at], releases)

  one_more_recovery(records.recoveries, at)
  counts_only_grow(records.recoveries, at + 1, records.recoveries[at].stratum)
}

proof fn counts_only_grow(recoveries: [Recovery], end: Int, stratum: Stratum) {
  require 0 <= end <= recoveries.size
  claim found_in(without_repeats(recoveries[..end]), stratum)
    <= found_in(without_repeats(recoveries), stratum)
}

proof fn one_more_recovery(recoveries: [Recovery], at: Int) {
  require 0 <= at < recoveries.size
  claim without_repeats(recoveries[..at + 1])
    == without_repeats(recoveries[..at])
      + if is_recovered(recoveries[..at], recoveries[at].id) { [] } else { [recoveries[at]] }
}
