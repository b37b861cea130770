// Links each recovered tag to its release, and to the week's catch that it was found in.
part proofs/linking

import ./names
import ./problem { Mistake, Problem, Refusal }
import ./records { Catch, Count, Records, Recovery, Release, Stratum }

// A tag has no release if it couldn't be read.
pub data Tag { id: Text, release: Frozen<Release>? }

// A week's catch of one species in one area, with the tags that were found in its sample.
// `line` is that of its catch record.
pub data Week { line: Int, stratum: Stratum, caught: Count, sampled: Count, tags: List<Tag> }
  where sampled <= caught, tags.size <= sampled

// A row that was left out because the one on `first_line` has its id and details.
pub data Repeat { line: Int, id: Text, first_line: Int, has_same_ignored_cells: Bool }

pub data Season { weeks: List<Week>, repeats: List<Repeat> }

// Returns the weeks in order of area, species and time.
pub fn link(records: Records) -> Season {
  // Records are refused if they contradict each other, or type a name in two ways, and for no other
  // reason.
  claim succeeds == (are_consistent(records) and names.are_unambiguous(records))

  // There's one week for each catch record, with that record's counts, and the weeks are in order.
  claim if succeeds {
    is_in_order(result.weeks) and result.weeks.size == records.catches.size
  }

  claim if succeeds {
    every record in records.catches {
      any week in result.weeks { is_week_of(week, record) }
    }
  }

  // Each recovered tag is in exactly one week, however often it was entered, and no other tag is.
  claim if succeeds {
    every id: Text {
      times_counted(result.weeks, id) == if is_recovered(records.recoveries, id) { 1 } else { 0 }
    }
  }

  // That week is the one that its recovery names, and it has the release with its code.
  claim if succeeds {
    every week in result.weeks {
      every tag in week.tags {
        every recovery in records.recoveries {
          if recovery.id == tag.id { is_linked(recovery, week.stratum, tag, records.releases) }
        }
      }
    }
  }

  claim if succeeds { has_one_release_per_code(result.weeks) }

  var problems = List<Problem>()
  releases = releases_by_code(records.releases, edit problems)
  var tally = Tally { weeks: weeks_without_tags(records.catches, edit problems), counted: Map() }
  var repeats = List<Repeat>()
  for at, recovery in records.recoveries {
    invariant if are_consistent(records) { problems.is_empty() }
    invariant if problems.is_empty() { has_distinct_keys(records) }
    invariant if problems.is_empty() { has_catches(tally.weeks, records.catches) }
    invariant if problems.is_empty() { tally.has_entered(records.recoveries[..at], records) }
    invariant has_strata(tally.weeks, records.catches)
    invariant tally.has_links(releases)

    prove if are_consistent(records) { fits_release(recovery, releases) }
    prove if are_consistent(records) { tally.accepts(recovery, releases) } by {
      accepts_consistent(tally, records, at, releases)
    }

    is_new = tally.enter(recovery, releases) catch mistake {
      problems.push(Problem { file: :recoveries, line: recovery.line, message: mistake.message })
      continue
    }

    proof one_more_recovery(records.recoveries, at)
    prove tally.counted.get(recovery.id) is some(first) and have_same_details(first, recovery)

    prove if problems.is_empty() { has_release(recovery, records.releases) }
    if not is_new {
      repeats.push(repeat_of(tally.counted[recovery.id], recovery))
    }
  }

  check_numbers_tagged(records.releases, tally.counted, edit problems)

  // A second spelling may be the cause of other problems, so it's reported first.
  clashes = names.clashes(records)
  if not clashes.is_empty() or not problems.is_empty() {
    fail Refusal { problems: clashes + problems }
  }

  prove every record in records.catches {
    any week in tally.weeks.values() { is_week_of(week, record) }
  }

  Season { weeks: tally.weeks.values().sorted_by(week => week.stratum), repeats }
}

fn repeat_of(first: Recovery, again: Recovery) -> Repeat {
  Repeat {
    line: again.line,
    id: again.id,
    first_line: first.line,
    has_same_ignored_cells: again.ignored_cells == first.ignored_cells,
  }
}

// The weeks so far, and the recoveries in them, by id.
type Tally { weeks: Map<Stratum, Week>, counted: Map<Text, Recovery> }
  claim every stratum, week in @weeks { week.stratum == stratum }
  claim every stratum, week in @weeks { week.tags.size == found_in(@counted.values(), stratum) }
  claim every id: Text {
    times_counted(@weeks.values(), id) == if @counted.has(id) { 1 } else { 0 }
  }

// Adds a recovery to its week, or returns false if it's there already.
fn Tally.enter(edit self, recovery: Recovery, releases: Map<Text, Frozen<Release>>) -> Bool {
  claim succeeds == (old self).accepts(recovery, releases)
  claim if (old self).has_links(releases) { @has_links(releases) }
  claim if succeeds { result == not (old @counted).has(recovery.id) }
  claim if succeeds {
    @counted.values() == (old @counted).values() + if result { [recovery] } else { [] }
  }

  claim every id, first in old @counted { @counted.get(id) == first }
  claim if succeeds {
    every id: Text {
      @counted.has(id) == (id == recovery.id or (old @counted).has(id))
    }
  }

  if @counted.get(recovery.id) is some(first) {
    if first.stratum == recovery.stratum and first.tag_code == recovery.tag_code { return false }
    fail Mistake { message: "recovery {recovery.id} has other details on line {first.line}" }
  }

  tag = Tag { id: recovery.id, release: release_of(recovery, releases) }
  edit week = @weeks.get(recovery.stratum)
    else fail Mistake { message: "{recovery.stratum} has no catch record" }
  if week.tags.size == week.sampled {
    fail Mistake { message: "{recovery.stratum} has more tags than sampled fish ({week.sampled})" }
  }

  week.tags.push(tag)
  @counted[recovery.id] = recovery
  true
}

fn releases_by_code(
  releases: [Release],
  edit problems: List<Problem>,
) -> Map<Text, Frozen<Release>> {
  claim every code, release in result { release.tag_code == code and releases.has(release.value) }
  claim every release in releases { result.has(release.tag_code) }
  claim problems.is_empty()
    == ((old problems).is_empty() and releases.all_distinct(release => release.tag_code))

  var by_code = Map<Text, Frozen<Release>>()
  for at, release in releases {
    invariant every code: Text {
      by_code.has(code) == releases[..at].any(done => done.tag_code == code)
    }

    invariant problems.is_empty()
      == ((old problems).is_empty() and releases[..at].all_distinct(done => done.tag_code))

    if by_code.put(release.tag_code, Frozen.of(release)) is some(earlier) {
      message = "tag code {release.tag_code} is also on line {earlier.line}"
      problems.push(Problem { file: :releases, line: release.line, message })
    }
  }

  by_code
}

fn weeks_without_tags(catches: [Catch], edit problems: List<Problem>) -> Map<Stratum, Week> {
  claim every _, week in result { week.tags.is_empty() }
  claim every stratum, week in result { week.stratum == stratum }
  claim if problems.is_empty() { has_catches(result, catches) }
  claim has_strata(result, catches)
  claim problems.is_empty()
    == ((old problems).is_empty() and catches.all_distinct(record => record.stratum))

  var weeks = Map<Stratum, Week>(), lines = Map<Stratum, Int>()
  for at, Catch { line, stratum, caught, sampled } in catches {
    invariant every key: Stratum { lines.has(key) == weeks.has(key) }
    invariant has_strata(weeks, catches[..at])
    invariant problems.is_empty()
      == ((old problems).is_empty() and catches[..at].all_distinct(done => done.stratum))
    invariant if problems.is_empty() { has_catches(weeks, catches[..at]) }

    if lines.put(stratum, line) is some(earlier) {
      problems.push(Problem {
        file: :catches,
        line,
        message: "{stratum} is also on line {earlier}",
      })
    }

    weeks[stratum] = Week { line, stratum, caught, sampled, tags: [] }
  }

  weeks
}

// A release can't give back more tags than went out with it.
fn check_numbers_tagged(
  releases: [Release],
  counted: Map<Text, Recovery>,
  edit problems: List<Problem>,
) {
  claim problems.size >= old problems.size
  claim (problems.size == old problems.size) == every release in releases {
    found_with(counted.values(), release.tag_code) <= release.tagged
  }

  var recovered = Map<Text, Int>()
  spec var seen = 0
  for _, recovery in counted {
    invariant every code: Text {
      (recovered.get(code) else 0) == found_with(counted.values()[..seen], code)
    }

    spec seen += 1
    if recovery.tag_code is some(code) { recovered.increment(code) }
  }

  for at, release in releases {
    invariant (problems.size == old problems.size)
      == every done in releases[..at] { found_with(counted.values(), done.tag_code) <= done.tagged }

    if recovered.get(release.tag_code) is some(count) and count > release.tagged {
      message = "tag code {release.tag_code} has more recoveries ({count}) than tagged fish ({release.tagged})"
      problems.push(Problem { file: :releases, line: release.line, message })
    }
  }
}

// Returns none for a tag that couldn't be read.
fn release_of(recovery: Recovery, releases: Map<Text, Frozen<Release>>) -> Frozen<Release>? {
  code = try recovery.tag_code
  release = releases.get(code) else fail Mistake { message: "no release has tag code {code}" }
  if release.species != recovery.stratum.species {
    fail Mistake {
      message: "tag code {code} is for {release.species}, not {recovery.stratum.species}",
    }
  }

  if release.brood_year > recovery.stratum.year {
    fail Mistake {
      message: "tag code {code} was caught before its brood year, {release.brood_year}",
    }
  }

  release
}

// Whether no record contradicts another. A recovery may be repeated, and then counts once.
spec fn are_consistent(records: Records) -> Bool {
  Records { releases, catches, recoveries } = records
  has_distinct_keys(records)
    and (every first in recoveries {
      every second in recoveries {
        if first.id == second.id { have_same_details(first, second) }
      }
    })
    and (every recovery in recoveries {
      has_catch(recovery, catches) and has_release(recovery, releases)
    })
    and (every record in catches {
      found_in(without_repeats(recoveries), record.stratum) <= record.sampled
    })
    and (every release in releases {
      found_with(without_repeats(recoveries), release.tag_code) <= release.tagged
    })
}

spec fn has_distinct_keys(records: Records) -> Bool {
  records.releases.all_distinct(release => release.tag_code)
    and records.catches.all_distinct(record => record.stratum)
}

spec fn has_catch(recovery: Recovery, catches: [Catch]) -> Bool {
  any record in catches { record.stratum == recovery.stratum }
}

// Whether the tag couldn't be read, or its release is of the same species and isn't a later brood.
spec fn has_release(recovery: Recovery, releases: [Release]) -> Bool {
  recovery.tag_code is none or any release in releases {
    recovery.tag_code == release.tag_code
      and release.species == recovery.stratum.species
      and release.brood_year <= recovery.stratum.year
  }
}

spec fn found_in(recoveries: [Recovery], stratum: Stratum) -> Int {
  recoveries.count(recovery => recovery.stratum == stratum)
}

spec fn found_with(recoveries: [Recovery], code: Text) -> Int {
  recoveries.count(recovery => recovery.tag_code == code)
}

// Keeps the first recovery with each id.
spec fn without_repeats(recoveries: [Recovery]) -> [Recovery] {
  last = recoveries.last() else return []
  earlier = recoveries[..recoveries.size - 1]
  without_repeats(earlier) + if is_recovered(earlier, last.id) { [] } else { [last] }
}

// Whether the weeks are sorted by area, species, year and number, and none comes twice.
pub spec fn is_in_order(weeks: [Week]) -> Bool {
  every later in 0..weeks.size {
    every earlier in 0..later { weeks[earlier].stratum < weeks[later].stratum }
  }
}

pub spec fn has_one_release_per_code(weeks: [Week]) -> Bool {
  every first: Release {
    every second: Release {
      if has_tag_from(weeks, first) and has_tag_from(weeks, second) {
        first.tag_code != second.tag_code or first == second
      }
    }
  }
}

pub spec fn has_tag_from(weeks: [Week], release: Release) -> Bool {
  any week in weeks {
    any tag in week.tags { tag.release is some(own) and own.value == release }
  }
}

spec fn is_week_of(week: Week, record: Catch) -> Bool {
  week.line == record.line
    and week.stratum == record.stratum
    and week.caught == record.caught
    and week.sampled == record.sampled
}

// Whether `tag`, in the week of `stratum`, is what `recovery` says was found.
spec fn is_linked(recovery: Recovery, stratum: Stratum, tag: Tag, releases: [Release]) -> Bool {
  recovery.stratum == stratum and match tag.release {
    some(release) => recovery.tag_code == release.tag_code and releases.has(release.value)
    none => recovery.tag_code is none
  }
}

spec fn have_same_details(first: Recovery, second: Recovery) -> Bool {
  first.stratum == second.stratum and first.tag_code == second.tag_code
}

spec fn times_counted(weeks: [Week], id: Str) -> Int {
  weeks.sum(week => week.tags.count(tag => tag.id == id))
}

spec fn is_recovered(recoveries: [Recovery], id: Str) -> Bool {
  recoveries.any(recovery => recovery.id == id)
}
