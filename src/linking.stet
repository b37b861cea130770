// Links each recovered tag to its release, and to the week's catch that it was found in.
import ./records { Catch, Count, Records, Recovery, Refusal, Release, Stratum }
import ./sheet { Mistake, Problem }

// A tag has no release if it couldn't be read.
pub data Tag { id: Text, release: Frozen<Release>? }

// A week's catch of one species in one area, with the tags that were found in its sample.
pub data Week { stratum: Stratum, caught: Count, sampled: Count, tags: List<Tag> }
  where sampled <= caught, tags.size <= sampled

// `repeats` are the recoveries that were left out because an earlier line says the same.
pub data Season { weeks: List<Week>, repeats: List<Recovery> }

// Returns the weeks in order of area, species and time.
pub fn link(records: Records) -> Season {
  // There's one week for each catch record, with that record's counts, and the weeks are in order.
  claim if succeeds {
    is_in_order(result.weeks) and result.weeks.size == records.catches.size
  }

  claim if succeeds {
    every record in records.catches {
      any week in result.weeks { is_week_of(week, record) }
    }
  }

  // Each recovered tag is in exactly one week, however often it was entered, and no other tag is.
  claim if succeeds {
    every id: Text {
      times_counted(result.weeks, id) == if is_recovered(records.recoveries, id) { 1 } else { 0 }
    }
  }

  // That week is the one that its recovery names, and it has the release with its code.
  claim if succeeds {
    every week in result.weeks {
      every tag in week.tags {
        every recovery in records.recoveries {
          if recovery.id == tag.id { is_linked(recovery, week.stratum, tag, records.releases) }
        }
      }
    }
  }

  var problems = List<Problem>()
  releases = releases_by_code(records.releases, edit problems)
  var tally = Tally { weeks: weeks_without_tags(records.catches, edit problems), counted: Map() }
  var repeats = List<Recovery>()
  for at, recovery in records.recoveries {
    invariant if problems.is_empty() {
      every id: Text {
        tally.counted.has(id) == is_recovered(records.recoveries[..at], id)
      }
    }

    invariant if problems.is_empty() { has_catches(tally.weeks, records.catches) }
    invariant if problems.is_empty() {
      every done in records.recoveries[..at] {
        tally.counted.get(done.id) is some(first) and have_same_details(first, done)
      }
    }

    invariant tally.has_links(records.releases)

    is_new = tally.enter(recovery, releases) catch mistake {
      problems.push(Problem { file: :recoveries, line: recovery.line, message: mistake.message })
      continue
    }

    if not is_new { repeats.push(recovery) }
  }

  check_numbers_tagged(records.releases, tally.counted, edit problems)
  if not problems.is_empty() { fail Refusal { problems } }
  Season { weeks: tally.weeks.values().sorted_by(week => week.stratum), repeats }
}

// Whether the weeks are sorted by area, species, year and number, and none comes twice.
pub spec fn is_in_order(weeks: [Week]) -> Bool {
  every later in 0..weeks.size {
    every earlier in 0..later { weeks[earlier].stratum < weeks[later].stratum }
  }
}

spec fn is_week_of(week: Week, record: Catch) -> Bool {
  week.stratum == record.stratum and week.caught == record.caught and week.sampled == record.sampled
}

spec fn has_catches(weeks: Map<Stratum, Week>, catches: [Catch]) -> Bool {
  weeks.size == catches.size and every record in catches {
    weeks.get(record.stratum) is some(week) and is_week_of(week, record)
  }
}

// Whether `tag`, in the week of `stratum`, is what `recovery` says was found.
spec fn is_linked(recovery: Recovery, stratum: Stratum, tag: Tag, releases: [Release]) -> Bool {
  recovery.stratum == stratum and match tag.release {
    some(release) => recovery.tag_code == release.tag_code and releases.has(release.value)
    none => recovery.tag_code is none
  }
}

spec fn have_same_details(first: Recovery, second: Recovery) -> Bool {
  first.stratum == second.stratum and first.tag_code == second.tag_code
}

spec fn Tally.has_links(self, releases: [Release]) -> Bool {
  every stratum, week in @weeks {
    every tag in week.tags {
      @counted.get(tag.id) is some(recovery) and is_linked(recovery, stratum, tag, releases)
    }
  }
}

// The weeks so far, and the recoveries in them, by id.
type Tally { weeks: Map<Stratum, Week>, counted: Map<Text, Recovery> }
  claim every stratum, week in @weeks { week.stratum == stratum }
  claim every id: Text {
    times_counted(@weeks.values(), id) == if @counted.has(id) { 1 } else { 0 }
  }

// Adds a recovery to its week, or returns false if it's there already.
fn Tally.enter(edit self, recovery: Recovery, releases: Map<Text, Frozen<Release>>) -> Bool {
  claim if succeeds {
    every id: Text {
      @counted.has(id) == (id == recovery.id or (old @counted).has(id))
    }
  }

  if @counted.get(recovery.id) is some(first) {
    if first.stratum == recovery.stratum and first.tag_code == recovery.tag_code { return false }
    fail Mistake { message: "recovery {recovery.id} has other details on line {first.line}" }
  }

  tag = Tag { id: recovery.id, release: release_of(recovery, releases) }
  edit week = @weeks.get(recovery.stratum)
    else fail Mistake { message: "{recovery.stratum} has no catch record" }
  if week.tags.size == week.sampled {
    fail Mistake { message: "{recovery.stratum} has more tags than sampled fish ({week.sampled})" }
  }

  week.tags.push(tag)
  @counted[recovery.id] = recovery
  true
}

spec fn times_counted(weeks: [Week], id: Str) -> Int {
  weeks.sum(week => week.tags.count(tag => tag.id == id))
}

spec fn is_recovered(recoveries: [Recovery], id: Str) -> Bool {
  recoveries.any(recovery => recovery.id == id)
}

fn releases_by_code(
  releases: [Release],
  edit problems: List<Problem>,
) -> Map<Text, Frozen<Release>> {
  claim every code, release in result { release.tag_code == code and releases.has(release.value) }

  var by_code = Map<Text, Frozen<Release>>()
  for release in releases {
    if by_code.put(release.tag_code, Frozen.of(release)) is some(earlier) {
      message = "tag code {release.tag_code} is also on line {earlier.line}"
      problems.push(Problem { file: :releases, line: release.line, message })
    }
  }

  by_code
}

fn weeks_without_tags(catches: [Catch], edit problems: List<Problem>) -> Map<Stratum, Week> {
  claim every _, week in result { week.tags.is_empty() }
  claim every stratum, week in result { week.stratum == stratum }
  claim if problems.is_empty() { has_catches(result, catches) }

  var weeks = Map<Stratum, Week>(), lines = Map<Stratum, Int>()
  for at, Catch { line, stratum, caught, sampled } in catches {
    invariant every key: Stratum { lines.has(key) == weeks.has(key) }
    invariant if problems.is_empty() { has_catches(weeks, catches[..at]) }

    if lines.put(stratum, line) is some(earlier) {
      problems.push(Problem {
        file: :catches,
        line,
        message: "{stratum} is also on line {earlier}",
      })
    }

    weeks[stratum] = Week { stratum, caught, sampled, tags: [] }
  }

  weeks
}

// A release can't give back more tags than went out with it.
fn check_numbers_tagged(
  releases: [Release],
  counted: Map<Text, Recovery>,
  edit problems: List<Problem>,
) {
  claim problems.size >= old problems.size

  var recovered = Map<Text, Int>()
  for _, recovery in counted {
    if recovery.tag_code is some(code) { recovered.increment(code) }
  }

  for release in releases {
    if recovered.get(release.tag_code) is some(count) and count > release.tagged {
      message = "tag code {release.tag_code} has more recoveries ({count}) than tagged fish ({release.tagged})"
      problems.push(Problem { file: :releases, line: release.line, message })
    }
  }
}

// Returns none for a tag that couldn't be read.
fn release_of(recovery: Recovery, releases: Map<Text, Frozen<Release>>) -> Frozen<Release>? {
  code = try recovery.tag_code
  release = releases.get(code) else fail Mistake { message: "no release has tag code {code}" }
  if release.species != recovery.stratum.species {
    fail Mistake {
      message: "tag code {code} is for {release.species}, not {recovery.stratum.species}",
    }
  }

  if release.brood_year > recovery.stratum.year {
    fail Mistake {
      message: "tag code {code} was caught before its brood year, {release.brood_year}",
    }
  }

  release
}
