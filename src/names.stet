// Finds names that were typed in two ways, which would otherwise count as two.
import ./problem { Place, Problem }
import ./records { Records }

// Each kind has its column's name. Names of different kinds never clash.
pub type NameKind = recovery_id | area | species | hatchery | tag_code

data Name { text: Str, place: Place }

// Returns a problem for each extra spelling of a name, where it first appears.
pub fn clashes(records: Records) -> List<Problem> {
  claim result.is_empty() == are_unambiguous(records)

  var problems = List<Problem>()
  for at, kind in NameKind.all {
    invariant problems.is_empty()
      == every done in NameKind.all[..at] { has_one_spelling(records, done) }

    problems.append(clashes_among(names_of(records, kind), kind))
  }

  problems
}

fn clashes_among(names: [Name], kind: NameKind) -> List<Problem> {
  claim result.is_empty() == are_spelled_alike(names)

  var problems = List<Problem>(), firsts = Map<Text, Name>(), reported = Set<Str>()
  for at, name in names {
    invariant problems.is_empty() == are_spelled_alike(names[..at])
    invariant if problems.is_empty() { reported.is_empty() }
    invariant every key, first in firsts {
      key == first.text.lower_ascii() and names[..at].has(first)
    }

    invariant every done in names[..at] { firsts.has(done.text.lower_ascii()) }

    first = firsts.get_or_insert(name.text.lower_ascii(), name)
    if first.text == name.text or reported.has(name.text) { continue }
    reported.add(name.text)
    problems.push(Problem {
      file: name.place.file,
      line: name.place.line,
      message: "{kind.name} {name.text} differs only in case from {first.text}",
      other: first.place,
    })
  }

  problems
}

// Returns every name of one kind, in the order of the files and their lines.
fn names_of(records: Records, kind: NameKind) -> List<Name> {
  claim every text: Text {
    result.any(name => name.text == text) == is_name(records, kind, text)
  }

  var names = List<Name>()
  for row in records.releases {
    text: Str = match kind {
      :species => row.species
      :hatchery => row.hatchery
      :tag_code => row.tag_code
      :recovery_id | :area => continue
    }

    names.push(Name { text, place: Place { file: :releases, line: row.line } })
  }

  for row in records.catches {
    text: Str = match kind {
      :area => row.stratum.area
      :species => row.stratum.species
      :recovery_id | :hatchery | :tag_code => continue
    }

    names.push(Name { text, place: Place { file: :catches, line: row.line } })
  }

  for row in records.recoveries {
    text: Str = match kind {
      :recovery_id => row.id
      :area => row.stratum.area
      :species => row.stratum.species
      :tag_code => row.tag_code else continue
      :hatchery => continue
    }

    names.push(Name { text, place: Place { file: :recoveries, line: row.line } })
  }

  names
}

spec fn are_spelled_alike(names: [Name]) -> Bool {
  every first in names {
    every second in names {
      first.text == second.text or first.text.lower_ascii() != second.text.lower_ascii()
    }
  }
}

// Whether no two names of one kind differ only in the case of the letters A to Z.
pub spec fn are_unambiguous(records: Records) -> Bool {
  every kind: NameKind { has_one_spelling(records, kind) }
}

pub spec fn has_one_spelling(records: Records, kind: NameKind) -> Bool {
  every first: Text {
    every second: Text {
      if is_name(records, kind, first) and is_name(records, kind, second) {
        first == second or first.lower_ascii() != second.lower_ascii()
      }
    }
  }
}

// Whether `text` is a name of that kind, anywhere in the three files.
pub spec fn is_name(records: Records, kind: NameKind, text: Text) -> Bool {
  Records { releases, catches, recoveries } = records
  match kind {
    :recovery_id => recoveries.any(row => row.id == text)
    :area => catches.any(row => row.stratum.area == text)
      or recoveries.any(row => row.stratum.area == text)
    :species => releases.any(row => row.species == text)
      or catches.any(row => row.stratum.species == text)
      or recoveries.any(row => row.stratum.species == text)
    :hatchery => releases.any(row => row.hatchery == text)
    :tag_code =>
      releases.any(row => row.tag_code == text) or recoveries.any(row => row.tag_code == text)
  }
}
