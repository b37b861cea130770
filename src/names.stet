// Finds names that were typed in two ways, which would otherwise count as two.
import ./records { Records }

// Each kind has its column's name. Names of different kinds never clash.
pub type NameKind = recovery_id | area | species | hatchery | tag_code

// Whether no two names of one kind differ only in the case of the letters A to Z.
pub spec fn are_unambiguous(records: Records) -> Bool {
  every kind: NameKind { has_one_spelling(records, kind) }
}

pub spec fn has_one_spelling(records: Records, kind: NameKind) -> Bool {
  every first: Text {
    every second: Text {
      if is_name(records, kind, first) and is_name(records, kind, second) {
        first == second or first.lower_ascii() != second.lower_ascii()
      }
    }
  }
}

// Whether `text` is a name of that kind, anywhere in the three files.
pub spec fn is_name(records: Records, kind: NameKind, text: Text) -> Bool {
  Records { releases, catches, recoveries } = records
  match kind {
    :recovery_id => recoveries.any(row => row.id == text)
    :area => catches.any(row => row.stratum.area == text)
      or recoveries.any(row => row.stratum.area == text)
    :species => releases.any(row => row.species == text)
      or catches.any(row => row.stratum.species == text)
      or recoveries.any(row => row.stratum.species == text)
    :hatchery => releases.any(row => row.hatchery == text)
    :tag_code =>
      releases.any(row => row.tag_code == text) or recoveries.any(row => row.tag_code == text)
  }
}
