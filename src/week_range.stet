// The value of --pool, as it's read from the command line and shown in a warning.
import ./records { WeekNumber }

// The weeks that the user named, to be pooled whatever their sampling rates.
pub data WeekRange { first: WeekNumber, last: WeekNumber } where first < last

pub WeekRange is Shown {
  fn text(self) -> Text { "{@first}-{@last}" }
}

pub WeekRange is FromText {
  fn read(text: Str) -> WeekRange? {
    (before, after) = text.cut('-')
    first = try WeekNumber.of(try before.parse_digits(10))
    last = try WeekNumber.of(try (try after).parse_digits(10))
    if first < last { WeekRange { first, last } } else { none }
  }
}
