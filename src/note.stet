// The notes that a week's rows can have.
import ./expansion { WeekResult }

// What a reader should know before relying on a week's rows.
pub type Note = not_sampled | no_tag_read | thin | over_catch

pub fn Note.applies_to(self, week: WeekResult) -> Bool {
  match self {
    :not_sampled => week.outcome is :unknown(:not_sampled)
    :no_tag_read => week.outcome is :unknown(:no_tag_read)
    :thin => week.sample.is_thin
    :over_catch => week.outcome is :estimated(_, unassigned) and unassigned.is_negative()
  }
}

// Returns the notes of any of the weeks, once each and in order.
pub fn of_weeks(weeks: [WeekResult]) -> List<Note> {
  Note.all.filter(note => weeks.any(week => note.applies_to(week)))
}
