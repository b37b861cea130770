// The notes that a row of a report can have, and when it gets each.
import ./expansion { WeekResult }

// What a reader should know before relying on a row. Notes are printed in this order.
pub type Note = not_sampled | no_tag_read | thin | over_catch | few_tags

const enough_tags = 10

// Returns the notes of each of a week's rows in the weekly report by area.
pub fn of_week(week: WeekResult) -> List<Note> {
  claim result.has(:thin) == week.sample.is_thin

  Note.all.filter(note => match note {
    :not_sampled => week.outcome is :unknown(:not_sampled)
    :no_tag_read => week.outcome is :unknown(:no_tag_read)
    :thin => week.sample.is_thin
    :over_catch => week.outcome is :estimated(_, unassigned) and unassigned.is_negative()
    :few_tags => false  // Only a summary says this.
  })
}

// A row of the weekly totals, or a summary's `unknown` row, has the notes of any of its weeks.
pub fn of_weeks(weeks: [WeekResult]) -> List<Note> {
  by_week = weeks.map(of_week)
  Note.all.filter(note => by_week.any(notes => notes.has(note)))
}

// Returns the notes of any other row of a summary. `summed` has those of each row that it sums, and
// `tags` is the number of read tags that it rests on. `is_thin` is from `is_block_thin`.
pub fn of_percent_row(summed: [List<Note>], tags: Int, is_thin: Bool) -> List<Note> {
  claim result.has(:thin) == is_thin

  Note.all.filter(note => match note {
    :not_sampled | :no_tag_read | :over_catch => summed.any(notes => notes.has(note))
    :thin => is_thin
    :few_tags => tags < enough_tags
  })
}

// A percent is of all its block's known catch. So if any of that is thin, so is each row that has a
// percent, even one that sums no row of the thin week.
pub fn is_block_thin(weeks: [WeekResult]) -> Bool {
  weeks.any(week => week.outcome is :estimated(_, _) and week.sample.is_thin)
}
