// What can be wrong with the records, and where. Reading them and linking them both find these.

pub type FileKind = releases | catches | recoveries

pub data Place { file: FileKind, line: Int }

// What is wrong with one row, before it's given the row's file and line.
pub data Mistake { message: Text }

// Something to mend, on a line of one of the three files. If it's at odds with a line that may be
// in another file, that's `other`, to be named after the message.
pub data Problem { file: FileKind, line: Int, message: Text, other: Place? = none }

// Why the records give no estimates.
pub data Refusal { problems: List<Problem> }
