// Writes refusals and warnings to standard error, each after the file and line that it's about.
import system
import ./command_line { Options }
import ./problem { FileKind, Refusal }
import ./warnings { Warning }

pub fn log_refusal(refusal: Refusal, options: Options) {
  for problem in refusal.problems {
    other = problem.other.map(place => " at {place_text(place.file, place.line, options)}") else ""
    log("{place_text(problem.file, problem.line, options)}: {problem.message}{other}")
  }
}

pub fn log_warnings(warnings: [Warning], options: Options) {
  for warning in warnings {
    log("{place_text(warning.file, warning.line, options)}: warning: {warning.message}")
  }
}

// A file goes by the name that it has on the command line.
fn place_text(file: FileKind, line: Int, options: Options) -> Text {
  "{options.file(file).text()}:{line}"
}

fn log(text: Str) { Log.line(system.unquoted_line(text)) }
