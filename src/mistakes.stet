// What's wrong with a file that the cook wrote.

// What's wrong with a line. Its reader needn't know where the line is.
pub data Problem { message: Text }

// `line` is none if no one line is at fault.
pub data Mistake { line: Int?, message: Text }

pub data Line { number: Int, text: Text }

// Returns the lines that aren't blank or comments.
pub fn lines(text: Str) -> List<Line> {
  var found = List<Line>()
  plain = without_typography(text.trim_prefix("\u{feff}"))
  for at, line in plain.lines() {
    trimmed = line.trim()
    if trimmed.is_empty() or trimmed.starts_with("#") { continue }
    found.push(Line { number: at + 1, text: trimmed })
  }

  found
}

// Text that's pasted from a web page has no-break or thin spaces after its numbers, and a special
// slash in its fractions. They'd hide an amount, which would then not be scaled.
fn without_typography(text: Str) -> Text {
  var plain = text.replace("\u{2044}", "/")
  for space in ["\u{a0}", "\u{2009}", "\u{202f}"] { plain = plain.replace(space, " ") }
  plain
}

// Runs `read`, and blames the numbered line for its Problem.
pub fn on_line<T>(number: Int, read: fn() -> T fails Problem) -> T {
  read() catch problem { fail Mistake { line: number, message: problem.message } }
}
