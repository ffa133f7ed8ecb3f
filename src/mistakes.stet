// What's wrong with a file that the cook wrote.
import ./typography

// What's wrong with a line. Its reader needn't know where the line is.
pub data Problem { message: Text }

// `line` is none if no one line is at fault.
pub data Mistake { line: Int?, message: Text }

pub data Line { number: Int, text: Text }

// Returns the lines that aren't blank or comments.
pub fn lines(text: Str) -> List<Line> {
  var found = List<Line>()
  for at, line in text.lines() {
    plain = typography.plain(line)
    trimmed = plain.trim()
    if trimmed.is_empty() or trimmed.starts_with("#") { continue }
    found.push(Line { number: at + 1, text: trimmed })
  }

  found
}

// Runs `read`, and blames the numbered line for its Problem.
pub fn on_line<T>(number: Int, read: fn() -> T fails Problem) -> T {
  read() catch problem { fail Mistake { line: number, message: problem.message } }
}
