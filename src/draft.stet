// A paste that is still arriving. None of it is typed unless all of it can be.
import ./answer
import ./paste { Line, max_line_size }

pub const max_lines = 100_000
pub const max_bytes = 8 << 20

pub type Problem =
  | empty
  | too_large
  | too_long(line_number: Int)
  | unprintable(line_number: Int)
  | answer_comes_first
  | malformed_answer(line_number: Int)

pub Problem is Shown {
  fn text(self) -> Text {
    match self {
      :empty => "the paste is empty"
      :too_large => "a paste can have up to {max_lines} lines and {max_bytes} bytes"
      :too_long(number) => "line {number} has more than {max_line_size} characters"
      :unprintable(number) =>
        "line {number} has a tab, or something else that isn't printable ASCII"
      :answer_comes_first => "line 1 is an answer, with no line above it"
      :malformed_answer(number) => "line {number} isn't of the form /when WORDS => TEXT"
    }
  }
}

pub type Draft { lines: List<Line> = [], bytes: Int = 0, problem: Problem? = none }

pub fn Draft.new() -> Draft { Draft {} }

pub fn Draft.add(edit self, text: [u8]) {
  if @problem is not none { return }
  if text.size > max_line_size { return @add_overlong_line() }
  if @lines.size == max_lines or @bytes + text.size > max_bytes {
    @problem = :too_large
  } else if Line.of(text) is some(line) {
    if answer.is_answer(line) {
      if answer.parse(line) is none { @problem = :malformed_answer(@lines.size + 1) }
      if @lines.is_empty() { @problem = :answer_comes_first }
    }

    @lines.push(line)
    @bytes += text.size
  } else {
    @problem = :unprintable(@lines.size + 1)
  }
}

pub fn Draft.add_overlong_line(edit self) {
  if @problem is none { @problem = :too_long(@lines.size + 1) }
}

pub fn Draft.finish(take self) -> List<Line> fails Problem {
  if @problem is some(problem) { fail problem }
  if @lines.is_empty() { fail :empty }
  @lines
}
