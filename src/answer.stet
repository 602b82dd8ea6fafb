// A paste's line is a command, or an answer such as `/when Save? => no` to a question that the
// nearest command above it may ask.
import ./paste { Line }

const mark = "/when "
const arrow = " =>"

pub data When { words: List<u8>, text: Line }

pub fn is_answer(line: [u8]) -> Bool { line.starts_with(mark) }

// Returns none for a command, and for an answer that has no arrow or no words.
pub fn parse(line: Line) -> When? {
  if not is_answer(line) { return none }

  // The mark's own space may begin the arrow.
  at = try line.find_bytes(arrow)
  words = try line[..at].strip_prefix(mark)
  if words.all(byte => byte == ' ') { return none }
  rest = line[at + arrow.size..]
  When { words, text: try Line.of(rest.strip_prefix(" ") else rest) }
}

// Returns the index of the first command below that line, or else the end of the paste.
pub fn command_after(lines: [Line], line: Size) -> Size {
  require line < lines.size
  claim line < result <= lines.size and (result == lines.size or not is_answer(lines[result]))
  claim every at in line + 1..result { is_answer(lines[at]) }

  for at in line + 1..lines.size {
    if not is_answer(lines[at]) { return at }
  }

  lines.size
}

pub fn command_count(lines: [Line]) -> Size { lines.count(line => not is_answer(line)) }

// Says that the line is `/when WORDS => TEXT`, with that text, and words that are in the question.
pub spec fn gives(line: [u8], question: [u8], text: [u8]) -> Bool {
  line.starts_with("/when ")
    and line.find_bytes(" =>") is some(at)
    and at > 6
    and (any byte in line[6..at] { byte != ' ' })
    and question.contains(line[6..at])
    and text == if line[at + 3..].starts_with(" ") { line[at + 4..] } else { line[at + 3..] }
}

// Returns the text of a line that is an answer, and whose words are in the question.
pub fn text_for(line: Line, question: [u8]) -> Line? {
  claim if result is some(text) { gives(line, question, text) }
  claim every text: Line { result is not none or not gives(line, question, text) }

  when = try parse(line)
  if question.contains(when.words) { when.text } else { none }
}
