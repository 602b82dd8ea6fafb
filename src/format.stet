// A format describes a line that a router prints, such as `%{word}-{digits}-{word}: {any}`. It has
// to fit the whole line. A shell pattern wouldn't do, since log messages are full of `*` and `[`,
// and the relay has to know every place where one could begin.

pub type Class = exactly(u8) | digit | capital | letter | non_space | space | anything

// A step takes one byte of its class, or if it repeats, any number of them.
pub data Step { class: Class, repeats: Bool = false }

pub type Format { source: Text, pub readonly steps: List<Step> }

pub Format is Shown {
  fn text(self) -> Text { @source }
}

pub Format is FromText {
  misfit =
    `must be text with {any}, {word}, {letters}, {digits}, {spaces} or {month}, and more than {any}`

  fn read(text: Str) -> Format? { parse(text) }
}

// A format that fits an empty line is refused, since it would find a message at the end of any
// line.
pub fn parse(source: Str) -> Format? {
  var steps = List<Step>(), rest = source
  while not rest.is_empty() {
    if rest.strip_prefix("\{\{") is some(after) {
      steps.push(Step { class: :exactly('{') })
      rest = after
    } else if rest.strip_prefix("\{") is some(inside) {
      (name, after) = inside.cut('}')
      steps.append(try placeholder(name))
      rest = try after
    } else {
      end = rest.find_or_end('{')
      for byte in rest.bytes[..end] { steps.push(Step { class: :exactly(byte) }) }
      rest = rest[end..]
    }
  }

  if steps.all(step => step.repeats) { return none }
  Format { source, steps }
}

fn placeholder(name: Str) -> List<Step>? {
  class: Class = match name {
    "any" => return [Step { class: :anything, repeats: true }]
    "month" => return [Step { class: :capital }, Step { class: :letter }, Step { class: :letter }]
    "word" => :non_space
    "letters" => :letter
    "digits" => :digit
    "spaces" => :space
    else => return none
  }

  [Step { class }, Step { class, repeats: true }]
}

pub fn Class.has(self, byte: u8) -> Bool {
  match self {
    :exactly(wanted) => byte == wanted
    :digit => byte is '0'..='9'
    :capital => byte is 'A'..='Z'
    :letter => byte is 'a'..='z' | 'A'..='Z'
    :non_space => byte != ' '
    :space => byte == ' '
    :anything => true
  }
}

// What it means for steps to fit a whole text.
pub spec fn steps_fit(steps: [Step], text: [u8]) -> Bool {
  decreases steps.size + text.size

  if steps.size == 0 { return text.size == 0 }
  takes_byte = text.size > 0 and steps[0].class.has(text[0])
  if steps[0].repeats {
    steps_fit(steps[1..], text) or (takes_byte and steps_fit(steps, text[1..]))
  } else {
    takes_byte and steps_fit(steps[1..], text[1..])
  }
}

pub spec fn fits_any(formats: [Format], line: [u8]) -> Bool {
  any format in formats { steps_fit(format.steps, line) }
}

spec fn marks_tails(fits: [Bool], steps: [Step], text: [u8]) -> Bool {
  fits.size <= text.size + 1
    and every at in 0..=text.size { is_marked(fits, at) == steps_fit(steps, text[at..]) }
}

fn is_marked(fits: [Bool], at: Size) -> Bool { at < fits.size and fits[at] }

// Says for each position whether the steps fit the text from there on, and ends at the last where
// they do. This takes one pass for each step, however many ways there are to match, and next to
// nothing once a step has fitted nowhere.
fn fitting_tails(steps: [Step], text: [u8]) -> List<Bool> {
  claim marks_tails(result, steps, text)

  var fits = List.filled_by(text.size + 1, at => at == text.size)
  for first in reverse 0..steps.size { fits = with_first_step(steps[first..], fits, text) }

  fits
}

// Works out where all of the steps fit, from where those after the first do.
fn with_first_step(steps: [Step], rest_fits: [Bool], text: [u8]) -> List<Bool> {
  proved require steps.size > 0 and marks_tails(rest_fits, steps[1..], text)
  claim marks_tails(result, steps, text)

  // The steps can't fit from further on than those after the first do.
  prove every at in rest_fits.size..=text.size { not steps_fit(steps, text[at..]) }

  if rest_fits.is_empty() { return [] }
  step = steps[0]
  last = rest_fits.size - 1
  var fits = List.filled(rest_fits.size, false)
  fits[last] = step.repeats and rest_fits[last]
  for at in reverse 0..last {
    // Each position's answer follows from those to its right, which are done.
    invariant every done in at..=last { fits[done] == steps_fit(steps, text[done..]) }

    fits[at] = if step.repeats {
      rest_fits[at] or (step.class.has(text[at]) and fits[at + 1])
    } else {
      step.class.has(text[at]) and rest_fits[at + 1]
    }
  }

  fits.truncate((fits.find_last_where(does_fit => does_fit) else -1) + 1)
  fits
}

pub fn any_fits(formats: [Format], line: [u8]) -> Bool {
  claim result == fits_any(formats, line)

  formats.any(format => is_marked(fitting_tails(format.steps, line), 0))
}

// Returns each position from which the rest of the line fits one of the formats, in order.
pub fn starts(formats: [Format], line: [u8]) -> List<Size> {
  claim every at in 0..line.size { result.has(at) == fits_any(formats, line[at..]) }
  claim every at in result { at < line.size }

  tails = formats.map(format => fitting_tails(format.steps, line))
  var found = List<Size>()
  for at in 0..line.size {
    if tails.any(fits => is_marked(fits, at)) { found.push(at) }
  }

  found
}

// Returns the size of the shortest beginning of the line that fits one of the formats.
pub fn shortest_head(formats: [Format], line: [u8]) -> Size? {
  claim if result is some(size) { size <= line.size and fits_any(formats, line[..size]) }
  claim every size in 0..=line.size {
    if fits_any(formats, line[..size]) { result is some(least) and least <= size }
  }

  formats.filter_map(format => shortest_fit(format.steps, line)).min()
}

fn shortest_fit(steps: [Step], line: [u8]) -> Size? {
  claim if result is some(size) { size <= line.size and steps_fit(steps, line[..size]) }
  claim every size in 0..=line.size {
    if steps_fit(steps, line[..size]) { result is some(least) and least <= size }
  }

  fits = fitting_tails(steps.reversed(), line.reversed())
  prove every size in 0..=line.size {
    is_marked(fits, line.size - size) == steps_fit(steps, line[..size])
  } by {
    fits_backward(steps, line[..size])
  }

  Size(line.size - try fits.find_last_where(does_fit => does_fit))
}

proof fn fits_backward(steps: [Step], text: [u8]) {
  claim steps_fit(steps.reversed(), text.reversed()) == steps_fit(steps, text)
  decreases steps.size + text.size

  if steps.size == 0 { return }
  fits_by_last_step(steps.reversed(), text.reversed())
  fits_backward(steps[1..], text)
  if text.size > 0 {
    fits_backward(steps, text[1..])
    fits_backward(steps[1..], text[1..])
  }
}

// `steps_fit` could as well have been defined from the other end.
proof fn fits_by_last_step(steps: [Step], text: [u8]) {
  require steps.size > 0

  spec last = steps[steps.size - 1]
  spec others = steps[..steps.size - 1]
  spec takes_byte = text.size > 0 and last.class.has(text[text.size - 1])
  claim steps_fit(steps, text)
    == if last.repeats {
      steps_fit(others, text) or (takes_byte and steps_fit(steps, text[..text.size - 1]))
    } else {
      takes_byte and steps_fit(others, text[..text.size - 1])
    }

  decreases steps.size + text.size

  if steps.size > 1 { fits_by_last_step(steps[1..], text) }
  if text.size > 0 { fits_by_last_step(steps, text[1..]) }
  if steps.size > 1 and text.size > 0 { fits_by_last_step(steps[1..], text[1..]) }
}

// Returns formats for what would complete a line that fits, if a piece of the text is its
// beginning. The piece starts no later than `last_start`, and ends no sooner than `first_end`.
pub fn rests_after(
  formats: [Format],
  text: [u8],
  last_start: Size,
  first_end: Size,
) -> List<Format> {
  require first_end <= text.size

  var rests = List<Format>()
  for format in formats {
    // These are the positions where the steps so far can end.
    var ends = List.filled_by(text.size + 1, at => at <= last_start)
    for done, step in format.steps {
      next_ends = ends_after(step, ends, text)
      may_be_due = if step.repeats { next_ends[first_end..] } else { ends[first_end..] }
      if may_be_due.has(true) {
        rests.push_unique(Format { ..format, steps: format.steps[done..] })
      }

      ends = next_ends
      if not ends.has(true) { break }
    }

    if ends[first_end..].has(true) { rests.push_unique(Format { ..format, steps: [] }) }
  }

  rests
}

fn ends_after(step: Step, starts: [Bool], text: [u8]) -> List<Bool> {
  var ends: List<Bool> = [step.repeats and starts[0]]
  for at, byte in text {
    ends.push(
      if step.repeats {
        starts[at + 1] or (ends[at] and step.class.has(byte))
      } else {
        starts[at] and step.class.has(byte)
      }
    )
  }

  ends
}
