// What the engineer is told. Lines of a paste are counted from 1 here.
import ./paste { Answer, Reason, Stop }
import ./screen { Heard }

// Escapes all but printable ASCII, so that a router can't forge a line of news or drive her
// terminal.
pub fn shown(bytes: [u8]) -> Text {
  var text = ""
  for byte in bytes {
    if byte is ' '..='~' { text.push(byte) } else { text.add("\\x{Int(byte).hex(2)}") }
  }

  text
}

pub fn heard(what: Heard) -> Text {
  match what {
    :log(text) => "log {shown(text)}"
    :error(text) => "error {shown(text)}"
    :output(text) => "out {shown(text)}"
  }
}

pub fn line(index: Size, outcome: Str, text: [u8]) -> Text {
  "line {index + 1} {outcome}: {shown(text)}"
}

pub fn answered(given: Answer) -> Text {
  "answered \"{shown(given.question.text)}\" with \"{shown(given.text)}\""
}

pub fn stop(stopped: Stop) -> Text {
  place = if stopped.pending is some(index) {
    "at line {index + 1}"
  } else {
    "before line {stopped.next + 1}"
  }

  "stopped {place}: {reason(stopped.reason)}"
}

pub fn reason(why: Reason) -> Text {
  match why {
    :error(text) => "the router said \"{shown(text)}\""
    :damaged(row) => "it was damaged {paste.max_tries} times, the last as \"{shown(row)}\""
    :not_erased(row) => "what was typed couldn't be erased, and the router shows \"{shown(row)}\""
    :prompt_changed(row) => "the prompt changed to \"{shown(row)}\" while it was being typed"
    :no_prompt(row) => "there's no prompt, and the router shows \"{shown(row)}\""
    :unreadable(row) =>
      "other output kept the echo from being checked, and the router shows \"{shown(row)}\""
    :asks(row) => "the router asks \"{shown(row)}\""
    :answer_too_long(row, index) =>
      "the router asks \"{shown(row)}\", which takes one key, and line {index + 1} has more"
    :question_gone(row) => "the question went away, and the router shows \"{shown(row)}\""
    :may_have_run(keys) => "the router may have run \"{shown(keys)}\""
    :paused => "you paused it"
    :console_lost => "the console disconnected"
  }
}

expect shown("a\x1b[2J\r\n") == `a\x1b[2J\x0d\x0a`
