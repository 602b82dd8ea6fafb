// What a paste may hold, and what can happen to it.
import ./screen { Heard, Question }

pub const max_line_size = 1024
pub const max_tries = 6

// Any other byte would be a command to the router's line editor, and couldn't be checked by its
// echo.
pub type Line = List<u8> where it.size <= max_line_size and it.all(byte => byte is ' '..='~')

pub table Damage | slows_pace: Bool | description: Str {
  dropped        | true             | "a character was dropped"
  garbled        | true             | "the echo was garbled"
  doubtful       | false            | "log messages kept the echo from being checked"
}

// A row is what the router was showing.
pub type Reason =
  | error(List<u8>)
  | damaged(row: List<u8>)
  | not_erased(row: List<u8>)
  | prompt_changed(row: List<u8>)
  | no_prompt(row: List<u8>)
  | unreadable(row: List<u8>)
  | asks(row: List<u8>)
  | answer_too_long(row: List<u8>, line: Size)
  | question_gone(row: List<u8>)
  | may_have_run(keys: List<u8>)
  | console_lost
  | paused

// Lines are counted from 0 here. `next` is the first command that hasn't been entered, and if the
// one before it is still pending, that's where the paste stopped.
pub data Stop { next: Size, pending: Size?, reason: Reason }

// `line` is where the paste has it, unless it came by /answer.
pub data Answer { question: Question, text: Line, line: Size? }

pub type Event =
  | heard(Heard)
  | retyping(line: Size, damage: Damage, row: List<u8>)
  | entered(line: Size)
  | answered(Answer)
  | accepted(line: Size)
  | rejected(line: Size)
  | stopped(Stop)
  | resumed(line: Size)
  | typed_by_hand
  | shown(row: List<u8>)
  | finished
  | aborted

// What the engineer can type herself, while no paste is running. Its echo isn't checked, since it
// may be a password.
pub type ByHand = line(Line) | key(HandKey) | erase

// A single key is printable or Ctrl-C. Other control keys, such as Ctrl-Z, can enter a line.
pub type HandKey = u8 where it is ' '..='~' | 0x03

// Why an order of the engineer's wasn't carried out.
pub table Refusal  | description: Str {
  no_console       | "the console isn't connected"
  busy             | "the relay is still typing"
  paste_is_stopped | "a paste is stopped, so /resume or /abort it first"
  not_pasting      | "no paste is running"
  not_stopped      | "no paste is stopped"
  has_input        | "the router may be holding part of a line, so /erase it first"
  line_in_doubt    | "the last Enter may have been lost, so say where to go on with /resume N"
  no_such_line     | "the paste has no such line"
  line_is_answer   | "that line is an answer, so name the line that it belongs to"
  text_is_answer   | "a line can't be replaced by an answer"
  no_question      | "no question is waiting for an answer"
  more_than_a_key  | "that question takes one key"
}
