// The engineer's commands. Each begins with a slash, so that a configuration that she pastes
// without saying /paste first does nothing.
import ./paste { ByHand, HandKey, Line }

pub type Command = paste | report | quit | order(Order)

// A command that the station carries out. Lines are counted from 0 here, and from 1 by the
// engineer.
pub type Order =
  | status
  | pause
  | resume(from: Size?)
  | fix(line: Size, text: Line)
  | answer(text: Line)
  | abort
  | by_hand(ByHand)

pub fn parse(line: [u8]) -> Command? {
  // What follows a single space is kept exactly, since it may be a line to type.
  if line.strip_prefix("/type ") is some(text) { return :order(:by_hand(:line(try Line.of(text)))) }
  if line.strip_prefix("/answer ") is some(text) { return :order(:answer(try Line.of(text))) }
  if line.strip_prefix("/fix ") is some(rest) {
    (number, text) = rest.cut(' ')
    return :order(:fix(try line_index(number), try Line.of(try text)))
  }

  match (try line.utf8()).words().list() {
    ["/paste"] => :paste
    ["/report"] => :report
    ["/quit"] => :quit
    ["/status"] => :order(:status)
    ["/pause"] => :order(:pause)
    ["/resume"] => :order(:resume(none))
    ["/resume", number] => :order(:resume(try line_index(number)))
    ["/answer"] => :order(:answer([]))
    ["/abort"] => :order(:abort)
    ["/type"] => :order(:by_hand(:line([])))
    ["/key", name] => :order(:by_hand(:key(try hand_key(name))))
    ["/erase"] => :order(:by_hand(:erase))
    else => none
  }
}

fn hand_key(name: Str) -> HandKey? {
  match name {
    "space" => ' '
    "ctrl-c" => 0x03
    else => if name.size == 1 { HandKey.of(name[0]) } else { none }
  }
}

fn line_index(number: [u8]) -> Size? { Size.of(try Size.of(try number.parse_digits(10)) - 1) }

expect parse("/resume 1") == :order(:resume(0))
expect parse("/fix 2  vlan 10") == :order(:fix(1, " vlan 10".bytes))
expect parse("/answer  a ") == :order(:answer(" a ".bytes))
expect ["/answer", "/answer "].all(line => parse(line) == :order(:answer([])))

expect ["resume", "/resume 0", "/resume x", "/fix 2", "/fix 2 a\tb"].all(
  line => parse(line) is none
)

expect parse("/key ctrl-c") == :order(:by_hand(:key(3)))
expect ["/key enter", "/key \x1a", "/type a\rb", "/answer a\rb"].all(line => parse(line) is none)
