// What a paste may hold, and what can happen to it.
import ./screen { Heard }

pub const max_line_size = 1024

// Any other byte would be a command to the router's line editor, and couldn't be checked by its
// echo.
pub type Line = List<u8> where it.size <= max_line_size and it.all(byte => byte is ' '..='~')

// A row is what the router was showing.
pub type Reason = damaged(row: List<u8>) | no_prompt(row: List<u8>) | unsettled | console_lost

// Lines are counted from 0 here. `next` is the first one that hasn't been entered, and if the one
// before it is still unanswered, that's where the paste stopped.
pub data Stop { next: Size, is_unanswered: Bool, reason: Reason }

pub type Event =
  | heard(Heard)
  | entered(line: Size)
  | accepted(line: Size)
  | stopped(Stop)
  | finished
