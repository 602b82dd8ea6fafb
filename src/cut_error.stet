// Finds an error that log messages have cut up. If a router doesn't end a message's line, the rest
// of the error follows directly, and looks like more of the message. So any end of a message may be
// a piece of an error.
import ./format { Format }
import ./profile { Profile }

pub type CutError {
  rests: List<Format> = [],  // what would complete an error, after the pieces so far
  follows_log: Bool = false,
}

pub fn CutError.new() -> CutError { CutError {} }

// Takes in the row that a message interrupted. After a prompt or a question, an error may begin
// anywhere in it.
pub fn CutError.begin_in(edit self, profile: Profile, row: [u8]) {
  has_prompt =
    format.shortest_head(profile.prompts, row) is not none or profile.begins_with_question(row)
  rests = format.rests_after(profile.errors, row, if has_prompt { row.size } else { 0 }, row.size)

  // An error that is whole already wasn't cut, and its words may just have been typed.
  @add(rests.filter(rest => not format.any_fits([rest], [])))
}

// Takes in output that is neither a log message nor the echo, and returns whether it completes an
// error. Pieces are joined only across log messages.
pub fn CutError.hear_output(edit self, text: [u8]) -> Bool {
  if text.is_empty() { return false }
  @rests = if @follows_log { format.rests_after(@rests, text, 0, text.size) } else { [] }
  @follows_log = false
  @is_complete()
}

// Takes in a log message, and returns whether it completes an error. It may be several messages
// that have run together, so a piece may also end wherever another could begin.
pub fn CutError.hear_log(edit self, profile: Profile, message: [u8]) -> Bool {
  @follows_log = true
  starts = format.starts(profile.logs, message)
  var from: Size = 0, first_end: Size = 0
  for index, start in starts {
    // Starts that are side by side belong to one message.
    if starts.get(index - 1) != start - 1 { first_end = start }
    if starts.get(index + 1) == start + 1 or start == 0 { continue }
    if @hear_piece(profile, message[from..start], first_end - from) { return true }
    from = start
  }

  @hear_piece(profile, message[from..], message.size - from)
}

fn CutError.hear_piece(edit self, profile: Profile, text: [u8], first_end: Size) -> Bool {
  @add(profile.errors)
  @rests = format.rests_after(@rests, text, text.size, first_end)
  @is_complete()
}

fn CutError.add(edit self, rests: [Format]) {
  for rest in rests { @rests.push_unique(rest) }
}

fn CutError.is_complete(self) -> Bool { format.any_fits(@rests, []) }
