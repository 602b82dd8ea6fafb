// Tells a row that replies to a key from one that was there before the key was sent.
part of screen

// Fewer log messages than this between two pagers are taken to have had the first shown again.
const min_page_size = 3

// The row as it last stood. One that has ended comes back if a log message is what ended it.
data OldRow {
  text: List<u8>,
  has_ended: Bool = false,
  messages: Size = 0,  // since it was last printed
}

// Notes that a key is being sent, whose effect the row doesn't show yet.
pub fn Screen.mark_row(edit self) { @old_row = OldRow { text: @row_behind_log().text } }

pub fn Screen.note_enter(edit self) {
  claim @prompt == old @prompt and @expected == old @expected and @profile == old @profile

  @forget_erasure()
  @mark_row()
}

// Returns whether the row is still the marked one, though it may have grown, or been shown again
// after a log message.
pub fn Screen.shows_old_row(self) -> Bool {
  @old_row is some(marked)
    and not marked.has_ended
    and not marked.text.is_empty()
    and @row_behind_log().text.starts_with(marked.text)
}

pub fn Screen.shows_no_reply(self) -> Bool { @shows_old_row() or @row_behind_log().is_blank() }

// Follows the marked row past a line of output, which held this row and perhaps a log message.
fn OldRow.after_line(self, row: Row, line: [u8], log_start: Size?) -> OldRow? {
  if log_start is some(start) {
    // What was marked may have been the message's own beginning.
    is_same = row.text.starts_with(@text) or drawn(line).starts_with(@text)
    if not is_same or (@has_ended and start > 0) { return none }
    return OldRow { text: row.text, messages: if start == 0 { @messages + 1 } else { 1 } }
  }

  if row.text.is_empty() { return OldRow { ..self, has_ended: true } }
  if @has_ended or not row.text.starts_with(@text) { return none }
  OldRow { text: row.text, has_ended: true, messages: if line.is_empty() { @messages } else { 0 } }
}

// Returns whether the row was printed in one piece, with no log message to swallow some of it.
pub fn Screen.is_whole(self) -> Bool {
  @row() == @draw_afresh(@raw) and @row() == @row_behind_log()
}

pub fn Screen.may_show_pager(self) -> Bool {
  format.any_fits(@profile.pagers, @row_behind_log().text)
}

// Returns whether the marked row has been printed again after so many log messages that they're
// more likely a command's output.
pub fn Screen.follows_page_of_logs(self) -> Bool {
  @old_row is some(marked) and marked.messages >= min_page_size and drawn(@raw) == marked.text
}

// Returns the keys after a prompt or a question that reads a line, or none if the row is neither.
pub fn Screen.input(self) -> List<u8>? {
  row = @row_behind_log()
  if @answer_on(row) is some(keys) { return keys }
  if @prompt_size(row.text) is some(size) { return copy row.text[size..] }
  if format.any_fits(@profile.questions, row.text) { [] } else { none }
}
