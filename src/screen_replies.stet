// Tells a row that answers a key from one that was there before the key was sent.
part of screen

// The row as it last stood. One that has ended comes back if a log message is what ended it.
data OldRow { text: List<u8>, has_ended: Bool = false }

// Notes that a key is being sent, whose effect the row doesn't show yet.
pub fn Screen.mark_row(edit self) { @old_row = OldRow { text: @row_behind_log().text } }

// Returns whether the row is still the marked one, though it may have grown, or been shown again
// after a log message.
pub fn Screen.shows_old_row(self) -> Bool {
  @old_row is some(marked)
    and not marked.has_ended
    and not marked.text.is_empty()
    and @row_behind_log().text.starts_with(marked.text)
}

// Follows the marked row past a line of output, which held this row and perhaps a log message.
fn OldRow.after_line(self, row: Row, line: [u8], log_start: Size?) -> OldRow? {
  if log_start is some(start) {
    // What was marked may have been the message's own beginning.
    is_same = row.text.starts_with(@text) or drawn(line).starts_with(@text)
    return if is_same and (start == 0 or not @has_ended) { OldRow { text: row.text } } else { none }
  }

  if row.text.is_empty() { return OldRow { ..self, has_ended: true } }
  if @has_ended or not row.text.starts_with(@text) { return none }
  OldRow { text: row.text, has_ended: true }
}

// Returns the row, or the one that is hidden by a log message whose line hasn't ended.
fn Screen.row_behind_log(self) -> Row {
  row = @row()
  if not @could_be_echo(row) and @find_log(@raw) is some((_, hidden)) { hidden.row } else { row }
}

// Returns the keys after a prompt or a question that reads a line, or none if the row is neither.
pub fn Screen.input(self) -> List<u8>? {
  row = @row_behind_log()
  if @answer_on(row) is some(keys) { return keys }
  if @prompt_size(row.text) is some(size) { return copy row.text[size..] }
  if format.any_fits(@profile.questions, row.text) { [] } else { none }
}
