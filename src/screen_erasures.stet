// Judges what the relay's erase keys have done.
part of screen

// The router's reply since erase keys were first sent: what its finished lines erased, and the
// rest.
data Erasure { columns: Size = 0, last_line: List<u8> = [] }

// An erasure may run over a log message or a blank row, so this draws it on a full one. The bell
// says that nothing is left to erase.
fn Erasure.all_columns(self) -> Size {
  if @last_line.has(row.bell) { return max_carried_size }
  start =
    @last_line.find_where(byte => byte == row.backspace or byte == row.escape) else return @columns
  full = Row.filled(max_carried_size)
  min(@columns + full.columns_erased_by(@last_line[start..]), max_carried_size)
}

// Notes that erase keys are about to be sent.
pub fn Screen.await_erasure(edit self) {
  @give_up_try()
  @mark_row()
  if @erasure is none { @erasure = Erasure {} }
}

pub fn Screen.forget_erasure(edit self) { @erasure = none }

pub fn Screen.has_had_erasure(self) -> Bool { @erasure is not none }

// Returns how many keys the router has been seen to let go of, since erase keys were first sent.
pub fn Screen.erased_columns(self) -> Size {
  if @erasure is some(erasure) { erasure.all_columns() } else { 0 }
}

// Returns whether a key that clears the line has been seen to work on an interrupted row.
pub fn Screen.shows_cleared_line(self) -> Bool {
  @profile.erase.clears_line and @has_shortened_row()
}

// To believe a row that a log message has spoiled, the erased columns have to be that row's own.
// The bell doesn't count here, and nor does what was erased before the message.
fn Screen.has_shortened_row(self) -> Bool { @carried.row.columns_erased_by(@raw) > 0 }

// A log message may have taken keys from the row, so that a whole erasure runs into the prompt, or
// lent it some, which none removes. This returns whether the row is such a one, and the line could
// be gone.
pub fn Screen.may_be_erased(self) -> Bool {
  if not @is_typing or @prompt.is_empty() or @carried.row.text.is_empty() { return false }
  Reading { row, may_lack_keys, may_hold_redraw, borrowed_keys, .. } = @read(@raw)
  left = row.text.strip_prefix(@prompt) else return @prompt.starts_with(row.text)
  if left.is_empty() { return may_lack_keys }
  left.size <= borrowed_keys and not may_hold_redraw and @has_shortened_row()
}

// Takes the line to be gone, whatever log messages have made of the row.
pub fn Screen.restore_prompt(edit self) {
  @carried = Reading { row: Row.new().after(@prompt) }
  @raw = []
}

// Forgets a banner's unfinished line that a log message interrupted, since the router may not hold
// all of those keys. A blank row then says nothing about them.
pub fn Screen.strand_keys(edit self) {
  if not @prompt.is_empty() or @carried.row.text.is_empty() or @carried.is_entered { return }
  @carried = Reading {}
  @has_stranded_keys = true
}
