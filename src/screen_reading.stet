// Pieces the row together from what came before a log message and what has come since.
part of screen

// What came between a row and the log message after it.
type Ending = unended | line_end | blank_line

data Reading {
  row: Row = Row.new(),
  is_doubtful: Bool = false,       // A log message could have begun at another place.
  may_lack_keys: Bool = false,     // A log message may have swallowed their echo.
  may_hold_redraw: Bool = false,   // A redraw may have been taken for more of the echo.
  borrowed_keys: Size = 0,         // At most this many may be the first bytes of log messages.
  is_entered: Bool = false,        // Enter was pressed on this row, so its prompt is an old one.
  left_behind: List<u8> = [],      // the interrupted row that this one was taken to replace
  replaces_entered: Bool = false,  // Only log messages came between such a row and this one.
  ending: Ending = :unended,
  sentence_start: Size = 0,  // A log message came at this column, and then a sentence began.
  line_start: Size = 0,      // What is before this column is taken for an earlier line's.
}

// A row with no keys on it still matters if a log message may have swallowed them.
fn Reading.is_empty(self) -> Bool { @row.text.is_empty() and not @may_lack_keys }

fn Reading.last_line(self) -> [u8] { @text_from(@line_start) }

// The row may have been erased since the column was noted.
fn Reading.text_from(self, column: Size) -> [u8] { @row.text[min(column, @row.text.size)..] }

// Works out the row from the output since the last line feed.
fn Screen.read(self, output: [u8]) -> Reading {
  // If the echo goes on where a log message interrupted it, the two parts are joined exactly.
  spec joined = @carried.row.text + output
  claim if @is_typing
      and not @carried.row.text.is_empty()
      and @carried.row.has_cursor_at_end()
      and row.is_plain(output)
      and @prompt.is_prefix_of(joined)
      and joined.is_prefix_of(@expected) {
    result.row.text == joined and result.row.has_cursor_at_end()
  }

  if @carried.row.text.is_empty() { return Reading { ..@carried, row: @draw_afresh(output) } }
  ending: Ending = if output.is_empty() { @carried.ending } else { :unended }
  continued = Reading { ..@carried, row: @carried.row.after(output), ending }
  if @is_typing { @read_in_try(continued, output) } else { @read_between_tries(continued, output) }
}

// What follows a log message is either more of the interrupted row, as in `continued`, or a new
// row. The same bytes often fit several of these cases, so they go from the surest to the least
// sure.
fn Screen.read_in_try(self, take continued: Reading, output: [u8]) -> Reading {
  // A right echo comes first, since a line may itself hold a prompt or a question. With no prompt
  // to mark it, though, a redraw of "#" is the same as the echo of a second one.
  if @is_right_so_far(continued.row) {
    is_ambiguous = @prompt.is_empty() and @begins_like_redraw(@draw_afresh(output))
    return Reading { ..continued, is_doubtful: continued.is_doubtful or is_ambiguous }
  }

  // A redraw, whole or cut, has this try's own prompt, which the cases below would take for
  // another.
  afresh = @draw_afresh(output)
  if @begins_like_redraw(afresh) { return @read_as_new_row(afresh, continued.ending) }
  if @cut_redraw_start(continued.row) is some(at) {
    return Reading { ..continued, row: continued.row.without_first(at) }
  }

  // If the router is waiting for keys somewhere else, nothing of the try is left on the row.
  has_question_gone = @asked is not none and @awaits_keys(afresh.text)
  if has_question_gone or @is_confirm_after_prompt(afresh, continued.row) {
    return Reading { row: afresh }
  }

  // All that is left is a wrong echo. If it has another prompt, a redraw may be what made it wrong.
  if @prompt_size(afresh.text) is none {
    continued
  } else {
    Reading { ..continued, may_hold_redraw: true }
  }
}

// With no echo to compare, a row that stands by itself is believed before one that has to be cut
// out of the two parts. Only if neither is found are they taken for one row.
fn Screen.read_between_tries(self, take continued: Reading, output: [u8]) -> Reading {
  afresh = @draw_afresh(output)
  if @replaces_carried_row(afresh) { return @read_as_new_row(afresh, continued.ending) }
  if @is_confirm_after_prompt(afresh, continued.row) { return Reading { row: afresh } }
  if @joined_prompt_start(continued.row) is some(at) {
    return Reading { row: continued.row.without_first(at), left_behind: continued.row.text[..at] }
  }

  column = @carried.row.text.size
  Reading {
    ..continued,
    sentence_start: if begins_sentence(afresh) { column } else { @carried.sentence_start },
    line_start: if @may_begin_line(afresh) { column } else { @carried.line_start },
  }
}

fn Screen.read_as_new_row(self, take afresh: Row, ending: Ending) -> Reading {
  Reading {
    ..@carried,
    is_doubtful: @could_be_doubled_echo(afresh),
    row: afresh,
    is_entered: false,
    replaces_entered: @carried.is_entered or @carried.replaces_entered,
    left_behind: @carried.row.text,
    ending,
    sentence_start: 0,
    line_start: 0,
  }
}

fn Screen.begins_like_redraw(self, afresh: Row) -> Bool {
  afresh.text.starts_with(if @prompt.is_empty() { @carried.row.text } else { @prompt })
}

// Joined to the prompt, such a confirm would pass for input.
fn Screen.is_confirm_after_prompt(self, afresh: Row, continued: Row) -> Bool {
  @ends_in_confirm(afresh)
    and @prompt_size(@carried.row.text) is not none
    and not @could_be_echo(continued)
}

// Returns whether what follows a log message is a new row, and not the rest of the interrupted one.
fn Screen.replaces_carried_row(self, row: Row) -> Bool {
  if @carried.row.text == @expected { return not row.is_blank() }  // That line has been entered.

  // So has a confirm's answer, whose echo may or may not come.
  if @asked is not none and @carried.is_entered and not row.text.starts_with(@typed()) {
    return not row.is_blank()
  }

  row.text.starts_with(@carried.row.text)
    or (@is_bare_prompt(@carried.row)
      and not row.is_blank()
      and @carried.row.text.starts_with(row.text))
    or @prompt_size(row.text) is not none
    or format.any_fits(@profile.pagers, row.text)
}

// With no prompt to mark it, a redraw may be more of the echo, made longer by a doubled key. If
// the row is in doubt, there's no telling which key that would be.
fn Screen.could_be_doubled_echo(self, redrawn: Row) -> Bool {
  first = redrawn.text.first()
  @is_typing_text()
    and (@carried.is_doubtful
      or first == @carried.row.text.last()
      or first == @expected.get(@carried.row.text.size))
}

// If a log message fell in the prompt of a redraw, the first part of that prompt was carried as if
// it were more of the echo. This returns where the redraw begins.
fn Screen.cut_redraw_start(self, row: Row) -> Size? {
  carried_size = min(@carried.row.text.size, row.text.size)
  for at in max(carried_size - @prompt.size + 1, 1)..carried_size {
    if @is_right_so_far(row.without_first(at)) { return Size(at) }
  }

  none
}

// If one log message follows a line of output and another cuts the next prompt in two, that prompt
// has been joined to the line. This returns where it begins.
fn Screen.joined_prompt_start(self, row: Row) -> Size? {
  if @prompt_size(@carried.row.text) is not none { return none }
  if @answer_on(@carried.row) is not none { return none }
  if @prompt_size(row.text) is some(size) and size < row.text.size { return none }
  if format.starts(@profile.pagers, row.text).first() is some(at) { return at }
  prompt = if @asked is some(asked) { asked.line_prompt[..] } else { @prompt[..] }
  if prompt.is_empty() { none } else { row.text.strip_suffix(prompt)?.size }
}

// If a log message cut off the prompt's beginning, that is left out of a redrawn row too.
fn Screen.draw_afresh(self, output: [u8]) -> Row {
  row = Row.new().after(output)
  if @before_prompt.is_empty() { return row }
  whole_prompt = row.text[..@prompt_size(row.text) else return row]
  beginning = whole_prompt.strip_suffix(@prompt) else return row
  is_same_line = @is_typing or (not @typed().is_empty() and row.text[beginning.size..] == @expected)
  if is_same_line and @before_prompt.ends_with(beginning) {
    row.without_first(beginning.size)
  } else {
    row
  }
}

// Once keys are typed on the strength of a redrawn row, they mustn't change how it's read.
fn Screen.commit_to_redraw(edit self) {
  Reading { row, may_lack_keys, may_hold_redraw, .. } = @read(@raw)
  if row == @draw_afresh(@raw) { @carried = Reading { may_lack_keys, may_hold_redraw } }
}
