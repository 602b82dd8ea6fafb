// Finds a log message in a line of output, and works out what it may have done to the row.
part of screen

// The most bytes that are drawn to find where one log message begins. Other consoles have to wait.
const max_search_size = 1 << 20

// Returns the row before a log message whose line hasn't ended, if the output may end in one. Every
// look behind such a message goes through this.
fn Screen.behind_log(self) -> Reading? { (try @find_log(@raw)).1 }

// A pasted line may itself look like a log message, so a row that could be its echo hides nothing.
fn Screen.hidden_by(self, row: Row) -> Row? {
  if @could_be_echo(row) { none } else { @behind_log()?.row }
}

// Returns the likelier of the row and the one that a log message hides.
fn Screen.row_behind_log(self) -> Row {
  row = @row()
  @hidden_by(row) else row
}

// Where a miss would do harm, the likelier row isn't enough, and this tries both.
fn Screen.is_either_row(self, row: Row, fits: fn(Row) -> Bool) -> Bool {
  fits(row) or (@behind_log() is some(hidden) and fits(hidden.row))
}

// Returns where a log message begins in the line, and the row that it interrupted.
fn Screen.find_log(self, line: [u8]) -> (Size, Reading)? {
  // An echo that was right is found again, or else the row is one that can't be trusted or blamed.
  claim every at in 0..line.size {
    if format.fits_any(@profile.logs, line[at..])
        and @is_right_so_far(@read_before_log(line[..at]).row) {
      result is some((_, interrupted))
        and if @can_search(line, format.starts(@profile.logs, line)) {
          @is_right_so_far(interrupted.row)
        } else {
          interrupted.is_doubtful and interrupted.may_lack_keys
        }
    }
  }

  // If the message could also have begun a few keys sooner, the row is in doubt.
  claim if result is some((start, interrupted)) {
    start < line.size
      and format.fits_any(@profile.logs, line[start..])
      and interrupted.row == @read_before_log(line[..start]).row
      and every other in max(start - max_unechoed_keys, 0)..line.size {
        if format.fits_any(@profile.logs, line[other..])
            and @is_right_so_far(@read_before_log(line[..other]).row) {
          interrupted.is_doubtful or @read_before_log(line[..other]).row == interrupted.row
        }
      }
  }

  starts = format.starts(@profile.logs, line)
  first = try starts.first()
  if not @can_search(line, starts) {
    unsure = Reading { ..@read_before_log(line[..first]), is_doubtful: true, may_lack_keys: true }
    return (first, unsure)
  }

  fitting = starts.filter(start => @is_right_so_far(@read_before_log(line[..start]).row))
  start = @likeliest_start(line, fitting)
    else starts.last_where(start => @could_be_echo(@read_before_log(line[..start]).row))
    else first

  // If the last keys could be on either side of the message's start, they may have been lost.
  // Earlier ones were echoed as they were typed, even if they look like the start of a message.
  // With no prompt, half of a redraw doesn't look right, so a start needn't fit to be a rival.
  var interrupted = @read_before_log(line[..start])
  rivals = fitting + starts.filter(other => other < start and @is_typing_text())
  is_contested = rivals.filter(other => start - other <= max_unechoed_keys).any(other => {
    rival = @read_before_log(line[..other])
    rival.is_doubtful or rival.row != interrupted.row
  })

  if is_contested { interrupted.is_doubtful = true }

  // If it could begin later, the bytes before that may show the last key doubled.
  doubled = interrupted.row.text + interrupted.row.text.last_items(1)
  if starts.any(other => other > start and @read_before_log(line[..other]).row.text == doubled) {
    interrupted.is_doubtful = true
  }

  // With no prompt, what looks like a redraw may be the start of a message on a row of its own.
  if @is_typing_text() and first == 0 and not @above.is_empty() and interrupted.row != @above.row {
    interrupted = Reading { ..interrupted, is_doubtful: true, may_lack_keys: true }
  }

  interrupted.borrowed_keys += start - first

  (start, interrupted)
}

// Chooses among the places where a message could begin and leave the echo right.
fn Screen.likeliest_start(self, line: [u8], fitting: [Size]) -> Size? {
  claim if result is some(start) { fitting.has(start) } else { fitting.is_empty() }

  // After Enter, the row is a new prompt or still the whole line, and not a part of it.
  if not @is_typing {
    for start in reverse fitting {
      row = @read_before_log(line[..start]).row
      if row.text == @expected or @is_bare_prompt(row) { return start }
    }
  }

  fitting.max_by(start => @read_before_log(line[..start]).row.text.size)
}

// The row has to be drawn again for each place where the message could begin.
fn Screen.can_search(self, line: [u8], starts: [Size]) -> Bool {
  // That is always done for a line of ordinary size, and for any line with few such places.
  claim if @carried.row.text.size <= max_carried_size
      and ((line.size <= 400 and starts.size <= 400)
        or (line.size <= max_raw_size and starts.size <= 30)) {
    result
  }

  starts.size <= max_search_size / (line.size + @carried.row.text.size + 1)
}

fn Screen.read_before_log(self, output: [u8]) -> Reading {
  reading = @read(without_returns(output))
  if reading.is_empty() { @above } else { reading }
}

fn Screen.pick_out_log(
  edit self,
  line: [u8],
  start: Size,
  take interrupted: Reading,
) -> List<Heard> {
  message = drawn(line[start..])
  is_echo = @could_be_echo(interrupted.row)
  output_before = @as_output(interrupted.row, without_returns(line[..start]))
  error_before = @find_error(interrupted.row, line[..start])
  error_across = @find_cut_error(interrupted.row, line[..start], message)
  @was_wrong_before_log = not @is_right_so_far(interrupted.row)
  if @could_hide_keys(interrupted.row, message) { interrupted.may_lack_keys = true }
  begins_row = start == 0 and @carried.row.text.is_empty()
  if @could_begin_with_keys(interrupted.row, message, begins_row) {
    interrupted.may_lack_keys = true
  }

  if @could_cut_redraw(interrupted.row) { interrupted.may_hold_redraw = true }
  if @is_typing_text() and message.first() == @expected.get(interrupted.row.text.size) {
    @has_stranded_keys = true
  }

  is_overgrown = interrupted.row.text.size > max(max_carried_size, @expected.size)
  @carried = if error_before is none and not is_overgrown { interrupted } else { Reading {} }
  @above = Reading {}

  // An error may also quote a message, or follow one on a router that doesn't end its line.
  error_around = if not is_echo and format.any_fits(@profile.errors, drawn(line)) {
    drawn(line)
  } else {
    none
  }

  error_inside = format.starts(@profile.errors, message).first().map(at => copy message[at..])
  if (error_before else error_around else error_inside else error_across) is some(text) {
    @cut_error = CutError.new()
    [:log(message), :error(text)]
  } else {
    output_before + [Heard.log(message)]
  }
}

// Returns whether the message may have swallowed the echo of the next keys, or of a doubled one, or
// the start of a redraw, whose end could then stand in for keys that were dropped.
fn Screen.could_hide_keys(self, interrupted: Row, message: [u8]) -> Bool {
  if @could_hide(message, @expected) or @could_hide(message, @before_prompt + @expected) {
    return true
  }

  unechoed = @expected.strip_prefix(interrupted.text) else return false
  @could_hide(message, unechoed)
    or @could_hide(message, interrupted.text.last_items(1) + unechoed)
    or @could_hide_ctrl_v(unechoed)
}

// A Ctrl-V that is garbled or doubled adds a key to the line, whose echo could be the end of any
// message. Only a redraw shows that, unless the next key then goes missing, as a call for help
// does.
fn Screen.could_hide_ctrl_v(self, unechoed: [u8]) -> Bool {
  key = unechoed.first() else return false
  @profile.can_redraw and @gets_ctrl_v(key) and key != '?'
}

// Returns whether the message may have begun later, so that its first bytes are really a redraw, a
// doubled key or any key that is still to come. Only Ctrl-R's redraw could begin a new row.
fn Screen.could_begin_with_keys(self, interrupted: Row, message: [u8], begins_row: Bool) -> Bool {
  if begins_row and not @profile.can_redraw { return false }
  heads = format.starts(@profile.logs, message).filter(at => at > 0).map(at => message[..at])
  keys = interrupted.text.last_items(1) + (@expected.strip_prefix(interrupted.text) else @typed())
  whole_redraw = @before_prompt + @expected
  heads.any(head => {
    @expected.starts_with(head)
      or whole_redraw.starts_with(head)
      or (not begins_row and head.size == 1 and keys.has(head[0]))
  })
}

// Returns whether the message may have fallen in the prompt of a redraw. That redraw would look
// like more of the echo, as any does where there's no prompt.
fn Screen.could_cut_redraw(self, interrupted: Row) -> Bool {
  if @is_typing_text() { return true }
  [List<u8>(), copy @before_prompt].any(beginning => {
    unfinished = beginning + @prompt[..max(@prompt.size - 1, 0)]
    ends_with_start_of(interrupted.text, unfinished)
  })
}

// If a message's line isn't ended, the output that is due next looks like more of it. That would
// come at its end, or before another message that has run into it.
fn Screen.could_hide(self, message: [u8], due: [u8]) -> Bool {
  if not message.has(due.first() else return false) { return false }
  least_size = format.shortest_head(@profile.logs, message) else 0
  ends = format.starts(@profile.logs, message) + [message.size]
  ends.any(end => end > least_size and ends_with_start_of(message[least_size..end], due))
}

fn ends_with_start_of(text: [u8], other: [u8]) -> Bool {
  for size in 1..=min(text.size, other.size) {
    if text.ends_with(other[..size]) { return true }
  }

  false
}
