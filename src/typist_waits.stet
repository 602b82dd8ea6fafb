// The wait from an Enter until the router reads a line again. Meanwhile it may be about to ask for
// a confirm, which would take any key for its answer.
part of typist

data Wait {
  line: List<u8>,  // what the router is holding, if the Enter was lost
  since: MonotonicTime,
  is_second: Bool = false,  // An earlier wait hadn't ended, so the next prompt may be that one's.
}

// A key that the pager on the row may have read. One that was sent ahead of a running command's
// output may be read by any pager in it.
data PagerKey { sent_at: MonotonicTime, is_ahead: Bool }

// Notes what the router has yet to reply to, once this key is sent.
fn Typist.note_key(edit self, key: u8, now: MonotonicTime) {
  if key == enter {
    line = if @is_pasting() { copy @screen.typed() } else { copy @hand_line }
    @wait = Wait { line, since: now, is_second: @wait is not none }
    @held = none
    @late_keys = none
    @pager_key = none
    @screen.forget_erasure()
    @screen.mark_row()
  }

  if @activity is :typing {
    if key != redraw { @hold_keys(@screen.typed().size, now) }
    return
  }

  if @screen.may_show_pager() {
    @pager_key = PagerKey { sent_at: now, is_ahead: @pager_key is not none and not @is_pasting() }
    @screen.mark_row()
  } else if key != enter and not @is_pasting() and @wait is not none and @screen.shows_no_reply() {
    @pager_key = PagerKey { sent_at: now, is_ahead: true }
  }
}

// The router is in the middle of a command, though no Enter of the relay's may have begun it.
fn Typist.await_prompt(edit self, now: MonotonicTime) {
  if @wait is none { @wait = Wait { line: [], since: now } }
}

// Returns how long it is until the wait may end. A confirm that has settled begins one.
fn Typist.watch_for_prompt(edit self, now: MonotonicTime) -> Duration {
  unsettled_for = @last_output_at + @profile.settle_time() - now
  if unsettled_for > 0s {
    return if @wait is none { forever } else { unsettled_for }
  }

  if @wait is none and @screen.may_show_confirm() { @await_prompt(now) }
  if @end_of_wait() is some(end) { end - now } else { forever }
}

// Returns when the wait ends if the router prints nothing more, or none if it wouldn't.
fn Typist.end_of_wait(self) -> MonotonicTime? {
  wait = try @wait
  if @screen.may_show_confirm() { return none }
  if @shows_new_prompt(wait) {
    return wait.since + if wait.is_second { @profile.echo_timeout() } else { 0s }
  }

  if @is_in_text and @screen.sight() is :blank {
    return max(@last_key_at, @last_output_at) + @profile.echo_timeout()
  }

  // A line that stays on the row for this long, with no output after it, has lost its Enter.
  keys = if @is_in_text and @screen.sight() is :input(text) { text } else { try @screen.input() }
  if keys.size <= wait.line.size { wait.since + @profile.prompt_timeout() } else { none }
}

// A question that reads a line counts as a prompt here.
fn Typist.shows_new_prompt(self, wait: Wait) -> Bool {
  @screen.input() is some(keys)
    and (keys.is_empty() or keys != wait.line)
    and not @screen.shows_old_row()
}

// Whether a redraw or an erase key would reach the router's line editor. Once other output has
// ended an answer's row, the router may be about to read a confirm.
fn Typist.may_edit_row(self) -> Bool {
  if @wait is not none or @screen.may_show_confirm() { return false }
  @due_answer is not some(due) or (not due.question.is_confirm and @screen.is_at(due.question))
}
