// The relay's own keys for putting a row right: redraws and erasures.
part of typist

// Whether a redraw or an erase key would reach the router's line editor. Once other output has
// ended an answer's row, the router may be about to read a confirm.
fn Typist.may_edit_row(self) -> Bool {
  if @waits.for_command() or @screen.may_show_confirm() { return false }
  @due_answer is not some(due) or (not due.question.is_confirm and @screen.is_at(due.question))
}

fn Typist.may_redraw(self) -> Bool {
  @profile.can_redraw and @repairs < max_repairs and @may_edit_row()
}

fn Typist.redraw_after_echo(edit self, now: MonotonicTime) -> Move {
  @await_echo(now) else @press_redraw()
}

// A redraw is given time to arrive. Spare ones would still be arriving after Enter.
fn Typist.redraw_past_log(edit self, now: MonotonicTime) -> Move {
  if @repairs > 0 and @await_echo(now) is some(wait) { return wait }
  @await_settling(now) else @press_redraw()
}

fn Typist.press_redraw(edit self) -> Move {
  @repairs += 1
  :press(redraw)
}

fn Typist.is_on_last_try(self) -> Bool { @retypes + 1 >= max_tries }

// The whole line is erased, and not just the part that's wrong. A key that is missing from the echo
// may still have arrived, and typing it again would make a wrong line with a right echo.
fn Typist.retype(edit self, damage: Damage) -> Move {
  proved require @is_pasting()

  row = @screen.row().text
  if damage.slows_pace { @pace.slow_down() }
  if @is_on_last_try() {
    return @halt(if damage is :doubtful { :unreadable(row) } else { :damaged(row) })
  }

  @retypes += 1
  @repairs = 0
  @events.push(:retyping(@due_line(), damage, row))
  @begin_erasing()
}

// A command that is still running may be about to read a confirm.
fn Typist.erase_input(edit self, now: MonotonicTime) -> Move {
  proved require @is_pasting()

  if @waits.for_command() { :wait(forever) } else { @erase_again(now) }
}

fn Typist.erase_again(edit self, now: MonotonicTime) -> Move {
  proved require @is_pasting()

  if @await_echo(now) is some(wait) { return wait }
  if @repairs >= max_repairs { return @halt(:not_erased(@screen.row().text)) }
  @repairs += 1
  @begin_erasing()
}

// Their echo may still be on its way, and would pass for that of the next try.
fn Typist.erase_unseen_keys(edit self, now: MonotonicTime) -> Move {
  proved require @is_pasting()

  @await_echo(now) else @begin_erasing()
}

// Returns none unless the row may hide what the last erasure did.
fn Typist.check_erasure(edit self, now: MonotonicTime) -> Move? {
  proved require @activity is :seeking_prompt

  if not @profile.can_redraw and @screen.may_be_erased() { return @make_sure_of_erasure(now) }

  // If a Ctrl-V by itself was erased, the row looks empty before the erasure has been echoed.
  if @screen.began_with_ctrl_v() and @await_echo(now) is some(wait) { return wait }
  may_hide_key = @held.unerased == 0 and @screen.may_hide_quoted_key()
  if may_hide_key and @may_redraw() { @redraw_after_echo(now) } else { none }
}

// Without a redraw, a row that log messages may have added to or taken from can't show that it's
// empty. A key that clears the line is believed if it's seen to erase anything. Any other erasure
// may have been cut short, so it's repeated as often as one that has failed.
fn Typist.make_sure_of_erasure(edit self, now: MonotonicTime) -> Move {
  proved require @activity is :seeking_prompt

  is_cleared = @screen.shows_cleared_line()
  if not is_cleared and @await_echo(now) is some(wait) { return wait }

  if is_cleared or @repairs >= max_repairs {
    @screen.restore_prompt()
    return :wait(0s)
  }

  @held.allow_for_hidden_keys()
  @erase_again(now)
}

fn Typist.begin_erasing(edit self) -> Move {
  proved require @is_pasting()

  @activity = :erasing(@erasure_size(@held.count(@screen)))
  @screen.await_erasure()
  :wait(0s)
}

fn Typist.erasure_size(self, held_keys: Size) -> Size {
  needed = if @profile.erase.clears_line { 1 } else { held_keys }
  taken_as_text = if @screen.has_had_ctrl_v() { 1 } else { 0 }  // if a Ctrl-V's own key never came
  needed + taken_as_text + spare_erase_keys
}

fn Typist.erase(edit self, keys_left: Size) -> Move {
  proved require @is_pasting()

  if not @may_edit_row() { return :wait(forever) }
  if keys_left > 0 {
    @activity = :erasing(keys_left - 1)
    return :press(@profile.erase.byte)
  }

  @held.end_try()
  @activity = :seeking_prompt

  // This shows what the router really holds, even if some of the echo was lost.
  if @profile.can_redraw { :press(redraw) } else { :wait(0s) }
}
