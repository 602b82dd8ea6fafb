// One line or answer: typing it, judging its echo, and then entering or erasing it.
part of typist

fn Typist.due_text(self) -> [u8] {
  if @due_answer is some(due) { due.text } else { @lines.value[@next] }
}

fn Typist.due_line(self) -> Size {
  if @due_answer is some(due) { due.line else @last_entered } else { @next }
}

fn Typist.type_line(edit self, now: MonotonicTime) -> Move {
  proved require @activity is :typing

  // These say all that `step` needs, which is too long to be proved with this inside it.
  spec text = old @due_text()
  spec is_enter = result == :press(enter)
  claim @has_told_truth(old self) and @has_told_of_halt(old self) and @has_told_verdict(old self)
  claim not @has_new_error(old self) and @activity is not :errand(_, _)
  claim @due_answer is none or @due_answer == old @due_answer
  claim if @stop?.reason is some(:damaged(_)) { @has_had_tries }
  claim if @activity is :typing {
    @screen.prompt == old @screen.prompt and @has_typed_on(old self, result)
  }

  claim if is_enter {
    old @screen.typed() == text
      and old @quoted_key is none
      and old @screen.row().has_cursor_at_end()
      and not old @screen.is_in_doubt()
      and not (@profile.can_redraw and old @screen.may_be_misread())
      and old @screen.row().text == old @screen.prompt + text
      and old @silence(now) >= @profile.settle_time()
      and @pace_before_line == @pace
      and not @has_had_tries
  } else {
    @pace_before_line == old @pace_before_line and (@has_had_tries or not old @has_had_tries)
  }

  claim if is_enter and text.last() is some(key) and old @needs_ctrl_v(key) {
    old @echo_lag.echoed_at is some(at) and now - at >= @profile.echo_timeout()
  }

  claim if is_enter and old @due_answer is none {
    @has_moved_on(old self)
      and @events == old @events + [Event.entered(old @next)]
      and every line: Size { not @used_answers.has(line) }
  } else {
    @next == old @next and @has_same_asker(old self)
  }

  claim if is_enter and old @due_answer is not none {
    @has_given_answer(old self)
  } else {
    not @has_new_answer(old self)
  }

  claim if result is :press(key) {
    match old @quoted_key {
      some(due) => key == due
      none if key == quote => text.get(old @screen.typed().size) is some(due)
        and old @needs_ctrl_v(due)
        and @quoted_key == due
      none if key == redraw => not old @waits.for_command()
      none => key == enter or (key is ' '..='~' and not old @needs_ctrl_v(key))
    }
  }

  claim if @has_new_damage(old self)
      or @pace.gap > old @pace.gap
      or (@pace != old @pace and not is_enter) {
    old @screen.is_plainly_wrong()
      and (old @silence(now) >= @profile.echo_timeout()
        or (old @screen.was_wrong_before_log and old @screen.echo() is not :behind(_)))
  }

  if @quoted_key is some(key) { return @press_quoted(key) }

  echo = @screen.echo()
  typed = @screen.typed().size
  @echo_lag.note_echo(echo, @screen.typed(), @due_text().size, now)
  line = @due_text()
  if line.get(typed) is some(key) and may_type_on(line, typed, echo) {
    if is_final_repeat(line, typed) and @await_settling(now) is some(wait) { return wait }

    // A key counts as typed from its Ctrl-V on, so even a Ctrl-V by itself is erased after a stop.
    @screen.expect_key(key)
    @held.note_typed_key(now)
    @repairs = 0
    if not @screen.gets_ctrl_v(key) { return :press(key) }
    @quoted_key = key
    return :press(quote)
  }

  // What can't be read isn't held against the router. It may be a log message that hasn't ended.
  if echo is :doubtful and @may_redraw() { return @await_echo(now) else @press_redraw() }

  if echo is :strange {
    match @screen.sight() {
      :prompt(_) | :input(_) | :answer(_) => {}
      _ if not @may_redraw() => return :wait(forever)
      :unended_log => return @redraw_past_log(now)
      :pager | :blank | :other =>
        return @await_silence(@profile.echo_timeout(), now) else @press_redraw()
    }
  }

  // Log messages may never leave a silence that shows whether the last keys were lost or held up.
  is_overdue = @last_output_at - @last_key_at >= @profile.prompt_timeout() * 3 / 4
  if is_overdue and echo is :behind(_) | :doubtful { return @retype(:doubtful) }

  if @await_silence(@patience_with(echo), now) is some(wait) { return wait }
  if @screen.may_be_misread() and @profile.can_redraw {
    return if @may_redraw() { @await_echo(now) else @press_redraw() } else { @retype(:doubtful) }
  }

  match echo {
    :exact => wait_out(@time_until_sure(now), 0s) else @press_enter()

    // With no prompt to run into, an erasure would never show the keys that the row lacks.
    _ if @is_in_text and @screen.may_lack_keys() => @halt(:unreadable(@screen.row().text))
    _ if @screen.may_be_misread() => @retype(:doubtful)
    :behind(_) | :gapped => @retype(:dropped)
    :doubtful => @retype(:doubtful)
    :strange => @retype(:garbled)
  }
}

// Returns how much longer an exact echo has to stay. By then it has to be this try's own, and any
// help for its last key has begun, if that key's Ctrl-V was lost.
fn Typist.time_until_sure(self, now: MonotonicTime) -> Duration {
  since_echo = if @echo_lag.echoed_at is some(at) { now - at } else { 0s }
  time_left = @profile.echo_timeout() - since_echo
  if @echo_lag.lag() is some(lag) {
    return max(time_left, @long_patience(lag + @profile.echo_timeout()) - (now - @last_key_at))
  }

  if @due_text().last() is some(key) and @screen.gets_ctrl_v(key) { time_left } else { 0s }
}

// The echo isn't judged until this key has gone, since the router would take any other as text.
fn Typist.press_quoted(edit self, key: u8) -> Move {
  if not @may_edit_row() { return :wait(forever) }
  @quoted_key = none
  :press(key)
}

// How long the router has to be silent before its echo is judged.
fn Typist.patience_with(self, echo: Echo) -> Duration {
  match echo {
    :exact => @profile.settle_time()  // A stray character may be on its way.
    :gapped | :strange if @screen.was_wrong_before_log => @profile.settle_time()
    :behind(_) | :gapped | :doubtful => @profile.echo_timeout()
    :strange if @screen.is_in_doubt() => @profile.echo_timeout()  // It won't be counted as damage.

    // It may be a message that has stalled.
    :strange => @long_patience(@profile.echo_timeout() * 5)
  }
}

// An echo has to be judged before the paste times out.
fn Typist.long_patience(self, wanted: Duration) -> Duration {
  max(@profile.echo_timeout(), min(wanted, @profile.prompt_timeout() / 2))
}

// Until the first key has been echoed, nothing shows that the router is listening.
fn may_type_on(line: [u8], typed: Size, echo: Echo) -> Bool {
  max_behind = if is_final_repeat(line, typed) { 0 } else { min(typed, max_unechoed_keys) }
  echo is :exact or (echo is :behind(keys) and keys < max_behind)
}

// If "vlan 1000" had a 0 doubled, the echo would look exact while a later 0 was still on its way.
// So where a line ends in a run of one key, each repeat waits until the echo before it has settled.
fn is_final_repeat(line: [u8], at: Size) -> Bool {
  at > 0 and line[at..].all(key => key == line[at - 1])
}

fn Typist.press_enter(edit self) -> Move {
  proved require @activity is :typing

  @activity = :seeking_prompt
  if @due_answer is some(due) {
    @complete_answer(due)
  } else {
    @events.push(:entered(@next))
    @last_entered = @next
    @next = answer.command_after(@lines.value, @next)
    @is_line_pending = true
    @used_answers = Set()
  }

  @is_owed_output = true
  @screen.end_typing()
  if @retypes == 0 { @pace.speed_up() }
  @pace_before_line = @pace
  @has_had_tries = false
  @has_tried_answer = false
  @retypes = 0
  @repairs = 0
  @held.end_try()
  :press(enter)
}

// Returns the keys that the router may have run as a line, if there's a paste to tell of them.
fn Typist.cut_keys(self) -> List<u8>? {
  if @is_pasting() or @stop is not none { @screen.cut_keys() } else { none }
}

// A quoted character goes first, and so does a redraw that may show the keys after all.
fn Typist.may_judge_cut(self) -> Bool {
  @activity is not :typing
    or (@quoted_key is none and not (@screen.may_hide_keys() and @may_redraw()))
}

// The keys may yet be shown again, or a line end be followed by its log message.
fn Typist.patience_with_cut(self) -> Duration {
  is_line_end = not @is_in_text and @screen.row().is_blank()
  if is_line_end { @patience_with(:strange) } else { @profile.echo_timeout() }
}

// This stops even a paste that has stopped, but an error is still the first thing to know.
fn Typist.stop_at_cut(edit self, take keys: List<u8>) -> Move {
  proved require @is_pasting() or @stop is not none

  stop = Stop { next: @next, pending: @pending_line(), reason: :may_have_run(keys) }
  @activity = :resting
  @events.push(:stopped(stop))
  if @stop?.reason is not some(:error(_)) { @stop = stop }
  @screen.give_up_try()
  if not @is_in_text {
    @screen.end_typing()
    if @screen.input() is none { @waits.note_running_command(@last_output_at) }
  }

  :wait(0s)
}

fn Typist.is_on_last_try(self) -> Bool { @retypes + 1 >= max_tries }

// The whole line is erased, and not just the part that's wrong. A key that is missing from the echo
// may still have arrived, and typing it again would make a wrong line with a right echo.
fn Typist.retype(edit self, damage: Damage) -> Move {
  proved require @is_pasting()

  row = @screen.row().text
  if damage.slows_pace { @pace.slow_down() }
  if @is_on_last_try() {
    return @halt(if damage is :doubtful { :unreadable(row) } else { :damaged(row) })
  }

  @retypes += 1
  @repairs = 0
  @events.push(:retyping(@due_line(), damage, row))
  @begin_erasing()
}

fn Typist.erase_again(edit self, now: MonotonicTime) -> Move {
  proved require @is_pasting()

  if @await_echo(now) is some(wait) { return wait }
  if @repairs >= max_repairs { return @halt(:not_erased(@screen.row().text)) }
  @repairs += 1
  @begin_erasing()
}

// Their echo may still be on its way, and would pass for that of the next try.
fn Typist.erase_unseen_keys(edit self, now: MonotonicTime) -> Move {
  proved require @is_pasting()

  @await_echo(now) else @begin_erasing()
}

// Without a redraw, a row that log messages may have added to or taken from can't show that it's
// empty. A key that clears the line is believed if it's seen to erase anything. Any other erasure
// may have been cut short, so it's repeated as often as one that has failed.
fn Typist.make_sure_of_erasure(edit self, now: MonotonicTime) -> Move {
  proved require @activity is :seeking_prompt

  is_cleared = @screen.shows_cleared_line()
  if not is_cleared and @await_echo(now) is some(wait) { return wait }

  if is_cleared or @repairs >= max_repairs {
    @screen.restore_prompt()
    return :wait(0s)
  }

  @held.allow_for_hidden_keys()
  @erase_again(now)
}

fn Typist.begin_erasing(edit self) -> Move {
  proved require @is_pasting()

  @activity = :erasing(@erasure_size(@held.count(@screen)))
  @screen.await_erasure()
  :wait(0s)
}

fn Typist.erasure_size(self, held_keys: Size) -> Size {
  needed = if @profile.erase.clears_line { 1 } else { held_keys }
  taken_as_text = if @screen.has_had_ctrl_v() { 1 } else { 0 }  // if a Ctrl-V's own key never came
  needed + taken_as_text + spare_erase_keys
}

fn Typist.erase(edit self, keys_left: Size) -> Move {
  proved require @is_pasting()

  if not @may_edit_row() { return :wait(forever) }
  if keys_left > 0 {
    @activity = :erasing(keys_left - 1)
    return :press(@profile.erase.byte)
  }

  @held.end_try()
  @activity = :seeking_prompt

  // This shows what the router really holds, even if some of the echo was lost.
  if @profile.can_redraw { :press(redraw) } else { :wait(0s) }
}
