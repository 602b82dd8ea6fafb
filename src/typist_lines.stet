// One line or answer: typing it, judging its echo, and then entering or erasing it.
part of typist

fn Typist.due_text(self) -> [u8] {
  if @due_answer is some(due) { due.text } else { @lines.value[@next] }
}

fn Typist.due_line(self) -> Size {
  if @due_answer is some(due) { due.line else @last_entered } else { @next }
}

fn Typist.type_line(edit self, now: MonotonicTime) -> Move {
  proved require @activity is :typing

  // These say all that `step` needs, which is too long to be proved with this inside it.
  spec text = old @due_text()
  spec is_enter = result == :press(enter)
  claim @has_told_truth(old self) and @has_told_of_halt(old self) and @has_told_verdict(old self)
  claim not @has_new_error(old self) and @activity is not :errand(_, _)
  claim @due_answer is none or @due_answer == old @due_answer
  claim if @stop?.reason is some(:damaged(_)) { @has_had_tries }
  claim if @activity is :typing {
    @screen.prompt == old @screen.prompt and @has_typed_on(old self, result)
  }

  claim if is_enter {
    old @screen.typed() == text
      and old @quoted_key is none
      and old @screen.row().has_cursor_at_end()
      and not old @screen.is_in_doubt()
      and not (@profile.can_redraw and old @screen.may_be_misread())
      and old @screen.row().text == old @screen.prompt + text
      and old @silence(now) >= @profile.settle_time()
      and @pace_before_line == @pace
      and not @has_had_tries
  } else {
    @pace_before_line == old @pace_before_line and (@has_had_tries or not old @has_had_tries)
  }

  claim if is_enter and text.last() is some(key) and old @needs_ctrl_v(key) {
    old @echo_lag.echoed_at is some(at) and now - at >= @profile.echo_timeout()
  }

  claim if is_enter and old @due_answer is none {
    @has_moved_on(old self)
      and @events == old @events + [Event.entered(old @next)]
      and every line: Size { not @used_answers.has(line) }
  } else {
    @next == old @next and @has_same_asker(old self)
  }

  claim if is_enter and old @due_answer is not none {
    @has_given_answer(old self)
  } else {
    not @has_new_answer(old self)
  }

  claim if result is :press(key) {
    match old @quoted_key {
      some(due) => key == due
      none if key == quote => text.get(old @screen.typed().size) is some(due)
        and old @needs_ctrl_v(due)
        and @quoted_key == due
      none if key == redraw => not old @waits.for_command()
      none => key == enter or (key is ' '..='~' and not old @needs_ctrl_v(key))
    }
  }

  claim if @has_new_damage(old self)
      or @pace.gap > old @pace.gap
      or (@pace != old @pace and not is_enter) {
    old @screen.is_plainly_wrong()
      and (old @silence(now) >= @profile.echo_timeout()
        or (old @screen.was_wrong_before_log and old @screen.echo() is not :behind(_)))
  }

  if @quoted_key is some(key) { return @press_quoted(key) }

  echo = @screen.echo()
  typed = @screen.typed().size
  @echo_lag.note_echo(echo, @screen.typed(), @due_text().size, now)
  line = @due_text()
  if line.get(typed) is some(key) and may_type_on(line, typed, echo) {
    if is_final_repeat(line, typed) and @await_settling(now) is some(wait) { return wait }

    // A key counts as typed from its Ctrl-V on, so even a Ctrl-V by itself is erased after a stop.
    @screen.expect_key(key)
    @held.note_typed_key(now)
    @repairs = 0
    if not @screen.gets_ctrl_v(key) { return :press(key) }
    @quoted_key = key
    return :press(quote)
  }

  // What can't be read isn't held against the router. It may be a log message that hasn't ended.
  if echo is :doubtful and @may_redraw() { return @await_echo(now) else @press_redraw() }

  if echo is :strange {
    match @screen.sight() {
      :prompt(_) | :input(_) | :answer(_) => {}
      _ if not @may_redraw() => return :wait(forever)
      :unended_log => return @redraw_past_log(now)
      :pager | :blank | :other =>
        return @await_silence(@profile.echo_timeout(), now) else @press_redraw()
    }
  }

  // Log messages may never leave a silence that shows whether the last keys were lost or held up.
  is_overdue = @last_output_at - @last_key_at >= @profile.prompt_timeout() * 3 / 4
  if is_overdue and echo is :behind(_) | :doubtful { return @retype(:doubtful) }

  if @await_silence(@patience_with(echo), now) is some(wait) { return wait }
  if @screen.may_be_misread() and @profile.can_redraw {
    return if @may_redraw() { @await_echo(now) else @press_redraw() } else { @retype(:doubtful) }
  }

  match echo {
    :exact => wait_out(@time_until_sure(now), 0s) else @press_enter()

    // With no prompt to run into, an erasure would never show the keys that the row lacks.
    _ if @is_in_text and @screen.may_lack_keys() => @halt(:unreadable(@screen.row().text))
    _ if @screen.may_be_misread() => @retype(:doubtful)
    :behind(_) | :gapped => @retype(:dropped)
    :doubtful => @retype(:doubtful)
    :strange => @retype(:garbled)
  }
}

// Returns how much longer an exact echo has to stay. By then it has to be this try's own, and any
// help for its last key has begun, if that key's Ctrl-V was lost.
fn Typist.time_until_sure(self, now: MonotonicTime) -> Duration {
  since_echo = if @echo_lag.echoed_at is some(at) { now - at } else { 0s }
  time_left = @profile.echo_timeout() - since_echo
  if @echo_lag.lag() is some(lag) {
    return max(time_left, @long_patience(lag + @profile.echo_timeout()) - (now - @last_key_at))
  }

  if @due_text().last() is some(key) and @screen.gets_ctrl_v(key) { time_left } else { 0s }
}

// The echo isn't judged until this key has gone, since the router would take any other as text.
fn Typist.press_quoted(edit self, key: u8) -> Move {
  if not @may_edit_row() { return :wait(forever) }
  @quoted_key = none
  :press(key)
}

// How long the router has to be silent before its echo is judged.
fn Typist.patience_with(self, echo: Echo) -> Duration {
  match echo {
    :exact => @profile.settle_time()  // A stray character may be on its way.
    :gapped | :strange if @screen.was_wrong_before_log => @profile.settle_time()
    :behind(_) | :gapped | :doubtful => @profile.echo_timeout()
    :strange if @screen.is_in_doubt() => @profile.echo_timeout()  // It won't be counted as damage.

    // It may be a message that has stalled.
    :strange => @long_patience(@profile.echo_timeout() * 5)
  }
}

// An echo has to be judged before the paste times out.
fn Typist.long_patience(self, wanted: Duration) -> Duration {
  max(@profile.echo_timeout(), min(wanted, @profile.prompt_timeout() / 2))
}

// Until the first key has been echoed, nothing shows that the router is listening.
fn may_type_on(line: [u8], typed: Size, echo: Echo) -> Bool {
  max_behind = if is_final_repeat(line, typed) { 0 } else { min(typed, max_unechoed_keys) }
  echo is :exact or (echo is :behind(keys) and keys < max_behind)
}

// If "vlan 1000" had a 0 doubled, the echo would look exact while a later 0 was still on its way.
// So where a line ends in a run of one key, each repeat waits until the echo before it has settled.
fn is_final_repeat(line: [u8], at: Size) -> Bool {
  at > 0 and line[at..].all(key => key == line[at - 1])
}

fn Typist.press_enter(edit self) -> Move {
  proved require @activity is :typing

  @activity = :seeking_prompt
  if @due_answer is some(due) {
    @complete_answer(due)
  } else {
    @events.push(:entered(@next))
    @last_entered = @next
    @next = answer.command_after(@lines.value, @next)
    @is_line_pending = true
    @used_answers = Set()
  }

  @is_owed_output = true
  @screen.end_typing()
  if @retypes == 0 { @pace.speed_up() }
  @pace_before_line = @pace
  @has_had_tries = false
  @has_tried_answer = false
  @retypes = 0
  @repairs = 0
  @held.end_try()
  :press(enter)
}
