// One try at a line or an answer: typing it, judging its echo, and then entering or retyping it.
part of typist

fn Typist.due_text(self) -> [u8] {
  if @due_answer is some(due) { due.text } else { @lines.value[@next] }
}

fn Typist.due_line(self) -> Size {
  if @due_answer is some(due) { due.line else @last_entered } else { @next }
}

// For an answer, the prompt is its question.
fn Typist.begin_try(edit self, prompt: [u8]) -> Move {
  proved require @activity is :seeking_prompt
  proved require prompt.is_empty() == (@due_answer is none and @is_in_text)
  proved require match @due_answer {
    some(due) => prompt == due.question.text and not due.question.is_confirm
    none => @next < @lines.value.size
      and not @is_line_pending
      and is_place_to_type(@profile.value, prompt, @is_in_text)
  }

  @echo_lag.note_erased_keys(@held, @screen)
  @echo_lag.forget_echo()
  @held.begin_try()
  if @due_answer is some(due) {
    @screen.begin_answer(due.question)
  } else {
    @screen.begin_typing(prompt)
  }

  @quoted_key = none
  @repairs = 0
  @activity = :typing
  :wait(0s)
}

fn Typist.type_line(edit self, now: MonotonicTime) -> Move {
  proved require @activity is :typing and (@due_answer is none or not @is_in_text)

  // These say all that `step` needs, which is too long to be proved with this inside it.
  spec text = old @due_text()
  spec is_enter = result == :press(enter)
  claim @has_told_truth(old self) and @has_told_of_halt(old self) and @has_told_verdict(old self)
  claim not @has_new_error(old self) and @activity is not :errand(_, _)
  claim @due_answer is none or @due_answer == old @due_answer
  claim if @stop?.reason is some(:damaged(_)) { @has_had_tries }
  claim if @activity is :typing {
    @screen.prompt == old @screen.prompt and @has_typed_on(old self, result)
  }

  claim if is_enter {
    old @screen.typed() == text
      and old @quoted_key is none
      and old @screen.row().has_cursor_at_end()
      and not old @screen.is_in_doubt()
      and not (@profile.can_redraw and old @screen.may_be_misread())
      and old @screen.row().text == old @screen.prompt + text
      and old @silence(now) >= @profile.settle_time()
      and @pace_before_line == @pace
      and not @has_had_tries
  } else {
    @pace_before_line == old @pace_before_line and (@has_had_tries or not old @has_had_tries)
  }

  claim if is_enter and text.last() is some(key) and old @needs_ctrl_v(key) {
    old @echo_lag.echoed_at is some(at) and now - at >= @profile.echo_timeout()
  }

  claim if is_enter and old @due_answer is none {
    @has_moved_on(old self)
      and @events == old @events + [Event.entered(old @next)]
      and every line: Size { not @used_answers.has(line) }
  } else {
    @next == old @next and @has_same_asker(old self)
  }

  claim if is_enter and old @due_answer is not none {
    @has_given_answer(old self)
  } else {
    not @has_new_answer(old self)
  }

  claim if result is :press(key) {
    match old @quoted_key {
      some(due) => key == due
      none if key == quote => text.get(old @screen.typed().size) is some(due)
        and old @needs_ctrl_v(due)
        and @quoted_key == due
      none if key == redraw => not old @waits.for_command()
      none => key == enter or (key is ' '..='~' and not old @needs_ctrl_v(key))
    }
  }

  claim if @has_new_damage(old self)
      or @pace.gap > old @pace.gap
      or (@pace != old @pace and not is_enter) {
    old @screen.is_plainly_wrong()
      and (old @silence(now) >= @profile.echo_timeout()
        or (old @screen.was_wrong_before_log and old @screen.echo() is not :behind(_)))
  }

  proof unfold Typist.mend_line
  proof unfold Typist.enter_when_sure
  proof unfold Typist.retype_wrong_echo

  if @quoted_key is some(key) { return @press_quoted(key) }
  echo = @screen.echo()
  @echo_lag.note_echo(echo, @screen.typed(), @due_text().size, now)
  if @next_key(echo) is some(key) {
    @type_key(key, now)
  } else if echo is :exact {
    @enter_when_sure(now)
  } else {
    @mend_line(echo, now)
  }
}

// Returns none if all the keys are typed, or the echo doesn't let the next one go.
fn Typist.next_key(self, echo: Echo) -> u8? {
  typed = @screen.typed().size
  key = try @due_text().get(typed)
  if may_type_on(@due_text(), typed, echo) { key } else { none }
}

fn Typist.type_key(edit self, key: u8, now: MonotonicTime) -> Move {
  proved require @activity is :typing and @due_text().get(@screen.typed().size) == key

  is_repeat = is_final_repeat(@due_text(), @screen.typed().size)
  if is_repeat and @await_settling(now) is some(wait) { return wait }

  // A key counts as typed from its Ctrl-V on, so even a Ctrl-V by itself is erased after a stop.
  @screen.expect_key(key)
  @held.note_typed_key(now)
  @repairs = 0
  if not @screen.gets_ctrl_v(key) { return :press(key) }
  @quoted_key = key
  :press(quote)
}

// An exact echo has to stay, since a stray character may be on its way.
fn Typist.enter_when_sure(edit self, now: MonotonicTime) -> Move {
  proved require @activity is :typing

  @await_settling(now)
    else @redraw_if_misread(now)
    else wait_out(@time_until_sure(now))
    else @press_enter()
}

// The router is blamed for a wrong echo only once nothing else is left to explain it.
fn Typist.mend_line(edit self, echo: Echo, now: MonotonicTime) -> Move {
  proved require @activity is :typing

  @redraw_if_unreadable(echo, now)
    else @retype_if_overdue(echo)
    else @await_silence(@patience_with(echo), now)
    else @redraw_if_misread(now)
    else @retype_wrong_echo(echo)
}

// What can't be read isn't held against the router. It may be a log message that hasn't ended.
fn Typist.redraw_if_unreadable(edit self, echo: Echo, now: MonotonicTime) -> Move? {
  if echo is :doubtful and @may_redraw() { return @redraw_after_echo(now) }
  if echo is not :strange { return none }
  match @screen.sight() {
    :prompt(_) | :input(_) | :answer(_) => none
    _ if not @may_redraw() => :wait(forever)
    :unended_log => @redraw_past_log(now)
    :pager | :blank | :other => @await_silence(@profile.echo_timeout(), now) else @press_redraw()
  }
}

// Log messages may never leave a silence that shows whether the last keys were lost or held up.
fn Typist.retype_if_overdue(edit self, echo: Echo) -> Move? {
  proved require @activity is :typing

  is_overdue = @last_output_at - @last_key_at >= @profile.prompt_timeout() * 3 / 4
  if is_overdue and echo is :behind(_) | :doubtful { @retype(:doubtful) } else { none }
}

// If the redraws have been used up, the line is retyped instead.
fn Typist.redraw_if_misread(edit self, now: MonotonicTime) -> Move? {
  proved require @activity is :typing

  if not @profile.can_redraw or not @screen.may_be_misread() { return none }
  if @may_redraw() { @redraw_after_echo(now) } else { @retype(:doubtful) }
}

fn Typist.retype_wrong_echo(edit self, echo: Echo) -> Move {
  proved require @activity is :typing

  // With no prompt to run into, an erasure would never show the keys that the row lacks.
  if @is_in_text and @screen.may_lack_keys() { return @halt(:unreadable(@screen.row().text)) }
  if @screen.may_be_misread() { return @retype(:doubtful) }
  @retype(if echo is :strange { :garbled } else { :dropped })
}

// Returns how much longer an exact echo has to stay. By then it has to be this try's own, and any
// help for its last key has begun, if that key's Ctrl-V was lost.
fn Typist.time_until_sure(self, now: MonotonicTime) -> Duration {
  since_echo = if @echo_lag.echoed_at is some(at) { now - at } else { 0s }
  time_left = @profile.echo_timeout() - since_echo
  if @echo_lag.lag() is some(lag) {
    return max(time_left, @long_patience(lag + @profile.echo_timeout()) - (now - @last_key_at))
  }

  if @due_text().last() is some(key) and @screen.gets_ctrl_v(key) { time_left } else { 0s }
}

// The echo isn't judged until this key has gone, since the router would take any other as text.
fn Typist.press_quoted(edit self, key: u8) -> Move {
  if not @may_edit_row() { return :wait(forever) }
  @quoted_key = none
  :press(key)
}

// How long the router has to be silent before a wrong echo is judged.
fn Typist.patience_with(self, echo: Echo) -> Duration {
  if echo is :gapped | :strange and @screen.was_wrong_before_log { return @profile.settle_time() }

  // Strange bytes may be a message that has stalled. A row in doubt won't be counted as damage.
  may_be_stalled = echo is :strange and not @screen.is_in_doubt()
  if may_be_stalled { @long_patience(@profile.echo_timeout() * 5) } else { @profile.echo_timeout() }
}

// An echo has to be judged before the paste times out.
fn Typist.long_patience(self, wanted: Duration) -> Duration {
  max(@profile.echo_timeout(), min(wanted, @profile.prompt_timeout() / 2))
}

// Until the first key has been echoed, nothing shows that the router is listening.
fn may_type_on(line: [u8], typed: Size, echo: Echo) -> Bool {
  max_behind = if is_final_repeat(line, typed) { 0 } else { min(typed, max_unechoed_keys) }
  echo is :exact or (echo is :behind(keys) and keys < max_behind)
}

// If "vlan 1000" had a 0 doubled, the echo would look exact while a later 0 was still on its way.
// So where a line ends in a run of one key, each repeat waits until the echo before it has settled.
fn is_final_repeat(line: [u8], at: Size) -> Bool {
  at > 0 and line[at..].all(key => key == line[at - 1])
}

fn Typist.press_enter(edit self) -> Move {
  proved require @activity is :typing

  @activity = :seeking_prompt
  if @due_answer is some(due) {
    @complete_answer(due)
  } else {
    @events.push(:entered(@next))
    @last_entered = @next
    @next = answer.command_after(@lines.value, @next)
    @is_line_pending = true
    @used_answers = Set()
  }

  @is_owed_output = true
  @screen.end_typing()
  if @retypes == 0 { @pace.speed_up() }
  @pace_before_line = @pace
  @has_had_tries = false
  @has_tried_answer = false
  @retypes = 0
  @repairs = 0
  @held.end_try()
  :press(enter)
}
