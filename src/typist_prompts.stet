// Between lines: waiting for a prompt, and turning pages on the way.
part of typist

fn Typist.seek_prompt(edit self, now: MonotonicTime) -> Move {
  proved require @activity is :seeking_prompt

  // These say all that `step` needs, which is too long to be proved with this inside it.
  claim @has_told_truth(old self) and @has_told_of_halt(old self) and @has_told_verdict(old self)
  claim not @has_new_damage(old self) and not @has_new_error(old self)
  claim @has_same_asker(old self)
    and @has_same_pace(old self)
    and (old @is_in_text or not @is_in_text)
  claim @activity is not :errand(_, _) and @stop?.reason is not some(:damaged(_))
  claim if @activity is :typing { @has_begun_try(old self) }
  claim if @due_answer is not none and @due_answer != old @due_answer {
    @has_chosen_answer(old self) and old @silence(now) >= @profile.settle_time()
  }

  // The only keys from here are a confirm's answer, a pager's space, and a redraw.
  claim match result {
    :press(key) if old @is_confirm_due() => key == (old @due_text().first() else enter)
      and old @question() == old @due_answer?.question
      and old @silence(now) >= @profile.settle_time()
      and @has_given_answer(old self)
    :press(key) => @events == old @events
      and not old @screen.may_show_confirm()
      and (key == next_page or (key == redraw and not old @waits.for_command()))
    else => not @has_new_answer(old self)
  }

  proof unfold Typist.meet_row
  proof unfold Typist.look_for_question
  proof unfold Typist.check_erasure

  // The row is acted on only once it shows what the last keys did.
  @await_settling(now)
    else @await_owed_output(now)
    else @check_erasure(now)
    else @look_for_question(now)
    else @meet_row(now)
}

// If the engineer has cut in, a reply to her key or to the last Enter may still be on its way.
fn Typist.await_owed_output(edit self, now: MonotonicTime) -> Move? {
  if not @is_owed_output or @is_line_pending { return none }
  wait = @await_echo(now)
  if wait is none { @is_owed_output = false }
  wait
}

fn Typist.meet_row(edit self, now: MonotonicTime) -> Move {
  proved require @activity is :seeking_prompt

  match @screen.sight() {
    :prompt(prompt) => @use_prompt(prompt, now)

    // It takes a long silence to show that the text goes on, and that no prompt is coming.
    :blank if @is_in_text => @await_silence(@profile.echo_timeout(), now) else @use_prompt([], now)
    :pager if not @is_in_text and @due_answer is none => @turn_page(now)

    // Keys are erased, unless they may be the pending line's own. Spaces after a new prompt are a
    // pager's spare ones, so that line is done.
    :input(_) | :answer(_) if not @is_line_pending or @due_answer is not none => @erase_input(now)
    :input(text) if @has_reply_to_enter() and text.all(byte => byte == next_page) => @accept_line()

    :unended_log if @may_redraw() => @redraw_past_log(now)
    :blank if not @is_line_pending and @may_redraw() => @redraw_after_echo(now)
    :input(_) | :answer(_) | :pager | :unended_log | :blank | :other => :wait(forever)
  }
}

fn Typist.use_prompt(edit self, prompt: [u8], now: MonotonicTime) -> Move {
  proved require @activity is :seeking_prompt
    and is_place_to_type(@profile.value, prompt, @is_in_text)

  is_old_prompt = if @is_line_pending { not @has_reply_to_enter() } else { @waits.for_command() }
  if is_old_prompt { return :wait(forever) }
  if not prompt.is_empty() { @is_in_text = false }
  if @is_line_pending { return @accept_line() }
  if @held.unerased > 0 { @erase_unseen_keys(now) } else { @begin_line(prompt) }
}

// After a blank line, the row looks like a prompt already, so a log message mustn't pass for one.
fn Typist.has_reply_to_enter(self) -> Bool { @has_reply and not @screen.shows_entered_row() }

fn Typist.accept_line(edit self) -> Move {
  proved require @activity is not :typing

  @events.push(:accepted(@last_entered))
  @is_owed_output = false
  @end_command()
  @end_pending_line()
  :wait(0s)
}

fn Typist.begin_line(edit self, prompt: [u8]) -> Move {
  proved require @activity is :seeking_prompt
    and not @is_line_pending
    and prompt.is_empty() == @is_in_text
    and is_place_to_type(@profile.value, prompt, @is_in_text)

  if @next == @lines.value.size {
    @events.push(:finished)
    @activity = :resting
    return :wait(0s)
  }

  // The line may mean something else in another mode, as after a session has timed out.
  if @retypes > 0 and prompt != @screen.prompt { return @halt(:prompt_changed(prompt)) }
  @begin_try(prompt)
}

// If the page is only slow, a second space would be read by whatever comes after it.
fn Typist.turn_page(edit self, now: MonotonicTime) -> Move {
  if @screen.may_show_confirm() { return :wait(forever) }
  if @waits.for_page() {
    if not @screen.follows_page_of_logs() { return :wait(forever) }
    if @await_echo(now) is some(wait) { return wait }
  }

  @waits.note_page_request(now)
  @screen.mark_row()
  :press(next_page)
}

// Returns how long it is until the wait for a command may end. A confirm that has settled begins
// one.
fn Typist.time_until_command_ends(edit self, now: MonotonicTime) -> Duration {
  claim @waits.for_command() or not old @waits.for_command()

  unsettled_for = @last_output_at + @profile.settle_time() - now
  if unsettled_for > 0s {
    return if @waits.for_command() { unsettled_for } else { forever }
  }

  if not @waits.for_command() and @screen.may_show_confirm() { @waits.note_running_command(now) }
  time = @waits.command_end(@screen, @held, @is_in_text, max(@last_key_at, @last_output_at))
  if time is some(end) { end - now } else { forever }
}

fn Typist.end_command(edit self) {
  @waits.end_command()
  @held.forget_entered_line()
}
