// The engineer's orders. Nothing else sets a resting typist to work.
part of typist

pub fn Typist.start(edit self, lines: Frozen<List<Line>>, now: MonotonicTime) fails Refusal {
  require lines.value.is_empty() or not answer.is_answer(lines.value[0])
  claim if succeeds { not @is_line_pending }

  if not @is_resting() { fail :busy }
  if @stop is not none { fail :paste_is_stopped }
  @give_up_verdict()
  @lines = lines
  @next = 0
  @is_in_text = false
  @go_on(now)
}

pub fn Typist.pause(edit self) fails Refusal {
  if not @is_pasting() { fail :not_pasting }
  _ = @halt(:paused)
}

// Goes on from the given line, which may be just past the last one, or else from where it stopped.
pub fn Typist.resume(edit self, from: Size?, now: MonotonicTime) fails Refusal {
  // Resuming at a line keeps its pace. An answer is kept to only by a plain /resume, while it's
  // due.
  spec stays = if old @has_tried_answer {
    from is none and old @due_answer is not none
  } else {
    (from else old @next) == old @next
  }

  claim if succeeds and not stays { @has_left_line(old self) } else { @has_same_pace(old self) }

  claim if succeeds and from is not none { not @is_line_pending }

  @check_stopped()
  if from is some(line) {
    if line > @lines.value.size { fail :no_such_line }
    if line < @lines.value.size and answer.is_answer(@lines.value[line]) { fail :line_is_answer }
    if line != @next or @has_tried_answer { @leave_line() }
    @give_up_verdict()
    @next = line
  } else if @may_have_lost_enter {
    fail :line_in_doubt
  } else if @has_tried_answer and @due_answer is none {
    @leave_line()
  }

  @events.push(:resumed(@next))
  @go_on(now)
}

// Replaces a line, and goes on from it.
pub fn Typist.fix(edit self, line: Size, take text: Line, now: MonotonicTime) fails Refusal {
  claim if succeeds { @has_left_line(old self) } else { @has_same_pace(old self) }
  claim if succeeds { not @is_line_pending }

  @check_stopped()
  if line >= @lines.value.size { fail :no_such_line }
  if answer.is_answer(@lines.value[line]) { fail :line_is_answer }
  if answer.is_answer(text) { fail :text_is_answer }
  @leave_line()
  @give_up_verdict()
  @lines.edit_value(lines => lines[line] = text)
  @resume(line, now)
}

// Answers the question that stopped the paste, and goes on.
pub fn Typist.give_answer(edit self, take text: Line, now: MonotonicTime) fails Refusal {
  claim if succeeds {
    @due_answer is some(due)
      and due.text == old text
      and due.line is none
      and old @waiting_question() == due.question
  } else {
    identical(self, old self)
  }

  question = @waiting_question() else fail :no_question
  if question.is_confirm and text.size > 1 { fail :more_than_a_key }
  @due_answer = Answer { question, text, line: none }
  @go_on(now)
}

// Returns the question that stopped the paste, if the router is still at it.
pub fn Typist.waiting_question(self) -> Question? {
  if not @is_resting() or not @may_be_asked() { return none }
  some(:asks(row) | :answer_too_long(row, _)) = @stop?.reason else return none
  question = try (@screen.question() else @screen.hidden_question())
  if question.text == row { question } else { none }
}

pub fn Typist.abort(edit self) fails Refusal {
  claim if succeeds { @has_left_line(old self) } else { @has_same_pace(old self) }

  if not @is_pasting() and @stop is none { fail :not_pasting }
  if @cut_keys() is some(keys) { _ = @stop_at_cut(keys) }
  @leave_line()
  @stop = none
  @activity = :resting
  @events.push(:aborted)
}

// A line that no pace could get through says nothing about how fast the router takes keys.
fn Typist.leave_line(edit self) {
  if @has_had_tries { @pace = @pace_before_line } else { @pace_before_line = @pace }
  @has_had_tries = false
  @has_tried_answer = false
}

fn Typist.check_stopped(self) fails Refusal {
  if @stop is none { fail :not_stopped }
  if not @is_resting() { fail :busy }
}

fn Typist.go_on(edit self, now: MonotonicTime) {
  @held.begin_paste()
  @stop = none
  @may_have_lost_enter = false
  @retypes = 0
  @repairs = 0
  @waits.give_up_on_page(now - @profile.prompt_timeout())
  @last_progress_at = now
  @activity = :seeking_prompt
}

pub fn Typist.has_keys_to_erase(self) -> Bool { @held.unerased > 0 and @may_edit_row() }

// Erases what a paste that was given up has left on the row, if that can be done safely.
pub fn Typist.erase_leftovers(edit self, now: MonotonicTime) {
  require @is_resting()

  if not @has_keys_to_erase() { return }
  @give_up_verdict()
  @begin_full_erasure(:leftovers, now)
}

pub fn Typist.type_by_hand(edit self, keys: ByHand, now: MonotonicTime) fails Refusal {
  // No line is typed by hand while the router may hold keys that haven't been entered or erased.
  claim if keys is :line(_) and old @held.unerased > 0 { fails }
  claim keys is :line(_) or old @has_her_enter() or not @has_her_enter()
  claim if succeeds { not @is_line_pending }

  if not @is_resting() { fail :busy }

  // Her Enter would also enter whatever is left of a pasted line.
  if keys is :line(_)
      and @held.may_be_any(@screen, @is_in_text, @is_line_pending, @last_output_at, now) {
    fail :has_input
  }

  @give_up_verdict()
  match keys {
    :line(text) => {
      @held.begin_hand_line(text)
      @begin_errand(text + [enter], :her_line, now)
    }
    :key(key) => {
      @held.begin_single_key()
      @begin_errand([key], :her_key, now)
    }
    :erase => @begin_full_erasure(:her_erasure, now)
  }
}

// Once the engineer has cut in, the next prompt may be her doing.
fn Typist.give_up_verdict(edit self) {
  proved require @is_resting()

  if @is_line_pending and @due_answer is none and @held.may_be_pending_line(@screen, @is_in_text) {
    @doubt_last_enter()
  }

  @end_pending_line()
}
