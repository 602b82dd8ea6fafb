// The questions that a line asks, and their answers.
part of typist

fn Typist.may_be_asked(self) -> Bool { @is_line_pending and not @is_in_text }

fn Typist.question(self) -> Question? {
  if @may_be_asked() { @screen.question() } else { none }
}

fn Typist.has_lost_question(self) -> Bool {
  @due_answer is some(due) and (@is_in_text or @screen.has_left(due.question))
}

// Whatever has been typed is left where it is, since the router may now read any key as an answer.
fn Typist.give_up_answer(edit self, now: MonotonicTime) -> Move {
  proved require @is_pasting()

  if @await_settling(now) is some(wait) { return wait }
  move = @halt(:question_gone(@screen.row().text))
  @due_answer = none
  @screen.end_typing()
  move
}

// Returns none unless the row has a question, or a redraw may show one.
fn Typist.look_for_question(edit self, now: MonotonicTime) -> Move? {
  proved require @activity is :seeking_prompt

  if @question() is some(question) { return @meet_question(question, now) }
  is_hidden = @may_be_asked() and @screen.hidden_question() is not none
  if is_hidden and @may_redraw() { @redraw_past_log(now) } else { none }
}

fn Typist.meet_question(edit self, question: Question, now: MonotonicTime) -> Move {
  proved require @activity is :seeking_prompt and @question() == question

  if @due_answer is some(due) {
    return if due.question == question { @begin_answer(due, now) } else { @give_up_answer(now) }
  }

  (line, text) = @pasted_answer_to(question) else {
    if @await_silence(@profile.echo_timeout(), now) is some(wait) { return wait }
    return @halt(:asks(question.text))
  }

  if question.is_confirm and text.size > 1 { return @halt(:answer_too_long(question.text, line)) }
  @due_answer = Answer { question, text, line }
  :wait(0s)
}

fn Typist.pasted_answer_to(self, question: Question) -> (Size, Line)? {
  claim if result is some((line, text)) {
    @last_entered < line < @next
      and not @used_answers.has(line)
      and answer.gives(@lines.value[line], question.text, text)
      and every earlier in @last_entered + 1..line {
        @used_answers.has(earlier) or answer.text_for(@lines.value[earlier], question.text) is none
      }
  }

  if @screen.may_have_lost_answer_to(question) { return none }
  for line in @last_entered + 1..@next {
    if @used_answers.has(line) { continue }
    text = answer.text_for(@lines.value[line], question.text) else continue
    is_sure = answer.text_for(@lines.value[line], @screen.last_sentence()) is not none
    return if is_sure { (line, text) } else { none }
  }

  none
}

fn Typist.begin_answer(edit self, due: Answer, now: MonotonicTime) -> Move {
  proved require @activity is :seeking_prompt and @due_answer == due and @question() == due.question

  if due.question.is_confirm {
    @screen.answer_confirm(due.question, due.text)
    @complete_answer(due)
    return :press(due.text.first() else enter)
  }

  if @held.unerased > 0 { return @erase_unseen_keys(now) }
  @end_command()
  @has_tried_answer = true
  @begin_try(due.question.text)
}

fn Typist.complete_answer(edit self, due: Answer) {
  proved require @activity is :seeking_prompt

  @events.push(:answered(due))
  if due.line is some(line) { @used_answers.add(line) }
  @due_answer = none
  @repairs = 0
}
