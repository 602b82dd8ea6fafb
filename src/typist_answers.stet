// The questions that a line asks, and their answers.
part of typist

fn Typist.may_be_asked(self) -> Bool { @is_unanswered and not @is_in_text }

fn Typist.question(self) -> Question? {
  if @may_be_asked() and @has_reply { @screen.question() } else { none }
}

// A confirm would take a redraw or an erase key for its answer.
fn Typist.faces_confirm(self) -> Bool { @may_be_asked() and @screen.may_show_confirm() }

fn Typist.meet_question(edit self, question: Question, silence: Duration) -> Move {
  proved require @activity is :seeking_prompt

  if @due_answer is some(due) and due.question == question { return @answer_confirm(copy due) }
  (line, text) = @pasted_answer_to(question) else {
    if silence < @profile.echo_timeout() { return :wait(@profile.echo_timeout() - silence) }
    return @halt(:asks(question.text))
  }

  if question.is_confirm and text.size > 1 { return @halt(:answer_too_long(question.text, line)) }
  @due_answer = Answer { question, text, line }
  :wait(0s)
}

fn Typist.pasted_answer_to(self, question: Question) -> (Size, Line)? {
  if not question.is_confirm or @screen.may_have_lost_answer_to(question) { return none }
  for line in @last_entered + 1..@next {
    if @used_answers.has(line) { continue }
    if answer.text_for(@lines.value[line], question.text) is some(text) { return (line, text) }
  }

  none
}

fn Typist.answer_confirm(edit self, due: Answer) -> Move {
  @screen.answer_confirm(due.question, due.text)
  @complete_answer(due)
  :press(due.text.first() else enter)
}

fn Typist.complete_answer(edit self, due: Answer) {
  @events.push(:answered(due))
  if due.line is some(line) { @used_answers.add(line) }
  @due_answer = none
  @nudges = 0
}
