// The questions that a line asks, and their answers.
part of typist

fn Typist.may_be_asked(self) -> Bool { @is_unanswered and not @is_in_text }

fn Typist.question(self) -> Question? {
  if @may_be_asked() and @has_reply { @screen.question() } else { none }
}

// A confirm would take a redraw or an erase key for its answer.
fn Typist.faces_confirm(self) -> Bool { @may_be_asked() and @screen.may_show_confirm() }

fn Typist.meet_question(edit self, question: Question, silence: Duration) -> Move {
  proved require @activity is :seeking_prompt

  if silence < @profile.echo_timeout() { return :wait(@profile.echo_timeout() - silence) }
  @halt(:asks(question.text))
}
