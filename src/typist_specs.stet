// The terms that the typist's claims use. None of this is built, and the code mustn't call it.
part of typist

pub spec fn Typist.untold(self) -> [Event] { @events }

spec fn is_place_to_type(profile: Profile, prompt: [u8], is_in_text: Bool) -> Bool {
  screen.is_prompt(profile, prompt) or (prompt.is_empty() and is_in_text)
}

spec fn is_line_end(key: u8) -> Bool { key == '\r' or key == '\n' }

pub spec fn Typist.has_her_keys(self) -> Bool {
  @activity is :errand(_, :her_line | :her_key | :her_erasure)
}

pub spec fn Typist.has_her_enter(self) -> Bool {
  @activity is :errand(keys, _) and any key in keys { is_line_end(key) }
}

pub spec fn Typist.has_same_place(self, before: Typist) -> Bool {
  @next == before.next and @lines == before.lines
}

// Says that the paste has passed one command, and nothing else but its answers.
pub spec fn Typist.has_moved_on(self, before: Typist) -> Bool {
  before.next < @next <= @lines.value.size
    and every at in before.next..@next { answer.is_answer(@lines.value[at]) == (at > before.next) }
}

pub spec fn Typist.takes_answer(self, text: [u8]) -> Bool {
  @waiting_question() is some(question) and (text.size <= 1 or not question.is_confirm)
}

pub spec fn Typist.has_due_answer(self) -> Bool { @due_answer is not none }

spec fn Typist.is_confirm_due(self) -> Bool { @due_answer is some(due) and due.question.is_confirm }

spec fn Typist.has_same_pace(self, before: Typist) -> Bool {
  @pace == before.pace
    and @pace_before_line == before.pace_before_line
    and @has_had_tries == before.has_had_tries
}

// Says that the pace is as it should be when the engineer has left a line.
spec fn Typist.has_left_line(self, before: Typist) -> Bool {
  @pace == (if before.has_had_tries { before.pace_before_line } else { before.pace })
    and @pace_before_line == @pace
    and not @has_had_tries
}

spec fn Typist.has_new_error(self, before: Typist) -> Bool {
  any at in before.events.size..@events.size { @events[at] is :heard(:error(_)) }
}

// Says that no other line has become pending, and that used answers are still used.
spec fn Typist.has_same_asker(self, before: Typist) -> Bool {
  @last_entered == before.last_entered
    and (before.is_line_pending or not @is_line_pending)
    and every line: Size { @used_answers.has(line) or not before.used_answers.has(line) }
}

spec fn Typist.has_begun_try(self, before: Typist) -> Bool {
  @screen.typed().is_empty()
    and @quoted_key is none
    and before.held.unerased == 0
    and if @due_answer is some(due) {
      before.screen.question() == due.question
    } else {
      before.screen.row().text == @screen.prompt
        or (@screen.prompt.is_empty() and before.screen.row().is_blank())
    }
}

spec fn Typist.needs_ctrl_v(self, key: u8) -> Bool {
  @profile.quoted.bytes.has(key) and not @is_in_text
}

// Says what a move that leaves a try under way has added to it.
spec fn Typist.has_typed_on(self, before: Typist, move: Move) -> Bool {
  typed = before.screen.typed()
  match move {
    :press(key) if before.quoted_key is some(due) =>
      key == due and @quoted_key is none and @screen.typed() == typed
    :press(0x16) => @quoted_key is some(key) and @screen.typed() == typed + [key]
    :press(key) if key != redraw => @quoted_key is none and @screen.typed() == typed + [key]
    else => @quoted_key == before.quoted_key and @screen.typed() == typed
  }
}

// Says that the answer that is due is the first unused one that fits the row, outside a banner.
spec fn Typist.has_chosen_answer(self, before: Typist) -> Bool {
  @due_answer is some(due)
    and before.screen.question() == due.question
    and not before.is_in_text
    and due.line is some(line)
    and every earlier in @last_entered + 1..line {
      @used_answers.has(earlier)
        or answer.text_for(@lines.value[earlier], due.question.text) is none
    }
}

spec fn Typist.has_given_answer(self, before: Typist) -> Bool {
  before.due_answer is some(due)
    and @events == before.events + [Event.answered(due)]
    and @due_answer is none
    and (due.line is not some(line) or @used_answers.has(line))
}

spec fn Typist.has_new_answer(self, before: Typist) -> Bool {
  any at in before.events.size..@events.size { @events[at] is :answered(_) }
}

spec fn Typist.has_new_text_opener(self, before: Typist) -> Bool {
  any at in before.events.size..@events.size {
    @events[at] is :heard(:output(text)) and format.fits_any(@profile.text_openers, text)
  }
}

spec fn Typist.has_new_damage(self, before: Typist) -> Bool {
  any at in before.events.size..@events.size {
    @events[at] is :retyping(_, :dropped | :garbled, _) | :stopped(Stop { reason: :damaged(_), .. })
  }
}

spec fn Typist.has_told_truth(self, before: Typist) -> Bool {
  before.events.is_prefix_of(@events)
    and every at in before.events.size..@events.size { @bears_out(@events[at], before) }
}

spec fn Typist.has_told_of_halt(self, before: Typist) -> Bool {
  is_halt =
    (before.is_pasting() and not @is_pasting()) or (@stop is not none and @stop != before.stop)
  not is_halt or any at in before.events.size..@events.size {
    match @stop {
      some(stop) => @events[at] == :stopped(stop)
      none => @events[at] is :finished | :aborted
    }
  }
}

spec fn Typist.has_told_verdict(self, before: Typist) -> Bool {
  @is_line_pending
    or not before.is_line_pending
    or any at in before.events.size..@events.size { @events[at] is :accepted(_) | :rejected(_) }
}

spec fn Typist.bears_out(self, event: Event, before: Typist) -> Bool {
  settled = if @is_line_pending { none } else { before.pending_line() }
  match event {
    :entered(line) => line == before.next and @has_moved_on(before) and @pending_line() == line
    :accepted(line) => settled == line and before.has_reply and not @has_new_error(before)
    :rejected(line) => settled == line and @has_new_error(before)
    :stopped(stop) => stop.next == @next and stop.pending == before.pending_line() and @is_resting()
    :finished => @next == @lines.value.size and not before.is_line_pending
    :resumed(line) => line == @next
    :retyping(line, _, _) => line == @due_line()
    :answered(given) => before.due_answer == given and @due_answer is none
    :heard(_) | :typed_by_hand | :shown(_) | :aborted => true
  }
}
