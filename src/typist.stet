// Decides every key that a console is sent. It uses no port: it's told what the router printed and
// what time it is, and it keeps a list of events for the engineer.
//
// An "answer" is always what the engineer has a question given, by /when or /answer. What the
// router prints after a key is its "reply". A line is "pending" from its Enter until that reply
// makes it ok or failed, which is its "verdict".
part typist_orders
part typist_errands
part typist_output
part typist_prompts
part typist_lines
part typist_answers
part typist_repairs
part typist_cuts
part typist_timing
part typist_specs

import ./answer
import ./echo_lag { EchoLag }
import ./format
import ./held_keys { HeldKeys }
import ./pace { Pace }
import ./paste { Answer, ByHand, Damage, Event, Line, Reason, Refusal, Stop, max_tries }
import ./profile { Profile }
import ./screen { Echo, Question, Screen, max_unechoed_keys }
import ./waits { Waits }

const enter: u8 = '\r'
const next_page: u8 = ' '
const redraw: u8 = 0x12  // Ctrl-R
const quote: u8 = 0x16   // Ctrl-V

// An erasure is overdone by this many keys, since the echo may be missing a key that did arrive.
const spare_erase_keys = 2

// How often the relay asks for a redraw or erases again, in all, while the row doesn't come right.
const max_repairs = 4

// What the console's connection does next. It asks again sooner if anything happens.
pub type Move = press(u8) | wait(Duration) | rest

type Activity =
  | resting
  | seeking_prompt
  | typing
  | erasing(keys_left: Size)
  | errand(keys_left: List<u8>, errand: Errand)

// What keys are sent for outside a paste. The erasure of what a paste has left is the relay's own.
type Errand = her_line | her_key | her_erasure | leftovers

pub type Typist {
  profile: Frozen<Profile>,
  screen: Screen,
  waits: Waits = Waits.new(),
  held: HeldKeys = HeldKeys.new(),
  echo_lag: EchoLag = EchoLag.new(),
  pub readonly pace: Pace,
  activity: Activity = :resting,
  events: List<Event> = [],

  pub readonly lines: Frozen<List<Line>> = Frozen.of([]),
  pub readonly next: Size = 0,  // the first command that hasn't been entered
  last_entered: Size = 0,
  is_line_pending: Bool = false,  // The line `last_entered` has yet to be ok or failed.
  due_answer: Answer? = none,  // It has been chosen for a question, and its last key isn't sent.
  used_answers: Set<Size> = Set(),  // since the line `last_entered` was entered
  pub readonly stop: Stop? = none,  // why the paste is waiting for the engineer
  retypes: Size = 0,  // of the line or the answer that is due
  repairs: Size = 0,  // redraws and repeated erasures since the last progress, which share a limit
  quoted_key: u8? = none,  // This try's last key, if only its Ctrl-V has been sent so far.
  is_in_text: Bool = false,  // The router is reading lines with no prompt, as for a banner.
  shown_row: List<u8> = [],  // what the engineer last saw of the row

  // If the engineer leaves the line `next` once it has had all its tries, the pace goes back to
  // what it was before the very first. Resuming at that line changes neither of these.
  pace_before_line: Pace,
  has_had_tries: Bool = false,
  has_tried_answer: Bool = false,  // Those two are about an answer, and not the line `next`.

  // The line `last_entered` may not have run, and no reply is awaited that would show it.
  pub readonly may_have_lost_enter: Bool = false,

  last_key_at: MonotonicTime = MonotonicTime.distant_past(),
  last_output_at: MonotonicTime = MonotonicTime.distant_past(),
  last_progress_at: MonotonicTime = MonotonicTime.distant_past(),
  has_reply: Bool = false,       // The router has printed something since the last key.
  is_owed_output: Bool = false,  // An Enter or a key by hand may have a reply on its way.
}
  claim @next <= @lines.value.size

  // An answer is never the line that is due. Those between the last line and the next are its own.
  claim @next == @lines.value.size or not answer.is_answer(@lines.value[@next])
  claim if @is_line_pending {
    @last_entered < @next
      and not answer.is_answer(@lines.value[@last_entered])
      and every at in @last_entered + 1..@next { answer.is_answer(@lines.value[at]) }
  }

  // An answer is due only while its line is pending, and a confirm's is one key. A pasted one
  // is that line's own, is unused, and has its words in the question.
  claim if @due_answer is some(due) {
    @is_line_pending
      and (due.text.size <= 1 or not due.question.is_confirm)
      and if due.line is some(line) {
        @last_entered < line < @next
          and not @used_answers.has(line)
          and answer.gives(@lines.value[line], due.question.text, due.text)
      }
  }

  // Only a step or /answer makes one due. Only a step enters a line, or gives an answer.
  claim every pub method except [step, give_answer] {
    @due_answer is none or @due_answer == old @due_answer
  }

  claim every pub method except [step] {
    @has_same_asker(old self) and not @has_new_answer(old self)
  }

  // What has been typed is the start of the answer that is due, or else of the line.
  claim if @activity is :typing {
    (@due_answer is not none or @next < @lines.value.size)
      and @due_text().starts_with(@screen.typed())
  }

  // Each of those keys is remembered until it's entered or erased.
  claim if @activity is :typing { @held.unerased == @screen.typed().size }

  // Only a step presses a Ctrl-V, or the key that it's for.
  claim every pub method except [step] { @quoted_key == old @quoted_key }
  claim if @quoted_key is some(key) { ' ' <= key <= '~' }

  // An answer is typed at its question. A line is typed at one of the profile's prompts, or at none
  // if the router is reading a text.
  claim @screen.profile == @profile
  claim if @activity is :typing {
    match @due_answer {
      some(due) => @screen.prompt == due.question.text and not due.question.is_confirm
      none => is_place_to_type(@profile.value, @screen.prompt, @is_in_text) and not @is_line_pending
    }
  }

  // So the screen can tell a text's lines by their having no prompt.
  claim if @activity is :typing {
    @screen.prompt.is_empty() == (@due_answer is none and @is_in_text)
  }

  // The router is taken to be reading a text only after it has announced one.
  claim every pub method {
    old @is_in_text or not @is_in_text or @has_new_text_opener(old self)
  }

  // Only a step judges an echo, so no output or order is itself counted as damage.
  claim every pub method except [step] {
    @pace.gap <= old @pace.gap and not @has_new_damage(old self)
  }

  // Only the orders that can leave a line take the pace back, and never to a slower one.
  claim every pub method except [step, resume, fix, abort] { @has_same_pace(old self) }
  claim @pace_before_line.gap <= @pace.gap

  // Events are only added, and what each says of the paste is so.
  claim every pub method except [take_events] { @has_told_truth(old self) }

  // A paste never comes to a halt, or has its reason changed, without an event that says so.
  claim every pub method { @has_told_of_halt(old self) }

  // Only a line that the engineer types by hand brings an Enter of its own.
  claim every pub method except [type_by_hand] { old @has_her_enter() or not @has_her_enter() }

  // Nor does any other order's key count as hers.
  claim every pub method except [type_by_hand] { old @has_her_keys() or not @has_her_keys() }

  // A line waits for its verdict until the console is lost or the engineer cuts in.
  claim every pub method except [lose_console, start, resume, fix, type_by_hand, erase_leftovers] {
    @has_told_verdict(old self)
  }

  // No order counts as a reply, or changes when the router last printed or was sent a key.
  claim every pub method except [hear, step] {
    @has_reply == old @has_reply
      and @last_output_at == old @last_output_at
      and @last_key_at == old @last_key_at
  }

  // No order ends the wait for a command to finish.
  claim every pub method except [step, hear, lose_console] {
    @waits.for_command() or not old @waits.for_command()
  }

  // A paste that has stopped isn't running.
  claim if @stop is not none { @activity is :resting | :errand(_, _) }

pub fn Typist.new(profile: Profile) -> Typist {
  frozen = Frozen.of(profile)
  pace = Pace.new(profile)
  Typist { profile: frozen, screen: Screen.new(frozen), pace, pace_before_line: pace }
}

pub fn Typist.take_events(edit self) -> List<Event> { replace(edit @events, []) }

pub fn Typist.is_resting(self) -> Bool { @activity is :resting }

pub fn Typist.is_pasting(self) -> Bool {
  match @activity {
    :seeking_prompt | :typing | :erasing(_) => true
    :resting | :errand(_, _) => false
  }
}

// Forgets the screen, since the router may print anything before the console is back.
pub fn Typist.lose_console(edit self) {
  claim @is_resting() and @has_same_place(old self) and not @is_line_pending
  claim if old @is_line_pending { @may_have_lost_enter }

  if @cut_keys() is some(keys) { _ = @stop_at_cut(keys) }
  if @is_pasting() { _ = @halt(:console_lost) }
  @activity = :resting
  if @is_line_pending { @doubt_last_enter() }
  if @waits.sees_new_prompt(@screen, @held) { @end_command() }
  if @screen.may_show_confirm() { @waits.note_running_command(@last_output_at) }
  @held.lose_console()
  @screen = Screen.new(@profile)
  @is_in_text = false
}

// If that Enter was lost, the router is still holding its line.
fn Typist.doubt_last_enter(edit self) {
  proved require @activity is not :typing

  @held.doubt_enter(if @screen.may_show_confirm() { 0 } else { @screen.typed().size }, @last_key_at)
  @may_have_lost_enter = true
  @end_pending_line()
}

// No reply or question is the last line's from here on, so its answers lapse.
fn Typist.end_pending_line(edit self) {
  proved require @activity is not :typing

  @is_line_pending = false
  @due_answer = none
}

pub fn Typist.step(edit self, now: MonotonicTime) -> Move {
  spec is_own_enter = old @is_pasting() and result is :press(key) and is_line_end(key)
  spec is_pasted_enter = is_own_enter and old @due_answer is none
  spec is_confirming = old @is_pasting() and result is :press(_) and old @is_confirm_due()
  spec is_checked_enter = is_own_enter and not is_confirming

  // Enter is pressed only when the whole of the line or answer that is due has been typed, the row
  // is its prompt or question and that text beyond doubt, and the router has then been silent a
  // while.
  spec text = match old @due_answer {
    some(due) => due.text
    none => old @lines.value.get(old @next) else []
  }

  claim if is_checked_enter {
    old @activity is :typing
      and old @screen.typed() == text
      and old @quoted_key is none
      and old @screen.row().has_cursor_at_end()
      and not old @screen.is_in_doubt()
      and not (@profile.can_redraw and old @screen.may_be_misread())
      and old @screen.row().text == old @screen.prompt + text
      and now - old @last_output_at >= @profile.settle_time()
  }

  // If its last key is a quoted one, help has had the echo's timeout in which to begin.
  claim if is_checked_enter and text.last() is some(key) and old @needs_ctrl_v(key) {
    old @echo_lag.echoed_at is some(at) and now - at >= @profile.echo_timeout()
  }

  // A confirm's answer is just its character, or else Enter, once that confirm has settled.
  claim if is_confirming {
    result == :press(text.first() else enter)
      and old @screen.question() == old @due_answer?.question
      and not old @is_in_text
      and now - old @last_output_at >= @profile.settle_time()
  }

  // A confirm that is on the row gets no other key, unless it's the engineer's.
  claim if old @screen.may_show_confirm() and result is :press(_) and not old @has_her_keys() {
    is_confirming and result != :press(redraw) and result != :press(@profile.erase.byte)
  }

  // Every Enter begins a wait for its command, in which no redraw or erase key is sent but hers.
  claim if result == :press(enter) { @waits.for_command() }
  claim if old @waits.for_command() and result is :press(key) and not old @has_her_keys() {
    key != redraw and key != @profile.erase.byte
  }

  // An answer is given by its last key, and stays used until a line is next entered.
  spec completes_answer = old @due_answer is not none and (is_own_enter or is_confirming)
  claim if completes_answer { @has_given_answer(old self) } else { not @has_new_answer(old self) }

  claim if is_pasted_enter {
    every line: Size { not @used_answers.has(line) }
  } else {
    @has_same_asker(old self)
  }

  // An answer is chosen only for a question that has settled.
  claim if @due_answer is not none and @due_answer != old @due_answer {
    @has_chosen_answer(old self) and now - old @last_output_at >= @profile.settle_time()
  }

  // A try begins on a row that has nothing but its prompt or question, with no keys left to erase.
  // From there, a key counts as typed only when it's pressed, or its Ctrl-V is.
  claim if @activity is :typing {
    if old @activity is :typing {
      @screen.prompt == old @screen.prompt and @has_typed_on(old self, result)
    } else {
      @has_begun_try(old self)
    }
  }

  // A paste presses Ctrl-V only for the next character of its text, if that is a quoted one outside
  // a banner.
  claim if old @is_pasting() and result == :press(0x16) {
    old @activity is :typing
      and old @quoted_key is none
      and text.get(old @screen.typed().size) is some(key)
      and old @needs_ctrl_v(key)
      and @quoted_key == key
  }

  // In a try, such a character is pressed only straight after its Ctrl-V, and no other key is.
  claim if old @activity is :typing and result is :press(key) {
    match old @quoted_key {
      some(due) => key == due
      none => not old @needs_ctrl_v(key)
    }
  }

  // The paste moves on by one command at each line's Enter, and at no other time.
  claim if is_pasted_enter { @has_moved_on(old self) } else { @next == old @next }
  claim @lines == old @lines

  // Each such Enter is an event, and the only one of its step.
  claim if is_pasted_enter { @events == old @events + [Event.entered(old @next)] }

  // Any other Enter is the engineer's own.
  claim if result is :press(key) and is_line_end(key) { old @is_pasting() or old @has_her_enter() }

  // Keys keep to the pace, and no earlier output counts as the reply to one.
  claim if result is :press(_) {
    now - old @last_key_at >= old @pace.gap and @last_key_at == now and not @has_reply
  }

  // No key is pressed at rest, or while an error is on the row.
  claim if old @is_resting() or @has_new_error(old self) {
    @is_resting() and result is not :press(_)
  }

  claim if old @screen.shows_error() { result is not :press(_) }

  // The router is blamed if damage is reported, or if the pace changes other than to speed up at an
  // Enter. That takes an echo that is wrong with the log messages taken out, and that no message
  // could have spoiled. It has to stay wrong through a long silence, unless it was already wrong
  // when the last message began, and still is.
  claim if @has_new_damage(old self)
      or @pace.gap > old @pace.gap
      or (@pace != old @pace and not is_checked_enter) {
    old @activity is :typing
      and old @screen.is_plainly_wrong()
      and (now - old @last_output_at >= @profile.echo_timeout()
        or (old @screen.was_wrong_before_log and old @screen.echo() is not :behind(_)))
  }

  // The pace to go back to is the one after the latest Enter. A line that stops the paste as
  // damaged has had its tries, and only its Enter undoes that.
  claim if is_checked_enter {
    @pace_before_line == @pace and not @has_had_tries
  } else {
    @pace_before_line == old @pace_before_line and (@has_had_tries or not old @has_had_tries)
  }

  claim if old @is_pasting() and @stop?.reason is some(:damaged(_)) { @has_had_tries }

  proof unfold Typist.erase

  wait_left = @time_until_command_ends(now)
  if wait_left <= 0s {
    @end_command()
    if not @is_line_pending { @last_progress_at = now }
    return :wait(0s)
  }

  if @is_resting() { return @show_row(now, wait_left) }
  if wait_out(@pace.gap, now - @last_key_at) is some(wait) { return wait }

  // An echo is progress too, or the wait for help could outlast the timeout.
  progress_at = max(@last_progress_at, @echo_lag.own_echo_at() else @last_progress_at)
  time_left = progress_at + @profile.prompt_timeout() - now
  if time_left <= 0s and @is_pasting() { return @time_out() }

  if @screen.shows_error() { return @await_end_of_error(now) }
  move = match @activity {
    :resting => Move.rest
    :errand(keys_left, errand) => @run_errand(keys_left, errand, now)
    _ if @has_lost_question() => @give_up_answer(now)
    _ if @cut_keys() is some(keys) and @may_judge_cut() =>
      @await_silence(@patience_with_cut(), now) else @stop_at_cut(keys)
    :seeking_prompt => @seek_prompt(now)
    :typing if @screen.may_show_confirm() => :wait(forever)
    :typing => @type_line(now)
    :erasing(keys_left) => @erase(keys_left)
  }

  if move is :press(key) {
    if key == enter {
      @waits.note_enter(@screen, now)
      @held.note_enter(if @is_pasting() { @screen.typed() } else { none })
      @echo_lag = EchoLag.new()
      @screen.note_enter()
    }

    @echo_lag.forget_echo()
    @last_key_at = now
    @last_progress_at = now
    @has_reply = false
    @shown_row = []
  }

  if move is :wait(time) and @is_pasting() {
    :wait(min(time, min(time_left, wait_left)))
  } else {
    move
  }
}

fn Typist.time_out(edit self) -> Move {
  if @cut_keys() is some(keys) { return @stop_at_cut(keys) }
  row = @screen.row().text
  if @activity is :typing { return @halt(:unreadable(row)) }
  if @due_answer is none and @question() is some(question) { return @halt(:asks(question.text)) }
  @halt(:no_prompt(row))
}

fn Typist.halt(edit self, take reason: Reason) -> Move {
  if @is_on_last_try() and reason is :damaged(_) | :unreadable(_) { @has_had_tries = true }
  stop = Stop { next: @next, pending: @pending_line(), reason }
  @events.push(:stopped(stop))
  @stop = stop
  @activity = :resting
  :wait(0s)
}

fn Typist.pending_line(self) -> Size? {
  if @is_line_pending { @last_entered } else { none }
}
