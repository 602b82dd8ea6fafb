// Decides every key that a console is sent. It uses no port: it's told what the router printed and
// what time it is, and it keeps a list of events for the engineer.
import ./format
import ./pace { Pace }
import ./paste { ByHand, Damage, Event, Line, Reason, Refusal, Stop, max_line_size, max_tries }
import ./profile { Profile }
import ./screen { Echo, Screen, max_unechoed_keys }

const enter: u8 = '\r'
const next_page: u8 = ' '
const redraw: u8 = 0x12  // Ctrl-R

// An erasure is overdone by this many keys, since the echo may be missing a key that did arrive.
const spare_erase_keys = 2

// How often the relay repeats itself, when the router doesn't seem to have noticed.
const max_nudges = 4

// What the console's connection does next. It asks again sooner if anything happens.
pub type Move = press(u8) | wait(Duration) | rest

type Activity =
  | resting
  | seeking_prompt
  | typing
  | erasing(keys_left: Size)
  | by_hand(keys_left: List<u8>, empties_input: Bool)

pub type Typist {
  profile: Frozen<Profile>,
  screen: Screen,
  pub readonly pace: Pace,
  activity: Activity = :resting,
  events: List<Event> = [],

  pub readonly lines: Frozen<List<Line>> = Frozen.of([]),
  pub readonly next: Size = 0,      // the first line that hasn't been entered
  is_unanswered: Bool = false,      // No prompt has followed the line before `next`.
  pub readonly stop: Stop? = none,  // why the paste is waiting for the engineer
  retypes: Size = 0,                // of the line `next`
  nudges: Size = 0,                 // since the last progress
  page_requests: Size = 0,          // since the last line of output
  unerased_keys: Size = 0,          // how many typed keys the router may be holding
  has_unknown_input: Bool = true,   // Someone may have typed there while the console was away.
  is_in_text: Bool = false,         // The router is reading lines with no prompt, as for a banner.
  shown_row: List<u8> = [],         // what the engineer last saw of the row

  last_key_at: MonotonicTime = MonotonicTime.distant_past(),
  last_output_at: MonotonicTime = MonotonicTime.distant_past(),
  last_progress_at: MonotonicTime = MonotonicTime.distant_past(),
  has_reply: Bool = false,  // The router has printed something since the last key.
}

pub fn Typist.new(profile: Profile) -> Typist {
  frozen = Frozen.of(profile)
  Typist { profile: frozen, screen: Screen.new(frozen), pace: Pace.new(profile) }
}

pub fn Typist.take_events(edit self) -> List<Event> { replace(edit @events, []) }

pub fn Typist.is_resting(self) -> Bool { @activity is :resting }

pub fn Typist.is_pasting(self) -> Bool {
  match @activity {
    :seeking_prompt | :typing | :erasing(_) => true
    :resting | :by_hand(_, _) => false
  }
}

pub fn Typist.start(edit self, lines: Frozen<List<Line>>, now: MonotonicTime) fails Refusal {
  if not @is_resting() { fail :busy }
  if @stop is not none { fail :paste_is_stopped }
  @lines = lines
  @next = 0
  @is_in_text = false
  @is_unanswered = false
  @go_on(now)
}

pub fn Typist.pause(edit self) fails Refusal {
  if not @is_pasting() { fail :not_pasting }
  _ = @halt(:paused)
}

// Goes on from the given line, which may be just past the last one, or else from where it stopped.
pub fn Typist.resume(edit self, from: Size?, now: MonotonicTime) fails Refusal {
  @check_stopped()
  if from is some(line) {
    if line > @lines.value.size { fail :no_such_line }
    @next = line
    @is_unanswered = false
  }

  @events.push(:resumed(@next))
  @go_on(now)
}

// Replaces a line, and goes on from it.
pub fn Typist.fix(edit self, line: Size, take text: Line, now: MonotonicTime) fails Refusal {
  @check_stopped()
  if line >= @lines.value.size { fail :no_such_line }
  @lines.edit_value(lines => lines[line] = text)
  @resume(line, now)
}

pub fn Typist.abort(edit self) fails Refusal {
  if not @is_pasting() and @stop is none { fail :not_pasting }
  @stop = none
  @is_unanswered = false
  @activity = :resting
  @events.push(:aborted)
}

pub fn Typist.has_unerased_keys(self) -> Bool { @unerased_keys > 0 }

pub fn Typist.type_by_hand(edit self, keys: ByHand, now: MonotonicTime) fails Refusal {
  if not @is_resting() { fail :busy }
  @activity = match keys {
    :line(text) => {
      // Her Enter would also enter whatever is left of a pasted line.
      if @may_hold_input() { fail :has_input }
      @unerased_keys = text.size
      :by_hand(text + [enter], true)
    }
    :key(key) => :by_hand([key], false)
    :erase => {
      shown_keys = if @has_unknown_input { max_line_size } else { @shown_keys() }
      erasure = List.filled(@erasure_size(shown_keys), @profile.erase.byte)
      :by_hand(if @profile.can_redraw { erasure + [redraw] } else { erasure }, true)
    }
  }

  @is_unanswered = false  // The next prompt may be her doing.
  @screen.end_typing()
  @last_progress_at = now
}

fn Typist.may_hold_input(self) -> Bool {
  match @screen.sight() {
    :input(_) => true
    :prompt(_) => @unerased_keys > 0
    :pager | :unended_log | :blank | :other => @unerased_keys > 0 or @has_unknown_input
  }
}

pub fn Typist.show_row_again(edit self) { @shown_row = [] }

fn Typist.check_stopped(self) fails Refusal {
  if @stop is none { fail :not_stopped }
  if not @is_resting() { fail :busy }
}

fn Typist.go_on(edit self, now: MonotonicTime) {
  @stop = none
  @retypes = 0
  @nudges = 0
  @page_requests = 0
  @last_progress_at = now
  @activity = :seeking_prompt
}

// Forgets the screen, since the router may print anything before the console is back.
pub fn Typist.lose_console(edit self) {
  if @is_pasting() { _ = @halt(:console_lost) }
  @activity = :resting
  @screen = Screen.new(@profile)
  @has_unknown_input = true
  @is_in_text = false
  @is_unanswered = false
}

pub fn Typist.hear(edit self, output: [u8], now: MonotonicTime) {
  @last_output_at = now
  @has_reply = true
  for heard in @screen.hear(output) {
    @events.push(:heard(heard))
    match heard {
      :error(text) => @heed_error(text)
      :output(text) => {
        if @is_unanswered and format.any_fits(@profile.text_openers, text) { @is_in_text = true }
        @page_requests = 0
        if @is_unanswered { @last_progress_at = now }  // A command is still running.
      }
      :log(_) => {}
    }
  }
}

// Whatever has been typed is left where it is, since even an erase key needs the engineer's say.
fn Typist.heed_error(edit self, text: [u8]) {
  if @is_unanswered { @events.push(:rejected(@next - 1)) }

  // An error is the first thing to know about a paste that had stopped for something else.
  if @is_pasting() or (@stop is some(stop) and stop.reason is not :error(_)) {
    _ = @halt(:error(text))
  }

  @is_unanswered = false
  @activity = :resting
}

pub fn Typist.step(edit self, now: MonotonicTime) -> Move {
  if @is_resting() { return @show_row(now) }
  since_key = now - @last_key_at
  if since_key < @pace.gap { return :wait(@pace.gap - since_key) }

  time_left = @last_progress_at + @profile.prompt_timeout() - now
  if time_left <= 0s and @is_pasting() {
    row = @screen.row().text
    return @halt(if @activity is :typing { :unreadable(row) } else { :no_prompt(row) })
  }

  // Any output restarts this, so the time that a log message takes is never held against the echo.
  silence = now - max(@last_key_at, @last_output_at)
  if @screen.shows_error() { return @await_end_of_error(silence, now) }
  move = match @activity {
    :resting => Move.rest
    :seeking_prompt => @seek_prompt(silence, since_key)
    :typing => @type_line(silence, since_key)
    :erasing(keys_left) => @erase(keys_left)
    :by_hand(keys_left, empties_input) => @press_by_hand(keys_left, empties_input)
  }

  if move is :press(_) {
    @last_key_at = now
    @last_progress_at = now
    @has_reply = false
    @shown_row = []
  }

  if move is :wait(time) and @is_pasting() { :wait(min(time, time_left)) } else { move }
}

// The engineer hears of each line when it ends, but a prompt or a question doesn't end its line.
fn Typist.show_row(edit self, now: MonotonicTime) -> Move {
  settled_at = @last_output_at + @profile.settle_time()
  if now < settled_at { return :wait(settled_at - now) }
  row = @screen.row()
  if @has_reply and not row.is_blank() and row.text != @shown_row {
    @shown_row = row.text
    @events.push(:shown(row.text))
  }

  :rest
}

// This ends with the last key and not a step later, since the answer to her Enter may come first.
fn Typist.press_by_hand(edit self, keys_left: [u8], empties_input: Bool) -> Move {
  if keys_left.size > 1 {
    @activity = :by_hand(keys_left[1..], empties_input)
  } else {
    if empties_input { @note_empty_input() }
    @events.push(:typed_by_hand)
    @activity = :resting
  }

  :press(keys_left[0])
}

fn Typist.note_empty_input(edit self) {
  @unerased_keys = 0
  @has_unknown_input = false
}

// If the router doesn't end the error's line, it's ended here.
fn Typist.await_end_of_error(edit self, silence: Duration, now: MonotonicTime) -> Move {
  if silence < @profile.echo_timeout() { return :wait(@profile.echo_timeout() - silence) }
  @hear("\n", now)
  :wait(0s)
}

fn Typist.seek_prompt(edit self, silence: Duration, since_key: Duration) -> Move {
  if silence < @profile.settle_time() { return :wait(@profile.settle_time() - silence) }
  match @screen.sight() {
    :prompt(prompt) => @use_prompt(prompt)

    // It takes a long silence to show that the text goes on, and that no prompt is coming.
    :blank if @is_in_text and silence < @profile.echo_timeout() =>
      :wait(@profile.echo_timeout() - silence)
    :blank if @is_in_text => @use_prompt([])
    :input(_) if not @is_unanswered => @erase_again(since_key)
    :input(text) if @has_reply and text.all(byte => byte == next_page) => @accept_line()
    :pager => @turn_page(since_key)
    :unended_log if @may_redraw() => @redraw_after(0s, silence)
    :blank if not @is_unanswered and @may_redraw() =>
      @redraw_after(@profile.echo_timeout(), since_key)
    :input(_) | :unended_log | :blank | :other => :wait(forever)
  }
}

fn Typist.use_prompt(edit self, prompt: [u8]) -> Move {
  if @is_unanswered and not @has_reply { return :wait(forever) }
  @is_in_text = prompt.is_empty()
  if @is_unanswered { return @accept_line() }
  if @unerased_keys > 0 { @begin_erasing() } else { @begin_line(prompt) }
}

fn Typist.may_redraw(self) -> Bool { @profile.can_redraw and @nudges < max_nudges }

fn Typist.redraw_after(edit self, patience: Duration, waited: Duration) -> Move {
  if waited < patience { return :wait(patience - waited) }
  @nudges += 1
  :press(redraw)
}

// If a request is repeated needlessly, its space ends up at the prompt, and is erased there.
fn Typist.turn_page(edit self, since_key: Duration) -> Move {
  if @page_requests > max_nudges { return :wait(forever) }
  if @page_requests > 0 and since_key < @profile.echo_timeout() {
    return :wait(@profile.echo_timeout() - since_key)
  }

  @page_requests += 1
  :press(next_page)
}

fn Typist.accept_line(edit self) -> Move {
  @events.push(:accepted(@next - 1))
  @is_unanswered = false
  :wait(0s)
}

fn Typist.begin_line(edit self, prompt: [u8]) -> Move {
  if @next == @lines.value.size {
    @events.push(:finished)
    @activity = :resting
    return :wait(0s)
  }

  // The line may mean something else in another mode, as after a session has timed out.
  if @retypes > 0 and prompt != @screen.prompt { return @halt(:prompt_changed(prompt)) }
  @screen.begin_typing(prompt)
  @note_empty_input()
  @nudges = 0
  @activity = :typing
  :wait(0s)
}

fn Typist.type_line(edit self, silence: Duration, since_key: Duration) -> Move {
  echo = @screen.echo()
  line = @lines.value[@next]
  typed = @screen.typed().size
  if line.get(typed) is some(key) and may_type_on(line, typed, echo) {
    if is_final_repeat(line, typed) and silence < @profile.settle_time() {
      return :wait(@profile.settle_time() - silence)
    }

    @screen.expect_key(key)
    @unerased_keys += 1
    @nudges = 0
    return :press(key)
  }

  // What can't be read isn't held against the router. It may be a log message that hasn't ended.
  if echo is :doubtful and @may_redraw() {
    return @redraw_after(@profile.echo_timeout(), since_key)
  }

  if echo is :strange {
    match @screen.sight() {
      :prompt(_) | :input(_) => {}
      _ if not @may_redraw() => return :wait(forever)
      :unended_log => return @redraw_after(@profile.settle_time(), silence)
      :pager | :blank | :other => return @redraw_after(@profile.echo_timeout(), silence)
    }
  }

  // Log messages may never leave a silence that shows whether the last keys were lost or held up.
  is_overdue = since_key - silence >= @profile.prompt_timeout() * 3 / 4
  if is_overdue and echo is :behind(_) | :doubtful { return @retype(:doubtful) }

  patience = @patience_with(echo)
  if silence < patience { return :wait(patience - silence) }
  match echo {
    :exact => @press_enter()
    :behind(_) | :gapped => @retype(:dropped)
    :doubtful => @retype(:doubtful)
    :strange => @retype(:garbled)
  }
}

// How long the router has to be silent before its echo is judged.
fn Typist.patience_with(self, echo: Echo) -> Duration {
  match echo {
    :exact => @profile.settle_time()  // A stray character may be on its way.
    :gapped | :strange if @screen.was_wrong_before_log => @profile.settle_time()
    :behind(_) | :gapped | :doubtful => @profile.echo_timeout()
    :strange => @profile.echo_timeout() * 5  // It may be a log message that has stalled.
  }
}

// Until the first key has been echoed, nothing shows that the router is listening.
fn may_type_on(line: [u8], typed: Size, echo: Echo) -> Bool {
  max_behind = if is_final_repeat(line, typed) { 0 } else { min(typed, max_unechoed_keys) }
  echo is :exact or (echo is :behind(keys) and keys < max_behind)
}

// If "vlan 100" had its first 0 doubled, the echo would look exact while the last 0 was still on
// its way. So a key that ends a line by repeating the one before waits until that echo has settled.
fn is_final_repeat(line: [u8], at: Size) -> Bool {
  at > 0 and at == line.size - 1 and line[at] == line[at - 1]
}

fn Typist.press_enter(edit self) -> Move {
  @events.push(:entered(@next))
  @next += 1
  @is_unanswered = true
  @screen.end_typing()
  if @retypes == 0 { @pace.speed_up() }
  @retypes = 0
  @nudges = 0
  @unerased_keys = 0
  @activity = :seeking_prompt
  :press(enter)
}

// The whole line is erased, and not just the part that's wrong. A key that is missing from the echo
// may still have arrived, and typing it again would make a wrong line with a right echo.
fn Typist.retype(edit self, damage: Damage) -> Move {
  row = @screen.row().text
  if damage.slows_pace { @pace.slow_down() }
  if @retypes + 1 >= max_tries { return @halt(:damaged(row)) }
  @retypes += 1
  @nudges = 0
  @events.push(:retyping(@next, damage, row))
  @begin_erasing()
}

fn Typist.erase_again(edit self, since_key: Duration) -> Move {
  if since_key < @profile.echo_timeout() { return :wait(@profile.echo_timeout() - since_key) }
  if @nudges >= max_nudges { return @halt(:not_erased(@screen.row().text)) }
  @nudges += 1
  @begin_erasing()
}

fn Typist.begin_erasing(edit self) -> Move {
  @activity = :erasing(@erasure_size(@shown_keys()))
  :wait(0s)
}

fn Typist.shown_keys(self) -> Size {
  if @screen.sight() is :input(text) { text.size } else { 0 }
}

fn Typist.erasure_size(self, shown_keys: Size) -> Size {
  needed = if @profile.erase.clears_line { 1 } else { max(shown_keys, @unerased_keys) }
  needed + spare_erase_keys
}

fn Typist.erase(edit self, keys_left: Size) -> Move {
  if keys_left > 0 {
    @activity = :erasing(keys_left - 1)
    return :press(@profile.erase.byte)
  }

  @unerased_keys = 0
  @activity = :seeking_prompt

  // This shows what the router really holds, even if some of the echo was lost.
  if @profile.can_redraw { :press(redraw) } else { :wait(0s) }
}

fn Typist.halt(edit self, take reason: Reason) -> Move {
  stop = Stop { next: @next, is_unanswered: @is_unanswered, reason }
  @events.push(:stopped(stop))
  @stop = stop
  @activity = :resting
  :wait(0s)
}
