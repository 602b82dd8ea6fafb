// Decides every key that a console is sent. It uses no port: it's told what the router printed and
// what time it is, and it keeps a list of events for the engineer.
part typist_orders, typist_prompts, typist_lines

import ./format
import ./pace { Pace }
import ./paste { ByHand, Damage, Event, Line, Reason, Refusal, Stop, max_line_size, max_tries }
import ./profile { Profile }
import ./screen { Echo, Screen, max_unechoed_keys }

const enter: u8 = '\r'
const next_page: u8 = ' '
const redraw: u8 = 0x12  // Ctrl-R

// An erasure is overdone by this many keys, since the echo may be missing a key that did arrive.
const spare_erase_keys = 2

// How often the relay repeats itself, when the router doesn't seem to have noticed.
const max_nudges = 4

// What the console's connection does next. It asks again sooner if anything happens.
pub type Move = press(u8) | wait(Duration) | rest

type Activity =
  | resting
  | seeking_prompt
  | typing
  | erasing(keys_left: Size)
  | by_hand(keys_left: List<u8>, empties_input: Bool)

pub type Typist {
  profile: Frozen<Profile>,
  screen: Screen,
  pub readonly pace: Pace,
  activity: Activity = :resting,
  events: List<Event> = [],

  pub readonly lines: Frozen<List<Line>> = Frozen.of([]),
  pub readonly next: Size = 0,      // the first line that hasn't been entered
  is_unanswered: Bool = false,      // No prompt has followed the line before `next`.
  pub readonly stop: Stop? = none,  // why the paste is waiting for the engineer
  retypes: Size = 0,                // of the line `next`
  nudges: Size = 0,                 // since the last progress
  page_requests: Size = 0,          // since the last line of output
  unerased_keys: Size = 0,          // how many typed keys the router may be holding
  has_unknown_input: Bool = true,   // Someone may have typed there while the console was away.
  is_in_text: Bool = false,         // The router is reading lines with no prompt, as for a banner.
  shown_row: List<u8> = [],         // what the engineer last saw of the row

  last_key_at: MonotonicTime = MonotonicTime.distant_past(),
  last_output_at: MonotonicTime = MonotonicTime.distant_past(),
  last_progress_at: MonotonicTime = MonotonicTime.distant_past(),
  has_reply: Bool = false,  // The router has printed something since the last key.
}

pub fn Typist.new(profile: Profile) -> Typist {
  frozen = Frozen.of(profile)
  Typist { profile: frozen, screen: Screen.new(frozen), pace: Pace.new(profile) }
}

pub fn Typist.take_events(edit self) -> List<Event> { replace(edit @events, []) }

pub fn Typist.is_resting(self) -> Bool { @activity is :resting }

pub fn Typist.is_pasting(self) -> Bool {
  match @activity {
    :seeking_prompt | :typing | :erasing(_) => true
    :resting | :by_hand(_, _) => false
  }
}

// Forgets the screen, since the router may print anything before the console is back.
pub fn Typist.lose_console(edit self) {
  if @is_pasting() { _ = @halt(:console_lost) }
  @activity = :resting
  @screen = Screen.new(@profile)
  @has_unknown_input = true
  @is_in_text = false
  @is_unanswered = false
}

pub fn Typist.hear(edit self, output: [u8], now: MonotonicTime) {
  @last_output_at = now
  @has_reply = true
  for heard in @screen.hear(output) {
    @events.push(:heard(heard))
    match heard {
      :error(text) => @heed_error(text)
      :output(text) => {
        if @is_unanswered and format.any_fits(@profile.text_openers, text) { @is_in_text = true }
        @page_requests = 0
        if @is_unanswered { @last_progress_at = now }  // A command is still running.
      }
      :log(_) => {}
    }
  }
}

// Whatever has been typed is left where it is, since even an erase key needs the engineer's say.
fn Typist.heed_error(edit self, text: [u8]) {
  if @is_unanswered { @events.push(:rejected(@next - 1)) }

  // An error is the first thing to know about a paste that had stopped for something else.
  if @is_pasting() or (@stop is some(stop) and stop.reason is not :error(_)) {
    _ = @halt(:error(text))
  }

  @is_unanswered = false
  @activity = :resting
}

pub fn Typist.step(edit self, now: MonotonicTime) -> Move {
  if @is_resting() { return @show_row(now) }
  since_key = now - @last_key_at
  if since_key < @pace.gap { return :wait(@pace.gap - since_key) }

  time_left = @last_progress_at + @profile.prompt_timeout() - now
  if time_left <= 0s and @is_pasting() {
    row = @screen.row().text
    return @halt(if @activity is :typing { :unreadable(row) } else { :no_prompt(row) })
  }

  // Any output restarts this, so the time that a log message takes is never held against the echo.
  silence = now - max(@last_key_at, @last_output_at)
  if @screen.shows_error() { return @await_end_of_error(silence, now) }
  move = match @activity {
    :resting => Move.rest
    :seeking_prompt => @seek_prompt(silence, since_key)
    :typing => @type_line(silence, since_key)
    :erasing(keys_left) => @erase(keys_left)
    :by_hand(keys_left, empties_input) => @press_by_hand(keys_left, empties_input)
  }

  if move is :press(_) {
    @last_key_at = now
    @last_progress_at = now
    @has_reply = false
    @shown_row = []
  }

  if move is :wait(time) and @is_pasting() { :wait(min(time, time_left)) } else { move }
}

fn Typist.note_empty_input(edit self) {
  @unerased_keys = 0
  @has_unknown_input = false
}

// If the router doesn't end the error's line, it's ended here.
fn Typist.await_end_of_error(edit self, silence: Duration, now: MonotonicTime) -> Move {
  if silence < @profile.echo_timeout() { return :wait(@profile.echo_timeout() - silence) }
  @hear("\n", now)
  :wait(0s)
}

fn Typist.halt(edit self, take reason: Reason) -> Move {
  stop = Stop { next: @next, is_unanswered: @is_unanswered, reason }
  @events.push(:stopped(stop))
  @stop = stop
  @activity = :resting
  :wait(0s)
}
