// Decides every key that a console is sent. It uses no port: it's told what the router printed and
// what time it is, and it keeps a list of events for the engineer.
import ./pace { Pace }
import ./paste { Event, Line, Reason, Stop }
import ./profile { Profile }
import ./screen { Screen }

const enter: u8 = '\r'

// The most keys that may be ahead of their echo, so that a router that stalls isn't flooded.
const max_unechoed_keys = 8

// What the console's connection does next. It asks again sooner if anything happens.
pub type Move = press(u8) | wait(Duration) | rest

type Activity = resting | seeking_prompt | typing

pub type Typist {
  profile: Frozen<Profile>,
  screen: Screen,
  pub readonly pace: Pace,
  activity: Activity = :resting,
  events: List<Event> = [],

  pub readonly lines: Frozen<List<Line>> = Frozen.of([]),
  pub readonly next: Size = 0,      // the first line that hasn't been entered
  is_unanswered: Bool = false,      // No prompt has followed the line before `next`.
  pub readonly stop: Stop? = none,  // why the paste is waiting for the engineer

  last_key_at: MonotonicTime = MonotonicTime.distant_past(),
  last_output_at: MonotonicTime = MonotonicTime.distant_past(),
  last_progress_at: MonotonicTime = MonotonicTime.distant_past(),
  has_reply: Bool = false,  // The router has printed something since the last key.
}

pub type Refusal = busy | paste_is_stopped

pub Refusal is Shown {
  fn text(self) -> Text {
    match self {
      :busy => "the relay is still typing"
      :paste_is_stopped => "a paste is stopped, so /resume or /abort it first"
    }
  }
}

pub fn Typist.new(profile: Profile) -> Typist {
  frozen = Frozen.of(profile)
  Typist { profile: frozen, screen: Screen.new(frozen), pace: Pace.new(profile) }
}

pub fn Typist.take_events(edit self) -> List<Event> { replace(edit @events, []) }

pub fn Typist.is_resting(self) -> Bool { @activity is :resting }

pub fn Typist.is_pasting(self) -> Bool {
  match @activity {
    :seeking_prompt | :typing => true
    :resting => false
  }
}

pub fn Typist.start(edit self, lines: Frozen<List<Line>>, now: MonotonicTime) fails Refusal {
  if not @is_resting() { fail :busy }
  if @stop is not none { fail :paste_is_stopped }
  @lines = lines
  @next = 0
  @is_unanswered = false
  @last_progress_at = now
  @activity = :seeking_prompt
}

// Forgets the screen, since the router may print anything before the console is back.
pub fn Typist.lose_console(edit self) {
  if @is_pasting() { @halt(:console_lost) }
  @screen = Screen.new(@profile)
  @is_unanswered = false
}

pub fn Typist.hear(edit self, output: [u8], now: MonotonicTime) {
  @last_output_at = now
  @has_reply = true
  for heard in @screen.hear(output) {
    @events.push(:heard(heard))

    // A command may run for as long as it keeps printing.
    if heard is :output(_) and @is_unanswered { @last_progress_at = now }
  }
}

pub fn Typist.step(edit self, now: MonotonicTime) -> Move {
  if @is_resting() { return :rest }
  if now < @last_key_at + @pace.gap { return :wait(@last_key_at + @pace.gap - now) }

  time_left = @last_progress_at + @profile.prompt_timeout() - now
  if time_left <= 0s {
    @halt(if @activity is :typing { :unsettled } else { :no_prompt(@screen.row().text) })
    return :rest
  }

  // Any output restarts this, so the time that a log message takes is never held against the echo.
  silence = now - max(@last_key_at, @last_output_at)
  move = match @activity {
    :resting => Move.rest
    :seeking_prompt => @seek_prompt(silence)
    :typing => @type_line(silence)
  }

  if move is :press(_) {
    @last_key_at = now
    @last_progress_at = now
    @has_reply = false
  }

  if move is :wait(time) { :wait(min(time, time_left)) } else { move }
}

fn Typist.seek_prompt(edit self, silence: Duration) -> Move {
  if silence < @profile.settle_time() { return :wait(@profile.settle_time() - silence) }
  prompt = @screen.empty_prompt() else return :wait(forever)
  if @is_unanswered {
    if not @has_reply { return :wait(forever) }
    @is_unanswered = false
    @events.push(:accepted(@next - 1))
  }

  if @next == @lines.value.size {
    @events.push(:finished)
    @activity = :resting
    return :rest
  }

  @screen.begin_typing(prompt)
  @activity = :typing
  :wait(0s)
}

fn Typist.type_line(edit self, silence: Duration) -> Move {
  echo = @screen.echo()
  if @lines.value[@next].get(@screen.typed().size) is some(key)
      and may_type_on(echo, @screen.typed().size) {
    @screen.expect_key(key)
    return :press(key)
  }

  // An exact echo has to stay exact for a moment, in case a stray character is on its way.
  patience = if echo is :exact { @profile.settle_time() } else { @profile.echo_timeout() }
  if silence < patience { return :wait(patience - silence) }
  if echo is :exact { return @press_enter() }
  @halt(:damaged(@screen.row().text))
  :rest
}

// Until the first key has been echoed, nothing shows that the router is listening.
fn may_type_on(echo: screen.Echo, typed: Size) -> Bool {
  echo is :exact or (echo is :behind(keys) and keys < min(typed, max_unechoed_keys))
}

fn Typist.press_enter(edit self) -> Move {
  @events.push(:entered(@next))
  @next += 1
  @is_unanswered = true
  @screen.end_typing()
  @pace.speed_up()
  @activity = :seeking_prompt
  :press(enter)
}

fn Typist.halt(edit self, take reason: Reason) {
  stop = Stop { next: @next, is_unanswered: @is_unanswered, reason }
  @events.push(:stopped(stop))
  @stop = stop
  @activity = :resting
}
