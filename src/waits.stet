// What the router has yet to finish. From an Enter until it reads a line again, or from a pager's
// key until the next page, it may be about to ask for a confirm, which takes any key for its
// answer.
import ./held_keys { HeldKeys }
import ./screen { Screen }

data Command {
  since: MonotonicTime,
  is_second: Bool = false,  // An earlier one hadn't finished, so the next prompt may be that one's.
}

// A key that the pager on the row may have read. One that was sent ahead of a running command's
// output may be read by any pager in it.
data PagerKey { sent_at: MonotonicTime, is_ahead: Bool }

pub type Waits { command: Command? = none, pager_key: PagerKey? = none }

pub fn Waits.new() -> Waits { Waits {} }

pub fn Waits.for_command(self) -> Bool { @command is not none }

pub fn Waits.for_page(self) -> Bool { @pager_key is not none }

pub fn Waits.note_enter(edit self, screen: Screen, now: MonotonicTime) {
  claim @for_command()

  @command = Command { since: now, is_second: @for_command() }
  @pager_key = if screen.may_show_pager() {
    PagerKey { sent_at: now, is_ahead: false }
  } else {
    none
  }
}

// A question, or part of a line, shows a command that no Enter of the relay's may have begun.
pub fn Waits.note_running_command(edit self, now: MonotonicTime) {
  if @command is none { @command = Command { since: now } }
}

// The router is reading a line again: at a prompt, at a question or in a banner.
pub fn Waits.end_command(edit self) { @command = none }

pub fn Waits.note_output(edit self) {
  if @pager_key is some(key) and not key.is_ahead { @pager_key = none }
}

pub fn Waits.note_page_request(edit self, now: MonotonicTime) {
  @pager_key = PagerKey { sent_at: now, is_ahead: false }
}

// A pager may read an errand's key.
pub fn Waits.note_errand_key(edit self, screen: Screen, now: MonotonicTime) {
  if screen.may_show_pager() {
    @pager_key = PagerKey { sent_at: now, is_ahead: @for_page() }
  } else if @for_command() and screen.shows_no_reply() {
    @pager_key = PagerKey { sent_at: now, is_ahead: true }
  }
}

// Takes a pager's key to be lost if it was sent by then.
pub fn Waits.give_up_on_page(edit self, time: MonotonicTime) {
  if @pager_key is some(key) and key.sent_at <= time { @pager_key = none }
}

// A question that reads a line counts as a prompt here.
pub fn Waits.sees_new_prompt(self, screen: Screen, held: HeldKeys) -> Bool {
  @for_command()
    and screen.input() is some(keys)
    and (keys.is_empty() or keys != held.entered_line)
    and not screen.shows_old_row()
    and not screen.may_show_confirm()
}

// Returns when the wait for the command ends if the router stays silent, or none if it wouldn't.
pub fn Waits.command_end(
  self,
  screen: Screen,
  held: HeldKeys,
  is_in_text: Bool,
  silent_since: MonotonicTime,
) -> MonotonicTime? {
  command = try @command
  profile = screen.profile.value
  if @sees_new_prompt(screen, held) {
    return command.since + if command.is_second { profile.echo_timeout() } else { 0s }
  }

  if screen.may_show_confirm() { return none }
  if is_in_text and screen.sight() is :blank { return silent_since + profile.echo_timeout() }

  // A line that stays on the row for this long, with no output after it, has lost its Enter.
  keys = if is_in_text and screen.sight() is :input(text) { text } else { try screen.input() }
  if keys.size <= held.entered_line.size { command.since + profile.prompt_timeout() } else { none }
}
