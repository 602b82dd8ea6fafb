// Keys that were sent to the router's line editor. Erase keys may be lost or late, so only its
// output shows that they're gone.
part of typist

data Held {
  count: Size,
  first_sent_at: MonotonicTime,
  last_sent_at: MonotonicTime,
  is_unseen: Bool,  // They went to no prompt that this connection has shown, so /erase is believed.
}

fn Typist.hold_keys(edit self, count: Size, now: MonotonicTime, is_unseen: Bool = false) {
  @held = Held { count, first_sent_at: @held?.first_sent_at else now, last_sent_at: now, is_unseen }
  @screen.forget_erasure()
}

fn Typist.note_hand_key(edit self, key: u8, now: MonotonicTime) {
  has_prompt = @screen.input() is not none

  // A confirm or a pager uses its key up. Any other row with no prompt may ask for a password,
  // whose keys are never shown.
  if @held is none and not @screen.shows_no_reply() {
    if @screen.may_show_confirm() or @screen.may_show_pager() { return @screen.mark_row() }
    if not has_prompt and not @is_in_text and @screen.is_whole() { return }
  }

  if @screen.has_had_erasure() { @note_late_keys() }
  @screen.mark_row()
  if key is not ' '..='~' { return }
  is_unseen = @has_unknown_input and not has_prompt and (@held?.is_unseen else true)
  @hold_keys((@held?.count else 0) + 1, now, is_unseen)
}

// Returns whether the router may hold keys that the row doesn't show.
fn Typist.may_hide_input(self, now: MonotonicTime) -> Bool {
  count = max(@held?.count else 0, @screen.input()?.size else 0)
  if count == 0 or @screen.erased_columns() >= if @profile.erase.clears_line { 1 } else { count } {
    return false
  }

  is_empty = @screen.input()?.size == 0 or (@is_in_text and @screen.sight() is :blank)
  if not is_empty or not @screen.is_whole() { return true }

  // A row that hasn't changed may not show the keys yet, or they may have been dropped.
  if @screen.shows_no_reply() {
    is_echo_due = @held is some(held) and now - held.last_sent_at < @profile.echo_timeout()
    is_echo_due or not @screen.has_had_erasure()
  } else {
    now - @last_output_at < @profile.settle_time()
  }
}

// Keys from before this try whose erasure had no reply. They were dropped, or their echo is late.
data LateKeys {
  count: Size,
  first_sent_at: MonotonicTime,
  lag: Duration? = none,  // until the first echo since, so the link is no slower than this
}

// Once some keys may be late, so may any reply, which then says nothing about the latest try.
fn Typist.note_late_keys(edit self) {
  held = @held else return
  if edit @late_keys is some(late) {
    late.count += held.count
  } else if not held.is_unseen and @screen.erased_columns() == 0 and @screen.shows_no_reply() {
    @late_keys = LateKeys { count: held.count, first_sent_at: held.first_sent_at }
  }
}

// Takes note that the row shows this many of the try's keys.
fn Typist.note_echo(edit self, size: Size, now: MonotonicTime) {
  if size == @due_text().size and @echoed_at is none {
    @echoed_at = now
    if @late_keys is none { @last_progress_at = now }
  }

  late = @late_keys else return
  if size < @due_text().size { @echoed_at = none }
  if not could_be_late(@screen.typed()[..size], late.count) {
    @late_keys = none
  } else if late.lag is none and (size > 0 or @due_text().is_empty()) {
    @late_keys = LateKeys { ..late, lag: now - late.first_sent_at }
  }
}

// Returns whether an echo could be up to that many late keys, and then fewer of the try's own.
fn could_be_late(echo: [u8], late_keys: Size) -> Bool {
  for size in 1..=min(late_keys, echo.size) {
    if echo.starts_with(echo[size..]) { return true }
  }

  echo.is_empty()
}

// Returns when an echo that stays exact can be entered. By then it has to be this try's own, and
// any help for its last key has begun, if that key's Ctrl-V was lost.
fn Typist.enter_time(self, now: MonotonicTime) -> MonotonicTime {
  after_echo = (@echoed_at else now) + @profile.echo_timeout()
  if @late_keys?.lag is some(lag) {
    return max(after_echo, @last_key_at + @long_patience(lag + @profile.echo_timeout()))
  }

  if @due_text().last() is some(key) and @gets_ctrl_v(key) { after_echo } else { now }
}
