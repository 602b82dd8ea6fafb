// Follows the keys that were sent to the router's line editor. Their echo may be late, and their
// erasure lost, so only the router's output shows what has become of them.
import ./screen { Echo, Screen }

// Keys that the router hasn't been seen to let go of, even if they were erased.
data Held {
  count: Size,
  first_sent_at: MonotonicTime,
  last_sent_at: MonotonicTime,
  is_unseen: Bool,  // They went to no prompt that this connection has shown, so /erase is believed.
}

// Keys from before this try whose erasure had no reply. They were dropped, or their echo is late.
data Late {
  count: Size,
  first_sent_at: MonotonicTime,
  lag: Duration? = none,  // until the first echo since, so the link is no slower than this
}

pub type SentKeys {
  held: Held? = none,
  late: Late? = none,
  pub readonly echoed_at: MonotonicTime? = none,  // when the whole try was, since its last key
}

pub fn SentKeys.new() -> SentKeys { SentKeys {} }

pub fn SentKeys.are_held(self) -> Bool { @held is not none }

// Returns when the whole try was echoed, unless that echo could be an earlier try's.
pub fn SentKeys.own_echo_at(self) -> MonotonicTime? {
  if @late is none { @echoed_at } else { none }
}

// Takes the router to hold this many keys in all.
pub fn SentKeys.hold(edit self, count: Size, now: MonotonicTime, is_unseen: Bool = false) {
  @held = Held { count, first_sent_at: @held?.first_sent_at else now, last_sent_at: now, is_unseen }
}

pub fn SentKeys.forget_echo(edit self) { @echoed_at = none }

pub fn SentKeys.lose_console(edit self) {
  if edit @held is some(held) { held.is_unseen = true }
}

pub fn SentKeys.note_her_erasure(edit self) {
  if @held?.is_unseen == true { @held = none }
}

pub fn SentKeys.note_hand_key(
  edit self,
  key: u8,
  edit screen: Screen,
  is_in_text: Bool,
  has_unknown_input: Bool,
  now: MonotonicTime,
) {
  has_prompt = screen.input() is not none

  // A confirm or a pager uses its key up. Any other row with no prompt may ask for a password,
  // whose keys are never shown.
  if @held is none and not screen.shows_no_reply() {
    if screen.may_show_confirm() or screen.may_show_pager() { return screen.mark_row() }
    if not has_prompt and not is_in_text and screen.is_whole() { return }
  }

  if screen.has_had_erasure() { @note_late_keys(screen) }
  screen.mark_row()
  if key is not ' '..='~' { return }
  is_unseen = has_unknown_input and not has_prompt and (@held?.is_unseen else true)
  @hold((@held?.count else 0) + 1, now, is_unseen)
  screen.forget_erasure()
}

// Returns whether the router may hold keys that the row doesn't show.
pub fn SentKeys.may_be_hidden(
  self,
  screen: Screen,
  is_in_text: Bool,
  last_output_at: MonotonicTime,
  now: MonotonicTime,
) -> Bool {
  profile = screen.profile.value
  count = max(@held?.count else 0, screen.input()?.size else 0)
  needed_columns = if profile.erase.clears_line { 1 } else { count }
  if count == 0 or screen.erased_columns() >= needed_columns { return false }

  is_empty = screen.input()?.size == 0 or (is_in_text and screen.sight() is :blank)
  if not is_empty or not screen.is_whole() { return true }
  if not screen.shows_no_reply() {
    return not screen.has_had_erasure() and now - last_output_at < profile.settle_time()
  }

  // A row that hasn't changed may not show the keys yet, or they may have been dropped.
  is_echo_due = @held is some(held) and now - held.last_sent_at < profile.echo_timeout()
  is_echo_due or not screen.has_had_erasure()
}

pub fn SentKeys.begin_try(edit self, screen: Screen) {
  @note_late_keys(screen)
  @held = none
  @echoed_at = none
}

// Once some keys may be late, so may any reply, which then says nothing about the latest ones.
fn SentKeys.note_late_keys(edit self, screen: Screen) {
  held = @held else return
  if edit @late is some(late) {
    late.count += held.count
  } else if not held.is_unseen and screen.erased_columns() == 0 and screen.shows_no_reply() {
    @late = Late { count: held.count, first_sent_at: held.first_sent_at }
  }
}

// Notes how much of a try the row shows, when these are the keys so far of a text of that size.
pub fn SentKeys.note_echo(edit self, echo: Echo, typed: [u8], size: Size, now: MonotonicTime) {
  claim @echoed_at is none or @echoed_at == old @echoed_at or @echoed_at == now

  shown = match echo {
    :exact => typed
    :behind(keys) => typed[..typed.size - keys]
    :gapped | :doubtful | :strange => return
  }

  is_whole = shown.size == size
  if is_whole and @echoed_at is none { @echoed_at = now }
  late = @late else return
  if not is_whole { @echoed_at = none }
  if not could_be_late(shown, late.count) {
    @late = none
  } else if late.lag is none and (is_whole or not shown.is_empty()) {
    @late = Late { ..late, lag: now - late.first_sent_at }
  }
}

// Returns how late an echo can be, if the one on the row could be an earlier try's.
pub fn SentKeys.lag(self) -> Duration? { @late?.lag }

// Returns whether an echo could be up to that many late keys, and then fewer of the try's own.
fn could_be_late(echo: [u8], late_keys: Size) -> Bool {
  for size in 1..=min(late_keys, echo.size) {
    if echo.starts_with(echo[size..]) { return true }
  }

  echo.is_empty()
}
