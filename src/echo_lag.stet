// Tells a try's own echo from the late echo of keys that were erased before it.
import ./held_keys { HeldKeys }
import ./screen { Echo, Screen }

// Keys from before this try whose erasure had no reply. They were dropped, or their echo is late.
data Late {
  count: Size,
  first_sent_at: MonotonicTime,
  lag: Duration? = none,  // until the first echo since, so the link is no slower than this
}

pub type EchoLag {
  late: Late? = none,
  pub readonly echoed_at: MonotonicTime? = none,  // when the whole try was, since its last key
}

pub fn EchoLag.new() -> EchoLag { EchoLag {} }

// Returns when the whole try was echoed, unless that echo could be an earlier try's.
pub fn EchoLag.own_echo_at(self) -> MonotonicTime? {
  if @late is none { @echoed_at } else { none }
}

pub fn EchoLag.forget_echo(edit self) { @echoed_at = none }

// Notes the keys that were erased, as more are about to follow them. Once some may be late, so may
// any reply, which then says nothing about the latest ones.
pub fn EchoLag.note_erased_keys(edit self, held: HeldKeys, screen: Screen) {
  keys = held.outstanding else return
  if edit @late is some(late) {
    late.count += keys.count
  } else if not keys.is_unseen and screen.erased_columns() == 0 and screen.shows_no_reply() {
    @late = Late { count: keys.count, first_sent_at: keys.first_sent_at }
  }
}

// Notes how much of a try the row shows, when these are the keys so far of a text of that size.
pub fn EchoLag.note_echo(edit self, echo: Echo, typed: [u8], size: Size, now: MonotonicTime) {
  claim @echoed_at is none or @echoed_at == old @echoed_at or @echoed_at == now

  shown = match echo {
    :exact => typed
    :behind(keys) => typed[..typed.size - keys]
    :gapped | :doubtful | :strange => return
  }

  is_whole = shown.size == size
  if is_whole and @echoed_at is none { @echoed_at = now }
  late = @late else return
  if not is_whole { @echoed_at = none }
  if not could_be_late(shown, late.count) {
    @late = none
  } else if late.lag is none and (is_whole or not shown.is_empty()) {
    @late = Late { ..late, lag: now - late.first_sent_at }
  }
}

// Returns how late an echo can be, if the one on the row could be an earlier try's.
pub fn EchoLag.lag(self) -> Duration? { @late?.lag }

// Returns whether an echo could be up to that many late keys, and then fewer of the try's own.
fn could_be_late(echo: [u8], late_keys: Size) -> Bool {
  for size in 1..=min(late_keys, echo.size) {
    if echo.starts_with(echo[size..]) { return true }
  }

  echo.is_empty()
}
