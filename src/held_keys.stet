// The one record of what the router's line editor may be holding. The typist tells it of each key,
// erasure and Enter, and asks it how much to erase, and whether an unchecked Enter is safe.
import ./paste { max_line_size }
import ./screen { Screen, max_unechoed_keys }

// Keys that the router hasn't been seen to let go of.
pub data Outstanding {
  count: Size,
  first_sent_at: MonotonicTime,
  last_sent_at: MonotonicTime,
  is_unseen: Bool,  // They went to no prompt that this connection has shown, so /erase is believed.
}

pub type HeldKeys {
  // These go by what has been sent, and say how long the next erasure has to be.
  pub readonly unerased: Size = 0,  // keys of a line, with no Enter or erasure after them
  single_keys: Size = 0,            // those of /key, which the router may have acted on instead
  hand_line: List<u8> = [],         // her latest /type, in case its Enter was lost
  is_unknown: Bool = true,          // Someone may have typed there while the console was away.

  // An erasure may be lost, so this goes by what the router has shown, and outlasts one.
  pub readonly outstanding: Outstanding? = none,

  // While a command is waited for, this is what the router holds if its Enter was lost.
  pub readonly entered_line: List<u8> = [],
}

pub fn HeldKeys.new() -> HeldKeys { HeldKeys {} }

// Takes the row to be empty, as a try begins on it.
pub fn HeldKeys.begin_try(edit self) {
  @assume_empty()
  @outstanding = none
}

pub fn HeldKeys.note_typed_key(edit self, now: MonotonicTime) {
  @unerased += 1
  @hold(@unerased, now)
}

// A try's Enter or erasure has been sent.
pub fn HeldKeys.end_try(edit self) { @unerased = 0 }

// A log message may have swallowed the echo of some keys, so the next erasure covers them too.
pub fn HeldKeys.allow_for_hidden_keys(edit self) { @unerased = max(@unerased, max_unechoed_keys) }

// Enter has been pressed on those keys of a paste, or else on her own line.
pub fn HeldKeys.note_enter(edit self, pasted: [u8]?) {
  @entered_line = pasted else @hand_line
  @outstanding = none
}

// If the Enter was lost, her key joins its line.
pub fn HeldKeys.extend_entered_line(edit self, key: u8) {
  if key is ' '..='~' { @entered_line.push(key) }
}

pub fn HeldKeys.forget_entered_line(edit self) { @entered_line = [] }

// If the last Enter was lost, the router is still holding that many keys.
pub fn HeldKeys.doubt_enter(edit self, count: Size, sent_at: MonotonicTime) {
  @unerased = count
  if count > 0 { @hold(count, sent_at, is_unseen: true) }
}

pub fn HeldKeys.lose_console(edit self) {
  @is_unknown = true
  if edit @outstanding is some(keys) { keys.is_unseen = true }
}

pub fn HeldKeys.begin_hand_line(edit self, line: [u8]) {
  @unerased = line.size
  @hand_line = line
}

pub fn HeldKeys.begin_single_key(edit self) { @single_keys += 1 }

// A key of /type or /key has gone to the line editor.
pub fn HeldKeys.note_hand_key(edit self, has_prompt: Bool, now: MonotonicTime) {
  is_unseen = @is_unknown and not has_prompt and (@outstanding?.is_unseen else true)
  @hold((@outstanding?.count else 0) + 1, now, is_unseen)
}

// A paste erases her single keys first, even if no echo showed them.
pub fn HeldKeys.begin_paste(edit self) { @unerased += replace(edit @single_keys, 0) }

// An Enter or an erasure has been sent for all that the router may have held.
pub fn HeldKeys.assume_empty(edit self) {
  @unerased = 0
  @single_keys = 0
  @is_unknown = false
}

pub fn HeldKeys.note_her_erasure(edit self) {
  if @outstanding?.is_unseen == true { @outstanding = none }
}

fn HeldKeys.hold(edit self, count: Size, now: MonotonicTime, is_unseen: Bool = false) {
  first_sent_at = @outstanding?.first_sent_at else now
  @outstanding = Outstanding { count, first_sent_at, last_sent_at: now, is_unseen }
}

// Returns how many keys a paste has to erase.
pub fn HeldKeys.count(self, screen: Screen) -> Size {
  shown = if screen.sight() is :input(text) | :answer(text) { text.size } else { 0 }
  max(shown, @unerased + @single_keys)
}

// Returns how many there could be at worst, which is what /erase and /abort erase.
pub fn HeldKeys.worst_count(self, screen: Screen) -> Size {
  if @is_unknown { return max(max_line_size, @unerased + @single_keys) }
  max(@count(screen), @hand_line.size + @single_keys)
}

// Returns whether the router may be holding any key, which an unchecked Enter would enter too.
pub fn HeldKeys.may_be_any(
  self,
  screen: Screen,
  is_in_text: Bool,
  is_line_pending: Bool,
  last_output_at: MonotonicTime,
  now: MonotonicTime,
) -> Bool {
  @may_be_hidden(screen, is_in_text, last_output_at, now)
    or @are_evident(screen, is_in_text)
    or (is_line_pending and screen.holds_last_line())
}

// Returns whether the router may still be holding the pending line, because its Enter was lost.
pub fn HeldKeys.may_be_pending_line(self, screen: Screen, is_in_text: Bool) -> Bool {
  screen.holds_last_line() or @are_evident(screen, is_in_text)
}

// Returns whether the row shows keys, or some were sent with no erasure after them.
fn HeldKeys.are_evident(self, screen: Screen, is_in_text: Bool) -> Bool {
  match screen.sight() {
    // A log message can make a banner's entered line seem to be there still, even after an erasure.
    :input(_) if is_in_text and screen.shows_entered_row() and screen.holds_last_line() =>
      @unerased > 0
    :input(_) | :answer(_) => true
    :prompt(_) => @unerased > 0
    :pager | :unended_log | :blank | :other => @unerased > 0 or @is_unknown
  }
}

// Returns whether the router may hold keys that the row doesn't show.
fn HeldKeys.may_be_hidden(
  self,
  screen: Screen,
  is_in_text: Bool,
  last_output_at: MonotonicTime,
  now: MonotonicTime,
) -> Bool {
  profile = screen.profile.value
  count = max(@outstanding?.count else 0, screen.input()?.size else 0)
  needed_columns = if profile.erase.clears_line { 1 } else { count }
  if count == 0 or screen.erased_columns() >= needed_columns { return false }

  is_empty = screen.input()?.size == 0 or (is_in_text and screen.sight() is :blank)
  if not is_empty or not screen.is_whole() { return true }
  if not screen.shows_no_reply() {
    return not screen.has_had_erasure() and now - last_output_at < profile.settle_time()
  }

  // A row that hasn't changed may not show the keys yet, or they may have been dropped.
  is_echo_due = @outstanding is some(keys) and now - keys.last_sent_at < profile.echo_timeout()
  is_echo_due or not screen.has_had_erasure()
}
