// Keys that were sent to the router's line editor. Erase keys may be lost or late, so only its
// output shows that they're gone.
part of typist

data Held {
  count: Size,
  last_sent_at: MonotonicTime,
  is_unseen: Bool,  // They went to no prompt that this connection has shown, so /erase is believed.
}

fn Typist.hold_keys(edit self, count: Size, now: MonotonicTime, is_unseen: Bool = false) {
  @held = Held { count, last_sent_at: now, is_unseen }
  @screen.forget_erasure()
}

fn Typist.note_hand_key(edit self, key: u8, now: MonotonicTime) {
  has_prompt = @screen.input() is not none

  // A confirm or a pager uses its key up. Any other row with no prompt may ask for a password,
  // whose keys are never shown.
  if @held is none and not @screen.shows_no_reply() {
    if @screen.may_show_confirm() or @screen.may_show_pager() { return @screen.mark_row() }
    if not has_prompt and not @is_in_text and @screen.is_whole() { return }
  }

  @screen.mark_row()
  if key is not ' '..='~' { return }
  is_unseen = @has_unknown_input and not has_prompt and (@held?.is_unseen else true)
  @hold_keys((@held?.count else 0) + 1, now, is_unseen)
}

// Returns whether the router may hold keys that the row doesn't show.
fn Typist.may_hide_input(self, now: MonotonicTime) -> Bool {
  count = max(@held?.count else 0, @screen.input()?.size else 0)
  if count == 0 or @screen.erased_columns() >= if @profile.erase.clears_line { 1 } else { count } {
    return false
  }

  is_empty = @screen.input()?.size == 0 or (@is_in_text and @screen.sight() is :blank)
  if not is_empty or not @screen.is_whole() { return true }

  // A row that hasn't changed may not show the keys yet, or they may have been dropped.
  if @screen.shows_no_reply() {
    is_echo_due = @held is some(held) and now - held.last_sent_at < @profile.echo_timeout()
    is_echo_due or not @screen.has_had_erasure()
  } else {
    now - @last_output_at < @profile.settle_time()
  }
}
