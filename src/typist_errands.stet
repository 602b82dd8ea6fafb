// Errands: the keys that are sent outside a paste, with no check of their echo.
part of typist

fn Typist.begin_errand(edit self, take keys: List<u8>, errand: Errand, now: MonotonicTime) {
  proved require @is_resting()

  @screen.end_typing()
  @last_progress_at = now
  @activity = :errand(keys, errand)
}

// Erases all that the router may be holding, and then asks for the row.
fn Typist.begin_full_erasure(edit self, errand: Errand, now: MonotonicTime) {
  proved require @is_resting()

  erasure = List.filled(@erasure_size(@held.worst_count(@screen)), @profile.erase.byte)
  if @is_in_text and not @profile.can_redraw { @screen.strand_keys() }
  if @held.outstanding is not none or @screen.input() is not none { @screen.await_erasure() }
  @begin_errand(if @profile.can_redraw { erasure + [redraw] } else { erasure }, errand, now)
}

// This ends with the last key and not a step later, since the reply to her Enter may come first.
fn Typist.run_errand(edit self, keys_left: [u8], errand: Errand, now: MonotonicTime) -> Move {
  proved require @activity is :errand(_, _)

  if errand is :leftovers and not @may_edit_row() {
    @activity = :resting
    return :wait(0s)
  }

  @is_owed_output = true
  @waits.note_errand_key(@screen, now)
  if @waits.for_command() { @held.extend_entered_line(keys_left[0]) }
  if errand is :her_line | :her_key { @follow_hand_key(keys_left[0], now) }

  if keys_left.size > 1 {
    @activity = :errand(keys_left[1..], errand)
  } else {
    if errand is not :her_key {
      @held.assume_empty()
      @quoted_key = none
    }

    if errand is :her_erasure { @held.note_her_erasure() }
    @events.push(:typed_by_hand)
    @activity = :resting
  }

  :press(keys_left[0])
}

fn Typist.follow_hand_key(edit self, key: u8, now: MonotonicTime) {
  proved require @activity is :errand(_, _)

  has_prompt = @screen.input() is not none

  // A confirm or a pager uses its key up. Any other row with no prompt may ask for a password,
  // whose keys are never shown.
  if @held.outstanding is none and not @screen.shows_no_reply() {
    if @screen.may_show_confirm() or @screen.may_show_pager() { return @screen.mark_row() }
    if not has_prompt and not @is_in_text and @screen.is_whole() { return }
  }

  if @screen.has_had_erasure() { @echo_lag.note_erased_keys(@held, @screen) }
  @screen.mark_row()
  if key is ' '..='~' {
    @held.note_hand_key(has_prompt, now)
    @screen.forget_erasure()
  }
}
