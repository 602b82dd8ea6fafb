// Errands: the keys that are sent outside a paste, with no check of their echo.
part of typist

fn Typist.begin_errand(edit self, take keys: List<u8>, errand: Errand, now: MonotonicTime) {
  proved require @is_resting()

  @screen.end_typing()
  @last_progress_at = now
  @activity = :errand(keys, errand)
}

// Erases all that the router may be holding, and then asks for the row.
fn Typist.begin_full_erasure(edit self, errand: Errand, now: MonotonicTime) {
  proved require @is_resting()

  known_keys = max(@shown_keys(), @hand_line.size + @hand_keys)
  keys_there = if @has_unknown_input { max_line_size } else { known_keys }
  erasure = List.filled(@erasure_size(keys_there), @profile.erase.byte)
  if @is_in_text and not @profile.can_redraw { @screen.strand_keys() }
  if @sent_keys.are_held() or @screen.input() is not none { @screen.await_erasure() }
  @begin_errand(if @profile.can_redraw { erasure + [redraw] } else { erasure }, errand, now)
}

// This ends with the last key and not a step later, since the reply to her Enter may come first.
fn Typist.run_errand(edit self, keys_left: [u8], errand: Errand, now: MonotonicTime) -> Move {
  proved require @activity is :errand(_, _)

  if errand is :leftovers and not @may_edit_row() {
    @activity = :resting
    return :wait(0s)
  }

  @is_owed_output = true
  @waits.note_hand_key(keys_left[0], @screen, now)
  if errand is :her_line | :her_key {
    @sent_keys.note_hand_key(keys_left[0], edit @screen, @is_in_text, @has_unknown_input, now)
  }

  if keys_left.size > 1 {
    @activity = :errand(keys_left[1..], errand)
  } else {
    if errand is not :her_key { @note_empty_input() }
    if errand is :her_erasure { @sent_keys.note_her_erasure() }
    @events.push(:typed_by_hand)
    @activity = :resting
  }

  :press(keys_left[0])
}
