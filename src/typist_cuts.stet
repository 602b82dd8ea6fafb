// Stops the paste when the router may have run part of a line.
part of typist

// Returns the keys that the router may have run as a line, if there's a paste to tell of them.
fn Typist.cut_keys(self) -> List<u8>? {
  if @is_pasting() or @stop is not none { @screen.cut_keys() } else { none }
}

// A quoted character goes first, and so does a redraw that may show the keys after all.
fn Typist.may_judge_cut(self) -> Bool {
  @activity is not :typing
    or (@quoted_key is none and not (@screen.may_hide_keys() and @may_redraw()))
}

// The keys may yet be shown again, or a line end be followed by its log message.
fn Typist.patience_with_cut(self) -> Duration {
  is_line_end = not @is_in_text and @screen.row().is_blank()
  if is_line_end { @patience_with(:strange) } else { @profile.echo_timeout() }
}

// This stops even a paste that has stopped, but an error is still the first thing to know.
fn Typist.stop_at_cut(edit self, take keys: List<u8>) -> Move {
  proved require @is_pasting() or @stop is not none

  stop = Stop { next: @next, pending: @pending_line(), reason: :may_have_run(keys) }
  @activity = :resting
  @events.push(:stopped(stop))
  if @stop?.reason is not some(:error(_)) { @stop = stop }
  @screen.give_up_try()
  if not @is_in_text {
    @screen.end_typing()
    if @screen.input() is none { @waits.note_running_command(@last_output_at) }
  }

  :wait(0s)
}
