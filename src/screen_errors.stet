// Finds an error in the output, even if it follows the echo or log messages have cut it up.
part of screen

// Returns whether an error is on the row, though its line hasn't ended.
pub fn Screen.shows_error(self) -> Bool { @find_error(@row(), @raw) is not none }

// An error may be the output by itself, or the whole row if a log message split it. One that comes
// late may follow a prompt, a question or an echo.
fn Screen.find_error(self, row: Row, output: [u8]) -> List<u8>? {
  if @could_be_echo(row) { return none }
  alone = drawn(output)
  if format.any_fits(@profile.errors, alone) { return alone }
  start = try format.starts(@profile.errors, row.text).first_where(at => not @was_typed(row, at))
  before = row.text[..start]
  follows_prompt = @prompt_size(before) is not none or @profile.value.begins_with_question(before)
  follows_text = @prompt.is_empty() and is_subsequence(before, @expected)
  if start == 0 or follows_prompt or follows_text { row.text[start..] } else { none }
}

// Returns whether what looks like an error at that column is in the part of the echo that is right.
fn Screen.was_typed(self, row: Row, at: Size) -> Bool {
  if not @is_typing { return false }
  right = common_start(row.text, @expected)
  at < right and format.any_fits(@profile.errors, row.text[at..right])
}

// Returns the pieces as they were printed, since there's no telling where the message ends.
fn Screen.find_cut_error(edit self, interrupted: Row, output: [u8], message: [u8]) -> List<u8>? {
  ends_before = @completes_cut_error(interrupted, output)
  if not @could_be_echo(interrupted) { @cut_error.begin_in(@profile.value, interrupted.text) }
  ends_inside = @cut_error.hear_log(@profile.value, message)
  if ends_before or ends_inside { interrupted.text + message } else { none }
}

fn Screen.completes_cut_error(edit self, row: Row, output: [u8]) -> Bool {
  if not @could_be_echo(row) { return @cut_error.hear_output(drawn(output)) }
  if not output.is_empty() { @cut_error = CutError.new() }
  false
}
