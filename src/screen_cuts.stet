// Sees when the router may have read one of a try's keys as Enter, and run those before it.
part of screen

// What came first after a row had ended, apart from log messages.
type Sequel = nothing | just_logs | prompt | output

// A try's keys, as they stood on a row that has ended.
data LeftKeys {
  keys: List<u8>,
  has_echo: Bool,  // The first of them was typed, and isn't a log message's.
  sequel: Sequel,
}

// From here on, the try's keys may vanish from the row with no harm done.
pub fn Screen.give_up_try(edit self) {
  @left_keys = none
  @is_given_up = true
}

// Notes the keys on a row that has just ended, with that line of output.
fn Screen.follow_keys(edit self, ended: Reading, line: [u8], log_start: Size?) {
  if not @is_typing or @is_given_up { return }
  is_log = log_start is not none
  if log_start == 0 { @note_sequel(:just_logs) }
  if @has_erased_own_keys(line) { @left_keys = none }
  if ended.row.text.strip_prefix(@prompt) is some(keys) and @is_same_try(keys) {
    // A longer row has other output after its echo.
    is_echo = keys.size <= @typed().size
    right_size = common_start(keys, @typed())
    @left_keys = LeftKeys {
      keys: if is_echo { keys } else { keys[..right_size] },
      has_echo: right_size > 0 and keys.size > ended.borrowed_keys,
      sequel: if not is_echo { :output } else if is_log { :just_logs } else { :nothing },
    }

    return
  }

  // Once a banner is announced, the router shows nothing more.
  if line.is_empty() or format.any_fits(@profile.text_openers, ended.row.text) { return }
  is_prompt = @prompt_size(ended.row.text) is not none
  @note_sequel(if is_prompt { :prompt } else if is_log { :just_logs } else { :output })
}

fn Screen.note_sequel(edit self, sequel: Sequel) {
  if edit @left_keys is some(left) and left.sequel is :nothing | :just_logs { left.sequel = sequel }
}

fn Screen.is_same_try(self, keys: [u8]) -> Bool {
  left = @left_keys else return true
  if @prompt.is_empty() and (keys.is_empty() or keys.first() != @typed().first()) { return false }
  (left.sequel is :just_logs and keys.starts_with(left.keys)) or not @has_lost(left, keys)
}

// A key may be garbled into an erase key. This returns whether the row had the try's keys till
// then.
fn Screen.has_erased_own_keys(self, output: [u8]) -> Bool {
  output.find(row.backspace) is some(at)
    and @read(output[..at]).row.text.strip_prefix(@prompt) is some(keys)
    and @is_same_try(keys)
}

// Returns whether a row with these keys lacks those that were left. It may have just the later
// ones, which were on their way, even if they look the same.
fn Screen.has_lost(self, left: LeftKeys, keys: [u8]) -> Bool {
  if not left.has_echo { return false }
  if left.sequel is :output and @may_ask_for_help(left) {
    return left.keys.size > 1 and keys.first() != left.keys.first()
  }

  if keys.first() != left.keys.first() { return true }
  later = @keys_after_cut(left)
  if left.sequel is :just_logs { later.starts_with(keys) } else { is_subsequence(keys, later) }
}

// The next key was the one read as Enter, unless its Ctrl-V was.
fn Screen.keys_after_cut(self, left: LeftKeys) -> [u8] {
  next = @typed().get(left.keys.size) else return []
  @typed()[left.keys.size + if @gets_ctrl_v(next) { 0 } else { 1 }..]
}

// Help ends the row too, and the row that comes after it lacks the key that asked.
fn Screen.may_ask_for_help(self, left: LeftKeys) -> Bool {
  not @prompt.is_empty() and left.keys.last() is some(key) and (key == '?' or @gets_ctrl_v(key))
}

// Returns the keys of this try that the router seems to have taken for a whole line.
pub fn Screen.cut_keys(self) -> List<u8>? {
  left = try @left_keys
  if not @is_typing or @typed().is_empty() or @has_erased_own_keys(@raw) { return none }
  text = @row_behind_log().text
  is_cut = if @prompt.is_empty() {
    @shows_cut_text(left, text)
  } else if @asked is none {
    @shows_cut_line(left, text)
  } else {
    text.strip_prefix(@prompt) is some(keys) and @has_lost(left, keys)
  }

  if is_cut { left.keys } else { none }
}

fn Screen.shows_cut_line(self, left: LeftKeys, text: [u8]) -> Bool {
  // What follows a log message may have been taken for more of the row.
  last_part = @draw_afresh(@raw)
  if last_part.text.size < text.size and not @could_be_echo(@row()) and @behind_log() is none {
    if @is_bare_prompt(last_part) { return @has_lost(left, []) }
    if @shows_question_after(left, last_part.text) { return true }
  }

  if text.strip_prefix(@prompt) is some(keys) { return @has_lost(left, keys) }
  if @prompt_size(text) is some(size) { return @has_lost(left, text[size..]) }
  is_bare = @follows_bare_line_end(left) and is_subsequence(text, @keys_after_cut(left))
  @shows_question_after(left, text) or (is_bare and left.has_echo and not @may_ask_for_help(left))
}

fn Screen.follows_bare_line_end(self, left: LeftKeys) -> Bool {
  left.sequel is :nothing and @is_whole()
}

// A pager counts too. The later keys may have been echoed at a question that reads a line.
fn Screen.shows_question_after(self, left: LeftKeys, text: [u8]) -> Bool {
  if not left.has_echo or @may_ask_for_help(left) { return false }
  if @profile.value.asks(text) or format.any_fits(@profile.pagers, text) { return true }
  format.shortest_head(@profile.questions, text) is some(size)
    and is_subsequence(text[size..], @keys_after_cut(left))
}

// The banner's last line brings a prompt, and any other just a line end.
fn Screen.shows_cut_text(self, left: LeftKeys, text: [u8]) -> Bool {
  if left.keys.is_empty() { return @follows_bare_line_end(left) and text.is_empty() }
  is_bare = @follows_bare_line_end(left) and is_subsequence(text, @typed())
  (is_bare or @prompt_size(text) is not none) and @has_lost(left, text)
}

// Returns whether a log message may have swallowed some of the row.
pub fn Screen.may_hide_keys(self) -> Bool {
  @may_lack_keys() or @is_in_doubt() or @row_behind_log() != @row()
}

fn common_start(text: [u8], other: [u8]) -> Size {
  var size: Size = 0
  while size < text.size and other.get(size) == text[size] { size += 1 }
  size
}
