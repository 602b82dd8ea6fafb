// Finds a question on the row. Whether one may be asked just now is for the typist to say.
part of screen

// A confirm reads one key, and any other question reads a line.
pub data Question { text: List<u8>, is_confirm: Bool }

// `line_prompt` is where the line that asked was typed.
data Asked { is_confirm: Bool, line_prompt: List<u8> }

// Returns the question that the router seems to be waiting at.
pub fn Screen.question(self) -> Question? {
  claim if result is some(question) {
    @row().text.ends_with(question.text) and is_question(@profile.value, question)
  }

  reading = @read(@raw)
  question = try @question_in(reading)
  if @hidden_by(reading.row) is none { question } else { none }
}

pub spec fn is_question(profile: Profile, question: Question) -> Bool {
  question.is_confirm == format.fits_any(profile.confirms, question.text)
    and (question.is_confirm or format.fits_any(profile.questions, question.text))
    and not format.fits_any(profile.prompts, question.text)
}

// Returns the question before a log message whose line hasn't ended.
pub fn Screen.hidden_question(self) -> Question? { @question_in(try @behind_log()) }

fn Screen.question_in(self, reading: Reading) -> Question? {
  row = reading.row
  if reading.is_entered or not row.has_cursor_at_end() { return none }
  text = reading.last_line()
  is_confirm = format.any_fits(@profile.confirms, text)
  if not is_confirm and not format.any_fits(@profile.questions, text) { return none }

  // What is typed at a prompt or a question may end like a question.
  if @answer_on(row) is not none { return none }
  if @prompt_size(row.text) is not none or @prompt_size(text) is not none { return none }
  if format.any_fits(@profile.pagers, text) { none } else { Question { text, is_confirm } }
}

// Begins a try at an answer, when the row ends with its question.
pub fn Screen.begin_answer(edit self, question: Question) {
  line_prompt = if @asked is some(asked) { copy asked.line_prompt } else { copy @prompt }
  row = @row()
  if row.text.size > question.text.size {
    @carried = Reading { row: row.without_first(row.text.size - question.text.size) }
    @raw = []
  }

  @begin_typing(question.text)
  @asked = Asked { is_confirm: question.is_confirm, line_prompt }
}

// Takes a confirm to be answered with this character, which may be echoed, or else with Enter.
pub fn Screen.answer_confirm(edit self, confirm: Question, text: [u8]) {
  @begin_answer(confirm)
  @end_typing()
  @expected.extend(text)
}

fn Screen.is_answer_one_key(self) -> Bool {
  @asked is some(asked) and (asked.is_confirm or @typed().is_empty())
}

// If the one key of the last answer was lost, a log message may have had its question shown again.
pub fn Screen.may_have_lost_answer_to(self, question: Question) -> Bool {
  is_same = question.text.ends_with(@prompt) or @prompt.ends_with(question.text)  // One may be cut.
  is_same and @is_answer_one_key() and @read(@raw).replaces_entered
}

fn Screen.answer_on(self, row: Row) -> List<u8>? {
  if @asked is not some(Asked { is_confirm: false, .. }) { return none }
  text = try row.text.strip_prefix(@prompt)
  if text.is_empty() { none } else { copy text }
}

// Returns whether the router is waiting for keys somewhere other than at this question.
pub fn Screen.has_left(self, question: Question) -> Bool {
  reading = @read(@raw)
  if (@is_typing and @could_be_echo(reading.row)) or @behind_log() is not none { return false }
  if reading.last_line() == question.text { return false }
  @ends_in_confirm(reading.row)
    or (not reading.last_line().starts_with(question.text) and @awaits_keys(reading.last_line()))
}

// Returns whether the row is still this question's, though a log message may hide it, or an erasure
// may have run into it.
pub fn Screen.is_at(self, question: Question) -> Bool {
  reading = @behind_log() else @read(@raw)
  text = reading.last_line()
  text.starts_with(question.text) or (not text.is_empty() and question.text.starts_with(text))
}

fn Screen.awaits_keys(self, text: [u8]) -> Bool {
  @prompt_size(text) is not none
    or @profile.value.begins_with_question(text)
    or format.any_fits(@profile.pagers, text)
}

// Returns whether the prompt is back, with keys of an answer that came too late for their question.
pub fn Screen.shows_late_keys(self) -> Bool {
  @asked is some(asked)
    and @row().text.strip_prefix(asked.line_prompt) is some(keys)
    and is_subsequence(keys, @typed())
}

// Returns whether a key might be read by a confirm, even one that a log message has run into.
pub fn Screen.may_show_confirm(self) -> Bool {
  row = @row()
  if (@is_typing or @prompt.is_empty()) and @could_be_echo(row) { return false }
  @is_either_row(row, either => @ends_in_confirm(either))
}

fn Screen.ends_in_confirm(self, row: Row) -> Bool {
  not format.starts(@profile.confirms, row.text).is_empty()
    and @prompt_size(row.text) is none
    and not format.any_fits(@profile.pagers, row.text)
    and not (@answer_on(row) is not none and @could_be_echo(row))
}

// Returns whether what follows a log message is more likely a line of its own than the rest of the
// row before it. The bytes don't show which, and a question mustn't borrow an earlier line's words.
fn Screen.may_begin_line(self, afresh: Row) -> Bool {
  if afresh.is_blank() { return false }
  before = @carried.last_line()
  if afresh.text.starts_with(before) or @profile.value.asks(before) { return true }
  match @carried.ending {
    :unended => false
    :line_end => before.last() != ' ' and begins_sentence(afresh)
    :blank_line => true
  }
}

fn begins_sentence(row: Row) -> Bool { row.text.first() is some('A'..='Z' | '%') }

// Returns the end of the question that can't be an earlier line's. If a log message's line isn't
// ended, it swallows the rest of the line that it cuts, which then seems to run on into the next.
pub fn Screen.last_sentence(self) -> List<u8> {
  reading = @read(@raw)
  copy reading.text_from(max(reading.line_start, reading.sentence_start))
}
