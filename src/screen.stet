// Follows the row that the router's cursor is on, as it would be if no log message had been
// printed.
//
// A message may come on a line of its own, or directly after the echo. When it ends, the echo may
// go on where it left off, or the router may print the prompt and the typed text again.
part screen_reading
part screen_logs
part screen_errors
part screen_erasures
part screen_questions
part screen_replies
part screen_cuts

import ./cut_error { CutError }
import ./format
import ./profile { Profile }
import ./row { Row }

// A longer line is broken here. This has room for every try at the longest pasted line.
const max_raw_size = 32 << 10

// A longer row isn't carried past a log message, unless it's the echo.
const max_carried_size = 2 << 10

// The most keys that may be ahead of their echo, so that a router that stalls isn't flooded.
pub const max_unechoed_keys = 8

// What a finished line held, apart from the echo.
pub type Heard = log(List<u8>) | output(List<u8>) | error(List<u8>)

// How the row compares with what has been typed.
pub type Echo =
  | exact
  | behind(keys: Size)  // It's right so far.
  | gapped              // Some keys are missing, but later ones are there.
  | doubtful            // It could be right, but a log message could have been read another way.
  | strange             // It has something that wasn't typed, such as the start of a log message.

// What the row is.
pub type Sight =
  | prompt(List<u8>)
  | input(List<u8>)   // the text after a prompt, or that was typed with none
  | answer(List<u8>)  // the text after the question that an answer was last typed at
  | pager
  | unended_log  // A log message has interrupted a prompt or an echo, and its line hasn't ended.
  | blank
  | other

pub type Screen {
  pub readonly profile: Frozen<Profile>,
  raw: List<u8> = [],             // the output since the last line feed
  carried: Reading = Reading {},  // the row that a log message interrupted, which `raw` continues
  above: Reading = Reading {},    // the last row that ended, in case a log message is what ended it
  cut_error: CutError = CutError.new(),
  pub readonly prompt: List<u8> = [],
  pub readonly expected: List<u8> = [],  // the prompt, and the keys that were typed at it
  is_typing: Bool = false,
  asked: Asked? = none,  // Those keys are an answer, and that prompt is its question.
  old_row: OldRow? = none,
  erasure: Erasure? = none,
  left_keys: LeftKeys? = none,
  is_given_up: Bool = false,  // This try is being erased, or is known to have been cut.

  // Keys that were typed with no prompt were left on a row that has ended, or were taken for the
  // start of a log message. So a blank row doesn't show that they've been erased.
  has_stranded_keys: Bool = false,

  // What came before the prompt, with just a log message in between. It may have been a line of
  // output, or the prompt's own beginning, which a redraw then shows.
  before_prompt: List<u8> = [],

  // The echo was already wrong where a whole log message began, so no message can explain it.
  pub readonly was_wrong_before_log: Bool = false,
} where expected.starts_with(prompt)

pub fn Screen.new(profile: Frozen<Profile>) -> Screen { Screen { profile } }

// Begins a try at a line, when the row has nothing but this prompt.
pub fn Screen.begin_typing(edit self, prompt: [u8]) {
  // Another try at the same line keeps the prompt as it was first read.
  is_retry = @is_typing and prompt == @prompt
  before_prompt = if is_retry { copy @before_prompt } else { @read(@raw).left_behind }

  // A prompt that was pieced together is set aside as it stands, so that it's never read otherwise.
  row = @row()
  is_whole = row == @draw_afresh(@raw)
  self = Screen {
    ..self,
    raw: if is_whole { @raw } else { [] },
    carried: if is_whole { Reading {} } else { Reading { row } },
    above: Reading {},
    prompt,
    expected: prompt,
    is_typing: true,
    asked: none,
    left_keys: none,
    is_given_up: false,
    has_stranded_keys: false,
    before_prompt,
    was_wrong_before_log: false,
  }
}

// After Enter, the next prompt may be a different one. So an exact echo is set aside as it stands,
// or a part of it could be taken for that prompt.
pub fn Screen.end_typing(edit self) {
  if @is_typing and @echo() is :exact {
    @carried = Reading { ..@read(@raw), is_entered: true }
    @raw = []
    @has_stranded_keys = false
  }

  @is_typing = false
}

pub fn Screen.typed(self) -> [u8] { @expected[@prompt.size..] }

pub fn Screen.expect_key(edit self, key: u8) {
  @commit_to_redraw()
  @expected.push(key)
  @erasure = none
  @was_wrong_before_log = false
}

pub fn Screen.row(self) -> Row { @read(@raw).row }

// A prompt ends at the first place that it could, so it has none of the text that follows it.
pub spec fn is_prompt(profile: Profile, text: [u8]) -> Bool {
  format.fits_any(profile.prompts, text)
    and every size in 0..text.size { not format.fits_any(profile.prompts, text[..size]) }
}

// Returns whether a log message on the row could have begun at another place.
pub fn Screen.is_in_doubt(self) -> Bool { @read(@raw).is_doubtful }

// Says that the row is wrong, and that no log message, ended or not, is seen to explain it.
pub spec fn Screen.is_plainly_wrong(self) -> Bool {
  (@row().text != @expected or not @row().has_cursor_at_end())
    and not @is_in_doubt()
    and (@echo() is not :strange or @sight() is :prompt(_) | :input(_) | :answer(_))
    and not @may_be_misread()
}

pub fn Screen.sight(self) -> Sight {
  claim if result is :prompt(text) { text == @row().text and is_prompt(@profile.value, text) }
  claim if result is :blank { @row().text.all(byte => byte == ' ') }

  row = @row()
  is_text = @holds_typed_text(row)
  answer = @answer_on(row)
  if not is_text and answer is none and @is_bare_prompt(row) { return :prompt(row.text) }
  if not is_text and format.any_fits(@profile.pagers, row.text) { return :pager }
  if @hidden_by(row) is some(hidden) and (@is_typing or @is_bare_prompt(hidden)) {
    return :unended_log
  }

  if is_text { return :input(row.text) }
  if answer is some(text) { return :answer(text) }
  if @prompt_size(row.text) is some(size) { return :input(row.text[size..]) }
  if row.is_blank() and not @has_stranded_keys { :blank } else { :other }
}

fn Screen.is_typing_text(self) -> Bool { @is_typing and @prompt.is_empty() }

// What was typed with no prompt, as in a banner, is input even if it looks like a prompt or a
// pager.
fn Screen.holds_typed_text(self, row: Row) -> Bool {
  if not @prompt.is_empty() { return false }
  if @is_typing { not row.text.is_empty() } else { not row.is_blank() and @is_right_so_far(row) }
}

fn Screen.prompt_size(self, text: [u8]) -> Size? { format.shortest_head(@profile.prompts, text) }

fn Screen.is_bare_prompt(self, row: Row) -> Bool {
  @prompt_size(row.text) == row.text.size and row.has_cursor_at_end()
}

pub fn Screen.echo(self) -> Echo {
  claim (result is :exact | :doubtful)
    or not (@row().text == @expected and @row().has_cursor_at_end())
  claim if result is :exact {
    @row().text == @expected and @row().has_cursor_at_end() and not @is_in_doubt()
  }

  Reading { row, is_doubtful, .. } = @read(@raw)
  if not @could_be_echo(row) or not row.has_cursor_at_end() { return :strange }
  if is_doubtful { return :doubtful }
  if row.text == @expected { return :exact }
  if @is_right_so_far(row) { :behind(@expected.size - row.text.size) } else { :gapped }
}

// Returns whether a log message may have spoiled the picture of the row. One may have hidden a part
// of the prompt too, and no damage to a key explains a different prompt.
pub fn Screen.may_be_misread(self) -> Bool {
  reading = @read(@raw)
  if reading.is_doubtful or reading.may_lack_keys { return true }
  if reading.row.text == @expected { return false }
  reading.may_hold_redraw or not reading.row.text.starts_with(@prompt)
}

pub fn Screen.may_lack_keys(self) -> Bool { @read(@raw).may_lack_keys }

// A Ctrl-V whose character was lost makes the next key text, even an erase key. This returns
// whether a log message may have swallowed such a key's echo, and no redraw has come since.
pub fn Screen.may_hide_quoted_key(self) -> Bool {
  @has_had_ctrl_v() and @row() != @draw_afresh(@raw)
}

pub fn Screen.has_had_ctrl_v(self) -> Bool { @is_typing and @typed().any(key => @gets_ctrl_v(key)) }

pub fn Screen.began_with_ctrl_v(self) -> Bool {
  @is_typing and @typed().first() is some(key) and @gets_ctrl_v(key)
}

// Only a banner's lines have no prompt, and they get no Ctrl-V.
pub fn Screen.gets_ctrl_v(self, key: u8) -> Bool {
  not @prompt.is_empty() and @profile.quoted.bytes.has(key)
}

pub fn Screen.shows_entered_row(self) -> Bool { @read(@raw).is_entered }

// Returns whether the row is still the line that was typed last, though a log message may hide it.
pub fn Screen.holds_last_line(self) -> Bool {
  not @is_answer_one_key() and @is_either_row(@row(), row => row.text == @expected)
}

// Takes in the router's output, and returns what was in the lines that it finished.
pub fn Screen.hear(edit self, output: [u8]) -> List<Heard> {
  claim @prompt == old @prompt and @expected == old @expected and @profile == old @profile

  var heard = List<Heard>()
  for byte in output {
    if byte == '\n' or @raw.size >= max_raw_size { heard.append(@end_line()) }

    // Some routers put the carriage return after the line feed.
    if byte != '\n' and not (byte == '\r' and @raw.is_empty()) {
      @raw.push(byte)
      if edit @erasure is some(erasure) { erasure.last_line.push(byte) }
    }
  }

  if @is_typing_text() and heard.any(line => line is not :log(_)) { @has_stranded_keys = true }

  heard
}

fn Screen.end_line(edit self) -> List<Heard> {
  spec ended = without_returns(old @raw)

  // If a line ends in a log message, and the echo was right up to where that began, then the
  // message is reported and the echo is carried on, still right. The exceptions are a line that may
  // be all echo, one that holds an error, and one that would take too long to search.
  claim every at in 0..ended.size {
    if format.fits_any(@profile.logs, ended[at..])
        and old @is_right_so_far(old @read_before_log(ended[..at]).row)
        and not old @could_be_echo(old @read(ended).row)
        and old @can_search(ended, format.starts(@profile.logs, ended))
        and not result.any(heard => heard is :error(_)) {
      result.any(heard => heard is :log(_))
        and @raw.is_empty()
        and @is_right_so_far(@carried.row)
        and not @was_wrong_before_log
    }
  }

  // However long a router talks, what is kept of its finished lines doesn't grow.
  claim @raw.is_empty() and @carried.row.text.size <= max(max_carried_size, @expected.size)

  line = copy without_returns(@raw)
  whole = @read(line)
  if edit @erasure is some(erasure) { erasure = Erasure { columns: erasure.all_columns() } }
  @raw = []

  // A pasted line may itself look like a log message.
  is_echo = @could_be_echo(whole.row)
  if not is_echo and @find_log(line) is some((start, interrupted)) {
    @follow_row(interrupted, line, start)
    return @pick_out_log(line, start, interrupted)
  }

  @follow_row(whole, line, none)
  completes_error = @completes_cut_error(whole.row, line)
  error = @find_error(whole.row, line) else if completes_error { whole.row.text } else { none }
  @carried = Reading {}
  if error is some(text) {
    @cut_error = CutError.new()
    @above = Reading {}  // A log message mustn't bring it back, to be reported twice.
    return [:error(text)]
  }

  if whole.is_empty() {
    @above.ending = :blank_line
  } else {
    @above = whole
    if whole.ending is :unended { @above.ending = :line_end }
  }

  @as_output(whole.row, line)
}

fn Screen.follow_row(edit self, ended: Reading, line: [u8], log_start: Size?) {
  if @old_row is some(marked) { @old_row = marked.after_line(ended.row, line, log_start) }
  @follow_keys(ended, line, log_start)
}

// The echo and paging prompts aren't passed on.
fn Screen.as_output(self, row: Row, output: [u8]) -> List<Heard> {
  is_pager = format.any_fits(@profile.pagers, row.text)
  if @could_be_echo(row) or is_pager or output.is_empty() { [] } else { [:output(drawn(output))] }
}

fn Screen.is_right_so_far(self, row: Row) -> Bool {
  row.text.starts_with(@prompt) and @expected.starts_with(row.text)
}

// Returns whether the row is the prompt and what was typed, though perhaps with keys missing.
// With no prompt, a short error or log message may look like that too, and isn't taken for it.
fn Screen.could_be_echo(self, row: Row) -> Bool {
  if not row.text.starts_with(@prompt) or not is_subsequence(row.text, @expected) { return false }
  if not @prompt.is_empty() or @is_right_so_far(row) { return true }
  format.starts(@profile.errors + @profile.logs, row.text).is_empty()
}

fn is_subsequence(part: [u8], whole: [u8]) -> Bool {
  claim if part == whole { result }

  var found = 0
  for byte in whole {
    if part.get(found) == byte { found += 1 }
  }

  found == part.size
}

fn without_returns(line: [u8]) -> [u8] {
  line[..(line.find_last_where(byte => byte != '\r') else return []) + 1]
}

fn drawn(output: [u8]) -> List<u8> { Row.new().after(output).text }
