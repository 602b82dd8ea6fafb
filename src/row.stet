// One row of a terminal. A router shows an erasure by moving the cursor and writing over the old
// text, so its echo has to be drawn before it can be compared.

pub const bell: u8 = 0x07
pub const escape: u8 = 0x1b
pub const backspace: u8 = 0x08

// The cursor isn't followed further right than this, so that a few bytes can't make a huge row.
const max_jump_column = 4096

const parameter_bytes = ascii_set("0123456789;?")

// Spaces to the right of the cursor are left out of the text, since that's how an erasure looks.
pub type Row { pub readonly text: List<u8> = [], cursor: Size = 0 } where cursor <= text.size

pub fn Row.new() -> Row { Row {} }

pub fn Row.filled(width: Size) -> Row { Row { text: List.filled(width, '#'), cursor: width } }

pub fn Row.is_blank(self) -> Bool { @text.all(byte => byte == ' ') }

// If this is false, the next key wouldn't appear after the text.
pub fn Row.has_cursor_at_end(self) -> Bool { @cursor == @text.size }

pub spec fn is_plain(output: [u8]) -> Bool {
  every byte in output { ' ' <= byte <= '~' }
}

// Returns the row as it is after the output, which has no line feed. A control code that isn't
// known is drawn like a letter, so that it can never be part of an exact echo.
pub fn Row.after(self, output: [u8]) -> Row {
  // Plain text is added at the end, with nothing lost or changed.
  claim if @has_cursor_at_end() and is_plain(output) {
    result.text == @text + output and result.has_cursor_at_end()
  }

  var row = copy self, at = 0
  while at < output.size {
    if row.obey_escape(output[at..]) is some(size) {
      at += size
    } else {
      row.draw(output[at])
      at += 1
    }
  }

  row.trim()
  row
}

// Returns how many columns the output erases, of the row and of any plain text that it first adds.
pub fn Row.columns_erased_by(self, output: [u8]) -> Size {
  text_size = output.find_where(byte => byte < ' ') else output.size
  max(@after(output[..text_size]).text.size - @after(output).text.size, 0)
}

// Returns the row as it would be if its first columns hadn't been printed.
pub fn Row.without_first(self, columns: Size) -> Row {
  Row { text: @text[columns..], cursor: max(@cursor - columns, 0) }
}

fn Row.draw(edit self, byte: u8) {
  match byte {
    0x00 | 0x07 | 0x11 | 0x13 => {}  // These are padding, the bell and flow control.
    '\r' => @cursor = 0
    _ if byte == backspace => @move_left(1)
    else => {
      if @has_cursor_at_end() { @text.push(byte) } else { @text[@cursor] = byte }
      @cursor += 1
    }
  }
}

// If the output begins with an ANSI sequence that is known here, obeys it and returns its size.
fn Row.obey_escape(edit self, output: [u8]) -> Size? {
  if not output.starts_with([escape, '[']) { return none }
  end = output.skip(2, parameter_bytes)
  parameter = output[2..end]
  match try output.get(end) {
    'm' | 'h' | 'l' => {}  // Colors and modes don't change the text.
    'K' | 'J' if parameter.is_empty() or parameter == "0" => @text.truncate(@cursor)
    'K' if parameter == "2" => @text = List.filled(@cursor, ' ')
    'D' => @move_left(try distance(parameter))
    'C' => {
      column = @cursor + try distance(parameter)
      if column > max_jump_column { return none }
      @text.grow_to(column, ' ')
      @cursor = column
    }
    else => return none
  }

  end + 1
}

// To a terminal, a distance that's missing or 0 means 1.
fn distance(parameter: [u8]) -> u16? {
  if parameter.is_empty() { 1 } else { max(try u16.of(try parameter.parse_digits(10)), 1) }
}

// A terminal's cursor stops at the left edge.
fn Row.move_left(edit self, columns: Size) { @cursor = max(@cursor - columns, 0) }

fn Row.trim(edit self) {
  while @text.size > @cursor and @text[@text.size - 1] == ' ' { @text.truncate(@text.size - 1) }
}
