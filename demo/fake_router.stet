// A router's console, for the tests and the demo. It shares no code with the relay.

pub const prompt = "R1#"
pub const pager = " --More-- "
pub const error = "% Invalid input detected at '^' marker."
pub const save = "System configuration has been modified. Save? [yes/no]: "
pub const proceed = "Proceed with reload? [confirm]"
pub const bits = "How many bits in the modulus [512]: "
pub const help = "  LINE  Up to 240 characters"
pub const log_text = "%LINK-3-UPDOWN: Interface Serial0, changed state to up"
pub const log = "*Mar  1 00:04:12.345: {log_text}"

const ctrl_v: u8 = 0x16

// Where a log message is printed, and whether the typed text is shown again after it.
pub type Framing = after_echo | own_line | with_redraw | unended

// Something that happens to one key.
pub type Mishap = dropped | garbled | doubled | echo_lost | log_before(Framing) | log_after(Framing)

pub data Router {
  min_gap: Duration = 0s,  // A key that comes sooner after the last one is dropped.
  message: Text = log,
  ignored_key: u8? = none,
  has_help: Bool = true,                     // "?" asks for help, except in a banner or a password.
  mishaps: Map<Int, Mishap> = Map(),         // by the number of the key, from 0
  misread: Map<Int, u8> = Map(),             // what it takes those keys for
  interruptions: Map<Int, Framing> = Map(),  // log messages, by how many bytes are printed first
  printed: Int = 0,
  printed_row: Text = prompt,  // what has been printed since the last line feed
  keys: List<u8> = [],  // every key that was sent
  entered: List<Text> = [],  // every line that was run
  answers: List<(Text, Text)> = [],  // every question that was answered, and what it read
  asks: Map<Text, List<Text>> = usual_questions(),  // by the line that asks them
  questions: Deque<Text> = Deque(),  // those that are left, each with any output before it
  prompt: Text = prompt,
  buffer: Text = "",
  pages_left: Size = 0,
  wants_password: Bool = false,
  is_in_banner: Bool = false,
  is_quoting: Bool = false,  // The last key was Ctrl-V, so the next one is text, whatever it is.
  busy_until: MonotonicTime = MonotonicTime.distant_past(),
}

fn usual_questions() -> Map<Text, List<Text>> {
  Map.of_pairs([("reload in 10", [save, proceed]), ("crypto key generate rsa", [bits])])
}

// Returns what the router prints.
pub fn Router.press(edit self, sent: u8, now: MonotonicTime) -> Text {
  mishap = @mishaps.get(@keys.size)
  key = @misread.get(@keys.size) else sent
  @keys.push(sent)
  if now < @busy_until or key == @ignored_key { return "" }
  @busy_until = now + @min_gap

  can_be_damaged = key is ' '..='~' or key == ctrl_v
  match mishap {
    some(:dropped) => ""
    some(:garbled) if can_be_damaged => @reply_to(if key == '~' { '^' } else { '~' })
    some(:doubled) if can_be_damaged => @reply_to(key) + @reply_to(key)
    some(:echo_lost) if can_be_damaged => {
      _ = @take_key(key)
      ""
    }
    some(:log_before(framing)) => @print_log(framing) + @reply_to(key)
    some(:log_after(framing)) => @reply_to(key) + @print_log(framing)
    else => @reply_to(key)
  }
}

pub fn Router.print_log(self, framing: Framing) -> Text { @framed_log(framing, @row()) }

fn Router.framed_log(self, framing: Framing, row: Str) -> Text {
  match framing {
    :after_echo => "{@message}\r\n"
    :own_line => "\r\n{@message}\r\n"
    :with_redraw => "\r\n{@message}\r\n{row}"
    :unended => "\r\n{@message}"
  }
}

fn Router.row(self) -> Text {
  if @pages_left > 0 { return pager }
  if @question() is some(question) { return "{question}{shown(@buffer)}" }
  if @wants_password { return "Password: " }
  if @is_in_banner { shown(@buffer) } else { "{@prompt}{shown(@buffer)}" }
}

// A control key that was taken as text has two columns, as in "^U".
fn shown(text: [u8]) -> Text {
  text.map(key => if key is ' '..='~' { "{Char(key)}" } else { "^{Char(key ^ 0x40)}" }).join("")
}

pub fn Router.question(self) -> Text? {
  if @pages_left > 0 { none } else { (try @questions.first()).lines().last() }
}

// Returns the output before the next question, and then that or the prompt.
fn Router.next_row(self) -> Text {
  if @pages_left > 0 { pager } else { @questions.first() else @row() }
}

// Gives up on the question, and returns what the router prints.
pub fn Router.time_out(edit self) -> Text {
  _ = @questions.pop_front()
  @buffer = ""
  "\r\n{@next_row()}"
}

fn Router.take_answer(edit self, question: Str, text: Str) -> Text {
  @answers.push((question, text))
  @time_out()
}

// A log message may fall at any byte of the reply. It's printed whole, before the next one begins.
fn Router.reply_to(edit self, key: u8) -> Text {
  var output = ""
  for char in @take_key(key).chars {
    if @interruptions.get(@printed) is some(framing) {
      output.add(@framed_log(framing, @printed_row))
    }

    output.push_char(char)
    @printed += 1
    if char == '\n' { @printed_row = "" } else { @printed_row.push_char(char) }
  }

  output
}

fn Router.take_key(edit self, key: u8) -> Text {
  if @pages_left > 0 { return @turn_page(key) }
  is_quoted = replace(edit @is_quoting, false)
  if @question() is some(question) {
    is_confirm = question.ends_with("[confirm]")  // It reads its key without the line editor.
    if key == '\r' and (is_confirm or not is_quoted) { return @take_answer(question, copy @buffer) }
    if is_confirm { return "{Char(key)}{@take_answer(question, "{Char(key)}")}" }
  }

  match key {
    _ if is_quoted => @add_text(key)
    _ if key == ctrl_v => {
      @is_quoting = true
      ""
    }
    '?' if @has_help and not @is_in_banner and not @wants_password => "?\r\n{help}\r\n\r\n{@row()}"
    '\r' => "\r\n{@run(replace(edit @buffer, ""))}{@next_row()}"
    ' '..='~' => @add_text(key)
    0x08 | 0x7f => @erase(min(@buffer.size, 1))
    0x12 => "\r\n{@row()}"
    0x15 => @erase(@buffer.size)
    else => "\x07"
  }
}

fn Router.add_text(edit self, key: u8) -> Text {
  @buffer.push_char(Char(key))
  if @wants_password { "" } else { shown([key]) }
}

fn Router.erase(edit self, count: Size) -> Text {
  if count == 0 { return "\x07" }
  columns = shown(@buffer.bytes.last_items(count)).size
  @buffer.truncate(@buffer.size - count)
  erasure(columns)
}

fn erasure(count: Size) -> Text {
  "\x08".repeat(count) + " ".repeat(count) + "\x08".repeat(count)
}

// Any key but a space ends the listing.
fn Router.turn_page(edit self, key: u8) -> Text {
  @pages_left = if key == ' ' and @pages_left > 0 { @pages_left - 1 } else { 0 }
  page = if key == ' ' { "interface Serial{@pages_left}\r\n" } else { "" }
  "{erasure(pager.size)}{page}{@row()}"
}

fn Router.run(edit self, line: Str) -> Text {
  @entered.push(line)
  if @is_in_banner {
    @is_in_banner = not line.has('^')
    return ""
  }

  if @asks.get(line) is some(questions) {
    for question in questions { @questions.push_back(question) }
  }

  @wants_password = line == "enable"
  match line.words().list() {
    ["bad", ..] => "   ^\r\n{error}\r\n\r\n"
    ["banner", _, "^"] => {
      @is_in_banner = true
      "Enter TEXT message.  End with the character '^'.\r\n"
    }
    ["configure"] => {
      @prompt = "R1(config)#"
      ""
    }
    ["write"] => "[OK]\r\n"
    ["show", "version"] => "IOS 12.1\r\n"
    ["clean"] => {
      @pages_left = 1
      "old.bin\r\n"
    }
    ["show", "run"] => {
      @pages_left = 7
      "hostname R1\r\n"
    }
    else => ""
  }
}
