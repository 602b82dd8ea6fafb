// One console's place in the relay, which outlasts the connections of the console and its engineer.
import shared_state { Queue, Visitor }
import ./account { Account }
import ./answer
import ./command { Order }
import ./paste { Event, Line, Refusal }
import ./profile { Profile }
import ./typist { Move, Typist }
import ./wording

// An engineer who falls further behind than this is detached, so that she can't hold up the router.
const max_unsent_bytes = 4 << 20

// Identifies one connection. A newer connection takes over from an older one, which may be dead
// without TCP having noticed, and whatever the older one does after that is ignored.
pub type Ticket = distinct Int

data Engineer { name: Text, ticket: Ticket }

pub type Station {
  typist: Typist,
  account: Account = Account.new(),
  has_new_orders: Bool = false,
  tickets_issued: Int = 0,
  console: Ticket? = none,
  engineer: Engineer? = none,
  unsent: Queue<Text> = Queue(),
  unsent_bytes: Int = 0,
}
  // Only a paste or an order sets a resting typist to work, or moves it to another line.
  claim every pub method except [paste, obey] {
    if old @typist.is_resting() { @typist.is_resting() and @typist.has_same_place(old @typist) }
  }

  // Nor does anything else but a step move one that is at work.
  claim every pub method except [paste, obey, step] { @typist.has_same_place(old @typist) }

  // No event is left waiting, where a new paste or a fix could change what it refers to.
  claim every pub method {
    if old @typist.untold().is_empty() { @typist.untold().is_empty() }
  }

  // A connection that has been replaced or has left never gets its place back.
  claim every pub method except [connect_console] { @console is none or @console == old @console }
  claim every pub method {
    @tickets_issued >= old @tickets_issued
      and (@engineer is none
        or @engineer == old @engineer
        or @engineer?.ticket == Ticket(@tickets_issued) and @tickets_issued > old @tickets_issued)
  }

pub data InUse { engineer: Text }

pub fn Station.new(profile: Profile) -> Station { Station { typist: Typist.new(profile) } }

pub fn Station.visit_tables(edit self, edit visitor: Visitor) {
  @account.visit_tables(edit visitor)
  @unsent.visit(edit visitor)
}

fn Station.issue_ticket(edit self) -> Ticket {
  @tickets_issued += 1
  Ticket(@tickets_issued)
}

fn Station.has_console(self, ticket: Ticket) -> Bool { @console == ticket }

pub fn Station.connect_console(edit self) -> Ticket {
  claim @console == result and Int(result) == @tickets_issued > old @tickets_issued

  if @console is some(older) { @disconnect_console(older) }
  ticket = @issue_ticket()
  @console = ticket
  @tell("console connected")
  ticket
}

pub fn Station.disconnect_console(edit self, ticket: Ticket) {
  claim if old @console != ticket { identical(self, old self) }

  if not @has_console(ticket) { return }
  @console = none
  @tell("console disconnected")
  @typist.lose_console()
  @publish()
}

pub fn Station.hear(edit self, ticket: Ticket, output: [u8], now: MonotonicTime) {
  claim if old @console != ticket { identical(self, old self) }
  claim if old @console == ticket { Typist.hear(output: output, now: now) called }

  if not @has_console(ticket) { return }
  @typist.hear(output, now)
  @publish()
}

// Returns none if another connection has taken over.
pub fn Station.step(edit self, ticket: Ticket, now: MonotonicTime) -> Move? {
  claim if result is some(move) { last Typist.step(now: now) returned move }
  claim if old @typist.is_resting() { result is not some(:press(_)) }
  claim @typist.lines == old @typist.lines
  spec is_enter = old @typist.is_pasting() and result is some(:press('\r' | '\n'))
  claim if is_enter and not old @typist.has_due_answer() {
    @typist.has_moved_on(old @typist)
  } else {
    @typist.next == old @typist.next
  }

  claim if old @console != ticket { result is none and identical(self, old self) }

  if not @has_console(ticket) { return none }
  @has_new_orders = false
  move = @typist.step(now)
  @publish()
  move
}

pub fn Station.needs_step(self, ticket: Ticket) -> Bool {
  @has_new_orders or not @has_console(ticket)
}

fn Station.has_engineer(self, ticket: Ticket) -> Bool { @engineer?.ticket == ticket }

// A console has one engineer at a time, and only she can take over from her own connection.
pub fn Station.attach(edit self, name: Str) -> Ticket fails InUse {
  claim fails == (old @engineer is some(attached) and attached.name != name)
  claim if succeeds {
    (@engineer is none or @engineer?.ticket == result)
      and Int(result) == @tickets_issued > old @tickets_issued
  }

  claim if fails { identical(self, old self) }

  if @engineer is some(attached) and attached.name != name {
    fail InUse { engineer: attached.name }
  }

  @drop_engineer()
  ticket = @issue_ticket()
  @engineer = Engineer { name, ticket }
  @tell_status()
  ticket
}

pub fn Station.detach(edit self, ticket: Ticket) {
  claim if old @engineer?.ticket != ticket { identical(self, old self) }
  claim @engineer?.ticket != ticket

  if @has_engineer(ticket) { @drop_engineer() }
}

fn Station.drop_engineer(edit self) {
  @engineer = none
  @unsent = Queue()
  @unsent_bytes = 0
}

pub fn Station.paste(edit self, ticket: Ticket, lines: Frozen<List<Line>>, now: MonotonicTime) {
  claim if old @engineer?.ticket != ticket { identical(self, old self) }

  // A paste is begun at its first line if the console is free, and else it changes nothing there.
  claim if old @engineer?.ticket == ticket and old @is_free() {
    @typist.is_pasting() and @typist.lines == lines and @typist.next == 0
  } else {
    identical(@typist, old @typist) and identical(@account, old @account)
  }

  if not @has_engineer(ticket) { return }
  if @console is none { return @refuse(:no_console) }
  @typist.start(lines, now) catch refusal { return @refuse(refusal) }
  @account = Account.new()
  @has_new_orders = true
  @tell("pasting {answer.command_count(lines.value).with_noun("line", "lines")}")
}

pub fn Station.obey(edit self, ticket: Ticket, order: Order, now: MonotonicTime) {
  claim if old @engineer?.ticket != ticket { identical(self, old self) }

  // These orders are her say. After any other, a resting typist is still at rest.
  claim if old @typist.is_resting() and not @typist.is_resting() {
    order is :resume(_) | :fix(_, _) | :answer(_) | :abort | :by_hand(_)
  }

  // Only /type brings an Enter whose line isn't checked.
  claim order is :by_hand(:line(_)) or old @typist.has_her_enter() or not @typist.has_her_enter()

  // Only /type, /key and /erase send keys that a confirm or a running command may get.
  claim order is :by_hand(_) or old @typist.has_her_keys() or not @typist.has_her_keys()

  // Only three of them set a stopped paste going, and only /abort gives it up.
  claim if order is not :resume(_) | :fix(_, _) | :answer(_) {
    @typist.has_same_place(old @typist)
      and (old @typist.is_pasting() or not @typist.is_pasting())
      and (order is :abort or old @typist.stop is none or @typist.stop == old @typist.stop)
  }

  // They go on from where she said, or else from where it stopped, and change no other line. If the
  // last Enter may have been lost, she has to say. Neither names an answer, or makes one.
  spec may_go_on = old @engineer?.ticket == ticket and old @is_waiting_for_her()
  spec before = old @typist.lines.value
  claim match order {
    :resume(none) if old @typist.may_have_lost_enter => identical(@typist, old @typist)
    :resume(some(line)) | :fix(line, _) if line < before.size and answer.is_answer(before[line]) =>
      identical(@typist, old @typist)
    :fix(_, text) if answer.is_answer(text) => identical(@typist, old @typist)
    :resume(from) if may_go_on and (from else 0) <= before.size => @typist.is_pasting()
      and @typist.next == (from else old @typist.next)
      and @typist.lines.value == before
    :fix(line, text) if may_go_on and line < before.size => @typist.is_pasting()
      and @typist.next == line
      and @typist.lines.value == before.with_item_at(line, text)
    :answer(text) if may_go_on and old @typist.takes_answer(text) =>
      @typist.is_pasting() and @typist.has_same_place(old @typist)
    :resume(_) | :fix(_, _) | :answer(_) => identical(@typist, old @typist)
    else => true
  }

  if not @has_engineer(ticket) { return }
  @carry_out(order, now) catch refusal { return @refuse(refusal) }
  @has_new_orders = true
  @publish()
}

spec fn Station.is_free(self) -> Bool {
  @console is not none and @typist.is_resting() and @typist.stop is none
}

spec fn Station.is_waiting_for_her(self) -> Bool {
  @console is not none and @typist.is_resting() and @typist.stop is not none
}

fn Station.carry_out(edit self, order: Order, now: MonotonicTime) fails Refusal {
  match order {
    :status => @tell_status()
    :pause => @typist.pause()
    :abort => {
      @typist.abort()
      if @console is not none { @typist.erase_leftovers(now) }
    }
    :resume(_) | :fix(_, _) | :answer(_) | :by_hand(_) if @console is none => fail :no_console
    :resume(from) => @typist.resume(from, now)
    :fix(line, text) => @typist.fix(line, text, now)
    :answer(text) => @typist.give_answer(text, now)
    :by_hand(keys) => @typist.type_by_hand(keys, now)
  }
}

// Tells her that what she sent was neither an order nor a paste that can be typed.
pub fn Station.refuse_input(edit self, ticket: Ticket, why: Str) {
  claim if old @engineer?.ticket != ticket { identical(self, old self) }

  if @has_engineer(ticket) { @tell("refused {why}") }
}

fn Station.refuse(edit self, refusal: Refusal) { @tell("refused {refusal.description}") }

fn Station.tell_status(edit self) {
  @tell(@status())
  @typist.show_row_again()
  @has_new_orders = true
}

pub fn Station.status(self) -> Text {
  console = if @console is none { "disconnected" } else { "connected" }
  progress = if @typist.stop is some(stop) {
    wording.stop(stop)
  } else if @typist.is_pasting() {
    lines = @typist.lines.value
    "{answer.command_count(lines[..@typist.next])} of {answer.command_count(lines)} lines entered"
  } else {
    "no paste under way"
  }

  "status console {console}, {@typist.pace.gap} between keys, {progress}"
}

// Returns the index of the next line, if a paste is waiting for the engineer.
pub fn Station.stopped_before(self) -> Size? { @typist.stop?.next }

pub fn Station.report(self) -> Text { @account.report(@typist.lines.value) }

fn Station.publish(edit self) {
  // The account is given each event once, in order.
  spec events = old @typist.untold()
  claim Account.record.calls.size == events.size
  claim before Account.record(_, event, lines) {
    events.get(Account.record.calls.size) == event and lines == old @typist.lines.value
  }

  for event in @typist.take_events() {
    @account.record(event, @typist.lines.value)
    @tell_of(event)
  }
}

fn Station.tell_of(edit self, event: Event) {
  match event {
    :heard(line) => @tell(wording.heard(line))
    :retyping(line, damage, row) =>
      @tell("retyping line {line + 1}: {damage.description}, in \"{wording.shown(row)}\"")
    :entered(_) => {}
    :answered(given) => @tell(wording.answered(given))
    :accepted(line) => @tell(wording.line(line, "ok", @typist.lines.value[line]))
    :rejected(line) => @tell(wording.line(line, "failed", @typist.lines.value[line]))
    :stopped(stop) => @tell(wording.stop(stop))
    :resumed(line) => @tell("resuming before line {line + 1}")
    :typed_by_hand => @tell("sent")
    :shown(row) => @tell("screen {wording.shown(row)}")
    :aborted => @tell("aborted")
    :finished => @tell("done: {@account.summary(@typist.lines.value)}")
  }
}

// Queues a line for the engineer, if there is one.
fn Station.tell(edit self, line: Str) {
  if @engineer is none { return }
  if @unsent_bytes + line.size > max_unsent_bytes { return @drop_engineer() }
  @unsent.push_back(line)
  @unsent_bytes += line.size
}

pub fn Station.has_news(self, ticket: Ticket) -> Bool {
  not @has_engineer(ticket) or not @unsent.is_empty()
}

// Returns what the engineer has yet to be sent, or none if she's no longer attached.
pub fn Station.take_news(edit self, ticket: Ticket) -> Text? {
  claim if old @engineer?.ticket != ticket { result is none and identical(self, old self) }

  if not @has_engineer(ticket) { return none }
  var news = ""
  while @unsent.pop_front() is some(line) { news.add("{line}\n") }
  @unsent_bytes = 0
  news
}
