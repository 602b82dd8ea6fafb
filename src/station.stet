// One console's place in the relay, which outlasts the connections of the console and its engineer.
import shared_state { Queue, Visitor }
import ./account { Account }
import ./command { Order }
import ./paste { Event, Line, Refusal }
import ./profile { Profile }
import ./typist { Move, Typist }
import ./wording

// An engineer who falls further behind than this is detached, so that she can't hold up the router.
const max_unsent_bytes = 4 << 20

// Identifies one connection. A newer connection takes over from an older one, which may be dead
// without TCP having noticed, and whatever the older one does after that is ignored.
pub type Ticket = distinct Int

data Engineer { name: Text, ticket: Ticket }

pub type Station {
  typist: Typist,
  account: Account = Account.new(),
  has_new_orders: Bool = false,
  tickets_issued: Int = 0,
  console: Ticket? = none,
  engineer: Engineer? = none,
  unsent: Queue<Text> = Queue(),
  unsent_bytes: Int = 0,
}
  // A connection that has been replaced or has left never gets its place back.
  claim every pub method {
    @tickets_issued >= old @tickets_issued
      and (@engineer is none
        or @engineer == old @engineer
        or @engineer?.ticket == Ticket(@tickets_issued) and @tickets_issued > old @tickets_issued)
  }

pub data InUse { engineer: Text }

pub fn Station.new(profile: Profile) -> Station { Station { typist: Typist.new(profile) } }

pub fn Station.visit_tables(edit self, edit visitor: Visitor) {
  @account.visit_tables(edit visitor)
  @unsent.visit(edit visitor)
}

fn Station.issue_ticket(edit self) -> Ticket {
  @tickets_issued += 1
  Ticket(@tickets_issued)
}

fn Station.has_console(self, ticket: Ticket) -> Bool { @console == ticket }

pub fn Station.connect_console(edit self) -> Ticket {
  claim if old @typist.is_resting() { @typist.is_resting() }

  if @console is some(older) { @disconnect_console(older) }
  ticket = @issue_ticket()
  @console = ticket
  @tell("console connected")
  ticket
}

pub fn Station.disconnect_console(edit self, ticket: Ticket) {
  claim if old @typist.is_resting() { @typist.is_resting() }
  claim if old @console != ticket { identical(self, old self) }

  if not @has_console(ticket) { return }
  @console = none
  @tell("console disconnected")
  @typist.lose_console()
  @publish()
}

pub fn Station.hear(edit self, ticket: Ticket, output: [u8], now: MonotonicTime) {
  claim if old @typist.is_resting() { @typist.is_resting() }
  claim if old @console != ticket { identical(self, old self) }

  if not @has_console(ticket) { return }
  @typist.hear(output, now)
  @publish()
}

// Returns none if another connection has taken over.
pub fn Station.step(edit self, ticket: Ticket, now: MonotonicTime) -> Move? {
  claim if old @typist.is_resting() { @typist.is_resting() and result is not some(:press(_)) }
  claim if old @console != ticket { result is none and identical(self, old self) }

  if not @has_console(ticket) { return none }
  @has_new_orders = false
  move = @typist.step(now)
  @publish()
  move
}

pub fn Station.needs_step(self, ticket: Ticket) -> Bool {
  @has_new_orders or not @has_console(ticket)
}

fn Station.has_engineer(self, ticket: Ticket) -> Bool { @engineer?.ticket == ticket }

// A console has one engineer at a time, and only she can take over from her own connection.
pub fn Station.attach(edit self, name: Str) -> Ticket fails InUse {
  claim if old @typist.is_resting() { @typist.is_resting() }
  claim fails == (old @engineer is some(attached) and attached.name != name)
  claim if succeeds { Int(result) == @tickets_issued > old @tickets_issued }
  claim if fails { identical(self, old self) }

  if @engineer is some(attached) and attached.name != name {
    fail InUse { engineer: attached.name }
  }

  @drop_engineer()
  ticket = @issue_ticket()
  @engineer = Engineer { name, ticket }
  @tell_status()
  ticket
}

pub fn Station.detach(edit self, ticket: Ticket) {
  claim if old @engineer?.ticket != ticket { identical(self, old self) }
  claim @engineer?.ticket != ticket

  if @has_engineer(ticket) { @drop_engineer() }
}

fn Station.drop_engineer(edit self) {
  @engineer = none
  @unsent = Queue()
  @unsent_bytes = 0
}

pub fn Station.paste(edit self, ticket: Ticket, lines: Frozen<List<Line>>, now: MonotonicTime) {
  claim if old @engineer?.ticket != ticket { identical(self, old self) }

  if not @has_engineer(ticket) { return }
  if @console is none { return @refuse(:no_console) }
  @typist.start(lines, now) catch refusal { return @refuse(refusal) }
  @account = Account.new()
  @has_new_orders = true
  @tell("pasting {lines.value.size.with_noun("line", "lines")}")
}

pub fn Station.obey(edit self, ticket: Ticket, order: Order, now: MonotonicTime) {
  claim if old @engineer?.ticket != ticket { identical(self, old self) }

  if not @has_engineer(ticket) { return }
  @carry_out(order, now) catch refusal { return @refuse(refusal) }
  @has_new_orders = true
  @publish()
}

fn Station.carry_out(edit self, order: Order, now: MonotonicTime) fails Refusal {
  match order {
    :status => @tell_status()
    :pause => @typist.pause()
    :abort => {
      @typist.abort()
      if @console is not none and @typist.has_unerased_keys() { @typist.type_by_hand(:erase, now) }
    }
    :resume(_) | :fix(_, _) | :by_hand(_) if @console is none => fail :no_console
    :resume(from) => @typist.resume(from, now)
    :fix(line, text) => @typist.fix(line, text, now)
    :by_hand(keys) => @typist.type_by_hand(keys, now)
  }
}

// Tells her that what she sent was neither an order nor a paste that can be typed.
pub fn Station.refuse_input(edit self, ticket: Ticket, why: Str) {
  claim if old @engineer?.ticket != ticket { identical(self, old self) }

  if @has_engineer(ticket) { @tell("refused {why}") }
}

fn Station.refuse(edit self, refusal: Refusal) { @tell("refused {refusal.description}") }

fn Station.tell_status(edit self) {
  @tell(@status())
  @typist.show_row_again()
  @has_new_orders = true
}

pub fn Station.status(self) -> Text {
  console = if @console is none { "disconnected" } else { "connected" }
  progress = if @typist.stop is some(stop) {
    wording.stop(stop)
  } else if @typist.is_pasting() {
    "{@typist.next} of {@typist.lines.value.size} lines entered"
  } else {
    "no paste under way"
  }

  "status console {console}, {@typist.pace.gap} between keys, {progress}"
}

// Returns the index of the next line, if a paste is waiting for the engineer.
pub fn Station.stopped_before(self) -> Size? { @typist.stop?.next }

pub fn Station.report(self) -> Text { @account.report(@typist.lines.value) }

fn Station.publish(edit self) {
  for event in @typist.take_events() {
    @account.record(event, @typist.lines.value)
    @tell_of(event)
  }
}

fn Station.tell_of(edit self, event: Event) {
  match event {
    :heard(line) => @tell(wording.heard(line))
    :retyping(line, damage, row) =>
      @tell("retyping line {line + 1}: {damage.description}, in \"{wording.shown(row)}\"")
    :entered(_) => {}
    :accepted(line) => @tell(wording.line(line, "ok", @typist.lines.value[line]))
    :rejected(line) => @tell(wording.line(line, "failed", @typist.lines.value[line]))
    :stopped(stop) => @tell(wording.stop(stop))
    :resumed(line) => @tell("resuming before line {line + 1}")
    :typed_by_hand => @tell("sent")
    :shown(row) => @tell("screen {wording.shown(row)}")
    :aborted => @tell("aborted")
    :finished => @tell("done: {@account.summary(@typist.lines.value)}")
  }
}

// Queues a line for the engineer, if there is one.
fn Station.tell(edit self, line: Str) {
  if @engineer is none { return }
  if @unsent_bytes + line.size > max_unsent_bytes { return @drop_engineer() }
  @unsent.push_back(line)
  @unsent_bytes += line.size
}

pub fn Station.has_news(self, ticket: Ticket) -> Bool {
  not @has_engineer(ticket) or not @unsent.is_empty()
}

// Returns what the engineer has yet to be sent, or none if she's no longer attached.
pub fn Station.take_news(edit self, ticket: Ticket) -> Text? {
  claim if old @engineer?.ticket != ticket { result is none and identical(self, old self) }

  if not @has_engineer(ticket) { return none }
  var news = ""
  while @unsent.pop_front() is some(line) { news.add("{line}\n") }
  @unsent_bytes = 0
  news
}
