// One console's place in the relay, which outlasts the connections of the console and its engineer.
import shared_state { Queue, Visitor }
import ./profile { Profile }

// An engineer who falls further behind than this is detached, so that she can't hold up the router.
const max_unsent_bytes = 4 << 20

// Identifies one connection. A newer connection takes over from an older one, which may be dead
// without TCP having noticed, and whatever the older one does after that is ignored.
pub type Ticket = distinct Int

data Engineer { name: Text, ticket: Ticket }

pub type Station {
  profile: Frozen<Profile>,
  tickets_issued: Int = 0,
  console: Ticket? = none,
  engineer: Engineer? = none,
  unsent: Queue<Text> = Queue(),
  unsent_bytes: Int = 0,
}

pub data InUse { engineer: Text }

pub fn Station.new(profile: Profile) -> Station { Station { profile: Frozen.of(profile) } }

pub fn Station.visit_tables(edit self, edit visitor: Visitor) { @unsent.visit(edit visitor) }

fn Station.issue_ticket(edit self) -> Ticket {
  @tickets_issued += 1
  Ticket(@tickets_issued)
}

pub fn Station.has_console(self, ticket: Ticket) -> Bool { @console == ticket }

pub fn Station.connect_console(edit self) -> Ticket {
  if @console is some(older) { @disconnect_console(older) }
  ticket = @issue_ticket()
  @console = ticket
  @tell("console connected")
  ticket
}

pub fn Station.disconnect_console(edit self, ticket: Ticket) {
  if not @has_console(ticket) { return }
  @console = none
  @tell("console disconnected")
}

pub fn Station.has_engineer(self, ticket: Ticket) -> Bool { @engineer?.ticket == ticket }

// A console has one engineer at a time, and only she can take over from her own connection.
pub fn Station.attach(edit self, name: Str) -> Ticket fails InUse {
  if @engineer is some(attached) and attached.name != name {
    fail InUse { engineer: attached.name }
  }

  @drop_engineer()
  ticket = @issue_ticket()
  @engineer = Engineer { name, ticket }
  @tell_status()
  ticket
}

pub fn Station.detach(edit self, ticket: Ticket) {
  if @has_engineer(ticket) { @drop_engineer() }
}

fn Station.drop_engineer(edit self) {
  @engineer = none
  @unsent = Queue()
  @unsent_bytes = 0
}

pub fn Station.tell_status(edit self) {
  @tell("status console {if @console is none { "disconnected" } else { "connected" }}")
}

// Queues a line for the engineer, if there is one.
pub fn Station.tell(edit self, line: Str) {
  if @engineer is none { return }
  if @unsent_bytes + line.size > max_unsent_bytes { return @drop_engineer() }
  @unsent.push_back(line)
  @unsent_bytes += line.size
}

pub fn Station.has_news(self, ticket: Ticket) -> Bool {
  not @has_engineer(ticket) or not @unsent.is_empty()
}

// Returns what the engineer has yet to be sent, or none if she's no longer attached.
pub fn Station.take_news(edit self, ticket: Ticket) -> Text? {
  if not @has_engineer(ticket) { return none }
  var news = ""
  while @unsent.pop_front() is some(line) { news.add("{line}\n") }
  @unsent_bytes = 0
  news
}
