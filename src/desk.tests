// Joins a station to a fake router. A test gives the engineer's commands and reads her news, both
// as text.
import /demo/fake_router { Router }
import ./command { Order }
import ./paste { Line }
import ./profile { Profile }
import ./rig { Link, Rig }
import ./samples { ios }
import ./station { Station, Ticket }
import ./typist { Move }

pub data Desk {
  station: Station,
  console: Ticket,
  ann: Ticket,
  router: Router = Router {},
  link: Link,
  news: List<Text> = [],
}

pub Desk is Rig {
  fn link(self) -> read Link { @link }

  fn router(self) -> read Router { @router }

  fn choose(edit self) -> Move {
    move = @station.step(@console, @now()) else panic("this console is the newest")
    _ = @read_news()
    move
  }

  fn press(edit self, key: u8) { _ = @link.press(edit @router, key) }

  fn wait(edit self, time: Duration) {
    output = @link.pass(time) else return
    @station.hear(@console, output, @now())
    _ = @read_news()
  }
}

// The router has just shown its prompt.
pub fn Desk.new(profile: Profile = ios()) -> Desk {
  var station = Station.new(profile)
  console = station.connect_console()
  ann = station.attach("ann") catch _ { panic("nobody else is attached") }
  var desk = Desk { station, console, ann, link: Link.new() }
  desk.link.print(fake_router.prompt)
  desk.run()
  desk
}

// Gives a command, and returns whether it was accepted.
pub fn Desk.say(edit self, text: Str) -> Bool {
  some(:order(order)) = command.parse(text) else panic("{text} isn't an order")
  @obey(order)
}

pub fn Desk.obey(edit self, order: Order) -> Bool {
  @station.obey(@ann, order, @now())
  @read_news()
}

// Gives a command, and runs until she's told `sent`, or nothing more happens. Returns whether it
// was accepted.
pub fn Desk.try_to_send(edit self, text: Str) -> Bool {
  told = @news.size
  if not @say(text) { return false }
  while not @news[told..].has("sent") and @step() {}
  true
}

pub fn Desk.send(edit self, text: Str) { expect @try_to_send(text) and @news.last() == "sent" }

pub fn Desk.paste(edit self, lines: [Str]) {
  @station.paste(@ann, Frozen.of(lines.map(line => Line(line.bytes))), @now())
  _ = @read_news()
}

// Output that is on its way is passed on by the new connection.
pub fn Desk.redial(edit self) {
  @console = @station.connect_console()
  _ = @read_news()
}

// Returns false if there was a refusal.
fn Desk.read_news(edit self) -> Bool {
  news = @station.take_news(@ann) else panic("she is attached")
  for line in news.lines() { @news.push(line) }
  not news.starts_with("refused")
}

pub fn Desk.stops(self) -> List<Text> { @news.filter(line => line.starts_with("stopped")) }

pub fn Desk.is_done(self) -> Bool { @news.any(line => line.starts_with("done")) }

pub fn Desk.account(self) -> List<Text> {
  @station.report().lines().map(line => "{line.trim_prefix("account ")}")
}
