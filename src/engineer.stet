// An engineer's connection. She sends commands and is sent news, a line at a time.
import tasks
import server/auth_throttle
import server/config
import server/listener
import ./command
import ./draft { Draft }
import ./relay
import ./station { Station, Ticket }

const max_command_size = 2048

pub const options: listener.Options = listener.Options {
  shutdown_timeout: 4s,
  limits: tasks.Limits { cpu: :per_slice(10s), memory: 64 << 20 },
}

unique type Attached { console: Text, ticket: Ticket } cleanup detach(console, ticket)

fn detach(console: Str, ticket: Ticket) { relay.change(console, station => station.detach(ticket)) }

pub fn handle_connection(edit connection: listener.Connection, tokens: config.Tokens) {
  // She's attached only under the name that her token gave, and acts only with her own ticket.
  claim before Station.attach(_, name) {
    last auth_throttle.verify_token_text(_, _, checked) returned :valid(name)
      and identical(checked, tokens)
  }

  claim before Station.obey(_, ticket, _, _) { last Station.attach returned ticket }
  claim before Station.paste(_, ticket, _, _) { last Station.attach returned ticket }

  // The station gets no order or paste but the one that her latest command gave.
  claim before Station.obey(_, _, order, _) { last command.parse returned some(:order(order)) }
  claim before Station.paste(_, _, lines, _) {
    last command.parse returned some(:paste)
      and last Draft.finish returned finished
      and finished == lines.value
  }

  connection.mark_idle()
  line = connection.read_line(max_command_size).utf8_lossy()

  // There's no reply to anything else, since it may be a console that has dialed the wrong port.
  ["/attach", console, token] = line.words().list() else return
  name = match auth_throttle.verify_token_text(connection.socket, token, tokens) {
    :valid(name) => name
    :invalid => return connection.send("bye wrong token\n")
    :try_later => return connection.send("bye too many wrong tokens, so try later\n")
  }

  if not relay.has_console(console) { return connection.send("bye no such console\n") }
  ticket = relay.change(console, station => station.attach(name)) catch in_use {
    return connection.send("bye {in_use.engineer} is attached to that console\n")
  }

  attached = Attached { console, ticket }
  connection.idle_timeout = forever  // She may only be watching. TCP keepalive drops a dead peer.
  serve(edit connection, attached) catch :draining {
    // No more keys are sent by now, so this is how far her paste got.
    status = relay.look(console, station => station.status())
    connection.send("{status}\nbye the relay is shutting down\n")
    connection.mark_idle()  // Without this, the listener resets the connection.
    connection.flush()
    fail listener.EndReason.draining
  }
}

fn serve(edit connection: listener.Connection, attached: Attached) {
  loop {
    line = next_line(edit connection, attached) else []
    match command.parse(line) {
      some(:paste) => receive_paste(edit connection, attached)
      some(:report) => connection.send(relay.look(attached.console, station => station.report()))
      some(:quit) => return connection.send("bye\n")
      some(:order(order)) => {
        now = Clock.monotonic()
        relay.change(attached.console, station => station.obey(attached.ticket, order, now))
      }
      none => attached.refuse("that isn't a command")
    }
  }
}

// Reads to /end even if the paste will be refused, so that none of its lines is taken for a
// command.
fn receive_paste(edit connection: listener.Connection, attached: Attached) {
  var draft = Draft.new()
  loop {
    match next_line(edit connection, attached) {
      some(line) if line.trim() == "/end" => break
      some(line) if line.trim() == "/abort" => return attached.refuse("the paste was aborted")
      some(line) => draft.add(line)
      none => draft.add_overlong_line()
    }
  }

  lines = Frozen.of(draft.finish() catch problem { return attached.refuse("{problem}") })

  now = Clock.monotonic()
  relay.change(attached.console, station => station.paste(attached.ticket, lines, now))
}

// Sends her the news until a line arrives. Returns none for a line that is too long to read.
fn next_line(edit connection: listener.Connection, attached: Attached) -> List<u8>? {
  loop {
    send_news(edit connection, attached)
    connection.mark_idle()
    line = connection.read_line_or(
      max_command_size,
      relay.changes_to(attached.console),
      () => attached.has_news(),
    ) catch :too_long {
      connection.skip_line()
      return none
    }

    if line is not none { return line }
  }
}

fn send_news(edit connection: listener.Connection, attached: Attached) {
  if not attached.has_news() { return }
  news = relay.change(attached.console, station => station.take_news(attached.ticket)) else {
    connection.send("bye you attached again elsewhere, or fell too far behind\n")
    connection.mark_idle()
    connection.flush()
    fail listener.EndReason.closed
  }

  connection.send(news)
}

fn Attached.has_news(self) -> Bool { relay.look(@console, station => station.has_news(@ticket)) }

fn Attached.refuse(self, why: Str) {
  relay.change(@console, station => station.refuse_input(@ticket, why))
}
