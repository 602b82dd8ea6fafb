// An engineer's connection. She sends commands and is sent news, a line at a time.
import net
import tasks
import server/auth_throttle
import server/config
import server/listener
import ./relay
import ./station { Station, Ticket }

const max_command_size = 2048

pub const options: listener.Options = listener.Options {
  shutdown_timeout: 4s,
  limits: tasks.Limits { cpu: :per_slice(10s), memory: 64 << 20 },
}

unique type Attached { console: Text, ticket: Ticket } cleanup detach(console, ticket)

fn detach(console: Str, ticket: Ticket) { relay.change(console, station => station.detach(ticket)) }

pub fn handle_connection(edit connection: listener.Connection, tokens: config.Tokens) {
  connection.mark_idle()
  line = connection.read_line(max_command_size).utf8_lossy()

  // There's no reply to anything else, since it may be a console that has dialed the wrong port.
  ["/attach", console, token] = line.words().list() else return
  name = match auth_throttle.verify_token_text(connection.socket, token, tokens) {
    :valid(name) => name
    :invalid => return connection.send("bye wrong token\n")
    :try_later => return connection.send("bye too many wrong tokens, so try later\n")
  }

  if not relay.has_console(console) { return connection.send("bye no such console\n") }
  ticket = relay.change(console, station => station.attach(name)) catch in_use {
    return connection.send("bye {in_use.engineer} is attached to that console\n")
  }

  attached = Attached { console, ticket }
  connection.idle_timeout = forever  // She may only be watching. TCP keepalive drops a dead peer.
  serve(edit connection, attached)
}

fn serve(edit connection: listener.Connection, attached: Attached) {
  loop {
    news = relay.change(attached.console, station => station.take_news(attached.ticket))
      else return connection.send("bye you attached again elsewhere, or fell too far behind\n")

    connection.send(news)
    connection.mark_idle()
    line = connection.read_line_or(
      max_command_size,
      relay.changes_to(attached.console),
      () => relay.look(attached.console, station => station.has_news(attached.ticket)),
    ) else continue

    if line == "/quit" { return connection.send("bye\n") }
    relay.change(attached.console, station => {
      if station.has_engineer(attached.ticket) { obey(edit station, line) }
    })
  }
}

fn obey(edit station: Station, line: [u8]) {
  if line == "/status" {
    station.tell_status()
  } else {
    station.tell("refused that isn't a command")
  }
}

pub fn send_goodbye(socket: net.Conn, reason: listener.EndReason) {
  match reason {
    :draining => _ = Net.write(socket, "bye the relay is shutting down\n")
    :full | :idle | :too_long | :stopped(_) | :closed | :aborted => {}
  }
}
