// A console's connection. After one line to sign in, it carries the router's raw output one way and
// keys the other. Anything sent here is typed into the router, so even a refusal is silent.
import tasks
import server/auth_throttle
import server/config
import server/listener
import ./relay
import ./station { Ticket }

const max_sign_in_size = 1024
const read_size = 4096

pub const options: listener.Options = listener.Options {
  shutdown_timeout: 4s,
  limits: tasks.Limits { cpu: :per_slice(10s), memory: 64 << 20 },
}

unique type Connected { console: Text, ticket: Ticket } cleanup disconnect(console, ticket)

fn disconnect(console: Str, ticket: Ticket) {
  relay.change(console, station => station.disconnect_console(ticket))
}

pub fn handle_connection(edit connection: listener.Connection, tokens: config.Tokens) {
  connection.mark_idle()
  line = connection.read_line(max_sign_in_size).utf8_lossy()
  ["console", token] = line.words().list() else return
  :valid(console) = auth_throttle.verify_token_text(connection.socket, token, tokens)
    else return Log.line("a console's token was refused")

  connected = Connected {
    console,
    ticket: relay.change(console, station => station.connect_console()),
  }

  relay_bytes(edit connection, connected.console, connected.ticket)
}

fn relay_bytes(edit connection: listener.Connection, console: Str, ticket: Ticket) {
  loop {
    connection.mark_idle()
    event = connection.wait_for_input_or(
      relay.changes_to(console),
      forever,
      () => relay.look(console, station => not station.has_console(ticket)),
    )
    if event is not :input { return }
    _ = connection.read_some(read_size)
  }
}
