// A console's connection. After one line to sign in, it carries the router's raw output one way and
// keys the other. Anything sent here is typed into the router, so even a refusal is silent.
import tasks
import server/auth_throttle
import server/config
import server/listener
import ./relay
import ./station { Station, Ticket }

const max_sign_in_size = 1024
const slice_size = 1024  // Other consoles get a turn after this much of one's output.

pub const options: listener.Options = listener.Options {
  shutdown_timeout: 4s,
  limits: tasks.Limits { cpu: :per_slice(10s), memory: 64 << 20 },
}

unique type Connected { console: Text, ticket: Ticket } cleanup disconnect(console, ticket)

fn disconnect(console: Str, ticket: Ticket) {
  relay.change(console, station => station.disconnect_console(ticket))

  // If the relay is shutting down, this is all that's left of the account.
  if relay.look(console, station => station.stopped_before()) is some(next) {
    Log.line("console {console} is gone, and its paste stopped before line {next + 1}")
  }
}

pub fn handle_connection(edit connection: listener.Connection, tokens: config.Tokens) {
  // A console is sent nothing but the key that its typist has just chosen.
  claim before listener.Connection.send(_, bytes) {
    last Station.step returned some(:press(key)) and bytes == [key]
  }

  // Time counts as the router's silence only up to a look that found no output. Until then, it
  // stands still at the output that was heard last.
  claim before Station.step(_, _, now) {
    Station.hear(now: now) called
      or last listener.Connection.wait_for_input_or returned :timed_out | :condition_met
  }

  claim never uses network except [
    listener.Connection.send,
    listener.Connection.flush,
    listener.Connection.read_line,
    listener.Connection.read_some,
    listener.Connection.wait_for_input_or,
    auth_throttle.verify_token_text,
  ]

  connection.mark_idle()
  line = connection.read_line(max_sign_in_size).utf8_lossy()
  ["console", token] = line.words().list() else return
  :valid(console) = auth_throttle.verify_token_text(connection.socket, token, tokens)
    else return Log.line("a console's token was refused")

  connected = Connected {
    console,
    ticket: relay.change(console, station => station.connect_console()),
  }

  relay_bytes(edit connection, connected.console, connected.ticket)
}

fn relay_bytes(edit connection: listener.Connection, console: Str, ticket: Ticket) {
  loop {
    heard_until = hear_output(edit connection, console, ticket)
    if listener.is_draining() { return }
    move = relay.change(console, station => station.step(ticket, heard_until)) else return
    timeout = match move {
      :press(key) => {
        connection.send([key])
        connection.flush()
        0s
      }
      :wait(time) => time
      :rest => forever
    }

    connection.mark_idle()
    _ = connection.wait_for_input_or(
      relay.changes_to(console),
      timeout,
      () => relay.look(console, station => station.needs_step(ticket)),
    )
  }
}

// Takes in what has arrived, and returns the time for the next step. More may arrive meanwhile, and
// a step at any later time would mistake that unread output for silence.
fn hear_output(
  edit connection: listener.Connection,
  console: Str,
  ticket: Ticket,
) -> MonotonicTime {
  // All that is read is heard.
  claim after listener.Connection.read_some returned output { Station.hear(output: output) called }

  looked_at = Clock.monotonic()
  if connection.wait_for_input_or(relay.changes_to(console), 0s, () => false) is not :input {
    return looked_at
  }

  loop {
    output = connection.read_some(slice_size)
    now = Clock.monotonic()
    relay.change(console, station => station.hear(ticket, output, now))
    if connection.buffered_size() == 0 { return now }
  }
}
