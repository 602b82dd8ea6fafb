// A fragile router to try the relay on. It drops keys that come too fast, and often prints a log
// message in the middle of an echo. It signs in with the token in CONSOLE_TOKEN.
import cli
import net
import settings
import ./fake_router { Framing, Router }

// Dials in to the relay as a router's console.
data Options is cli.Cli {
  relay: settings.Peer,      // the relay's address for consoles
  min_gap: Duration = 25ms,  // A key that comes sooner after the last one is dropped.
}

fn main() {
  Options { relay, min_gap } = cli.read<Options>("router")
  token = Env.get("CONSOLE_TOKEN") else fail settings.invalid("CONSOLE_TOKEN", "isn't set")
  socket = net.connect(relay.host, relay.port)
  socket.add("console {token}\n{fake_router.prompt}".bytes)

  var router = Router { min_gap }
  while socket.next() is some(keys) {
    for key in keys {
      if Random.below(30) == 0 {
        socket.add(router.print_log(Framing.all[Random.below(3)]).bytes)
      }

      socket.add(router.press(key, Clock.monotonic()).bytes)
    }
  }
}
