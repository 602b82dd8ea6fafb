// relay --consoles HOST:PORT --engineers HOST:PORT --profiles FILE
//
// Types an engineer's pastes into a router's console. Both dial in, each at a port of its own,
// because an engineer is sent messages and a console must only ever be sent keys.

import cli
import net
import settings
import tasks
import server/config
import server/listener
import ./console
import ./engineer
import ./profile { Profile }
import ./relay { Shared }
import ./station
import ./typist

// Only an engineer's connection gives orders or pastes, so only she can set a typist to work.
claim never uses station.Station.obey except [engineer.handle_connection]
claim never uses station.Station.paste except [engineer.handle_connection]

// No event is taken from a typist without being given to the account.
claim never uses typist.Typist.take_events except [station.Station.publish]

// Types long pastes into routers' consoles, and checks each line's echo before pressing Enter.
data Options is cli.Cli {
  consoles: net.Address,   // where consoles dial in
  engineers: net.Address,  // where engineers dial in
  profiles: cli.File,      // a JSON file that describes each kind of router
}

// The exit code is 2 for a bad option or setting, and 1 for any other failure.
fn main() {
  Options { consoles, engineers, profiles: file } = cli.read<Options>("relay")
  console_tokens = config.tokens_from_env("CONSOLE_TOKENS")
  engineer_tokens = config.tokens_from_env("ENGINEER_TOKENS")
  if console_tokens.overlaps(engineer_tokens) {
    fail settings.invalid("ENGINEER_TOKENS", "has a token that is also a console's")
  }

  profiles = settings.json_file<List<Profile>>(file.path())
  with Shared = relay.new(profile.assign(profiles, console_tokens.names())) {
    _ = tasks.all(
      () => serve_consoles(consoles, console_tokens),
      () => serve_engineers(engineers, engineer_tokens),
    )
  }
}

fn serve_consoles(address: net.Address, tokens: config.Tokens) {
  has_listened = listener.serve(
    address.host,
    address.port,
    console.options,
    port => Console.line("listening for consoles on {address.line_with_port(port)}"),
    connection => console.handle_connection(edit connection, tokens),
    (_, _) => {},  // A goodbye would be typed into the router.
  )
  if not has_listened { tasks.quit(1) }
}

fn serve_engineers(address: net.Address, tokens: config.Tokens) {
  has_listened = listener.serve(
    address.host,
    address.port,
    engineer.options,
    port => Console.line("listening for engineers on {address.line_with_port(port)}"),
    connection => engineer.handle_connection(edit connection, tokens),
    (_, _) => {},  // A caller that hasn't signed in may be a console at the wrong port.
  )
  if not has_listened { tasks.quit(1) }
}
