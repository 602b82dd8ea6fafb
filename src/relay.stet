// The state that all connections share: a station for each console. A change runs on a draft, so if
// it fails or panics, the state stays as it was and the other connections carry on.
import shared_state { SharedState, Table, Visitor }
import tasks
import ./profile { Profile }
import ./station { Station }

const station_changed = tasks.Notify.new()

pub shared port Shared = SharedState<Relay>

pub type Relay { stations: Table<Text, Station> = Table() }

fn Relay.visit_tables(edit self, edit visitor: Visitor) {
  @stations.visit_with_rows(edit visitor, Station.visit_tables)
}

pub fn new(profiles: Map<Text, Profile>) -> SharedState<Relay> {
  var relay = Relay {}
  for console, profile in profiles { relay.stations.put(console, Station.new(profile)) }
  shared_state.new(relay, Relay.visit_tables)
}

pub fn has_console(console: Str) -> Bool {
  shared_state.read(Shared, relay => relay.stations.has(console))
}

// Is woken by each change to the console's station.
pub fn changes_to(console: Str) -> tasks.Notify { station_changed.derive_from_text(console) }

pub fn look<R: Owned>(console: Str, f: pure fn(Station) -> R uses nothing) -> R {
  shared_state.read(Shared, relay => f(relay.stations.at(console)))
}

pub fn change<R: Owned, E>(console: Str, f: pure fn(edit Station) -> R fails E uses nothing) -> R
    fails E {
  shared_state.change(Shared, (relay, tx) => {
    tx.wake_all(changes_to(console))
    f(edit relay.stations.at_to_edit(console))
  })
}
