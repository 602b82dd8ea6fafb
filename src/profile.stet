// What the operator has declared about a kind of router.
import json { Json }
import settings
import ./format { Format }

pub table EraseKey | byte: u8 | clears_line: Bool {
  ctrl_u           | 0x15     | true
  backspace        | 0x08     | false
  delete           | 0x7f     | false
}

pub type Millis = Int where 0 <= it <= 3_600_000
pub type Prompts = List<Format> where not it.is_empty(), "can't be empty"
pub type Printable = Text where it.bytes.all(byte => byte is ' '..='~'), "has to be printable ASCII"

pub data Profile is Json {
  consoles: List<Text>,
  prompts: Prompts,
  logs: List<Format>,
  errors: List<Format>,
  pagers: List<Format> = [],
  questions: List<Format> = [],     // rows that wait for a line
  confirms: List<Format> = [],      // rows that wait for one key
  text_openers: List<Format> = [],  // lines that announce input with no prompt, as for a banner
  quoted: Printable = "",           // characters that are taken as text only after Ctrl-V
  erase: EraseKey = :backspace,
  can_redraw: Bool = false,  // whether Ctrl-R shows the prompt and the typed text again
  min_gap_ms: Millis = 1,    // the pace, as the time between two keys
  first_gap_ms: Millis = 20,
  max_gap_ms: Millis = 250,
  settle_ms: Millis = 50,              // how long a prompt or an echo has to stay as it is
  echo_timeout_ms: Millis = 1000,      // how long a silence shows that a key was lost
  prompt_timeout_ms: Millis = 20_000,  // how long a command may run without printing a line
}
  where min_gap_ms <= first_gap_ms <= max_gap_ms,
    "first_gap_ms has to be from min_gap_ms to max_gap_ms",
    max_gap_ms < prompt_timeout_ms, "max_gap_ms has to be less than prompt_timeout_ms",
    settle_ms < echo_timeout_ms < prompt_timeout_ms,
    "settle_ms, echo_timeout_ms and prompt_timeout_ms have to rise in that order",
    // `format.parse` sees to this. So only a banner's lines are typed with nothing before them.
    not format.any_fits(prompts, []) and not format.any_fits(questions, [])

pub fn Profile.settle_time(self) -> Duration { Duration.from_ms(@settle_ms) }

pub fn Profile.echo_timeout(self) -> Duration { Duration.from_ms(@echo_timeout_ms) }

pub fn Profile.prompt_timeout(self) -> Duration { Duration.from_ms(@prompt_timeout_ms) }

pub fn Profile.asks(self, row: [u8]) -> Bool {
  format.any_fits(@questions, row) or format.any_fits(@confirms, row)
}

pub fn Profile.begins_with_question(self, row: [u8]) -> Bool {
  (format.shortest_head(@questions, row) else format.shortest_head(@confirms, row)) is not none
}

// Gives each console its profile, and fails unless it has exactly one.
pub fn assign(profiles: [Profile], consoles: [Text]) -> Map<Text, Profile> {
  var assigned = Map<Text, Profile>()
  for console in consoles {
    [profile] = profiles.filter(profile => profile.consoles.has(console))
      else fail settings.invalid(
        "--profiles",
        "has to name the console {console} in exactly one profile",
      )

    assigned[console] = profile
  }

  assigned
}
