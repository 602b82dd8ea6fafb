// Values that several files' tests use.
import json
import /demo/fake_router { Framing, Mishap }
import ./format { Format }
import ./paste { Reason }
import ./profile { EraseKey, Profile }

pub const profiles_json: [u8] = embed "../profiles.json"

pub const link_log = "*Mar  1 00:04:12.345: %LINK-3-UPDOWN: Interface Serial0, changed state to up"
pub const invalid_input = "% Invalid input detected at '^' marker."

pub const ctrl_v = "\x16"

// These end the message's line.
pub const whole_framings: [Framing] = [:after_echo, :own_line, :with_redraw]

// This is how much is typed and printed before a banner's first line.
pub const opening_keys = "banner motd ^\r".size

pub const opening_output =
  "banner motd ^\r\nEnter TEXT message.  End with the character '^'.\r\n".size

// A confirm that follows a pager, and how the router erases that pager.
pub const delete = "Delete these files? [confirm]"
pub const pager_erasure: Text = "\x08".repeat(fake_router.pager.size)

// The profile that comes with the relay.
pub fn ios() -> Profile {
  profiles = json.decode_strict<List<Profile>>(profiles_json) catch e { panic("{e}") }
  profiles[0]
}

// This router can't redraw.
pub fn plain_router(erase: EraseKey = :ctrl_u) -> Profile {
  Profile { ..ios(), erase, can_redraw: false }
}

// A test is run with each of these.
pub fn any_profile() -> Profile {
  Profile { ..ios(), erase: each(EraseKey.all), can_redraw: each(true, false) }
}

pub fn formats(sources: [Str]) -> List<Format> {
  sources.map(source => format.parse(source) else panic("not a format"))
}

// Every way that IOS can begin a log message.
pub fn stamps() -> List<Text> {
  var times: List<Text> = []
  for mark in ["*", ".", ""] {
    for date in ["Mar  1", "Dec 11 2027"] {
      for time in ["00:04:12.345", "10:00:01", "10:00:01.123 UTC", "10:00:01 CET"] {
        times.push("{mark}{date} {time}: ")
      }
    }
  }

  times.append(["00:01:23: ", "1w2d: ", "2d03h: ", ""])
  times + times.map(time => "000123: {time}")
}

// This is an index into `stamps()`.
pub type Stamp = Int where 0 <= it < 56

expect stamps().size == 56

// With this one, a message's first byte is never in doubt, since no date comes without its "*".
pub fn starred_ios() -> Profile {
  Profile { ..ios(), logs: [ios().logs[0]] + formats([`%{word}-{digits}-{word}: {any}`]) }
}

pub fn error_reason() -> Reason { :error(fake_router.error.bytes) }

// Returns mishaps that drop that many keys in a row.
pub fn drops(first_key: Int, count: Size) -> List<(Int, Mishap)> {
  List.filled_by(count, key => (first_key + key, Mishap.dropped))
}

pub fn no_prompt(place: Str, row: Str) -> Text {
  "stopped {place}: there's no prompt, and the router shows \"{row}\""
}
