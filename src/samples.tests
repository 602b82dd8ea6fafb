// Values that several files' tests use.
import json
import ./format { Format }
import ./profile { Profile }

pub const profiles_json: [u8] = embed "../profiles.json"

pub const link_log = "*Mar  1 00:04:12.345: %LINK-3-UPDOWN: Interface Serial0, changed state to up"
pub const invalid_input = "% Invalid input detected at '^' marker."

// The profile that comes with the relay.
pub fn ios() -> Profile {
  profiles = json.decode_strict<List<Profile>>(profiles_json) catch e { panic("{e}") }
  profiles[0]
}

pub fn formats(sources: [Str]) -> List<Format> {
  sources.map(source => format.parse(source) else panic("not a format"))
}
