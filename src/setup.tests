// The settings that generated tests draw, for the profile, the router and the link.
import /demo/fake_router { Mishap }
import ./bench { Bench }
import ./desk { Desk }
import ./profile { EraseKey, Profile }
import ./samples { Stamp, ios, stamps }

pub type Millis = Int where 0 <= it <= 400

// A short text that is made of just two letters.
pub type Letters = List<Bool> where 1 <= it.size <= 3

pub data Setup { erase: EraseKey, can_redraw: Bool, latency: Millis, stamp: Stamp }

pub fn Setup.bench(self, mishaps: [(Int, Mishap)] = [], base: Profile = ios()) -> Bench {
  var bench = Bench.new(mishaps, @profile(base))
  (bench.link.latency, bench.router.message) = (Duration.from_ms(@latency), @log_message())
  bench
}

pub fn Setup.desk(self, base: Profile = ios()) -> Desk {
  var desk = Desk.new(@profile(base))
  (desk.link.latency, desk.router.message) = (Duration.from_ms(@latency), @log_message())
  desk
}

fn Setup.profile(self, base: Profile) -> Profile {
  Profile { ..base, erase: @erase, can_redraw: @can_redraw }
}

fn Setup.log_message(self) -> Text { "{stamps()[@stamp]}{fake_router.log_text}" }
