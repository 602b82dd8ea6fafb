// The engineer's commands. Each begins with a slash, so that a configuration that she pastes
// without saying /paste first does nothing.

pub type Command = paste | quit | order(Order)

// A command that the station carries out.
pub type Order = status

pub fn parse(line: [u8]) -> Command? {
  match (try line.utf8()).words().list() {
    ["/paste"] => :paste
    ["/quit"] => :quit
    ["/status"] => :order(:status)
    else => none
  }
}
