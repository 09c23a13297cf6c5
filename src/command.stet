// The lines that a client sends.

pub const max_line_size = 1024

pub type Command = ping

// Returns none for a line that isn't a command.
pub fn parse(line: [u8]) -> Command? {
  (verb, rest) = (try line.utf8()).cut(' ')
  match verb {
    "ping" if rest is none => :ping
    else => none
  }
}
