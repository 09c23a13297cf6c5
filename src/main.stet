// bus --listen HOST:PORT
//
// A subject bus with worker groups and broadcast questions. README.md describes the protocol.

import cli
import net
import runtime
import semaphore { Semaphore }
import tasks
import server/listener
import ./bus { Shared }
import ./memory
import ./talk
import ./turns { Schedule, Turns, Waiting }

data Options is cli.Cli {
  listen: net.Address,  // where clients connect
}

// The exit code is 2 for a bad option, and 1 for any other failure.
fn main() {
  Options { listen: address } = cli.read<Options>("bus")
  share = memory.share_of(runtime.read(:memory_limit) else Size.largest())
  with Shared = bus.new(share), Turns = Semaphore.new(1), Waiting = Schedule() {
    has_listened = listener.serve(
      address.host,
      address.port,
      talk.options,
      port => Console.line("listening on {address.line_with_port(port)}"),
      connection => talk.handle_connection(edit connection),
      talk.send_goodbye,
      background: talk.tidy_up,
    )
    if not has_listened { tasks.quit(1) }
  }
}
