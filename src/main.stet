// Don't Touch That Dial: a drafting game for offshore radio stations, played over TCP.

import cli
import net
import tasks
import server/listener
import ./connection
import ./game { Game }
import ./room { Room }
import ./state { Shared }

// A plan is only looked up by the changes to a room that secrecy.stet has a proof for.
claim never uses Game.plan_of except [
  Room.join,
  Room.rejoin,
  Room.leave,
  Room.disconnect,
  Room.obey,
  Room.check_clock,
]

claim never uses Game.rehearse except [Room.obey]

data Options is cli.Cli {
  listen: net.Address,  // where players connect
}

// The exit code is 2 for a bad option, and 1 for any other failure.
fn main() {
  Options { listen: address } = cli.read<Options>("dial")
  with Shared = state.new() {
    has_listened = listener.serve(
      address.host,
      address.port,
      connection.options,
      port => Console.line("listening on {address.line_with_port(port)}"),
      accepted => connection.handle(edit accepted),
      connection.send_goodbye,
      background: state.keep_time,
    )
    if not has_listened { tasks.quit(1) }
  }
}
