// pipettor --listen HOST:PORT
//
// Plays a liquid handling robot with a row of eight tips. README.md lists the commands.
import cli
import net
import shared_state
import tasks
import server/listener
import ./deck { Deck }
import ./talk { Robot }

data Options is cli.Cli {
  listen: net.Address,  // where clients connect
}

// The exit code is 2 for a bad option, and 1 for any other failure.
fn main() {
  Options { listen: address } = cli.read<Options>("pipettor")
  with Robot = shared_state.new(Deck.new()) {
    has_listened = listener.serve(
      address.host,
      address.port,
      talk.options,
      port => Console.line("listening on {address.line_with_port(port)}"),
      connection => talk.handle_connection(edit connection),
      talk.send_goodbye,
    )
    if not has_listened { tasks.quit(1) }
  }
}
