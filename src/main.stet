// lend-me-your-arm --listen HOST:PORT [--seed NUMBER]
//
// An alien village where speaking means exchanging limbs. README.md describes the game.
import cli
import net
import tasks
import server/listener
import ./connections
import ./world { Shared }

data Options is cli.Cli {
  listen: net.Address,  // where players connect
  seed: Int = 0,        // with its name, this decides a village's language and limbs
}

// The exit code is 2 for a bad option, and 1 for any other failure.
fn main() {
  Options { listen: address, seed } = cli.read<Options>("lend-me-your-arm")
  with Shared = world.new(seed) {
    has_listened = listener.serve(
      address.host,
      address.port,
      connections.options,
      port => Console.line("listening on {address.line_with_port(port)}"),
      connection => connections.handle_connection(edit connection),
      connections.send_goodbye,
    )
    if not has_listened { tasks.quit(1) }
  }
}
