// mixer --listen HOST:PORT
//
// Mixes the audio tracks that a caller sends into one stereo stream. README.md has the protocol.

import cli
import cores
import net
import tasks
import server/listener
import ./talk

data Options is cli.Cli {
  listen: net.Address,  // where callers connect
}

// The exit code is 2 for a bad option, and 1 for any other failure.
fn main() {
  Options { listen: address } = cli.read<Options>("mixer")

  // Left to itself, the listener lets a few more callers in on each core than there's memory for.
  // It keeps to a number that it's given, across all the cores.
  max_connections = talk.options.effective_max_connections()

  // Mixes share nothing, so each core serves its own.
  cores.each(cores.count(), _ => {
    has_listened = listener.serve(
      address.host,
      address.port,
      listener.Options { ..talk.options, max_connections },
      port => Console.line("listening on {address.line_with_port(port)}"),
      connection => talk.handle_connection(edit connection),
      talk.send_goodbye,
    )
    if not has_listened { tasks.quit(1) }
  })
}
