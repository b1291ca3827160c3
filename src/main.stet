// pond --listen HOST:PORT
//
// An endless race of soap boats, for players with a line-by-line client. README.md has the
// commands.
import cli
import net
import tasks
import server/listener
import ./officials
import ./race { Pond }
import ./talk

data Options is cli.Cli {
  listen: net.Address,  // where players connect
}

// The exit code is 2 for a bad option, and 1 for any other failure.
fn main() {
  options = cli.read<Options>("pond")
  with Pond = race.new() { serve(options.listen) }
}

fn serve(address: net.Address) {
  has_listened = listener.serve(
    address.host,
    address.port,
    talk.options,
    port => Console.line("listening on {address.line_with_port(port)}"),
    connection => talk.handle_connection(edit connection),
    talk.send_goodbye,
    background: officials.keep_time,
  )
  if not has_listened { tasks.quit(1) }
}
