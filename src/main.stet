// pond --listen HOST:PORT [--data DIR]
//
// An endless race of soap boats, for players with a line-by-line client. README.md has the
// commands.
import cli
import net
import tasks
import server/listener
import server/saved_state
import ./board { database }
import ./officials
import ./race { Pond }
import ./talk

// These are the only ways in, so no new command can get around the claims that are made there.
claim never uses race.Race.give_order except [talk.Session.run]
claim never uses race.Race.enter except [talk.Session.run]
claim never uses race.Race.withdraw except [talk.Session.run]
claim never uses race.Race.leave except [talk.leave]
claim never uses race.Race.advance except [officials.keep_time]
claim never uses race.Race.take_unposted except [officials.post_all]
claim never uses board.Board.post except [officials.post]
claim never uses officials.post except [officials.post_all]

data Options is cli.Cli {
  listen: net.Address,  // where players connect
  data: cli.File?,      // the folder that holds the posted laps (data by default)
}

// The exit code is 2 for a bad option, 3 if the data is in use, 4 if it's damaged, and 1 for any
// other failure.
fn main() {
  options = cli.read<Options>("pond")
  data: Path = options.data?.path() else "data"
  with saved_state.Store = database.open_in(data, saved_state.Options {}), Pond = race.new() {
    database.upkeep().run(() => serve(options.listen))
  }
}

fn serve(address: net.Address) {
  has_listened = listener.serve(
    address.host,
    address.port,
    talk.options,
    port => Console.line("listening on {address.line_with_port(port)}"),
    connection => talk.handle_connection(edit connection),
    talk.send_goodbye,
    background: officials.run,
  )
  if not has_listened { tasks.quit(1) }
}
