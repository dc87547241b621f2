import cli
import io
import net
import system
import server/saved_state
import ./datagrams
import ./keys
import ./state { database }

data Serve {
  listen: net.Address,  // where to receive datagrams
  keys: cli.File,       // a line of ROLE NAME KEY for each caller
  data: cli.File,       // the folder that holds what the server has heard and learned
}

// Recovers a broadcast bulletin from the damaged copies that listening stations heard.
type Command =
  | serve(Serve)  // run the server

Command is cli.Cli

// The exit code is 2 for a bad setting, 3 if the data is in use, 4 if it's damaged, and 1 for any
// other failure.
fn main() -> u8 {
  command = cli.read<Command>("goodfile") catch e { return cli.report(e) }
  match command {
    :serve(options) => serve(options)
  }
}

fn serve(options: Serve) -> u8 {
  system.private_file_modes()
  callers = keys.parse(io.read_text(options.keys.path())) catch e {
    return io.report(2, "goodfile: {e}")
  }

  with saved_state.Store = database.open_in(options.data.path(), saved_state.Options {}) {
    was_told_to_stop = database.upkeep().run(() => datagrams.serve(options.listen, callers))
    if was_told_to_stop { 0 } else { io.report(1, "goodfile: the socket failed") }
  }
}
