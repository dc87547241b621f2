import cli
import io
import net
import settings
import system
import server/saved_state
import ./ballot_boxes { BroadcastNumber }
import ./bulletins { BlockSize, BulletinId }
import ./channel { Channel, Decibels }
import ./client { Client }
import ./commands
import ./datagrams
import ./forwarding
import ./keys
import ./problems { Problem }
import ./state { database }
import ./transmitter
import ./trust

// Nothing changes the state but a request, whose caller is looked up in the keys file.
claim never uses saved_state.Database.change except [datagrams.answer]
claim never uses ballot_boxes.BallotBox.admit except [state.State.receive]
claim never uses trust.TrackRecord.ballot except [state.State.ballots_of]

claim before datagrams.answer(callers, _) {
  any keys.parse(_) returned parsed { identical(parsed, callers) }
}

data Serve {
  listen: net.Address,  // where to receive datagrams
  keys: cli.File,       // a line of ROLE NAME KEY for each caller
  data: cli.File,       // the folder that holds what the server has heard and learned
}

data Remote {
  server: settings.Peer,  // where the server listens
  key: cli.File,          // a file with your own line of the server's keys file
}

data Layout {
  block_size: BlockSize = 256,  // the bytes of the bulletin in each block, up to 512
}

data Selection {
  only: cli.File?,  // a repeat list, if just its blocks are to be sent
}

data Conditions {
  seed: u64,           // give each station and each broadcast its own
  snr: Decibels = 10,  // the average signal-to-noise ratio, in dB
  boast: Bool,         // claim full confidence in every byte
}

data Output {
  out: cli.File,  // where to save the bulletin
}

// Recovers a broadcast bulletin from the damaged copies that listening stations heard.
type Command =
  | serve(Serve)  // run the server
  | announce(id: BulletinId, file: cli.File, Layout, Remote)  // send a bulletin's size and checksum
  | encode(id: BulletinId, file: cli.File, Layout, Selection)  // print the frames to broadcast
  | fade(Conditions)  // simulate a station hearing the frames on stdin
  | forward(id: BulletinId, broadcast: BroadcastNumber, Remote)  // send the receptions on stdin
  | status(id: BulletinId, Remote)  // say how many blocks are in
  | repeats(id: BulletinId, Remote)  // list the blocks to repeat in the next broadcast
  | fetch(id: BulletinId, Output, Remote)  // save a bulletin that's complete
  | stations(Remote)  // say how often each station has been wrong
  | recount(id: BulletinId, Remote)  // take the vote again for each unresolved block
  | mute(name: Text, Remote)  // give a station's copies no say in any vote
  | unmute(name: Text, Remote)  // give a station's copies their say again
  | forget(name: Text, Remote)  // wipe a station's record, so that it starts again as a new one
  | remove(id: BulletinId, Remote)  // discard a bulletin for good

Command is cli.Cli

// The exit code is 2 for a bad setting, 3 if the server's data is in use, 4 if it's damaged, and 1
// for any other failure.
fn main() -> u8 {
  command = cli.read<Command>("goodfile") catch e { return cli.report(e) }
  match command {
    :serve(options) => return serve(options)
    :announce(id, file, layout, remote) => {
      commands.announce(client_for(remote), id, io.read(file.path()), layout.block_size)
    }
    :encode(id, file, layout, selection) => {
      repeat_list = selection.only.map(list => io.read_text(list.path()))
      transmitter.encode(id, io.read(file.path()), layout.block_size, repeat_list)
    }
    :fade(conditions) => {
      var path = Channel(conditions.seed, conditions.snr, conditions.boast)
      path.relay()
    }
    :forward(id, broadcast, remote) => {
      if not forwarding.forward(client_for(remote), id, broadcast) { return 1 }
    }
    :status(id, remote) => commands.print_status(client_for(remote), id)
    :repeats(id, remote) => commands.print_repeats(client_for(remote), id)
    :fetch(id, output, remote) => commands.fetch(client_for(remote), id, output.out.path())
    :stations(remote) => commands.print_stations(client_for(remote))
    :recount(id, remote) => commands.recount(client_for(remote), id)
    :mute(name, remote) => commands.set_muted(client_for(remote), name, mutes: true)
    :unmute(name, remote) => commands.set_muted(client_for(remote), name, mutes: false)
    :forget(name, remote) => commands.forget(client_for(remote), name)
    :remove(id, remote) => commands.remove(client_for(remote), id)
  }

  0
}

fn client_for(remote: Remote) -> Client {
  [caller] = keys.parse(io.read_text(remote.key.path())).by_name.values()[..]
    else fail Problem { message: "the key file has to have exactly one key" }

  Client { server: remote.server, caller }
}

fn serve(options: Serve) -> u8 {
  system.private_file_modes()
  callers = keys.parse(io.read_text(options.keys.path())) catch e {
    return io.report(2, "goodfile: {e}")
  }

  with saved_state.Store = database.open_in(options.data.path(), saved_state.Options {}) {
    was_told_to_stop = database.upkeep().run(() => datagrams.serve(options.listen, callers))
    if was_told_to_stop { 0 } else { io.report(1, "goodfile: the socket failed") }
  }
}
