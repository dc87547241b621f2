// Carries out one request. A change gets its reply only once it's on disk.
import error
import server/rules
import ./ballot_boxes { Reception, Source }
import ./bulletins { BulletinId }
import ./envelopes { Signed }
import ./keys { Name }
import ./messages { Refusal, Reply, Request }
import ./state { database }
import ./wire

pub fn respond(signed: Signed) -> Reply {
  request = wire.decode_request(signed.body) else return :refused(:malformed)
  if not request.is_allowed_for(signed.caller.role) { return :refused(:not_allowed) }

  carry_out(signed.caller.name, request) catch e {
    match e {
      Refusal(refusal) => :refused(refusal)
      error.Error(failure) => {
        Log.line("can't save a change: {failure}")
        :refused(:try_later)
      }
    }
  }
}

fn carry_out(caller: Name, request: Request) -> Reply {
  match request {
    :announce(id, announcement) => {
      database.change(rules.no_caller(), (state, _) => state.announce(id, announcement))
      :done
    }
    :remove(id) => {
      // If this is cut short there's no reply, and the caller's next try carries on.
      while remove_batch(id) {}
      :done
    }
    :forward(address, broadcast, signal) => {
      reception = Reception { source: Source { station: caller, broadcast }, signal }
      outcome = database.change(rules.no_caller(), (state, _) => state.receive(address, reception))
      if outcome is :completed { Log.line("bulletin {address.0} is complete") }
      if outcome is :restarted {
        Log.line("bulletin {address.0} failed its overall checksum, and has to be repeated in full")
      }

      :received(outcome)
    }
    :repeats(id, first) => :repeats(database.state().repeats(id, first))
    :status(id) => :status(database.state().status(id))
    :get_block(address) => :payload(database.state().payload(address))
    :stations(after) => :stations(database.state().standings(after))
  }
}

fn remove_batch(id: BulletinId) -> Bool {
  database.change(rules.no_caller(), (state, tx) => {
    tx.allow_when_full()
    state.remove_batch(id)
  })
}
