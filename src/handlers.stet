// Carries out one request. A change gets its reply only once it's on disk.
import error
import server/rules
import server/saved_state { Database }
import ./ballot_boxes { Reception, Source }
import ./bulletins { BulletinId }
import ./envelopes { Signed }
import ./keys { Name }
import ./messages { Outcome, Refusal, Reply, Request }
import ./mutings { Forgetting, Muting, Order }
import ./state { State, database }
import ./wire

// `is_station` looks a name up in the keys file, whose keys are kept from this module.
pub fn respond(signed: Signed, is_station: pure fn(Name) -> Bool) -> Reply {
  spec asked = wire.decode_request(signed.body)

  // A change is confirmed only after the store has saved it.
  claim if result is :done | :received(_) | :recounted(_) { Database.change returned _ }
  claim if result is :muting(muting) and asked is some(:order_muting(_, _)) {
    Database.change returned _
      and any State.order_muting(_, _, _) returned given { given == muting }
  }

  claim if result is :forgetting(forgetting) {
    Database.change returned _ and any State.forget(_, _, _) returned given { given == forgetting }
  }

  claim if result is not :refused(_) { Database.change never failed }

  // A station's reception is always put to the store, and is refused only if that change fails.
  claim if signed.role() is :station and asked is some(:forward(_, _, _)) {
    result is :received(_) or Database.change failed _
  }

  // A reply has what the state gave for that request.
  claim if result is :received(outcome) {
    any State.receive(_, _, _) returned given { given == outcome }
  }

  claim if result is :recounted(batch) {
    any State.recount_batch(_, _, _) returned given { given == batch }
  }

  claim if result is :done {
    if asked is some(:remove(_)) {
      State.remove_batch returned false
    } else {
      State.announce returned _
    }
  }

  claim if result is :payload(bytes) {
    any State.payload(_, address) returned given {
      given == bytes and asked == Request.get_block(address)
    }
  }

  claim if result is :repeats(numbers) {
    any State.repeats(_, id, first) returned given {
      given == numbers and asked == Request.repeats(id, first)
    }
  }

  request = wire.decode_request(signed.body) else return :refused(:malformed)
  if not request.is_allowed_for(signed.role()) { return :refused(:not_allowed) }

  carry_out(signed.name(), request, is_station) catch e {
    match e {
      Refusal(refusal) => :refused(refusal)
      error.Error(failure) => {
        Log.line("can't save a change: {failure}")
        :refused(:try_later)
      }
    }
  }
}

fn carry_out(caller: Name, request: Request, is_station: pure fn(Name) -> Bool) -> Reply {
  match request {
    :announce(id, announcement) => {
      database.change(rules.no_caller(), (state, _) => state.announce(id, announcement))
      :done
    }
    :remove(id) => {
      // If this is cut short there's no reply, and the caller's next try carries on.
      while remove_batch(id) {}
      :done
    }
    :forward(address, broadcast, signal) => {
      reception = Reception { source: Source { station: caller, broadcast }, signal }
      outcome = database.change(rules.no_caller(), (state, _) => state.receive(address, reception))
      log_ending(address.0, outcome)
      :received(outcome)
    }
    :recount(id, first) => {
      batch = database.change(rules.no_caller(), (state, _) => state.recount_batch(id, first))
      log_ending(id, batch.outcome)
      :recounted(batch)
    }
    :repeats(id, first) => :repeats(database.state().repeats(id, first))
    :status(id) => :status(database.state().status(id))
    :get_block(address) => :payload(database.state().payload(address))
    :stations(after) => :stations(database.state().standings(after))
    :muted(after) => :muted(database.state().muted_stations(after))
    :get_muting(station) => {
      if not is_station(station) { fail Refusal.no_such_station }
      :muting(database.state().muting(station))
    }
    :order_muting(station, order) => {
      if not is_station(station) { fail Refusal.no_such_station }
      :muting(order_muting(station, order))
    }
    :forget(station, serial) => {
      if not is_station(station) { fail Refusal.no_such_station }
      :forgetting(forget(station, serial))
    }
  }
}

fn log_ending(id: BulletinId, outcome: Outcome) {
  if outcome is :completed { Log.line("bulletin {id} is complete") }
  if outcome is :restarted {
    Log.line("bulletin {id} failed its overall checksum, and has to be repeated in full")
  }
}

fn remove_batch(id: BulletinId) -> Bool {
  database.change(rules.no_caller(), (state, tx) => {
    tx.allow_when_full()
    state.remove_batch(id)
  })
}

// The station that has to be muted may be the one whose noise has filled the memory.
fn order_muting(station: Name, order: Order) -> Muting {
  database.change(rules.no_caller(), (state, tx) => {
    tx.allow_when_full()
    state.order_muting(station, order)
  })
}

fn forget(station: Name, serial: u64) -> Forgetting {
  database.change(rules.no_caller(), (state, tx) => {
    tx.allow_when_full()
    state.forget(station, serial)
  })
}
