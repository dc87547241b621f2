// Carries out one request. A change gets its reply only once it's on disk.
import error
import server/rules
import server/saved_state { Database }
import ./ballot_boxes { Reception, Label }
import ./bulletins { BulletinId }
import ./envelopes { Signed }
import ./frames { Address }
import ./keys { Name }
import ./messages { Batch, Outcome, Position, Refusal, Reply, Request }
import ./reserve
import ./state { State, database }
import ./wire

// `keyed` has the stations in the keys file, whose keys are kept from this module.
pub fn respond(signed: Signed, keyed: Set<Name>) -> Reply {
  spec asked = wire.decode_request(signed.body)

  // A change is confirmed only after the store has saved it.
  claim if result is :done | :received(_) | :recounted(_) { Database.change returned _ }
  claim if result is :muting(muting) and asked is some(:order_muting(_, _)) {
    Database.change returned _
      and any State.order_muting(_, _, _) returned given { given == muting }
  }

  claim if result is :forgetting(forgetting) {
    Database.change returned _ and any State.forget(_, _, _) returned given { given == forgetting }
  }

  claim if result is not :refused(_) { Database.change never failed }

  // A station's reception is always put to the store, and is refused only if that change fails.
  claim if signed.role() is :station and asked is some(:forward(_, _, _)) {
    result is :received(_) or Database.change failed _
  }

  // A reply has what the state gave for that request.
  claim if result is :received(outcome) {
    any State.receive(_, _, _, _) returned given { given == outcome }
  }

  claim if result is :recounted(batch) {
    any State.recount_batch(_, _, _, _) returned given { given == batch }
  }

  claim if result is :done {
    if asked is some(:remove(_)) {
      State.remove_batch returned false
    } else {
      State.announce returned _
    }
  }

  claim if result is :payload(bytes) {
    any State.payload(_, address) returned given {
      given == bytes and asked == Request.get_block(address)
    }
  }

  claim if result is :repeats(numbers) {
    any State.repeats(_, id, first) returned given {
      given == numbers and asked == Request.repeats(id, first)
    }
  }

  request = wire.decode_request(signed.body) else return :refused(:malformed)
  if not request.is_allowed_for(signed.role()) { return :refused(:not_allowed) }

  carry_out(signed.name(), request, keyed) catch e {
    match e {
      Refusal(refusal) => :refused(refusal)
      error.Error(failure) => {
        Log.line("can't save a change: {failure}")
        :refused(:try_later)
      }
    }
  }
}

fn carry_out(caller: Name, request: Request, keyed: Set<Name>) -> Reply {
  match request {
    :announce(id, announcement) => {
      database.change(rules.no_caller(), (state, _) => state.announce(id, announcement))
      :done
    }
    :remove(id) => {
      // If this is cut short there's no reply, and the caller's next try carries on.
      while reserve.change_urgently(state => state.remove_batch(id)) {}
      :done
    }
    :forward(address, broadcast, signal) => {
      reception = Reception { label: Label { station: caller, broadcast }, signal }
      outcome = receive(address, reception, keyed)
      log_ending(address.0, outcome)
      :received(outcome)
    }
    :recount(id, first) => {
      batch = recount_batch(id, first, keyed)
      log_ending(id, batch.outcome)
      :recounted(batch)
    }
    :repeats(id, first) => :repeats(database.state().repeats(id, first))
    :status(id) => :status(database.state().status(id))
    :get_block(address) => :payload(database.state().payload(address))
    :stations(after) => :stations(database.state().standings(after))
    :muted(after) => :muted(database.state().muted_stations(after))
    :get_muting(station) => {
      if not keyed.has(station) { fail Refusal.no_such_station }
      :muting(database.state().muting(station))
    }
    :order_muting(station, order) => {
      if not keyed.has(station) { fail Refusal.no_such_station }
      :muting(reserve.change_urgently(state => state.order_muting(station, order)))
    }
    :forget(station, serial) => {
      if not keyed.has(station) { fail Refusal.no_such_station }
      :forgetting(reserve.change_urgently(state => state.forget(station, serial)))
    }
  }
}

fn log_ending(id: BulletinId, outcome: Outcome) {
  if outcome is :completed { Log.line("bulletin {id} is complete") }
  if outcome is :restarted {
    Log.line("bulletin {id} failed its overall checksum, and has to be repeated in full")
  }
}

fn receive(address: Address, reception: Reception, keyed: Set<Name>) -> Outcome {
  reserve.change_votes(state => {
    had_waiting_copies = state.has_waiting_copies(address)
    outcome = state.receive(address, reception, keyed)
    (outcome, had_waiting_copies and outcome is :resolved | :completed | :restarted)
  })
}

fn recount_batch(id: BulletinId, first: Position, keyed: Set<Name>) -> Batch {
  reserve.change_votes(state => {
    batch = state.recount_batch(id, first, keyed)
    (batch, batch.resolved > 0)
  })
}
