// Whether a station is muted, and the rule that keeps an old order from undoing a later one.

// `serial` counts the orders that have been carried out for the station, including those to forget
// it. Forgetting never resets it, or the old orders would be good again.
pub data Muting { is_muted: Bool = false, serial: u64 = 0 }

// An order to mute or unmute a station. It's good only while the station has this serial number.
pub data Order { mutes: Bool, serial: u64 }

// What came of an order to forget a station.
pub data Forgetting {
  is_done: Bool,  // whether it's been forgotten under that order's serial number, or a later one
  serial: u64,    // the station's serial number afterwards
}

// An order uses up its number even if the station is already in that state, so that it also
// overrules any earlier order that's still on its way.
pub fn Muting.after(self, order: Order) -> Muting {
  if order.serial == @serial { Muting { is_muted: order.mutes, serial: @serial + 1 } } else { self }
}

// Whether the sender of an order is done, given how the station stands afterwards. If a later
// number has been used, the order may have been carried out and then overruled, so sending it under
// a new one could undo a later order.
pub fn Muting.settles(self, order: Order) -> Bool {
  @is_muted == order.mutes or i128(@serial) > i128(order.serial) + 1
}
