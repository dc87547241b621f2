// Whether a station is muted, and the rule that keeps an old order from undoing a later one.

// `serial` counts the orders that have been carried out for the station.
pub data Muting { is_muted: Bool = false, serial: u64 = 0 }

// An order to mute or unmute a station. It's good only while the station has this serial number.
pub data Order { mutes: Bool, serial: u64 }

// An order uses up its number even if the station is already in that state, so that it also
// overrules any earlier order that's still on its way.
pub fn Muting.after(self, order: Order) -> Muting {
  if order.serial == @serial { Muting { is_muted: order.mutes, serial: @serial + 1 } } else { self }
}
