// A paper hull, with its notches and its supply of soap.
import ./motion { Side }
import ./refusal { Refusal }

pub const capacity = 8_000
pub const max_width = 3
pub const max_total_width = 5
const flow_per_width = 5  // The units that a notch of width 1 lets out on each tick.

// Where a notch can be cut.
pub table Outlet | side: Side {
  left           | :left
  right          | :right
  rear           | :rear
}

pub type Width = Int where 0 <= it <= max_width
pub type Units = Int where 0 <= it <= capacity

// The width is 0 until it's cut. `soap` is what has yet to seep out of it.
pub data Notch { width: Width = 0, soap: Units = 0 }

pub type Hull { pub readonly spare: Units = 0, notches: [Notch; 3] = [Notch {}; 3] }
  claim @aboard() <= capacity
  claim @total_width() <= max_total_width

pub fn Hull.new() -> Hull { Hull {} }

pub fn Hull.notch(self, outlet: Outlet) -> Notch { @notches[Int(outlet)] }

pub fn Hull.has_rear_notch(self) -> Bool { @notch(:rear).width > 0 }

pub fn Hull.aboard(self) -> Int { @spare + @notches.sum(notch => notch.soap) }

pub fn Hull.total_width(self) -> Int { @notches.sum(notch => notch.width) }

pub fn Hull.cut(edit self, outlet: Outlet, width: Width) {
  claim @aboard() == old @aboard()

  widening = width - @notch(outlet).width
  if widening < 0 { fail Refusal.cannot_narrow }
  if @total_width() + widening > max_total_width { fail Refusal.would_tear }
  @notches[Int(outlet)].width = width
}

pub fn Hull.load(edit self) {
  claim @aboard() == capacity

  @spare += capacity - @aboard()
}

// Moves spare soap to a notch, where it will seep out.
pub fn Hull.dab(edit self, outlet: Outlet, units: Units) {
  claim succeeds == (old @notch(outlet).width > 0 and units <= old @spare)
  claim if succeeds { @notch(outlet).soap == old @notch(outlet).soap + units }
  claim @aboard() == old @aboard()

  if @notch(outlet).width == 0 { fail Refusal.no_notch(outlet) }
  if units > @spare { fail Refusal.too_little_soap(@spare) }
  @spare -= units
  @notches[Int(outlet)].soap += units
}

// Takes back the soap that's still in a notch.
pub fn Hull.wipe(edit self, outlet: Outlet) {
  claim @aboard() == old @aboard()

  @spare += replace(edit @notches[Int(outlet)].soap, 0)
}

// The units that will leave a notch on the next tick.
pub fn Hull.flow(self, outlet: Outlet) -> Size {
  notch = @notch(outlet)
  min(notch.soap, notch.width * flow_per_width)
}

// Takes those units out of the notch, and returns them.
pub fn Hull.seep(edit self, outlet: Outlet) -> Size {
  claim @aboard() + result == old @aboard()

  units = @flow(outlet)
  @notches[Int(outlet)].soap -= units
  units
}
