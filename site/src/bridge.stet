// What the guards do at the end of every turn.
import ./canal { Square, gate_row, guard_of }
import ./cast { Guest }
import ./fleet { Fleet }
import ./wardrobe { Wardrobe }

// A guard sees only the mask, and waves through a waiting gondola if that's of his own house. If
// nothing in the whole canal could move, the guards give up and let everyone through, so that a
// match can always go on.
pub fn open_arches(edit fleet: Fleet, wardrobe: Wardrobe) {
  claim every guest: Guest {
    (from, to) = (old fleet.square_of(guest), fleet.square_of(guest))
    may_pass =
      wardrobe.mask_of(guest).house == guard_of(from.lane) or is_jammed(old fleet, wardrobe)
    to == from or (may_pass and from.row == gate_row and to == beyond(from))
  }

  admits_anyone = is_jammed(fleet, wardrobe)
  for guest in Guest.all {
    square = copy fleet.square_of(guest)
    if square.row != gate_row or not fleet.is_free(beyond(square)) { continue }
    if admits_anyone or is_welcome(fleet, wardrobe, guest) { fleet.put(guest, beyond(square)) }
  }
}

// Whether this guest is at the bridge, in a mask of the guard's house.
fn is_welcome(fleet: Fleet, wardrobe: Wardrobe, guest: Guest) -> Bool {
  square = fleet.square_of(guest)
  square.row == gate_row and wardrobe.mask_of(guest).house == guard_of(square.lane)
}

fn is_jammed(fleet: Fleet, wardrobe: Wardrobe) -> Bool {
  Guest.all.all(guest => {
    figure = wardrobe.mask_of(guest).figure
    fleet.destinations(guest, figure).is_empty() and not is_welcome(fleet, wardrobe, guest)
  })
}

// The square on the far side of this one's arch.
fn beyond(square: Square) -> Square { Square { lane: square.lane, row: gate_row + 1 } }
