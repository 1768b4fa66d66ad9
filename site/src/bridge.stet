// What the guards do at the end of every turn.
import ./canal { Square, gate_row, guard_of }
import ./cast { Guest }
import ./fleet { Fleet }
import ./wardrobe { Wardrobe }

// A guard sees only the mask, and waves through a waiting gondola if that's of his own house. If
// nothing in the whole canal could move, the guards give up and let everyone through, so that a
// match can always go on.
pub fn open_arches(edit fleet: Fleet, wardrobe: Wardrobe) {
  claim every guest: Guest {
    fleet.square_of(guest) == past_guards(old fleet, wardrobe, guest)
  }

  admits_anyone = is_jammed(fleet, wardrobe)
  for at, guest in Guest.all {
    invariant every other: Guest {
      fleet.square_of(other)
        == if Int(other) < at {
          past_guards(old fleet, wardrobe, other)
        } else {
          old fleet.square_of(other)
        }
    }

    square = copy fleet.square_of(guest)
    if square.row != gate_row or not fleet.is_free(beyond(square)) { continue }
    if admits_anyone or is_welcome(fleet, wardrobe, guest) { fleet.put(guest, beyond(square)) }
  }
}

// Whether this guest is at the bridge, in a mask of the guard's house.
fn is_welcome(fleet: Fleet, wardrobe: Wardrobe, guest: Guest) -> Bool {
  square = fleet.square_of(guest)
  square.row == gate_row and wardrobe.mask_of(guest).house == guard_of(square.lane)
}

fn is_jammed(fleet: Fleet, wardrobe: Wardrobe) -> Bool {
  claim result == is_at_standstill(fleet, wardrobe)

  // An arch is only blocked while a gondola beyond it can still be poled.
  prove every guest: Guest {
    if fleet.square_of(guest).row == gate_row + 1 {
      any other: Guest { can_be_poled(fleet, wardrobe, other) }
    }
  } by {
    way_is_open(fleet, wardrobe, guest)
  }

  Guest.all.all(guest => {
    figure = wardrobe.mask_of(guest).figure
    fleet.destinations(guest, figure).is_empty() and not is_welcome(fleet, wardrobe, guest)
  })
}

// The square on the far side of this one's arch.
fn beyond(square: Square) -> Square { Square { lane: square.lane, row: gate_row + 1 } }

// The guards' rule as README.md gives it, for claims to use. It's kept apart from the code above,
// so that one slip can't change both.
pub spec fn past_guards(fleet: Fleet, wardrobe: Wardrobe, guest: Guest) -> Square {
  square = fleet.square_of(guest)
  if is_let_through(fleet, wardrobe, guest) {
    Square { ..square, row: gate_row + 1 }
  } else {
    square
  }
}

spec fn is_let_through(fleet: Fleet, wardrobe: Wardrobe, guest: Guest) -> Bool {
  is_at_clear_arch(fleet, guest)
    and (pleases_guard(fleet, wardrobe, guest) or is_at_standstill(fleet, wardrobe))
}

// No gondola has a stroke, and no guard would admit one.
pub spec fn is_at_standstill(fleet: Fleet, wardrobe: Wardrobe) -> Bool {
  every guest: Guest {
    not can_be_poled(fleet, wardrobe, guest)
      and not (is_at_clear_arch(fleet, guest) and pleases_guard(fleet, wardrobe, guest))
  }
}

pub spec fn can_be_poled(fleet: Fleet, wardrobe: Wardrobe, guest: Guest) -> Bool {
  fleet.has_any_stroke(guest, wardrobe.mask_of(guest).figure)
}

spec fn is_at_clear_arch(fleet: Fleet, guest: Guest) -> Bool {
  square = fleet.square_of(guest)
  square.row == gate_row and every other: Guest {
    fleet.square_of(other).lane != square.lane or fleet.square_of(other).row != gate_row + 1
  }
}

spec fn pleases_guard(fleet: Fleet, wardrobe: Wardrobe, guest: Guest) -> Bool {
  wardrobe.mask_of(guest).house == guard_of(fleet.square_of(guest).lane)
}

// The canal never stays stuck. While anyone is on the water, either a gondola can be poled or the
// guards let one through.
pub proof fn never_stuck(fleet: Fleet, wardrobe: Wardrobe, afloat: Guest) {
  require not fleet.has_landed(afloat)
  claim any guest: Guest {
    can_be_poled(fleet, wardrobe, guest)
      or past_guards(fleet, wardrobe, guest) != fleet.square_of(guest)
  }

  way_is_open(fleet, wardrobe, afloat)
}

// Whoever is furthest ahead on the water has nobody in the way.
proof fn way_is_open(fleet: Fleet, wardrobe: Wardrobe, guest: Guest) {
  require not fleet.has_landed(guest)
  claim any leader: Guest {
    fleet.square_of(leader).row >= fleet.square_of(guest).row
      and (can_be_poled(fleet, wardrobe, leader) or is_at_clear_arch(fleet, leader))
  }

  decreases canal.ball_row - fleet.square_of(guest).row

  from = fleet.square_of(guest)
  if Guest.all.first_where(other => from.row < fleet.square_of(other).row < canal.ball_row)
      is some(ahead) {
    way_is_open(fleet, wardrobe, ahead)
  } else if from.row != gate_row {
    figure = wardrobe.mask_of(guest).figure
    lane = if figure != :fox { from.lane } else if from.lane == 0 { 1 } else { from.lane - 1 }
    prove fleet.is_stroke(guest, figure, Square { lane, row: from.row + 1 })
  }
}
