// Positions to start from: a fresh deal, or one that's written out.
import ./canal { Square }
import ./cast { Figure, Guest, House, Mask }
import ./fleet { Fleet }
import ./position { Position }
import ./wardrobe { Wardrobe }

// There's a deal for each way to share four figures among a house's four guests.
pub const deals = 24
pub type Deal = Int where 0 <= it < deals

// Both houses get the same deal, mirrored, and Sun moves first.
pub fn opening(deal: Deal) -> Position {
  var wardrobe = Wardrobe(), rest: Int = deal
  for seat in 0..3 {
    other = seat + rest % (4 - seat)
    rest /= 4 - seat
    wardrobe.trade(Guest.all[seat], Guest.all[other])
    wardrobe.trade(Guest.all[seat + 4], Guest.all[other + 4])
  }

  Position(Fleet(), wardrobe, :sun)
}

// Reads a position such as "a1 sun_lion, c4 moon_fox, …", which has a square and a mask for each
// guest from Alba to Orso. It panics on a mistake, so it's only for text that's in the source.
pub fn written(text: Str, turn: House = :sun) -> Position {
  seats = text.split(',').list().map(read_seat)
  var fleet = Fleet(), wardrobe = Wardrobe()

  // Everyone waits at the ball, where there's always room, so that no square is taken too early.
  for guest in Guest.all { fleet.put(guest, Square { lane: 0, row: canal.ball_row }) }
  for at, (square, mask) in seats {
    if not fleet.is_free(square) { panic("two gondolas share a square") }
    fleet.put(Guest.all[at], square)
    wardrobe.trade(Guest.all[at], wardrobe.wearer_of(mask))
  }

  if seats.map(seat => seat.1) != Guest.all.map(guest => wardrobe.mask_of(guest)) {
    panic("each mask has to be named once")
  }

  Position(fleet, wardrobe, turn)
}

fn read_seat(text: Str) -> (Square, Mask) {
  [square, mask] = text.words().list() else panic("a seat is a square and a mask")
  (square_named(square), Mask.from_name(mask) else panic("there's no such mask"))
}

pub fn square_named(name: Str) -> Square {
  Square { lane: Int(name[0]) - 'a', row: Int(name[1]) - '1' }
}

test "the deals all differ, and each is fair" {
  var seen = Set<List<Figure>>()
  for deal in 0..deals {
    figures = Guest.all.map(guest => opening(deal).mask_of(guest).figure)
    expect figures[..4] == figures[4..]
    expect Guest.all.all(guest => opening(deal).commander_of(guest) == guest.house)
    seen.add(figures)
  }

  expect seen.size == deals
}
