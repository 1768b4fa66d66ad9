// Who wears which mask.
import ./cast { Guest, Mask }

// There's one slot for each guest, so every guest wears exactly one mask.
pub type Wardrobe { worn: [Mask; 8] }
  // No mask is ever created or lost: each of the eight is on exactly one face.
  claim every mask: Mask { @worn.count(other => other == mask) == 1 }

// Each guest starts in a mask of their own house.
pub fn Wardrobe.new() -> Wardrobe {
  claim every guest: Guest { result.mask_of(guest).house == guest.house }

  Wardrobe {
    worn: [
      :sun_lion, :sun_fox, :sun_jester, :sun_heron, :moon_lion, :moon_fox, :moon_jester,
      :moon_heron,
    ],
  }
}

pub fn Wardrobe.mask_of(self, guest: Guest) -> Mask { @worn[Int(guest)] }

pub fn Wardrobe.wearer_of(self, mask: Mask) -> Guest {
  claim @mask_of(result) == mask

  Guest.all[@worn.find(mask) else panic("every mask is worn")]
}

pub fn Wardrobe.trade(edit self, one: Guest, other: Guest) {
  claim @mask_of(one) == old @mask_of(other) and @mask_of(other) == old @mask_of(one)
  claim every guest: Guest {
    guest == one or guest == other or @mask_of(guest) == old @mask_of(guest)
  }

  @worn.swap(Int(one), Int(other))
}

// Passes the first guest's mask down the chain, by one trade for each link.
pub fn Wardrobe.pass_along(edit self, chain: [Guest]) {
  claim every guest: Guest { chain.has(guest) or @mask_of(guest) == old @mask_of(guest) }
  claim if chain.size > 0 { @mask_of(chain[chain.size - 1]) == old @mask_of(chain[0]) }

  // Everyone else in the chain gets the mask of the guest who comes next.
  claim if has_no_repeats(chain) {
    every at in 1..chain.size { @mask_of(chain[at - 1]) == old @mask_of(chain[at]) }
  }

  for at in 1..chain.size { @trade(chain[at - 1], chain[at]) }
}

pub spec fn has_no_repeats(chain: [Guest]) -> Bool {
  every later in 0..chain.size {
    every earlier in 0..later { chain[earlier] != chain[later] }
  }
}

test "each mask is still on one face after any trades" (trades: List<(Guest, Guest)>) {
  var wardrobe = Wardrobe()
  for (one, other) in trades { wardrobe.trade(one, other) }
  for mask in Mask.all {
    expect Guest.all.filter(guest => wardrobe.mask_of(guest) == mask) == [wardrobe.wearer_of(mask)]
  }
}
