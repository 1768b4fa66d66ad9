// What the board shows at one moment.
import ./cast { Guest }
import ./fleet { Fleet }
import ./layout { Point }
import ./position { Position }
import ./wardrobe { Wardrobe }

pub data Scene { fleet: Fleet, wardrobe: Wardrobe }

pub fn Scene.new(position: Position) -> Scene {
  Scene { fleet: position.fleet, wardrobe: position.wardrobe }
}

pub fn Scene.is_indoors(self, guest: Guest) -> Bool { @fleet.has_landed(guest) }

pub fn Scene.point_of(self, guest: Guest) -> Point {
  if not @is_indoors(guest) { return layout.middle_of(@fleet.square_of(guest)) }
  earlier =
    Guest.all[..Int(guest)].count(other => other.house == guest.house and @is_indoors(other))
  layout.balcony(guest.house, earlier)
}
