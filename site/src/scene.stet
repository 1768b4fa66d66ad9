// What the board shows at one moment, and the moments that a move is shown in.
import ./cast { Guest }
import ./fleet { Fleet }
import ./layout { Point }
import ./position { Move, Position }
import ./wardrobe { Wardrobe }

// A guest who has just landed pauses on the steps, before going up to a balcony.
pub data Scene { fleet: Fleet, wardrobe: Wardrobe, on_steps: Guest? = none }

pub fn Scene.new(position: Position) -> Scene {
  Scene { fleet: position.fleet, wardrobe: position.wardrobe }
}

pub fn Scene.is_indoors(self, guest: Guest) -> Bool {
  @fleet.has_landed(guest) and @on_steps != guest
}

pub fn Scene.point_of(self, guest: Guest) -> Point {
  if not @is_indoors(guest) { return layout.middle_of(@fleet.square_of(guest)) }
  earlier =
    Guest.all[..Int(guest)].count(other => other.house == guest.house and @is_indoors(other))
  layout.balcony(guest.house, earlier)
}

// The scene once a chain's masks have changed hands, and before the guards have looked at them.
pub fn Scene.traded(self, chain: [Guest]) -> Scene {
  var scene = copy self
  scene.wardrobe.pass_along(chain)
  scene
}

// A legal move is shown one stroke or trade at a time, and then comes what follows from it.
pub fn scenes_of(before: Position, move: Move) -> List<Scene> {
  var scenes = List<Scene>(), scene = Scene(before)
  match move {
    :pole(guest, to) => if scene.fleet.is_free(to) {
      scene.fleet.put(guest, to)
      scenes.push(Scene { ..scene, on_steps: if to.is_ball() { guest } else { none } })
    }
    :trade(chain) => for size in 2..=chain.size { scenes.push(scene.traded(chain[..size])) }
    :wait => {}
  }

  outcome = Scene(before.after(move))
  if scenes.last() != outcome { scenes.push(outcome) }
  scenes
}

pub type Cue = stroke | trade | crossing | arrival

// What kind of thing happens between two scenes of a move.
pub fn cue_between(before: Scene, after: Scene) -> Cue {
  if before.wardrobe != after.wardrobe { return :trade }
  if before.on_steps is not none { return :arrival }
  if before.count_past_bridge() < after.count_past_bridge() { :crossing } else { :stroke }
}

fn Scene.count_past_bridge(self) -> Int {
  Guest.all.count(guest => @fleet.square_of(guest).is_past_bridge())
}
