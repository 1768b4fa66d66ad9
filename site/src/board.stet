// The picture of the canal, with everyone in their places.
import ./cast { Guest, Mask }
import ./figures { Disguise, Gondola, Passenger, StrokeToken }
import ./finale { Confetti }
import ./game
import ./hand
import ./layout
import ./lookback
import ./marks { Arrow, Bow, Halo, Ribbon, TradeNumbers, Wake }
import ./scenery { Backdrop, Bridge, Ripples }
import ./slip_marks
import ./targets { Targets }

const view_box = "0 0 {layout.width} {layout.height}"

pub view Board() {
  // The past holds still while a reply plays out in the present.
  is_still = game.is_settled or lookback.is_active

  <div id="board" class="board" class.past={lookback.is_active}>
    // The ripples have a layer to themselves, so that they can sway with nothing being repainted.
    <svg viewBox={view_box} aria-hidden="true"><Backdrop/></svg>
    <svg class="layer ripples" viewBox={view_box} aria-hidden="true"><Ripples/></svg>
    <svg class="layer" viewBox={view_box} role="img" aria-label="The canal">
      if is_still { <MarksOnWater/> }
      for guest in Guest.all {
        <Piece guest={guest} data-guest={guest.name}>
          <Passenger guest={guest}/>
          <g class="afloat"><Gondola guest={guest}/></g>
        </Piece>
      }

      // Masks are pieces of their own, so that one is seen to fly from face to face.
      for mask in Mask.all {
        <Piece guest={hand.scene.wardrobe.wearer_of(mask)} data-mask={mask.name}>
          <Disguise mask={mask}/>
          <g class="afloat"><StrokeToken mask={mask}/></g>
        </Piece>
      }
      <Bridge/>
      if is_still {
        for guest in lookback.position.tied { <Bow at={hand.scene.point_of(guest)}/> }
      }
      if hand.is_planning { <TradeNumbers scene={hand.scene} chain={hand.chain}/> }
      if slip_marks.slip_ahead is some((slip, better)) {
        <Arrow position={slip.before} move={better} is_slip={false}/>
        <Arrow position={slip.before} move={slip.move} is_slip={true}/>
      }
    </svg>
    <Targets/>
    if game.position.winner() is some(house) and game.record.is_human(house) {
      <Confetti house={house}/>
    }
  </div>
}

view MarksOnWater() {
  if lookback.turns.last() is some(turn) { <Wake turn={turn}/> }
  <g class={lookback.position.turn.name}>
    for guest in Guest.all {
      if hand.is_commanded(guest) and not lookback.position.fleet.has_landed(guest) {
        <Halo at={hand.scene.point_of(guest)}/>
      }
    }
  </g>
  <Ribbon scene={hand.scene} chain={lookback.position.tied} is_tied={true}/>
  if hand.is_planning { <Ribbon scene={hand.scene} chain={hand.chain}/> }
}

// Something that's drawn wherever this guest is.
view Piece(guest: Guest, children: view(), ...g) {
  at = hand.scene.point_of(guest)
  <g
    class="piece"
    class.indoors={hand.scene.is_indoors(guest)}
    style.translate="{at.x}px {at.y}px"
    ...
  >
    children()
  </g>
}
