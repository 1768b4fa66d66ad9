// The picture of the canal, with everyone in their places.
import ./cast { Guest, Mask }
import ./figures { Disguise, Gondola, Passenger, StrokeToken }
import ./layout { Point }
import ./scene { Scene }
import ./scenery { Backdrop, Bridge }

pub view Board(scene: Scene, children: view()) {
  <div class="board">
    <svg viewBox="0 0 {layout.width} {layout.height}" role="img" aria-label="The canal">
      <Backdrop/>
      for guest in Guest.all {
        <Piece
          at={scene.point_of(guest)}
          is_indoors={scene.is_indoors(guest)}
          data-guest={guest.name}
        >
          <Passenger guest={guest}/>
          <g class="afloat"><Gondola guest={guest}/></g>
        </Piece>
      }

      // Masks are pieces of their own, so that one is seen to fly from face to face.
      for mask in Mask.all {
        wearer = scene.wardrobe.wearer_of(mask)
        <Piece
          at={scene.point_of(wearer)}
          is_indoors={scene.is_indoors(wearer)}
          data-mask={mask.name}
        >
          <Disguise mask={mask}/>
          <g class="afloat"><StrokeToken mask={mask}/></g>
        </Piece>
      }
      <Bridge/>
    </svg>
    children()
  </div>
}

view Piece(at: Point, is_indoors: Bool, children: view(), ...g) {
  <g class="piece" class.indoors={is_indoors} style.translate="{at.x}px {at.y}px" ...>children()</g>
}
