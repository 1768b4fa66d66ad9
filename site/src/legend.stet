// How each figure moves, in words and as a diagram, and what a guard says to a mask.
import ./canal { has_stroke }
import ./cast { Figure, House, Mask }
import ./figures { Disguise }

pub table stroke_words(figure: Figure) -> Str {
  :lion   => "One or two squares straight ahead."
  :fox    => "One or two squares diagonally ahead."
  :jester => "One square ahead, straight or diagonally."
  :heron  => "One row ahead, straight or two lanes aside."
}

pub fn guard_words(is_welcome: Bool) -> Str {
  if is_welcome { "The guard admits this mask" } else { "The guard bars this mask" }
}

pub view Legend(house: House) {
  <ul class="legend">
    for mask in Mask.all.filter(mask => mask.house == house) {
      <li>
        <svg class="face" viewBox="-40 -52 80 62" aria-hidden="true"><Disguise mask={mask}/></svg>
        <div><strong>{mask.figure.title}</strong><small>{stroke_words(mask.figure)}</small></div>
        <Strokes mask={mask}/>
      </li>
    }
  </ul>
}

// The diagram is drawn from the rules themselves, so the two can't disagree.
pub view Strokes(mask: Mask) {
  <svg class="strokes {mask.house.name}" viewBox="-25 -25 50 30" aria-hidden="true">
    for ahead in 0..=2 {
      for across in -2..=2 {
        <rect
          class.reached={has_stroke(mask.figure, across.abs(), ahead)}
          class.start={across == 0 and ahead == 0}
          x={across * 10 - 4}
          y={-ahead * 10 - 4}
          width="8"
          height="8"
          rx={if across == 0 and ahead == 0 { 4 } else { 1 }}
        />
      }
    }
  </svg>
}
