import ./helpers { random_match, written_move }
import ./moves { legal_moves }
import ./setup { opening }

fn cues(before: Position, move: Move) -> List<Cue> {
  scenes = [Scene(before)] + scenes_of(before, move)
  List.filled_by(scenes.size - 1, at => cue_between(scenes[at], scenes[at + 1]))
}

test "a move is shown and heard one thing at a time" {
  expect cues(opening(0), :trade([:bruno, :dario, :orso])) == [Cue.trade, :trade]

  to_bridge = written_move("Bruno d4")
  expect cues(opening(0), to_bridge) == [Cue.stroke, :crossing]

  later = opening(0).after(to_bridge).after(written_move("Livia f2"))
  expect cues(later, written_move("Bruno f7")) == [Cue.stroke, :arrival]
}

test "no two guests are ever drawn in one place" (seed: u8) {
  for position in random_match(seed) {
    for move in legal_moves(position) {
      for scene in scenes_of(position, move) {
        expect Set.of(Guest.all.map(guest => scene.point_of(guest))).size == 8
      }
    }
  }
}
