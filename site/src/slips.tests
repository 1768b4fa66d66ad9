import ./cases { match_a, match_b, match_d }
import ./helpers { only, wins_plainly, written_move }
import ./record { Record }

fn slips_of(record: Record) -> Slips {
  var solver = Solver()
  find_slips(edit solver, record.replay().turns) catch _ { panic("a new solver has no limit") }
}

// The slips' turns, where the first is 1.
fn slip_turns(record: Record) -> List<Int> {
  var found = List<Int>()
  for at, better in slips_of(record).better {
    if better is not none { found.push(at + 1) }
  }

  found
}

test "a move that gives the rival a sure win is a slip, and those that follow it aren't" {
  expect slip_turns(match_a) == [7] and slip_turns(match_b) == [8]
  expect slips_of(match_a).better[6] == written_move("Nives → Dario → Orso")
  expect slips_of(match_a).last_slip_by(:sun) == 6
  expect slips_of(match_a).last_slip_by(:moon) is none
}

test "a move isn't a slip when every other would have lost too" {
  expect slip_turns(match_d).is_empty() and slips_of(match_d).last_slip_by(:sun) is none
}

test "landing the rival's second guest is a slip, and the winning move is offered instead" {
  record = Record { start: :puzzle(:right_guest), moves: [written_move("Livia d7")] }
  expect slips_of(record).better == [some(written_move("Bruno c7"))]
}

test "a match with no turns has no slips" { expect slip_turns(only(match_a, 0)).is_empty() }

test "trying every line agrees about the slip in a match" {
  set_time_limit(240s)
  turn = match_a.replay().turns[6]
  better = slips_of(match_a).better[6] else panic("it's a slip")
  expect wins_plainly(turn.before.after(turn.move), :moon, 7)
  expect not wins_plainly(turn.before.after(better), :moon, 7)
}
