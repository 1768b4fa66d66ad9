import ./cases { match_a, match_b, match_c }
import ./helpers { after_turn, random_match, written_move }
import ./setup { opening, written }

fn ideas_at(position: Position) -> List<Idea> {
  var solver = Solver()
  ideas(edit solver, position) catch _ { panic("a new solver has no limit") }
}

fn listed(position: Position) -> List<Text> {
  ideas_at(position).map(idea => "{idea.title()}: {story.chain_title(idea.chain)}")
}

test "a route takes the fewest trades, and keeps the start that it's given" {
  expect route(opening(0), [:bruno], :orso) == [Guest.bruno, :chiara, :orso]
  expect route(opening(0), [:bruno, :dario], :orso) == [Guest.bruno, :dario, :orso]
}

test "there's no route that's too long, or that starts from a rival's mask" {
  expect route(opening(0), [:alba], :marco) is none
  expect route(opening(0), [:orso], :dario) is none
}

test "a route is found whenever a legal chain exists, and none is shorter" (seed: Int) {
  for position in random_match(seed).filter(position => position.winner() is none) {
    all = chains(position)
    for from in Guest.all {
      for to in Guest.all {
        sizes =
          all.filter(chain => chain[0] == from and chain.last() == to).map(chain => chain.size)
        expect route(position, [from], to)?.size == sizes.min()
      }
    }
  }
}

test "the ideas say what each chain is for, with the most useful first" {
  position = written(
    "b4 sun_lion, c3 sun_fox, f1 moon_fox, e1 sun_heron, d2 moon_lion, a1 sun_jester, a6 moon_jester, c6 moon_heron"
  )
  expect ideas_at(position).map(idea => "{idea.title()}: {story.chain_title(idea.chain)}")
    == ["Win back Chiara: Dario → Chiara", "Take command of Livia: Bruno → Livia"]
}

test "a guest who waits at the wrong arch is offered a way through" {
  position = written(
    "b4 sun_lion, a3 sun_fox, f1 sun_jester, e1 sun_heron, c3 moon_lion, a1 moon_fox, a6 moon_jester, c6 moon_heron"
  )
  expect ideas_at(position).map(idea => idea.title()) == ["Get Alba past the guard"]
}

test "every idea is legal, does what it says, and names whom it lends away" (seed: Int) {
  set_time_limit(120s)
  for position in random_match(seed) {
    for idea in ideas_at(position) {
      (after, guest) = (position.after(:trade(idea.chain)), idea.goal.guest)
      if idea.goal.change == :waved_through {
        expect position.square_of(guest).row == 3 and after.square_of(guest).row == 4
      } else {
        expect position.commander_of(guest) != position.turn
        expect after.commander_of(guest) == position.turn
      }

      expect idea.lent == Guest.all.filter(
        own => own.house == position.turn
          and position.commander_of(own) == position.turn
          and after.commander_of(own) != position.turn
      )
    }
  }
}

test "no chain is planned once the match is won" {
  won = written(
    "a7 sun_lion, a6 sun_fox, a1 sun_jester, c1 sun_heron, e1 moon_lion, f1 moon_fox, e3 moon_jester, c3 moon_heron"
  ).after(written_move("Bruno b7"))
  expect won.winner() is not none and route(won, [:livia], :marco) is none
}

test "an aim whose every chain is a slip is left out" {
  expect listed(after_turn(match_a, 6)) == ["Take command of Orso: Nives → Dario → Orso"]
  expect listed(after_turn(match_b, 6)) == ["Take command of Orso: Dario → Orso"]
}

test "a longer chain stands in for one that's a slip, or that gives up a sure win" {
  position = after_turn(match_c, 7)
  expect listed(position).has("Win back Orso: Nives → Dario → Orso")
  expect ideas_at(position)
    .any(idea => idea.title() == "Take command of Chiara" and idea.chain.size == 4)
  expect not ideas_at(position).any(idea => idea.title() == "Take command of Alba")
}

test "two guests who are lent away are both named" {
  idea = Idea { goal: Effect { guest: :orso, change: :lent }, chain: [], lent: [:alba, :dario] }
  expect idea.cost() == "Alba and Dario are lent to Moon."
  expect Idea { ..idea, lent: [] }.cost() is none
}

// The chains that may be advised, by the rule's own words, with every move judged.
fn chains_left(position: Position) -> List<List<Guest>> {
  var solver = Solver(), losing = List<Move>(), winning = List<Move>()
  (house, moves) = (position.turn, legal_moves(position))
  for move in moves {
    if solver.wins(position.after(move), house.rival(), 7) { losing.push(move) }
    if solver.wins(position.after(move), house, 7) { winning.push(move) }
  }

  had_win = solver.wins(position, house, 7)
  chains(position).filter(chain => {
    is_a_slip = losing.has(:trade(chain)) and losing.size < moves.size
    not is_a_slip and (winning.has(:trade(chain)) or not had_win)
  })
}

test "each aim gets the shortest chain that's left, and is only dropped if there's none" {
  set_time_limit(120s)
  for position in random_match(each(0..6)).reversed()[1..9] {
    (left, found) = (chains_left(position), ideas_at(position))
    for goal in goals(position) {
      serves = left.filter(chain => story.effects(position, :trade(chain)).has(goal))
      shortest = serves.map(chain => chain.size).min()
      if found.first_where(idea => idea.goal == goal) is some(idea) {
        expect serves.has(idea.chain) and idea.chain.size == shortest
      } else {
        expect shortest is none
          or found.any(idea => serves.has(idea.chain) and idea.chain.size == shortest)
      }
    }
  }
}
