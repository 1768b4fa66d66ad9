import ./helpers { random_match }
import ./setup { opening, written }

test "a route takes the fewest trades, and keeps the start that it's given" {
  expect route(opening(0), [:bruno], :orso) == [Guest.bruno, :chiara, :orso]
  expect route(opening(0), [:bruno, :dario], :orso) == [Guest.bruno, :dario, :orso]
}

test "there's no route that's too long, or that starts from a rival's mask" {
  expect route(opening(0), [:alba], :marco) is none
  expect route(opening(0), [:orso], :dario) is none
}

test "a route is found whenever a legal chain exists, and none is shorter" (seed: Int) {
  for position in random_match(seed).filter(position => position.winner() is none) {
    all = chains(position)
    for from in Guest.all {
      for to in Guest.all {
        sizes =
          all.filter(chain => chain[0] == from and chain.last() == to).map(chain => chain.size)
        expect route(position, [from], to)?.size == sizes.min()
      }
    }
  }
}

test "the ideas say what each chain is for, with the most useful first" {
  position = written(
    "b4 sun_lion, c3 sun_fox, f1 moon_fox, e1 sun_heron, d2 moon_lion, a1 sun_jester, a6 moon_jester, c6 moon_heron"
  )
  expect ideas(position).map(idea => "{idea.title()}: {story.chain_title(idea.chain)}")
    == ["Win back Chiara: Dario → Chiara", "Take command of Livia: Bruno → Livia"]
}

test "a guest who waits at the wrong arch is offered a way through" {
  position = written(
    "b4 sun_lion, a3 sun_fox, f1 sun_jester, e1 sun_heron, c3 moon_lion, a1 moon_fox, a6 moon_jester, c6 moon_heron"
  )
  expect ideas(position).map(idea => idea.title()) == ["Get Alba past the guard"]
}

test "every idea is legal, and does what it says" (seed: Int) {
  for position in random_match(seed) {
    for idea in ideas(position) {
      (after, guest) = (position.after(:trade(idea.chain)), idea.goal.guest)
      if idea.goal.change == :waved_through {
        expect position.square_of(guest).row == 3 and after.square_of(guest).row == 4
      } else {
        expect position.commander_of(guest) != position.turn
        expect after.commander_of(guest) == position.turn
      }
    }
  }
}

test "no chain is planned once the match is won" {
  won = written(
    "a7 sun_lion, a6 sun_fox, a1 sun_jester, c1 sun_heron, e1 moon_lion, f1 moon_fox, e3 moon_jester, c3 moon_heron"
  ).after(:pole(:bruno, setup.square_named("b7")))
  expect won.winner() is not none and route(won, [:livia], :marco) is none
}
