fn reach(fleet: Fleet, guest: Guest, figure: Figure) -> Text {
  fleet.destinations(guest, figure).map(to => to.title()).sorted().join(" ")
}

test "each figure has its own strokes" {
  fleet = Fleet()
  expect fleet.square_of(:dario).title() == "c2"
  expect reach(fleet, :dario, :lion) == "c3 c4"
  expect reach(fleet, :dario, :fox) == "a4 b3 d3 e4"
  expect reach(fleet, :dario, :jester) == "b3 c3 d3"
  expect reach(fleet, :dario, :heron) == "a3 c3 e3"
}

test "a gondola in the way stops the Lion and the Fox, but the Heron sweeps past" {
  fleet = Fleet()
  expect fleet.square_of(:chiara).title() == "c1"
  expect reach(fleet, :chiara, :lion) == ""
  expect reach(fleet, :chiara, :fox) == ""
  expect reach(fleet, :chiara, :heron) == "a2"
}

test "nobody poles under the bridge, or beyond the ball" {
  var fleet = Fleet()
  fleet.put(:alba, Square { lane: 0, row: 2 })
  expect reach(fleet, :alba, :lion) == "a4"
  fleet.put(:alba, Square { lane: 0, row: 3 })
  expect reach(fleet, :alba, each(:lion, :fox, :jester, :heron)) == ""
  fleet.put(:alba, Square { lane: 0, row: 5 })
  expect reach(fleet, :alba, :lion) == "a7"
}

test "the ball has room for two guests on one step" {
  var fleet = Fleet()
  fleet.put(:alba, Square { lane: 0, row: 6 })
  fleet.put(:orso, Square { lane: 0, row: 4 })
  expect reach(fleet, :orso, :lion) == "a6 a7"
  expect fleet.score(:sun) == 1 and fleet.score(:moon) == 0
}
