// Matches whose slips, sure wins and Gondolier's moves were worked out apart from this program.
import ./cast { Figure, Guest, House }
import ./helpers { written_moves }
import ./record { Record }
import ./setup { deals, opening }

// Moon wins, and Sun's turn 7 is the only slip.
pub const match_a = written_match(
  [:jester, :fox, :lion, :heron],
  "Dario → Chiara → Nives → Marco, Orso b3, Bruno d4, Livia → Marco → Nives → Dario, Bruno f7, Marco c4, Nives → Dario, Marco e7, Dario c3, Orso b4, Livia f2, Orso b6, Livia d3, Orso d7",
)

// Sun wins, and Moon's turn 8 is the only slip.
pub const match_b = written_match(
  [:lion, :fox, :jester, :heron],
  "Chiara → Nives → Marco, Orso b3, Bruno d4, Livia → Marco → Nives, Bruno b7, Marco c4, Dario e3, Marco e7, Dario e4, Chiara → Nives, Dario e6, Chiara c3, Dario e7",
)

// It's unfinished. Turn 7 is a slip, and Moon has a sure win in five turns.
pub const match_c = written_match(
  [:jester, :fox, :lion, :heron],
  "Dario → Chiara → Nives → Orso, Marco c4, Bruno d4, Marco a7, Dario → Chiara, Nives b2, Bruno f7",
)

// Moon wins, and nobody slips.
pub const match_d = written_match(
  [:lion, :jester, :heron, :fox],
  "Dario → Orso → Chiara → Bruno, Marco d3, Bruno d4, Marco c4, Bruno b7, Nives → Orso → Dario, Alba a3, Orso b4, Alba a4, Orso d7, Chiara d2, Marco d6, Nives → Dario, Marco e7",
)

// Bruno and Marco have landed. Dario is a stroke from the ball, and Sun is to move.
pub const match_point = written_match(
  [:lion, :fox, :jester, :heron],
  "Bruno d4, Marco c4, Bruno f7, Marco a7, Dario e3, Livia f2, Dario e4, Livia f3, Dario e6, Livia f4",
)

// Sun could land Bruno. Orso waits at the bridge, as Bruno is on the far side of his arch.
pub const blocked_arch = written_match(
  [:jester, :fox, :lion, :heron],
  "Bruno d4, Nives → Marco → Orso → Chiara, Orso d4, Marco e3",
)

// Sun could win in turn 11, but lands Moon's second guest. Turns 7, 9, 10 and 11 are slips.
pub const win_thrown_away = written_match(
  [:jester, :fox, :lion, :heron],
  "Bruno d4, Marco c4, Chiara → Nives → Orso → Dario, Marco e7, Bruno e6, Nives f2, Dario → Chiara → Orso, Dario c4, Orso d4, Dario c7, Orso d7",
)

// Moon's only moves are Dario c7 and Dario e7, and either one wins the match for Sun.
pub const forced_handover = written_match(
  [:lion, :fox, :jester, :heron],
  "Chiara → Bruno → Dario → Orso, Livia → Marco, Bruno d3, Marco e4, Bruno f4, Dario e3, Orso → Nives → Chiara, Dario c4, Alba a3, Dario e6, Bruno d6, Orso e3, Bruno f7, Orso → Marco, Nives e2",
)

// Each of these is named for what the Gondolier's last turn shows.
pub const own_guest =
  against_gondolier(:moon, [:heron, :fox, :jester, :lion], "Bruno → Dario → Orso → Nives, Marco c4")

pub const rows_dario = against_gondolier(
  :moon,
  [:lion, :heron, :jester, :fox],
  "Dario → Orso → Marco, Dario a4, Alba a2, Dario c7",
)

pub const higher_row = against_gondolier(
  :sun,
  [:heron, :jester, :lion, :fox],
  "Dario a4, Marco → Orso → Chiara → Nives, Orso d4",
)

pub const no_pole = against_gondolier(
  :sun,
  [:fox, :heron, :lion, :jester],
  "Bruno b3, Orso c3, Bruno b4, Orso → Dario, Orso c4, Nives d2, Alba c3, Nives d4, Alba → Bruno",
)

pub const no_move = against_gondolier(
  :sun,
  [:fox, :jester, :lion, :heron],
  "Bruno a3, Marco e3, Bruno a4, Marco d4, Alba c3, Orso → Dario, Alba b4, Livia d3, Orso b3, Livia e4, Alba → Bruno, Nives d3, wait",
)

// Turns 10 and 11 are the only slips.
pub const gondolier_wins = against_gondolier(
  :moon,
  [:fox, :heron, :jester, :lion],
  "Dario c4, Orso d4, Bruno b3, Marco c3, Bruno → Dario → Orso, Dario c7, Orso f6, Marco a4, Bruno b4, Marco a6, Orso f7, Marco a7",
)

fn against_gondolier(house: House, figures: [Figure], moves: Str) -> Record {
  Record { ..written_match(figures, moves), rival: :computer(:gondolier, house) }
}

// The figures are those dealt to Alba, Bruno, Chiara and Dario.
fn written_match(figures: [Figure], moves: Str) -> Record {
  for deal in 0..deals {
    if Guest.all[..4].map(guest => opening(deal).mask_of(guest).figure) != figures { continue }
    return Record { start: :deal(deal), rival: :friend, moves: written_moves(moves) }
  }

  panic("no deal has those figures")
}

test "every move of these matches is legal" {
  for record in [
    match_a,
    match_b,
    match_c,
    match_d,
    match_point,
    blocked_arch,
    win_thrown_away,
    forced_handover,
  ] {
    expect record.replay().turns.size == record.moves.size
  }
}
