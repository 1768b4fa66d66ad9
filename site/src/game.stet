// The match that's being played, and the computer's part in it.
import storage
import ./chimes
import ./opponent
import ./page_worker
import ./position { Move }
import ./progress { Progress }
import ./puzzles { Puzzle }
import ./record { Rival, Start, Turn }
import ./scene { Scene, cue_between, scenes_of }
import ./setup { deals }

// This is a little longer than a piece takes to slide, in board.css.
const scene_time = 450ms
const thinking_time = 400ms

live saved = storage.slot("progress", Progress())
pub live latest = @saved.value.current()
pub live usual_rival = @saved.value.ongoing.rival
pub live has_unfinished_match = @saved.value.ongoing.is_unfinished()
pub live solved = @saved.value.solved

// The page lags behind the latest record while a move plays out. All that it shows comes from
// these two, so the score never runs ahead of the picture.
pub var record = @latest
pub var scene = Scene(@latest.replay().position)

live replay = @record.replay()
pub live turns = @replay.turns
pub live position = @replay.position
pub live is_settled = @record == @latest
pub live is_over = @position.winner() is not none or @record.is_out_of_turns()
live is_awaiting_move = @is_settled and not @is_over
pub live is_human_turn = @is_awaiting_move and @record.is_human(@position.turn)

// The search's luck comes from this, so a turn that's played again gets the same reply or hint.
pub live turn_seed = Int(@record.seed) + @turns.size

// Makes a person's move. A second click, or one that comes too late, does nothing.
pub fn play(move: Move) {
  if not @is_human_turn or not @position.allows(move) { return }

  // The person has already watched these masks fly, while planning the trade.
  if move is :trade(chain) {
    chimes.play(:trade)
    @scene = @scene.traded(chain)
  }

  seen = copy @record
  @saved.change(it => it.add_move(seen, move))
}

pub fn start(rival: Rival) {
  (deal, seed) = (Random.below(deals), u32(Random.below(1_000_000)))
  begin(:deal(deal), rival, seed)
}

pub fn start_puzzle(puzzle: Puzzle) { begin(:puzzle(puzzle), :computer(:doge, :moon), 0) }

fn begin(opening: Start, rival: Rival, seed: u32) {
  seen = copy @latest
  @saved.change(it => it.begin(seen, opening, rival, seed))
}

pub fn leave_puzzle() {
  seen = copy @latest
  @saved.change(it => it.leave_puzzle(seen))
}

pub live can_take_back = @latest.taken_back() is not none

pub fn take_back() {
  seen = copy @latest
  @saved.change(it => it.take_back(seen))
}

pub fn play_on(turn_count: Size) {
  seen = copy @latest
  @saved.change(it => it.play_on(seen, turn_count))
}

task catch_up {
  restart on @latest

  target = copy @latest
  replayed = target.replay()
  if replayed.turns.last() is some(turn) and @record.with_move(turn.move) == target {
    await play_out(turn)
  }

  @record = target
  @scene = Scene(replayed.position)
}

fn play_out(turn: Turn) {
  scenes = scenes_of(turn.before, turn.move)
  already_shown = scenes.find(@scene).map(at => at + 1) else 0
  for next in scenes[already_shown..] {
    chimes.play(cue_between(@scene, next))
    @scene = next
    await sleep(scene_time)
  }
}

task reply {
  run while @is_awaiting_move and not @is_human_turn
  restart on @record

  :computer(level, _) = copy @record.rival else return
  await sleep(thinking_time)
  (asked, seed) = (copy @position, @turn_seed)
  answer = await page_worker.run(() => opponent.choose(asked, level, seed))

  // The worker keeps the page from freezing. If it can't be loaded in time, as when the network has
  // gone, a short freeze is better than a match that never goes on.
  choice = (answer else opponent.choose(asked, level, seed)) else return
  seen = copy @record
  @saved.change(it => it.add_reply(seen, choice))
}
