// The state of the game, and all that a player can do to it.
import ./catalog
import ./draft { Choice, Draft }
import ./frame { Frame, Move }
import ./job { Job }
import ./triangle { Side }

pub var job: Job = catalog.jobs[0]
pub var draft = Draft {}
var moves: List<Move> = []

pub live frame = Frame.built(@job.lot, @moves)
pub live outlook = @draft.outlook(@frame)

pub fn open(chosen: Job) {
  @job = chosen
  @moves = []
  put_down()
}

pub fn choose(choice: Choice) { @draft.choose(choice) }

pub fn swap_bars() { @draft.swap_bars() }

pub fn put_down() { @draft = Draft {} }

pub fn swing(side: Side) {
  move = @draft.move(side) else return
  _ = @frame.check(move) catch _ { return }
  @moves.push(move)
  put_down()
}
