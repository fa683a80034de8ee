// A crane, with the steps that Undo and Redo can take from it.
import extra/undo { History }
import ./frame { Move }

pub type Timeline { pub readonly moves: List<Move>, history: History<List<Move>> }

// A crane that was loaded has lost its steps, but Undo can still take it down a pair at a time.
pub fn Timeline.new(crane: [Move]) -> Timeline {
  var history = History<List<Move>>.new()
  for count in 0..crane.size { history.record(crane[..count]) }
  Timeline { moves: crane, history }
}

// It's one step of Undo. If `alter` fails, the crane stays as it was.
pub fn Timeline.step<E>(edit self, alter: fn(edit List<Move>) fails E) fails E {
  @history.change(edit @moves, alter)
}

pub fn Timeline.can_undo(self) -> Bool { @history.can_undo() }
pub fn Timeline.can_redo(self) -> Bool { @history.can_redo() }

// These return false if there's no step to take.
pub fn Timeline.undo(edit self) -> Bool { @history.undo(edit @moves) }
pub fn Timeline.redo(edit self) -> Bool { @history.redo(edit @moves) }
