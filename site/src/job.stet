// A job is one puzzle: a lot, a thing to lift, and a crane that's known to lift it.
import ./frame { Frame, Move }
import ./load_test
import ./lot { Lot }

pub table Cargo | label: Str {
  hot_tub       | "hot tub"
  piano         | "piano"
  tank          | "water tank"
  safe          | "safe"
  tree          | "olive tree"
  bell          | "bell"
  elephant      | "elephant"
}

pub data Job {
  key id: Text,
  title: Text,
  brief: Text,
  cargo: Cargo,
  weight: Int,
  lot: Lot,
  // This is the foreman's crane, which sets the par.
  plan: List<Move>,
}

pub fn Job.par(self) -> Int { 2 * @plan.size }

pub fn Job.is_done_by(self, moves: [Move]) -> Bool {
  frame = Frame.built(@lot, moves)
  report = load_test.run(frame, @weight) else return false
  report.finishes(frame)
}
