// A job is one puzzle: a lot, a thing to lift, and a crane that's known to lift it.
import ./frame { Frame, Move }
import ./load_test { Report }
import ./lot { Lot }

pub table Cargo | label: Str {
  hot_tub       | "hot tub"
  piano         | "piano"
  tank          | "water tank"
  safe          | "safe"
  tree          | "olive tree"
  bell          | "bell"
  elephant      | "elephant"
}

pub data Job {
  key id: Text,
  title: Text,
  brief: Text,
  cargo: Cargo,
  weight: Int,
  lot: Lot,
  // This is the foreman's crane, which sets the par.
  plan: List<Move>,
}

pub fn Job.par(self) -> Int { 2 * @plan.size }

// The load test, with this job's whole weight.
pub fn Job.load(self, frame: Frame) -> Report? {
  claim (result is none) == frame.members.is_empty()
  claim if result is some(report) { report.weight == @weight and report.measures(frame) }
  claim if result is some(report) { report.hangs_rightly_on(frame) }

  load_test.run(frame, @weight)
}

pub fn Job.is_done_by(self, moves: [Move]) -> Bool {
  // The crane reaches the hook point, and every bar stands the job's weight there.
  spec crane = Frame.built(@lot, moves)
  claim result
    == (@load(crane) is some(lift)
      and @lot.is_at_hook(crane.joints[lift.loaded])
      and every reading in lift.readings { reading.member.bar.takes(reading.force) })

  frame = Frame.built(@lot, moves)
  report = @load(frame) else return false
  report.finishes(frame)
}
