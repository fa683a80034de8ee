// The load test, which compares the force in each bar with its limit. Forces are rounded to whole
// kilograms first, so the verdict is about the very numbers that the player is shown.
import ./bars { Bar }
import ./forces { are_balanced, forces }
import ./frame { Frame, Member }

// No frame comes near this. It keeps the products below within an Int.
const most_force = 1_000_000_000_000

pub type Force = Int where -most_force <= it <= most_force

// A pull is positive, and a push is negative.
pub data Reading { member: Member, force: Force }

pub fn Reading.limit(self) -> Int {
  // It's the most that the bar takes, in the direction that it's loaded.
  spec sign = if @force < 0 { -1 } else { 1 }
  claim result > 0
    and @member.bar.takes(sign * result)
    and not @member.bar.takes(sign * (result + 1))

  if @force < 0 { @member.bar.push_limit() } else { @member.bar.pull_limit() }
}

pub fn Reading.is_over(self) -> Bool {
  claim result == not @member.bar.takes(@force)

  @force.abs() > @limit()
}

// How much of its limit the bar is using. It's rounded up, so a bar that's over never reads 100%.
pub fn Reading.percent(self) -> Int {
  claim (result > 100) == @is_over()
  claim (result - 1) * @limit() < 100 * @force.abs() <= result * @limit()

  (100 * @force.abs()).ceil_div(@limit())
}

// The same, unrounded and as a fraction, to sort by.
pub fn Reading.share(self) -> F64 { F64(@force.abs()) / F64(@limit()) }

// Whether this bar is using a greater share of its limit than the other is.
fn Reading.is_worse_than(self, other: Reading) -> Bool {
  @force.abs() * other.limit() > other.force.abs() * @limit()
}

// Claims compare shares with this, so that a slip in `is_worse_than` can't move them too.
spec fn Reading.has_share_within(self, other: Reading) -> Bool {
  @force.abs() * other.limit() <= other.force.abs() * @limit()
}

pub type Report {
  // This is what was hung, in kilograms, and the joint that it hung from.
  pub readonly weight: Int,
  pub readonly loaded: Size,
  pub readonly readings: List<Reading>,
  pub readonly worst_index: Size,
}
  // No bar is using a greater share of its limit than the one that's named.
  claim @worst_index < @readings.size
  claim every reading in @readings { reading.has_share_within(@readings[@worst_index]) }
  // Of bars that tie, it's the oldest.
  claim every i in 0..@worst_index { not @readings[@worst_index].has_share_within(@readings[i]) }

pub fn Report.worst(self) -> Reading {
  // A sound bar is never blamed while another has failed.
  claim if any reading in @readings { reading.is_over() } { result.is_over() }

  @readings[@worst_index]
}

pub fn Report.holds(self) -> Bool {
  claim result == every reading in @readings { reading.member.bar.takes(reading.force) }

  not @worst().is_over()
}

// Each of the frame's bars has a reading, and those are the forces that balance the weight.
pub spec fn Report.measures(self, frame: Frame) -> Bool {
  if @loaded >= frame.joints.size or @readings.size != frame.members.size { return false }
  pulls = forces(frame, @loaded, F64(@weight))
  are_balanced(frame, pulls, @loaded, F64(@weight)) and every i, reading in @readings {
    reading.member == frame.members[i] and is_rounded_from(reading.force, pulls[i])
  }
}

// The weight is at the hook point if any joint is, and then holding it finishes the job.
pub spec fn Report.hangs_rightly_on(self, frame: Frame) -> Bool {
  if @loaded >= frame.joints.size { return false }
  if any joint in frame.joints { frame.lot.is_at_hook(joint) } {
    frame.lot.is_at_hook(frame.joints[@loaded]) and @finishes(frame) == @holds()
  } else {
    @loaded == frame.joints.size - 1
  }
}

spec fn is_rounded_from(force: Force, pull: F64) -> Bool {
  if pull.abs() <= 1e12 { (F64(force) - pull).abs() <= 0.501 } else { force.abs() == most_force }
}

fn rounded(pull: F64) -> Force {
  claim is_rounded_from(result, pull)

  pull.round().to_int_clamped(-most_force, most_force)
}

// Hangs the weight from the joint at the hook point. If there's none yet, it's a trial from the
// newest joint. There's nothing to test until a pair has been pinned.
pub fn run(frame: Frame, weight: Int) -> Report? {
  claim (result is none) == frame.members.is_empty()
  claim if result is some(report) { report.weight == weight and report.measures(frame) }
  claim if result is some(report) { report.hangs_rightly_on(frame) }

  if frame.members.is_empty() { return none }
  loaded = frame.hook_joint() else (frame.joints.size - 1)
  pulls = forces(frame, loaded, F64(weight))
  readings =
    List.filled_by(pulls.size, i => Reading { member: frame.members[i], force: rounded(pulls[i]) })

  Report { weight, loaded, worst_index: find_worst(readings), readings }
}

// The job is done when the frame reaches the hook point and holds the weight there.
pub fn Report.finishes(self, frame: Frame) -> Bool {
  // No job is passed with the weight hanging from somewhere else, or with any bar overloaded.
  claim if result { frame.lot.is_at_hook(frame.joints[@loaded]) }
  claim if result {
    every reading in @readings { reading.member.bar.takes(reading.force) }
  }

  frame.hook_joint() == @loaded and @holds()
}

// Of bars that tie, this finds the oldest.
fn find_worst(readings: [Reading]) -> Size {
  require not readings.is_empty()
  claim result < readings.size
  claim every reading in readings { reading.has_share_within(readings[result]) }
  claim every i in 0..result { not readings[result].has_share_within(readings[i]) }

  var worst: Size = 0
  for i, reading in readings {
    if reading.is_worse_than(readings[worst]) { worst = i }
  }

  worst
}
