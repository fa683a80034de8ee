// The load test, which compares the force in each bar with its limit. Forces are rounded to whole
// kilograms first, so the verdict is about the very numbers that the player is shown.
import ./bars { Bar }
import ./forces { forces }
import ./frame { Frame, Member }

// No frame comes near this. It keeps the products below within an Int.
const most_force = 1_000_000_000_000

pub type Force = Int where -most_force <= it <= most_force

// A pull is positive, and a push is negative.
pub data Reading { member: Member, force: Force }

pub fn Reading.limit(self) -> Int {
  claim result > 0

  if @force < 0 { @member.bar.push_limit() } else { @member.bar.pull_limit() }
}

pub fn Reading.is_over(self) -> Bool { @force.abs() > @limit() }

// How much of its limit the bar is using. It's rounded up, so a bar that's over never reads 100%.
pub fn Reading.percent(self) -> Int {
  claim (result > 100) == @is_over()

  (100 * @force.abs()).ceil_div(@limit())
}

// Whether this bar is using a greater share of its limit than the other is.
fn Reading.is_worse_than(self, other: Reading) -> Bool {
  @force.abs() * other.limit() > other.force.abs() * @limit()
}

pub type Report {
  pub readonly loaded: Size,
  pub readonly readings: List<Reading>,
  pub readonly worst_index: Size,
}
  // No bar is using a greater share of its limit than the one that's named.
  claim @worst_index < @readings.size
  claim every reading in @readings { not reading.is_worse_than(@readings[@worst_index]) }

pub fn Report.worst(self) -> Reading { @readings[@worst_index] }

pub fn Report.holds(self) -> Bool {
  claim result == every reading in @readings { within_limits(reading.member.bar, reading.force) }

  not @worst().is_over()
}

spec fn within_limits(bar: Bar, force: Int) -> Bool {
  -bar.push_limit() <= force <= bar.pull_limit()
}

// Hangs the weight from the joint at the hook point. If there's none yet, it's a trial from the
// newest joint. There's nothing to test until a pair has been pinned.
pub fn run(frame: Frame, weight: Int) -> Report? {
  claim (result is none) == frame.members.is_empty()
  claim if result is some(report) {
    report.readings.size == frame.members.size
      and every i, reading in report.readings { reading.member == frame.members[i] }
  }

  if frame.members.is_empty() { return none }
  loaded = frame.hook_joint() else (frame.joints.size - 1)
  pulls = forces(frame, loaded, F64(weight))
  readings = List.filled_by(pulls.size, i => Reading {
    member: frame.members[i],
    force: pulls[i].round().to_int_clamped(-most_force, most_force),
  })

  Report { loaded, worst_index: find_worst(readings), readings }
}

// The job is done when the frame reaches the hook point and holds the weight there.
pub fn Report.finishes(self, frame: Frame) -> Bool {
  // No job is passed with the weight hanging from somewhere else, or with any bar overloaded.
  claim if result { frame.lot.is_at_hook(frame.joints[@loaded]) }
  claim if result {
    every reading in @readings { within_limits(reading.member.bar, reading.force) }
  }

  frame.hook_joint() == @loaded and @holds()
}

// Of bars that tie, this finds the oldest.
fn find_worst(readings: [Reading]) -> Size {
  require not readings.is_empty()
  claim result < readings.size
  claim every reading in readings { not reading.is_worse_than(readings[result]) }

  var worst: Size = 0
  for i, reading in readings {
    if reading.is_worse_than(readings[worst]) { worst = i }
  }

  worst
}
