// What the page says about a load test.
import ./frame { Frame }
import ./job { Job }
import ./load_test { Report }
import ./words { bar_name, joint_name, kilograms, member_name }

pub fn sense(force: Int) -> Literal {
  if force < 0 { "push" } else if force > 0 { "pull" } else { "idle" }
}

pub fn signed(force: Int) -> Text {
  if force == 0 { "0" } else { "{force.abs().with_commas()} {sense(force)}" }
}

pub fn headline(report: Report, frame: Frame) -> Text {
  if report.finishes(frame) { return "It holds!" }
  if report.holds() { return "It holds so far" }
  worst = report.worst()
  "Bar {member_name(worst.member)} {if worst.force < 0 { "buckles" } else { "snaps" }}"
}

pub fn detail(report: Report) -> Text {
  worst = report.worst()
  rank = if report.holds() { "nearest to" } else { "furthest over" }
  "The bar {rank} its limit is {member_name(worst.member)}, the {bar_name(worst.member.bar)} one."
    + " Its {sense(worst.force)} of {kilograms(worst.force.abs())} is"
    + " {worst.percent().with_commas()}% of the {kilograms(worst.limit())} it can take."
}

pub fn advice(report: Report, frame: Frame, job: Job) -> Text {
  if frame.hook_joint() is none {
    return "This was a trial from joint {joint_name(report.loaded)}."
      + " The frame still has to reach the hook point."
  }

  if report.holds() {
    return "You lifted the {job.cargo.label} with {score(frame, job)}."
  }

  if report.worst().force < 0 {
    return "Short, stout bars take a push. Save slender ones for pulling."
  }

  "Try a thicker bar there, or a fatter triangle to ease the force."
}

fn score(frame: Frame, job: Job) -> Text {
  over = frame.members.size - job.par()
  standing = if over == 0 { "right on" } else if over > 0 { "{over} over" } else { "{-over} under" }
  "{frame.members.size} bars, {standing} par"
}
