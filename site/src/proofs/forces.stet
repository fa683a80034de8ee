// Why settling one pair at a time, from the newest down, leaves every joint in balance.
part of forces

// Each joint that's still to be settled has the sum of what the pairs from `done` on do to it.
spec fn are_passed_down(
  frame: Frame,
  pulls: [F64],
  loaded: Int,
  weight: F64,
  loads: [Point],
  done: Int,
) -> Bool {
  require pulls.size == frame.members.size,
    loads.size == frame.joints.size,
    0 <= done <= frame.joints.size - 2

  every joint in 0..2 + done {
    identical(loads[joint], net_force(frame, pulls, loaded, weight, joint, 2 * done))
  }
}

spec fn is_at_rest(frame: Frame, pulls: [F64], loaded: Int, weight: F64, pair: Int) -> Bool {
  require pulls.size == frame.members.size, 0 <= pair < frame.joints.size - 2

  not are_in_range(pulls, weight, 2 * pair + 2)
    or cancels(
      net_force(frame, pulls, loaded, weight, 2 + pair, 0),
      pulls[2 * pair],
      pulls[2 * pair + 1],
    )
}

spec fn are_balanced_from(frame: Frame, pulls: [F64], loaded: Int, weight: F64, done: Int) -> Bool {
  require pulls.size == frame.members.size, 0 <= done

  every pair in done..frame.joints.size - 2 { is_at_rest(frame, pulls, loaded, weight, pair) }
}

spec fn agree_from(before: [F64], after: [F64], start: Int) -> Bool {
  start >= 0
    and before.size == after.size
    and every i in start..after.size { identical(before[i], after[i]) }
}

spec fn heading(frame: Frame, index: Int) -> Point {
  require 0 <= index < frame.members.size

  along(frame.joints[frame.members[index].to], frame.joints[frame.members[index].from])
}

// Settling a pair keeps the first of the loop's two invariants.
proof fn settling_passes_down(
  frame: Frame,
  before: [F64],
  after: [F64],
  loaded: Int,
  weight: F64,
  earlier_loads: [Point],
  loads: [Point],
  pair: Int,
) {
  require 0 <= pair < frame.joints.size - 2, after.size == frame.members.size
  require earlier_loads.size == frame.joints.size, loads.size == frame.joints.size
  require agree_from(before, after, 2 * pair + 2)
  require are_passed_down(frame, before, loaded, weight, earlier_loads, pair + 1)
  require every joint, load in earlier_loads {
    identical(
      loads[joint],
      if joint == frame.members[2 * pair].from {
        load - heading(frame, 2 * pair) * after[2 * pair]
      } else if joint == frame.members[2 * pair + 1].from {
        load - heading(frame, 2 * pair + 1) * after[2 * pair + 1]
      } else {
        load
      },
    )
  }

  claim are_passed_down(frame, after, loaded, weight, loads, pair)

  prove every joint in 0..2 + pair {
    identical(loads[joint], net_force(frame, after, loaded, weight, joint, 2 * pair))
  } by {
    ignores_earlier_bars(frame, before, after, loaded, weight, joint, 2 * pair + 2)
  }
}

// It also puts its own joint at rest, and disturbs no newer one.
proof fn settling_balances(
  frame: Frame,
  before: [F64],
  after: [F64],
  loaded: Int,
  weight: F64,
  load: Point,
  pair: Int,
) {
  require 0 <= pair < frame.joints.size - 2, after.size == frame.members.size
  require agree_from(before, after, 2 * pair + 2)
  require are_balanced_from(frame, before, loaded, weight, pair + 1)
  require identical(load, net_force(frame, before, loaded, weight, 2 + pair, 2 * pair + 2))
  require identical(
    (after[2 * pair], after[2 * pair + 1]),
    balance(load, heading(frame, 2 * pair), heading(frame, 2 * pair + 1)),
  )
  claim are_balanced_from(frame, after, loaded, weight, pair)

  prove every newer in pair + 1..frame.joints.size - 2 {
    is_at_rest(frame, after, loaded, weight, newer)
  } by {
    prove is_at_rest(frame, before, loaded, weight, newer)
    ignores_earlier_bars(frame, before, after, loaded, weight, 2 + newer, 2 * newer)
    older_bars_miss(frame, before, loaded, weight, newer, 0)
    older_bars_miss(frame, after, loaded, weight, newer, 0)
  }

  ignores_earlier_bars(frame, before, after, loaded, weight, 2 + pair, 2 * pair + 2)
  if are_in_range(after, weight, 2 * pair + 2) {
    has_few_bars(frame)
    net_is_bounded(frame, after, loaded, weight, 2 + pair, 2 * pair + 2)
    (first, second) = (frame.members[2 * pair], frame.members[2 * pair + 1])
    prove first.to == 2 + pair, second.to == 2 + pair
    is_unit(frame, 2 * pair)
    is_unit(frame, 2 * pair + 1)
    braced_bars_spread(frame.joints[2 + pair], frame.joints[first.from], frame.joints[second.from])
    balance_cancels(load, heading(frame, 2 * pair), heading(frame, 2 * pair + 1))
    older_bars_miss(frame, after, loaded, weight, pair, 0)
    unfold net_force(frame, after, loaded, weight, 2 + pair, 2 * pair) 2
  }

  prove is_at_rest(frame, after, loaded, weight, pair)
}

proof fn ignores_earlier_bars(
  frame: Frame,
  before: [F64],
  after: [F64],
  loaded: Int,
  weight: F64,
  joint: Int,
  start: Int,
) {
  require after.size == frame.members.size, agree_from(before, after, start)
  decreases after.size - start
  claim identical(
    net_force(frame, before, loaded, weight, joint, start),
    net_force(frame, after, loaded, weight, joint, start),
  )

  if start < after.size {
    ignores_earlier_bars(frame, before, after, loaded, weight, joint, start + 1)
  }
}

// No bar that's older than a joint touches it.
proof fn older_bars_miss(
  frame: Frame,
  pulls: [F64],
  loaded: Int,
  weight: F64,
  pair: Int,
  start: Int,
) {
  require pulls.size == frame.members.size, 0 <= start <= 2 * pair <= pulls.size
  decreases 2 * pair - start
  claim identical(
    net_force(frame, pulls, loaded, weight, 2 + pair, start),
    net_force(frame, pulls, loaded, weight, 2 + pair, 2 * pair),
  )

  if start < 2 * pair {
    older_bars_miss(frame, pulls, loaded, weight, pair, start + 1)
  }
}

// There are only 36 kinds of bar, and none is used twice.
proof fn has_few_bars(frame: Frame) {
  claim frame.members.size <= 36

  pigeonhole_in_range(
    frame.members,
    member => 3 * (member.bar.length - 1) + Int(member.bar.gauge),
    0,
    36,
  )
}

// Rounding can only be followed for a load that has a bound.
proof fn net_is_bounded(
  frame: Frame,
  pulls: [F64],
  loaded: Int,
  weight: F64,
  joint: Int,
  start: Int,
) {
  require pulls.size == frame.members.size, 0 <= start <= pulls.size <= 36
  require are_in_range(pulls, weight, start)
  decreases pulls.size - start

  spec net = net_force(frame, pulls, loaded, weight, joint, start)
  spec most = 2e12 * F64(pulls.size - start + 1)
  claim net.x.abs() <= most and net.y.abs() <= most

  if start < pulls.size {
    net_is_bounded(frame, pulls, loaded, weight, joint, start + 1)
    is_unit(frame, start)
    prove pulls[start].abs() <= 1e12
    tug = heading(frame, start) * pulls[start]
    prove tug.x.abs() <= 1.1e12, tug.y.abs() <= 1.1e12
  }
}

proof fn is_unit(frame: Frame, index: Int) {
  require 0 <= index < frame.members.size
  claim heading(frame, index).x.abs() <= 1.01 and heading(frame, index).y.abs() <= 1.01

  spec member = frame.members[index]
  claim is_bar(frame.joints[member.to], frame.joints[member.from])

  (newer, older) = (frame.joints[member.to], frame.joints[member.from])
  prove is_nearby(newer), is_nearby(older)
  prove 0.999 <= pythagoras(older, newer) <= 144.001
  along_is_unit(newer, older)
}

spec fn is_bar(a: Point, b: Point) -> Bool {
  is_nearby(a) and is_nearby(b) and 0.99 <= pythagoras(a, b) <= 145.0
}

proof fn along_is_unit(a: Point, b: Point) {
  require is_bar(a, b)
  claim along(a, b).x.abs() <= 1.01 and along(a, b).y.abs() <= 1.01
}

// The divisor in `balance` is twice the triangle's area over its two bars' lengths, so it's at
// least 0.05 / 145.
proof fn braced_bars_spread(tip: Point, a: Point, b: Point) {
  require is_bar(tip, a), is_bar(tip, b), is_braced(tip, a, b)
  claim cross(along(tip, a), along(tip, b)).abs() >= 3e-4
}

// Cramer's rule still solves a joint's two equations after rounding.
proof fn balance_cancels(load: Point, first: Point, second: Point) {
  require load.x.abs() <= 1e14, load.y.abs() <= 1e14
  require first.x.abs() <= 1.01,
    first.y.abs() <= 1.01,
    second.x.abs() <= 1.01,
    second.y.abs() <= 1.01
  require cross(first, second).abs() >= 3e-4

  spec pulls = balance(load, first, second)
  claim cancels(load + second * pulls.1 + first * pulls.0, pulls.0, pulls.1)

  net = load + second * pulls.1 + first * pulls.0
  size = load.x.abs() + load.y.abs()
  prove pulls.0.abs() <= 1e20, pulls.1.abs() <= 1e20
  prove net.x.abs() <= 1e-10 * size + 1e-10
  prove net.y.abs() <= 1e-10 * size + 1e-10
  load_is_carried(load.x, first.x, second.x, pulls.0, pulls.1, net.x)
  load_is_carried(load.y, first.y, second.y, pulls.0, pulls.1, net.y)
  small_beside_load(load, net, pulls.0, pulls.1)
}

// What's small beside the load is also small beside the pulls that carry it.
proof fn small_beside_load(load: Point, net: Point, first_pull: F64, second_pull: F64) {
  require load.x.abs() <= 1e14, load.y.abs() <= 1e14
  require first_pull.abs() <= 1e20, second_pull.abs() <= 1e20
  require net.x.abs() <= 1e-10 * (load.x.abs() + load.y.abs()) + 1e-10
  require net.y.abs() <= 1e-10 * (load.x.abs() + load.y.abs()) + 1e-10
  require load.x.abs() <= 2.0 * (net.x.abs() + first_pull.abs() + second_pull.abs()) + 1e-3
  require load.y.abs() <= 2.0 * (net.y.abs() + first_pull.abs() + second_pull.abs()) + 1e-3
  claim cancels(net, first_pull, second_pull)
}

// Along each axis, a load is no more than the two pulls and what they leave over.
proof fn load_is_carried(
  load: F64,
  first: F64,
  second: F64,
  first_pull: F64,
  second_pull: F64,
  net: F64,
) {
  require load.abs() <= 1e14, first.abs() <= 1.01, second.abs() <= 1.01
  require first_pull.abs() <= 1e20, second_pull.abs() <= 1e20
  require identical(net, load + second * second_pull + first * first_pull)
  claim load.abs() <= 2.0 * (net.abs() + first_pull.abs() + second_pull.abs()) + 1e-3
}
