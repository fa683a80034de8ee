// An endless run of jobs, each made from its number. A crane is grown first, and the hook point and
// the load are then chosen to suit it, so every one of them can be finished.
import random { Rng }
import ./bars { Bar, Gauge }
import ./frame { Frame, Move, pair }
import ./geometry { Point, distance }
import ./job { Cargo, Job }
import ./load_test
import ./lot { Lot, Obstacle, house, tower }
import ./triangle { Side }

pub type Number = Int where 1 <= it <= 1_000_000

const heap_size = 16
const most_pairs = 5
const decoys = 4

pub fn id(number: Number) -> Text { "odd-{number}" }

pub fn number_of(job_id: Str) -> Number? {
  number = try Number.of(try (try job_id.strip_prefix("odd-")).to_int())
  if id(number) == job_id { number } else { none }
}

pub fn numbered(number: Number) -> Job {
  claim result.is_done_by(result.plan)

  var rng = random.new(number)
  loop {
    if propose(edit rng, number) is some(job) and job.is_done_by(job.plan) { return job }
  }
}

fn propose(edit rng: Rng, number: Number) -> Job? {
  street = random_street(edit rng)
  plan = try grow(edit rng, street)
  frame = Frame.built(street, plan)
  tip = frame.joints[frame.joints.size - 1]
  heap = frame.members.map(member => member.bar) + rng.sample(frame.spare_bars(), decoys)
  cargo = Cargo.all[number % Cargo.all.size]
  Job {
    id: id(number),
    title: "Odd Job {number}",
    brief: "Another street, another heap, and somebody's {cargo.label}. It can be done.",
    cargo,
    weight: try fair_weight(frame),
    lot: Lot {
      ..street,
      hook: Point { x: (tip.x * 2.0).round() / 2.0, y: (tip.y * 2.0).round() / 2.0 },
      heap: heap.sorted_by(bar => (bar.length, Int(bar.gauge))),
    },
    plan,
  }
}

// Its hook point is only something for the crane to grow toward.
fn random_street(edit rng: Rng) -> Lot {
  first_anchor = between(edit rng, 2, 4)
  second_anchor = first_anchor + between(edit rng, 3, 5)
  var edge = second_anchor + between(edit rng, 2, 3), obstacles = List<Obstacle>()
  for _ in 0..1 + rng.below(2) {
    (right, top) = (edge + between(edit rng, 2, 4), between(edit rng, 3, 8))
    obstacles.push(if top > 5.0 { tower(edge, right, top) } else { house(edge, right, top) })
    edge = right
  }

  every_bar = [3, 4, 5, 6, 7, 8].flat_map(length => Gauge.all.map(gauge => Bar { length, gauge }))
  Lot {
    anchors: (Point { x: first_anchor, y: 0.5 }, Point { x: second_anchor, y: 0.5 }),
    hook: Point { x: edge + 3.0, y: between(edit rng, 8, 12) },
    heap: rng.sample(every_bar, heap_size),
    obstacles,
  }
}

fn between(edit rng: Rng, low: Int, high: Int) -> F64 { F64(low + rng.below(high - low + 1)) }

// Adds pairs until a load could hang clear of the last building.
fn grow(edit rng: Rng, street: Lot) -> List<Move>? {
  far_wall = (try street.obstacles.last()).area.right
  var frame = Frame(street), plan = List<Move>()
  while plan.size < most_pairs {
    move = try promising_move(edit rng, frame)
    frame.pin(move) catch _ { return none }
    plan.push(move)
    tip = frame.joints[frame.joints.size - 1]
    if plan.size >= 3 and far_wall + 2.0 <= tip.x <= 22.0 and 5.0 <= tip.y <= 13.5 { return plan }
  }

  none
}

// Tries some pairs on the two newest joints, and keeps the one that gets nearest to the hook point.
fn promising_move(edit rng: Rng, frame: Frame) -> Move? {
  (spare, newest) = (frame.spare_bars(), frame.joints.size - 1)
  var tries = List<(Move, F64)>()
  for _ in 0..12 {
    (first, second) = (try rng.choice(spare), try rng.choice(spare))
    move = pair(first, newest - 1, second, newest, try rng.choice(Side.all))
    tip = frame.check(move) catch _ { continue }
    tries.push((move, distance(tip, frame.lot.hook)))
  }

  (try tries.min_by(attempt => attempt.1)).0
}

// A round weight that leaves room for cranes a little weaker than this one.
fn fair_weight(frame: Frame) -> Int? {
  [800, 700, 600, 500, 400, 300, 250].first_where(weight => {
    load_test.run(frame, weight) is some(report) and report.worst().percent() <= 80
  })
}
