// The seven jobs that were laid out by hand, easiest first.
import ./bars { medium, slender, stout }
import ./frame { pair }
import ./geometry { Point }
import ./job { Job }
import ./lot { Lot, house, tower, wires }
import ./odd_jobs

pub const jobs: List<Job> = [shed, piano, tank, safe, roof, bell, elephant]

pub fn find(id: Str) -> Job? {
  if odd_jobs.number_of(id) is some(number) { return odd_jobs.numbered(number) }
  jobs.first_where(job => job.id == id)
}

// Unlike `find`, this doesn't have to make an odd job, which is slow.
pub fn has(id: Str) -> Bool {
  odd_jobs.number_of(id) is not none or jobs.any(job => job.id == id)
}

// The listed job that follows this one.
pub fn after(job: Job) -> Job? { jobs.get((try jobs.find_where(it => it.id == job.id)) + 1) }

const shed = Job {
  id: "shed",
  title: "Over the Shed",
  brief: "A hot tub is wanted behind the shed. Two triangles will reach.",
  cargo: :hot_tub,
  weight: 500,
  lot: Lot {
    anchors: (Point { x: 6.0, y: 0.5 }, Point { x: 10.0, y: 0.5 }),
    obstacles: [house(left: 12.4, right: 14.0, top: 2.3)],
    hook: Point { x: 15.0, y: 7.0 },
    heap: [medium(4), medium(5), slender(6), medium(7), slender(8), stout(8)],
  },
  plan: [
    pair(medium(7), 0, medium(5), 1, :left),
    pair(stout(8), 1, medium(4), 2, :right),
  ],
}

const piano = Job {
  id: "piano",
  title: "The Piano",
  brief: "It won't go through the house, so it has to go over. Keep slender bars for pulling.",
  cargo: :piano,
  weight: 350,
  lot: Lot {
    anchors: (Point { x: 4.0, y: 0.5 }, Point { x: 8.0, y: 0.5 }),
    obstacles: [house(left: 11.0, right: 14.5, top: 4.0)],
    hook: Point { x: 16.0, y: 9.0 },
    heap: [
      slender(4), medium(4), slender(5), medium(5), medium(6), stout(6), slender(7), medium(7),
      medium(8), stout(9),
    ],
  },
  plan: [
    pair(stout(9), 0, stout(6), 1, :left),
    pair(medium(8), 1, medium(4), 2, :left),
    pair(medium(6), 2, slender(7), 3, :right),
  ],
}

const tank = Job {
  id: "tank",
  title: "Tank Row",
  brief: "A heavy tank, and a wide terrace in the way. Fat triangles carry more than thin ones.",
  cargo: :tank,
  weight: 600,
  lot: Lot {
    anchors: (Point { x: 3.0, y: 0.5 }, Point { x: 7.0, y: 0.5 }),
    obstacles: [house(left: 9.5, right: 14.5, top: 5.0)],
    hook: Point { x: 16.5, y: 9.0 },
    heap: [
      slender(3), slender(4), medium(4), slender(5), stout(5), medium(6), stout(6), slender(7),
      medium(7), stout(8),
    ],
  },
  plan: [
    pair(slender(5), 0, slender(4), 1, :left),
    pair(stout(5), 1, slender(3), 2, :right),
    pair(medium(6), 2, medium(4), 3, :left),
    pair(stout(8), 3, stout(6), 4, :right),
  ],
}

const safe = Job {
  id: "safe",
  title: "Under the Wires",
  brief: "The bank's new safe is across the street. Thread the gap between the roof and the wires.",
  cargo: :safe,
  weight: 400,
  lot: Lot {
    anchors: (Point { x: 18.0, y: 0.5 }, Point { x: 22.0, y: 0.5 }),
    obstacles: [
      house(left: 10.0, right: 15.5, top: 4.0),
      wires(left: 11.5, right: 14.5, bottom: 9.0),
    ],
    hook: Point { x: 7.0, y: 7.0 },
    heap: [
      slender(3), medium(3), slender(4), stout(4), slender(5), medium(5), stout(5), slender(6),
      medium(6), medium(7), stout(7), stout(8),
    ],
  },
  plan: [
    pair(slender(5), 0, slender(6), 1, :left),
    pair(stout(8), 0, stout(5), 2, :left),
    pair(medium(5), 2, medium(3), 3, :left),
    pair(medium(7), 3, stout(7), 4, :right),
  ],
}

const roof = Job {
  id: "roof",
  title: "Roof to Roof",
  brief: "The anchors are already seven meters up, but the neighbors built higher.",
  cargo: :tree,
  weight: 450,
  lot: Lot {
    anchors: (Point { x: 2.5, y: 7.5 }, Point { x: 6.0, y: 7.5 }),
    obstacles: [tower(left: 1.0, right: 7.0, top: 7.0), tower(left: 10.0, right: 14.0, top: 9.0)],
    hook: Point { x: 18.0, y: 8.0 },
    heap: [
      medium(3), slender(4), medium(4), stout(4), slender(5), medium(5), stout(5), slender(6),
      stout(6), slender(7), medium(7), medium(8),
    ],
  },
  plan: [
    pair(stout(5), 0, medium(3), 1, :left),
    pair(stout(6), 1, medium(5), 2, :right),
    pair(slender(7), 2, medium(4), 3, :left),
    pair(medium(7), 3, medium(8), 4, :right),
  ],
}

const bell = Job {
  id: "bell",
  title: "The Bell",
  brief: "Climb out of a narrow yard, and lean right over the tower.",
  cargo: :bell,
  weight: 400,
  lot: Lot {
    anchors: (Point { x: 4.0, y: 0.5 }, Point { x: 8.0, y: 0.5 }),
    obstacles: [house(left: 0.0, right: 2.0, top: 6.0), tower(left: 10.0, right: 13.5, top: 9.5)],
    hook: Point { x: 16.5, y: 12.5 },
    heap: [
      slender(3), medium(3), slender(4), medium(4), stout(4), slender(5), medium(5), stout(5),
      slender(6), medium(6), stout(6), slender(7), stout(7), medium(8),
    ],
  },
  plan: [
    pair(medium(5), 0, medium(4), 1, :left),
    pair(medium(8), 0, slender(4), 2, :left),
    pair(stout(7), 2, stout(5), 3, :right),
    pair(medium(6), 3, medium(3), 4, :left),
    pair(stout(6), 4, slender(7), 5, :right),
  ],
}

const elephant = Job {
  id: "elephant",
  title: "The Elephant",
  brief: "Nobody will say how she got there. She's only a baby, but it's a very long way.",
  cargo: :elephant,
  weight: 350,
  lot: Lot {
    anchors: (Point { x: 1.5, y: 0.5 }, Point { x: 6.0, y: 0.5 }),
    obstacles: [
      house(left: 8.0, right: 12.0, top: 6.0),
      tower(left: 12.0, right: 17.0, top: 8.0),
      wires(left: 3.0, right: 8.0, bottom: 11.5),
    ],
    hook: Point { x: 20.5, y: 10.0 },
    heap: [
      medium(3), stout(3), slender(4), medium(4), stout(4), slender(5), medium(5), stout(5),
      slender(6), medium(6), stout(6), slender(7), medium(7), stout(7), slender(8), stout(8),
    ],
  },
  plan: [
    pair(stout(6), 0, medium(6), 1, :left),
    pair(stout(8), 1, stout(5), 2, :right),
    pair(medium(7), 2, stout(3), 3, :left),
    pair(stout(7), 3, slender(7), 4, :right),
    pair(slender(8), 4, medium(3), 5, :left),
    pair(medium(5), 5, slender(4), 6, :right),
  ],
}
