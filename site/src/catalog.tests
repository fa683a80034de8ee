test "the foreman's crane finishes every job, and needs its last pair" {
  for job in jobs {
    expect job.is_done_by(job.plan)
    expect not job.is_done_by(job.plan[..job.plan.size - 1])
  }
}

test "no two jobs share an id, and no two bars in a heap are alike" {
  expect Set.of(jobs.map(job => job.id)).size == jobs.size
  for job in jobs { expect Set.of(job.lot.heap).size == job.lot.heap.size }
}

test "the cable from each hook point comes down clear of the buildings" {
  for job in jobs {
    for sideways in [-1.0, 0.0, 1.0] {
      x = job.lot.hook.x + sideways
      expect job.lot.obstacle_between(Point { x, y: job.lot.hook.y }, Point { x }) is none
    }
  }
}
