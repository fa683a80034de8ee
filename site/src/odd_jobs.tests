expect number_of(id(12)) == 12
expect number_of("odd-0") is none and number_of("odd-01") is none and number_of("piano") is none

test "an odd job is the same each time, and differs from the next" {
  expect numbered(1) == numbered(1)
  expect numbered(1).lot != numbered(2).lot
}

test "the first hundred can be finished, with distinct bars and a clear drop for the cable" {
  for number in 1..=100 {
    job = numbered(number)
    (hook, heap) = (job.lot.hook, job.lot.heap)
    expect job.is_done_by(job.plan) and number_of(job.id) == number
    expect Set.of(heap).size == heap.size and heap.size == job.par() + 4
    expect job.lot.obstacles.all(obstacle => obstacle.area.right + 1.5 <= hook.x)
  }
}
