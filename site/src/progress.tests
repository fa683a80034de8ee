import ./bars { medium, slender }
import ./catalog { jobs }
import ./frame { pair }

const shed = jobs[0]

test "a crane that's short or too weak earns nothing" {
  var progress = Progress {}
  progress.record_test(shed, shed.plan[..1])
  progress.record_test(shed, [shed.plan[0], pair(slender(8), 1, medium(4), 2, :right)])
  progress.record_test(Job { ..shed, weight: 2000 }, shed.plan)
  expect progress == Progress {}
}

test "a best counts the bars that stand, and not moves that were refused" {
  var progress = Progress {}
  progress.record_test(shed, shed.plan + shed.plan)
  expect progress.bests.get("shed") == 4 and progress.standing(shed) == :at_par
  expect progress.standing(jobs[1]) == :open
}

test "the next odd job is the first that isn't done" {
  expect Progress {}.next_odd_job() == 1
  expect Progress { bests: Map.of([1, 2, 4], number => ("odd-{number}", 8)) }.next_odd_job() == 3
}
