import ./bars { medium, slender }
import ./catalog { jobs }
import ./frame { pair }
import ./helpers { jib, test_lot }

test "a bar that's pulled too hard snaps" {
  frame = Frame.built(test_lot(), [pair(slender(5), 0, medium(3), 1, :left), jib])
  report = load_test.run(frame, 2100) else panic("the frame has no bars")
  expect headline(report, frame) == "Bar AC snaps"
  expect detail(report)
    == "The bar furthest over its limit is AC, the 5 m slender one."
      + " Its pull of 3,500 kg is 117% of the 3,000 kg it can take."
}

test "a crane that's leaner than the foreman's is under par" {
  job = Job { ..jobs[0], plan: jobs[1].plan }
  frame = Frame.built(job.lot, jobs[0].plan)
  report = job.load(frame) else panic("the frame has no bars")
  expect advice(report, frame, job) == "You lifted the hot tub with 4 bars, 2 under par."
}
