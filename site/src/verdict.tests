import ./bars { medium, slender }
import ./frame { pair }
import ./helpers { jib, test_lot }

test "a bar that's pulled too hard snaps" {
  frame = Frame.built(test_lot(), [pair(slender(5), 0, medium(3), 1, :left), jib])
  report = load_test.run(frame, 2100) else panic("the frame has no bars")
  expect headline(report, frame) == "Bar AC snaps"
  expect detail(report)
    == "The bar furthest over its limit is AC, the 5 m slender one."
      + " Its pull of 3,500 kg is 117% of the 3,000 kg it can take."
}
