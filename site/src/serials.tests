import ./bars { medium, slender, stout }
import ./frame { pair }
import ./helpers { jib, mast, swapped }

test "joints keep their numbers through a change, and when an older pair goes or comes back" {
  whole: List<Move> = [
    pair(slender(6), 0, slender(8), 1, :left),
    mast,
    pair(medium(4), 3, stout(5), 1, :left),
  ]

  var serials = Serials(whole)
  steps: List<(List<Move>, List<Int>)> = [
    ([mast, jib], [0, 1, 3, 4]),
    ([swapped(mast), jib], [0, 1, 3, 4]),
    (whole, [0, 1, 5, 3, 4]),
    (whole[..2], [0, 1, 5, 3]),
    ([], [0, 1]),
    (whole, [0, 1, 2, 3, 4]),
  ]

  for (crane, numbers) in steps {
    serials.follow(crane)
    expect serials.of_joint == numbers
  }
}
