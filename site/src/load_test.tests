import ./bars { medium, slender }
import ./frame { Move, pair }
import ./helpers { jib, mast, test_lot }

fn tested(moves: [Move], weight: Int) -> Report {
  run(Frame.built(test_lot(), moves), weight) else panic("the frame has no bars")
}

// With 900 kg on it, this crane's bars take +1500, -900, +1200 and -1500.
const weak_jib = pair(medium(4), 2, slender(5), 1, :left)

test "a slender bar buckles under a push that it could take as a pull" {
  pushed = tested([mast, weak_jib], 900)
  expect not pushed.holds()
  expect pushed.worst().member.bar == slender(5)
  expect (pushed.worst().force, pushed.worst().limit(), pushed.worst().percent())
    == (-1500, 720, 209)

  pulled = tested([pair(slender(5), 0, medium(3), 1, :left), jib], 900)
  expect pulled.holds()
  expect pulled.readings.map(reading => reading.percent()) == [50, 18, 24, 19]
}

test "the worst bar goes by its share of its limit, and not by force or kilograms over" {
  // The first is 4000 kg over, at 180%. The second is only 500 kg over, but that's 200%.
  expect find_worst([reading_of(medium(2), 9000), reading_of(slender(6), -1000)]) == 1
}

fn reading_of(bar: Bar, force: Force) -> Reading {
  Reading { member: Member { bar, from: 0, to: 2 }, force }
}

test "of bars that tie, the oldest is named" {
  expect find_worst([reading_of(slender(6), 1500), reading_of(slender(3), -1000)]) == 0
}

test "a bar exactly at its limit holds, and one a kilogram over doesn't" {
  expect tested([mast, weak_jib], 432).worst().percent() == 100
  expect tested([mast, weak_jib], 432).holds()
  expect tested([mast, weak_jib], 433).worst().percent() == 101
  expect not tested([mast, weak_jib], 433).holds()
}

test "the weight hangs at the hook point even if the frame goes on past it" {
  expect tested([mast, jib, pair(slender(3), 2, slender(4), 3, :left)], 900).loaded == 3
}

test "a trial from short of the hook point doesn't finish the job" {
  expect run(Frame(test_lot()), 900) is none
  expect tested([mast], 900).holds()
  expect not tested([mast], 900).finishes(Frame.built(test_lot(), [mast]))
  expect tested([mast, jib], 900).finishes(Frame.built(test_lot(), [mast, jib]))
  expect not tested([mast, jib], 9000).finishes(Frame.built(test_lot(), [mast, jib]))
}
