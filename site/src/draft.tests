import ./bars { medium, slender, stout }
import ./helpers { mast, test_lot }

fn chosen(choices: [Choice]) -> Draft {
  var draft = Draft {}
  for choice in choices { draft.choose(choice) }
  draft
}

const five = Choice.bar(medium(5))
const three = Choice.bar(medium(3))
const a = Choice.joint(0)
const b = Choice.joint(1)

test "bars and joints can be chosen in any order" {
  expect chosen([five, a, three, b]).move(:left) == mast
  expect chosen([five, three, a, b]).move(:left) == mast
  expect chosen([a, b, five, three]).move(:left) == mast
  expect chosen([five, a, three]).move(:left) is none
}

test "a third choice replaces the second, and a repeated one frees its place" {
  expect chosen([five, a, :bar(stout(8)), b, three]).move(:left) == mast
  expect chosen([:bar(stout(8)), a, three, b, :bar(stout(8)), five]).move(:left) == mast
  expect chosen([a, a, five, five]) == Draft {}
}

test "swapping leaves each joint with the other bar" {
  var draft = chosen([three, a, five, b])
  draft.swap_bars()
  expect draft.move(:left) == mast
}

test "the outlook has the gap, or both swings with what stops each" {
  frame = Frame(test_lot())
  expect chosen([five, a]).outlook(frame) == :unfinished
  expect chosen([:bar(slender(8)), a, three, b]).outlook(frame) == :misfit(:too_uneven(1.0))
  expect chosen([three, b, five, a]).outlook(frame) == :meets([
    Swing { side: :right, tip: Point { x: 10.0, y: 4.0 }, refusal: none },
    Swing { side: :left, tip: Point { x: 10.0, y: -2.0 }, refusal: Refusal.underground },
  ])
}

test "a dropped bar replaces the one on that joint, or moves if it's already in hand" {
  var draft = chosen([:bar(stout(8)), a, five, b])
  draft.place(medium(5), 0)
  expect draft == chosen([five, a, b])
  draft.place(medium(3), 2)
  draft.place(medium(3), 1)
  expect draft.move(:left) == mast
}
