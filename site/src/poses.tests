import ./bars { medium, stout }
import ./triangle { Length, misfit }

type SpanInCentimeters = Int where 101 <= it <= 2400

test "the ends of a refused pair are drawn as far apart as its gap" (
  span: SpanInCentimeters,
  first: Length,
  second: Length,
) {
  (a, b) = (Point {}, Point { x: 0.6, y: 0.8 } * (F64(span) / 100.0))
  (on_a, on_b) = (Arm { bar: medium(first), joint: 0 }, Arm { bar: stout(second), joint: 1 })
  [first_end, second_end] = nearest_ends(on_a, on_b, [a, b]) else panic("a pair has two ends")
  reason = misfit(distance(a, b), first, second) else return
  match reason {
    :too_short(gap) | :too_uneven(gap) => expect distance(first_end, second_end).is_near(gap, 1e-9)
    :flat => expect distance(first_end, second_end) < 0.0101
  }
}
