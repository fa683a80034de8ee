import ./bars { stout }
import ./draft { Slot }
import ./helpers { test_lot }
import ./lot { house, tower, wires }

expect joint_name(0) == "A" and joint_name(9) == "J"
expect gap(1.236) == "1.24 m" and gap(0.004) == "under 0.01 m"

// Each distance is halfway between two millimeters, so that none is a tie to round.
test "a point reads as within half a meter of the hook point just when it's there" (degrees: u16) {
  (frame, angle) = (Frame(test_lot()), F64(degrees).to_radians())
  for meters in [0.500001] + List.filled_by(2000, step => (F64(step) + 0.5) / 1000.0) {
    said = nearness(frame, frame.lot.hook + Point { x: angle.cos(), y: angle.sin() } * meters)
    expect (said == "At the hook point") == (meters <= 0.5)
    if meters <= 0.5 { continue }

    // It's the nearest tenth that's outside the ring.
    figure = said.strip_suffix(" m from the hook point")?.to_float() else panic("it has no figure")
    expect figure > 0.5
    expect if meters < 0.6 { figure == 0.6 } else { figure.is_near(meters, 0.05) }
  }
}

fn swing_to(x: F64, y: F64) -> Swing { Swing { side: :left, tip: Point { x, y }, refusal: none } }

test "the two swings of a pair never have the same name" {
  expect swing_name(swing_to(0.0, 5.0), swing_to(3.0, 1.0)) == "Swing up"
  expect swing_name(swing_to(3.0, 1.0), swing_to(0.0, 5.0)) == "Swing down"
  expect swing_name(swing_to(9.0, 2.0), swing_to(0.0, 1.0)) == "Swing right"
  expect swing_name(swing_to(0.0, 1.0), swing_to(9.0, 2.0)) == "Swing left"
}

test "the prompt asks for whatever is missing" {
  pinned = Slot { bar: stout(4), joint: 0 }
  expect prompt(Draft {}) == "Pick a bar from the heap."
  expect prompt(Draft { first: Slot { joint: 1 } }) == "Pick a bar to pin to joint B."
  expect prompt(Draft { second: pinned }) == "Pick another bar, to swing and meet it."
  expect prompt(Draft { first: pinned, second: Slot { bar: stout(6) } })
    == "Pick a joint to pin the 6 m stout bar to."
}

test "whatever is in hand, what the prompt asks for is joined to what it names" {
  var draft = Draft {
    first: Slot { bar: each(none, some(stout(4))), joint: each(none, some(Size(0))) },
    second: Slot { bar: each(none, some(stout(5))), joint: each(none, some(Size(1))) },
  }

  (asked, before) = (prompt(draft), copy draft)
  wants_joint = asked.starts_with("Pick a joint")
  if not wants_joint and not asked.starts_with("Pick a bar to pin") { return }
  draft.choose(if wants_joint { :joint(2) } else { :bar(stout(6)) })

  made = [draft.first, draft.second].filter(slot => slot != before.first and slot != before.second)
  expect made.size == 1
  arm = made[0].arm() else panic("the choice was joined to nothing")
  if wants_joint {
    expect asked == "Pick a joint to pin the {bar_name(arm.bar)} bar to."
  } else {
    expect asked == "Pick a bar to pin to joint {joint_name(arm.joint)}."
  }
}

test "a swing that has no room says what's in its way" {
  expect refusal(:blocked(house(1.0, 2.0, 3.0))) == "Hits a building"
  expect refusal(:blocked(tower(1.0, 2.0, 6.0))) == "Hits a building"
  expect refusal(:blocked(wires(1.0, 2.0, 9.0))) == "Too near the wires"
  expect refusal(:crowded(3)) == "Too close to joint D"
  expect refusal(:out_of_bounds) == "Off the site"
}
