import ./bars { medium, stout }
import ./draft { Slot }
import ./helpers { mast, test_lot }

const spare = Choice.bar(stout(8))
const in_crane = Choice.bar(medium(5))

fn after(take start: Activity, choices: [Choice]) -> Activity {
  var activity = start
  for choice in choices {
    activity = activity.after_choosing(choice, Frame.built(test_lot(), [mast]))
  }

  activity
}

test "a bar of the crane starts a change in place of a pair or a load test" {
  start = each(after(empty_handed, [spare, :joint(0)]), Activity.load_test)
  expect after(start, [in_crane]) == :change(Picks { bar: medium(5) })
}

test "a spare bar is the replacement in a change, and starts a pair in a load test" {
  expect after(empty_handed, [in_crane, spare])
    == :change(Picks { bar: medium(5), replacement: stout(8) })
  expect after(:load_test, [spare]) == :pair(Draft { first: Slot { bar: stout(8) } })
}

test "a change is dropped by its first bar, and by a joint, which starts a pair" {
  expect after(empty_handed, [in_crane, spare, in_crane]) == empty_handed
  expect after(empty_handed, [in_crane, spare, :joint(1)])
    == :pair(Draft { first: Slot { joint: 1 } })
}
