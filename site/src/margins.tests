// Picking a bar in the picture. These press at points, so they run in Chromium.
import test_tabs { BrowserTab, css, wait }
import ./catalog { jobs }
import ./frame { Frame }
import ./geometry { direction, distance, midpoint }
import ./playing { drawn_at, follow_hints, open_on, open_phone, pin_weak_crane, heap_place, prompt }
import ./words

with test_tabs

fn click_at(tab: BrowserTab, point: Point) {
  tab.point_at(css("#scene"), picture.across(point), picture.down(point))
  tab.pointer_down()
  tab.pointer_up()
  wait(1s)
}

fn tap_at(tab: BrowserTab, point: Point) {
  tab.finger_down(css("#scene"), picture.across(point), picture.down(point))
  tab.finger_up()
  wait(1s)
}

fn picked(tab: BrowserTab) -> List<Text> { tab.texts(css(".used[aria-pressed=true] .name")) }

fn open_still_phone() -> BrowserTab {
  tab = open_phone(390, 800)
  tab.set_reduced_motion(true)
  tab
}

// The point that's this far along the line from `a` to `b`, and this far to its left.
fn beside(a: Point, b: Point, along: F64, leftward: F64) -> Point {
  forward = direction(a, b)
  a + forward * along + Point { x: -forward.y, y: forward.x } * leftward
}

test "on a phone, each bar of the last job's crane is picked by a tap on its middle" {
  set_time_limit(60s)
  tab = open_still_phone()
  tab.click("Job 7: The Elephant")
  follow_hints(tab)
  frame = Frame.built(jobs[6].lot, jobs[6].plan)
  for member in frame.members {
    tap_at(tab, midpoint(frame.joints[member.from], frame.joints[member.to]))
    expect picked(tab) == [words.member_name(member)]
    tab.press("escape")
  }
}

test "on a phone, a tap between two bars picks the nearer, and the change is made by taps" {
  set_time_limit(60s)
  tab = open_still_phone()
  follow_hints(tab)
  [_, b, c, d] = Frame.built(jobs[0].lot, jobs[0].plan).joints else panic("it has four joints")

  // BC and BD are 0.9 m apart there, so both of these points are in both their margins.
  tap_at(tab, beside(b, c, 2.2, -0.35))
  expect picked(tab) == ["BC"]
  tab.tap("Cancel")
  tap_at(tab, beside(b, d, 2.2, 0.35))
  expect picked(tab) == ["BD"]
  tab.tap("8 m slender bar")
  tab.tap("Make the change")
  expect tab.is_visible("8 m slender bar, in the crane as BD")
}

test "a press on a joint never picks a bar that ends there" {
  set_time_limit(120s)
  tab = open_on(jobs[1], jobs[1].plan)
  tab.resize(each(390, 1366), 800)
  wait(1s)
  frame = Frame.built(jobs[1].lot, jobs[1].plan)
  for member in frame.members {
    for (end, other) in [(member.from, member.to), (member.to, member.from)] {
      // This is on the bar, and at the rim of the joint as a wide page draws it.
      click_at(tab, beside(frame.joints[end], frame.joints[other], 0.3, 0.0))
      expect prompt(tab) == "Pick a bar to pin to joint {words.joint_name(end)}."
      tab.press("escape")
    }
  }
}

test "a bar or a joint of the new shape counts as the one that has its name" {
  set_time_limit(60s)
  tab = open_on(jobs[1], jobs[1].plan)
  tab.click(heap_place("BD"))
  (new_d, new_e) = (Point { x: 8.29, y: 7.49 }, Point { x: 14.63, y: 10.48 })
  for leftward in [0.0, 0.3] {
    tab.click("7 m medium bar")
    click_at(tab, beside(new_d, new_e, 4.5, leftward))
    expect picked(tab) == ["DE", "BD"]
  }

  tab.click("7 m medium bar")
  click_at(tab, new_e)
  expect prompt(tab) == "Pick a bar to pin to joint E." and picked(tab).is_empty()
}

fn test_weak_crane_on_phone() -> BrowserTab {
  tab = open_still_phone()
  pin_weak_crane(tab)
  tab.click("Load test")
  wait(1s)
  tab
}

test "a buckled bar is picked beside its bow, though its neighbor is nearer than its chord" {
  set_time_limit(60s)
  tab = test_weak_crane_on_phone()
  (b, d) = (drawn_at(tab, "Joint B"), drawn_at(tab, "Joint D"))

  // It bows 0.57 m to the left there. The point is 0.72 m from CD, and under no tag.
  tap_at(tab, beside(b, d, 5.3, 0.8))
  expect picked(tab) == ["BD"] and tab.count(css(".results")) == 0
}

test "a tag picks its own bar, even where it lies over another" {
  set_time_limit(60s)
  tab = test_weak_crane_on_phone()
  tap_at(tab, drawn_at(tab, css("[data-bar=BD]")) - Point { x: 1.4 })
  expect picked(tab) == ["BD"]
}

test "a tag leaves a joint the whole area that it has for a finger" {
  set_time_limit(60s)
  tab = test_weak_crane_on_phone()
  (d, tag) = (drawn_at(tab, "Joint D"), drawn_at(tab, css("[data-bar=CD]")))
  expect distance(d, tag) < 2.0
  tap_at(tab, beside(d, tag, 1.25, 0.0))
  expect prompt(tab) == "Pick a bar to pin to joint D."
}
