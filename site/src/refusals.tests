// The gaps and the labels of pairs that can't be pinned.
import random
import test_tabs { BoundingBox, BrowserTab, css, open_tab, wait }
import ./bars { medium }
import ./catalog { jobs }
import ./draft { Draft }
import ./frame { Frame, Move, pair }
import ./helpers { JobIndex, PairCount, random_crane }
import ./job { Job }
import ./measuring { Width, encloses, expect_gap_in_view }
import ./playing { build_by_hints, heap_place, hold, open_on, prompt }
import ./triangle { Misfit }
import ./words { bar_name, joint_name }

with test_tabs

// Where some of the picture's parts are, from its own corner.
fn scenery_boxes(tab: BrowserTab) -> List<BoundingBox> {
  scene = tab.bounding_box(css("#scene"))
  tab.bounding_boxes(css("#scene, .street, .obstacle, .ring")).map(box => BoundingBox {
    ..box,
    x: (box.x - scene.x).round_to(1),
    y: (box.y - scene.y).round_to(1),
    width: box.width.round_to(1),
    height: box.height.round_to(1),
  })
}

// Joint A is 12.777 m from E, and 4.5 m from B.
test "a gap is shown to the centimeter, whichever way the bars miss" {
  (first, on_first, second, on_second, reason, gap) = each(
    ("3 m medium", "A", "4 m slender", "E", "Even end to end, they leave", "5.78"),
    ("3 m medium", "A", "8 m slender", "B", "The long one overshoots, leaving", "0.50"),
  )

  tab = open_on(jobs[6], jobs[6].plan[..3])
  hold(tab, first, on_first)
  hold(tab, second, on_second)
  expect prompt(tab) == "These bars can't meet. {reason} a gap of {gap} m."
  expect tab.texts(css(".gap text")) == ["Gap: {gap} m"]
}

test "a gap that's off the lot is in view until its pair is put down" {
  set_time_limit(60s)
  tab = open_tab("/")
  tab.resize(each(390, 1366), 800)
  tab.click("Job 7: The Elephant")
  before = scenery_boxes(tab)
  hold(tab, "3 m medium", "A")
  hold(tab, "8 m slender", "B")
  wait(1s)

  // Its ends are 1.5 m and 2 m to the left of the lot.
  expect tab.attribute(css(".gap path"), "d") == "M-60 -20L-80 -20"
  expect tab.texts(css(".gap text")) == ["Gap: 0.50 m"]
  expect_gap_in_view(tab)

  tab.click("Put the pair down")
  expect scenery_boxes(tab) == before
}

// Every pair of the frame's spare bars that makes no triangle.
fn misfits(frame: Frame) -> List<(Move, Misfit)> {
  var found = List<(Move, Misfit)>()
  for first in frame.spare_bars() {
    for second in frame.spare_bars() {
      for on_second in 0..frame.joints.size {
        for on_first in 0..on_second {
          move = pair(first, on_first, second, on_second, :left)
          if Draft.holding(move).outlook(frame) is :misfit(reason) { found.push((move, reason)) }
        }
      }
    }
  }

  found
}

test "on any crane and at any width, a gap's ends are in view with its label beside them" (
  index: JobIndex,
  seed: u16,
  pairs: PairCount,
  width: Width,
) {
  set_time_limit(60s)
  job = jobs[index]
  crane = random_crane(job.lot, seed, min(pairs, job.plan.size))
  all = misfits(Frame.built(job.lot, crane))
  tab = open_on(job, crane)
  tab.resize(width, 900)

  // Pairs that overshoot are rarer, and are the ones that leave the lot.
  var rng = random.new(Int(seed))
  for (move, _) in rng.sample(all.filter(it => it.1 is :too_uneven(_)), 2) + rng.sample(all, 1) {
    for arm in [move.first, move.second] {
      tab.press_in("{bar_name(arm.bar)} bar", "enter")
      tab.press_in("Joint {joint_name(arm.joint)}", "enter")
    }

    expect_gap_in_view(tab)
    tab.press("escape")
  }
}

test "while the picture has stepped back, a bar is still dropped where the pointer is" {
  tab = open_on(jobs[6], [])
  hold(tab, "3 m medium", "A")
  hold(tab, "8 m slender", "B")
  tab.drag("5 m medium bar", "Joint A")
  expect tab.texts(css(".slot b")) == ["5 m medium", "on joint A", "8 m slender", "on joint B"]
}

test "the picture stays as it is for a gap that's on the lot" {
  tab = open_on(jobs[1], [])
  hold(tab, "9 m stout", "A")
  hold(tab, "4 m medium", "B")
  expect tab.count(css(".gap")) == 1
  expect tab.attribute(css("#scene"), "viewBox") == "-20 -620 1000 660"
}

test "a gap is in view beyond the street, the sky and the lot's far side" {
  set_time_limit(120s)
  (job, crane, first, on_first, second, on_second) = each<(Job, List<Move>, Str, Str, Str, Str)>(
    (jobs[1], [pair(medium(5), 0, medium(4), 1, :left)], "4 m slender", "B", "9 m stout", "C"),
    (jobs[5], jobs[5].plan[..4], "3 m slender", "F", "7 m slender", "E"),
    (jobs[3], [], "8 m stout", "A", "3 m medium", "B"),
  )

  tab = open_on(job, crane)
  tab.resize(each(390, 1366), 900)
  hold(tab, first, on_first)
  hold(tab, second, on_second)
  expect tab.attribute(css("#scene"), "viewBox") != "-20 -620 1000 660"
  expect_gap_in_view(tab)
}

test "a swing that's below the street has no label in the picture" {
  tab = open_on(jobs[2], [])
  hold(tab, "8 m stout", "A")
  hold(tab, "5 m stout", "B")
  expect tab.texts(css(".swings small")) == ["Hits a building", "Below the street"]
  expect tab.texts(css(".label")) == ["Hits a building"]
}

test "a change that's refused far below the street has its label inside the usual picture" {
  set_time_limit(60s)
  tab = build_by_hints("Job 2: The Piano")
  tab.resize(each(390, 1366), 800)
  for name in ["AC", "CD"] { tab.click(heap_place(name)) }
  expect tab.texts(css(".label")) == ["Below the street"]
  expect encloses(tab.bounding_box(css("#scene")), tab.bounding_box(css(".label")))
  expect tab.attribute(css("#scene"), "viewBox") == "-20 -620 1000 660"
}
