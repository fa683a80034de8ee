// Where the parts of the page are, on screens of different shapes.
import json
import test_tabs { BoundingBox, BrowserTab, css, open_blank_tab, wait }
import ./catalog { jobs }
import ./helpers { PairCount, random_crane }
import ./playing { JobIndex, follow_hints, holds, member_count, saved_on }
import ./progress { Progress }

with test_tabs

data Phone { tab: BrowserTab, screen: BoundingBox }

fn phone(width: Int, height: Int, saved: Progress = Progress {}) -> Phone {
  tab = open_blank_tab()
  tab.add_touch_screen()
  tab.resize(width, height)
  tab.store(:local, "progress", json.encode(saved))
  tab.visit("/")
  Phone { tab, screen: BoundingBox { x: 0.0, y: 0.0, width: F64(width), height: F64(height) } }
}

fn Phone.expect_test_in_view(self) {
  (scene, headline) = (@tab.bounding_box(css("#scene")), @tab.bounding_box(css(".verdict h3")))
  expect holds(@screen, scene) and holds(@screen, headline) and not scene.overlaps(headline)
  expect not @tab.overflows_horizontally(css("html"))
  expect not @tab.overflows_horizontally(css(".readings"))
}

test "on a sideways phone, a pair is pinned by taps, and its load test plays in view" {
  set_time_limit(60s)
  sideways = phone(844, 390)
  for target in [
    "7 m medium bar", "Joint A", "5 m medium bar", "Joint B", "Swing up", "Load test",
  ] {
    sideways.tab.tap(target)
    wait(1s)
  }

  expect sideways.tab.texts(css(".verdict h3")) == ["It holds so far"]
  sideways.expect_test_in_view()
}

test "on the smallest sideways phone, the largest job's load test plays in view" {
  set_time_limit(60s)
  sideways = phone(667, 375)
  sideways.tab.tap("Job 7: The Elephant")
  follow_hints(sideways.tab)
  sideways.tab.tap("Load test")
  expect sideways.tab.texts(css(".verdict h3")) == ["It holds!"]
  expect sideways.tab.texts(css(".readings td b"))[..2] == ["BD", "49%"]
  sideways.expect_test_in_view()
}

test "the load test is in view when its button is at the screen's top, or far below the screen" {
  set_time_limit(60s)
  low = phone(667, 300, saved: saved_on(jobs[1], jobs[1].plan[..1]))
  low.tab.scroll_by(css(".masthead h1"), 0.0, 655.0)
  low.tab.tap("Load test")
  low.expect_test_in_view()
  low.tab.close()

  high = phone(1000, 500, saved: saved_on(jobs[0], jobs[0].plan))
  high.tab.press("t")
  high.expect_test_in_view()
}

test "on a sideways phone, a bar is changed and a pair is taken down by taps in the picture" {
  set_time_limit(60s)
  tab = phone(667, 375, saved: saved_on(jobs[0], jobs[0].plan)).tab
  for target in [css("[data-name=BD] .rivets"), "8 m slender bar", "Make the change", "Load test"] {
    tab.tap(target)
    wait(1s)
  }

  expect tab.is_visible("Bar BD buckles")
  tab.tap(css(".tag.worst"))
  tab.tap("Take down this pair")
  expect member_count(tab) == 2 and not tab.overflows_horizontally(css("html"))
}

// A browser's own bars can take 75 pixels of a phone's height.
type SidewaysWidth = Int where 667 <= it <= 1000
type SidewaysHeight = Int where 300 <= it <= 500
type Scroll = Int where 0 <= it <= 1000

test "on any sideways phone, however it's scrolled, any crane's load test plays in view" (
  index: JobIndex,
  seed: u16,
  pairs: PairCount,
  width: SidewaysWidth,
  height: SidewaysHeight,
  scroll: Scroll,
  is_by_key: Bool,
) {
  set_time_limit(60s)
  job = jobs[index]
  sideways = phone(width, height, saved: saved_on(job, random_crane(job.lot, seed, pairs)))
  sideways.tab.scroll_by(css(".masthead h1"), 0.0, F64(scroll))
  expect not sideways.tab.overflows_horizontally(css("html"))
  if is_by_key { sideways.tab.press("t") } else { sideways.tab.tap("Load test") }
  sideways.expect_test_in_view()

  // A press is turned into meters by the picture's box, so that has to keep the picture's shape.
  scene = sideways.tab.bounding_box(css("#scene"))
  expect scene.height.is_near(0.66 * scene.width, 0.1)
}

test "upright phones and desktops, even low ones, keep their own layouts" {
  set_time_limit(60s)
  (width, height, left, picture_width) = each(
    (390, 844, 0.0, 390.0),
    (768, 1024, 34.0, 700.0),
    (900, 600, 100.0, 700.0),
    (1366, 450, 173.0, 600.0),
  )

  scene = phone(width, height).tab.bounding_box(css("#scene"))
  expect (scene.x, scene.width) == (left, picture_width)
}
