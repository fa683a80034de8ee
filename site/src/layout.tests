// Where the parts of the page are, on screens of different shapes.
import test_tabs { BoundingBox, BrowserTab, css, wait }
import ./catalog { jobs }
import ./helpers { JobIndex, PairCount, random_crane }
import ./measuring { encloses }
import ./playing { follow_hints, member_count, open_phone, saved_on }

with test_tabs

fn expect_test_in_view(tab: BrowserTab, width: Int, height: Int) {
  screen = BoundingBox { x: 0.0, y: 0.0, width: F64(width), height: F64(height) }
  (scene, headline) = (tab.bounding_box(css("#scene")), tab.bounding_box(css(".verdict h3")))
  expect encloses(screen, scene) and encloses(screen, headline) and not scene.overlaps(headline)
  expect not tab.overflows_horizontally(css("html"))
  expect not tab.overflows_horizontally(css(".readings"))
}

test "on a sideways phone, a pair is pinned by taps, and its load test plays in view" {
  set_time_limit(60s)
  tab = open_phone(844, 390)
  for target in [
    "7 m medium bar", "Joint A", "5 m medium bar", "Joint B", "Swing up", "Load test",
  ] {
    tab.tap(target)
    wait(1s)
  }

  expect tab.texts(css(".verdict h3")) == ["It holds so far"]
  expect_test_in_view(tab, 844, 390)
}

test "on the smallest sideways phone, the largest job's load test plays in view" {
  set_time_limit(60s)
  tab = open_phone(667, 375)
  tab.tap("Job 7: The Elephant")
  follow_hints(tab)
  tab.tap("Load test")
  expect tab.texts(css(".verdict h3")) == ["It holds!"]
  expect tab.texts(css(".readings td b"))[..2] == ["BD", "49%"]
  expect_test_in_view(tab, 667, 375)
}

test "the load test is in view when its button is at the screen's top, or far below the screen" {
  set_time_limit(60s)
  low = open_phone(667, 300, saved: saved_on(jobs[1], jobs[1].plan[..1]))
  low.scroll_by(css(".masthead h1"), 0.0, 655.0)
  low.tap("Load test")
  expect_test_in_view(low, 667, 300)
  low.close()

  high = open_phone(1000, 500, saved: saved_on(jobs[0], jobs[0].plan))
  high.press("t")
  expect_test_in_view(high, 1000, 500)
}

test "on a sideways phone, a bar is changed and a pair is taken down by taps in the picture" {
  set_time_limit(60s)
  tab = open_phone(667, 375, saved: saved_on(jobs[0], jobs[0].plan))
  for target in [css("[data-name=BD] .rivets"), "8 m slender bar", "Make the change", "Load test"] {
    tab.tap(target)
    wait(1s)
  }

  expect tab.is_visible("Bar BD buckles")
  tab.tap(css(".tag.worst"))
  tab.tap("Take down this pair")
  expect member_count(tab) == 2 and not tab.overflows_horizontally(css("html"))
}

// A browser's own bars can take 75 pixels of a phone's height.
type SidewaysWidth = Int where 667 <= it <= 1000
type SidewaysHeight = Int where 300 <= it <= 500
type Scroll = Int where 0 <= it <= 1000

test "on any sideways phone, however it's scrolled, any crane's load test plays in view" (
  index: JobIndex,
  seed: u16,
  pairs: PairCount,
  width: SidewaysWidth,
  height: SidewaysHeight,
  scroll: Scroll,
  is_by_key: Bool,
) {
  set_time_limit(60s)
  job = jobs[index]
  tab = open_phone(width, height, saved: saved_on(job, random_crane(job.lot, seed, pairs)))
  tab.scroll_by(css(".masthead h1"), 0.0, F64(scroll))
  expect not tab.overflows_horizontally(css("html"))
  if is_by_key { tab.press("t") } else { tab.tap("Load test") }
  expect_test_in_view(tab, width, height)

  // A press is turned into meters by the picture's box, so that has to keep the picture's shape.
  scene = tab.bounding_box(css("#scene"))
  expect scene.height.is_near(0.66 * scene.width, 0.1)
}

test "upright phones and desktops, even low ones, keep their own layouts" {
  set_time_limit(60s)
  (width, height, left, picture_width) = each(
    (390, 844, 0.0, 390.0),
    (768, 1024, 34.0, 700.0),
    (900, 600, 100.0, 700.0),
    (1366, 450, 173.0, 600.0),
  )

  scene = open_phone(width, height).bounding_box(css("#scene"))
  expect (scene.x, scene.width) == (left, picture_width)
}
