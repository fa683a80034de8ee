// Where the parts of the page are, on screens of different shapes.
import test_tabs { BoundingBox, BrowserTab, css, open_blank_tab, wait }
import ./playing { follow_hints, holds }

with test_tabs

data Phone { tab: BrowserTab, screen: BoundingBox }

fn phone(width: Int, height: Int) -> Phone {
  tab = open_blank_tab()
  tab.add_touch_screen()
  tab.resize(width, height)
  tab.visit("/")
  Phone { tab, screen: BoundingBox { x: 0.0, y: 0.0, width: F64(width), height: F64(height) } }
}

fn Phone.expect_test_in_view(self) {
  (scene, headline) = (@tab.bounding_box(css("#scene")), @tab.bounding_box(css(".verdict h3")))
  expect holds(@screen, scene) and holds(@screen, headline) and not scene.overlaps(headline)
  expect not @tab.overflows_horizontally(css("html"))
  expect not @tab.overflows_horizontally(css(".readings"))
}

test "on a sideways phone, a pair is pinned by taps, and its load test plays in view" {
  set_time_limit(60s)
  sideways = phone(844, 390)
  for target in [
    "7 m medium bar", "Joint A", "5 m medium bar", "Joint B", "Swing up", "Load test",
  ] {
    sideways.tab.tap(target)
    wait(1s)
  }

  expect sideways.tab.texts(css(".verdict h3")) == ["It holds so far"]
  sideways.expect_test_in_view()
}

test "on the smallest sideways phone, the largest job's load test plays in view" {
  set_time_limit(60s)
  sideways = phone(667, 375)
  sideways.tab.tap("Job 7: The Elephant")
  follow_hints(sideways.tab)
  sideways.tab.tap("Load test")
  expect sideways.tab.texts(css(".verdict h3")) == ["It holds!"]
  expect sideways.tab.texts(css(".readings td b"))[..2] == ["BD", "49%"]
  sideways.expect_test_in_view()
}
