import test_tabs { BrowserTab, css, open_tab, wait }
import ./playing { follow_hints, pin }

with test_tabs

fn run_until_settled(tab: BrowserTab) {
  tab.click("Load test")
  wait(2s)
}

fn expect_tags_apart(tab: BrowserTab) {
  tags = tab.bounding_boxes(css(".tag"))
  for i, tag in tags { expect not tags[..i].any(other => other.overlaps(tag)) }
}

// Whether none of these tags covers a joint's letter or the hook point's words.
fn leaves_words_clear(tab: BrowserTab, tags: Str) -> Bool {
  words = tab.bounding_boxes(css(".joint text, .hook-point text"))
  tab.bounding_boxes(css(tags)).all(tag => not words.any(word => word.overlaps(tag)))
}

test "on a phone, the tags of crossing bars don't hide each other" {
  set_time_limit(60s)
  tab = open_tab("/")
  tab.resize(390, 800)
  tab.click("Job 2: The Piano")
  pin(tab, "6 m medium", "A", "5 m medium", "B", "Swing up")
  pin(tab, "5 m slender", "A", "6 m stout", "B", "Swing up")
  run_until_settled(tab)
  expect tab.texts(css(".readings td b")) == ["AD", "42%", "BD", "2%", "AC", "0%", "BC", "0%"]
  expect tab.texts(css(".tag")).has("42%")
  expect_tags_apart(tab)
}

test "on a phone, the last job's tags leave the hook point and the letters to be read" {
  set_time_limit(60s)
  tab = open_tab("/")
  tab.resize(390, 800)
  tab.click("Job 7: The Elephant")
  follow_hints(tab)
  run_until_settled(tab)
  expect tab.texts(css(".tag")).has("49%") and tab.texts(css(".joint")).join("") == "ABCDEFGH"
  expect leaves_words_clear(tab, ".tag")
  expect_tags_apart(tab)
}
