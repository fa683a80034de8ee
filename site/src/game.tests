// Undo and the other tools that act on the whole crane, and going on to the next job.
import test_tabs { css, open_tab }
import ./playing {
  best, build_by_hints, fact, hold, job_title, member_count, pin_jib, pin_mast, prompt, used_bars,
}

with test_tabs

test "undo returns a pair to the heap, and redo pins it again" {
  tab = open_tab("/")
  expect tab.is_disabled("Undo") and tab.is_disabled("Redo") and tab.is_disabled("Start over")
  pin_mast(tab)
  hold(tab, "8 m stout", "C")
  tab.click("Undo")
  expect member_count(tab) == 0 and used_bars(tab).is_empty()
  expect prompt(tab) == "Pick a bar from the heap."
  tab.click("Redo")
  expect member_count(tab) == 2 and tab.is_disabled("Redo")
}

test "the newest pair can be taken down, which is saved, and is one step of undo" {
  tab = open_tab("/")
  expect tab.is_disabled("Take down a pair")
  pin_mast(tab)
  pin_jib(tab)
  hold(tab, "6 m slender", "D")
  tab.click("Take down a pair")
  expect tab.texts(css(".joint")) == ["A", "B", "C"] and prompt(tab) == "Pick a bar from the heap."
  tab.click("Undo")
  expect member_count(tab) == 4
  tab.click("Redo")
  expect member_count(tab) == 2
  tab.click("Take down a pair")
  tab.reload()
  expect member_count(tab) == 0 and tab.is_disabled("Take down a pair")
}

test "starting over can be undone" {
  tab = open_tab("/")
  pin_mast(tab)
  pin_jib(tab)
  tab.click("Start over")
  expect member_count(tab) == 0
  tab.click("Undo")
  expect member_count(tab) == 4
}

test "the last listed job leads to the first odd job, with nothing to undo" {
  tab = build_by_hints("Job 7: The Elephant")
  tab.click("Load test")
  tab.click("Next job")
  expect job_title(tab) == "Odd Job 1"
  expect fact(tab, "Load") == "400 kg" and fact(tab, "Par") == "8 bars"
  expect fact(tab, "In the frame") == "0 bars" and best(tab) is none and tab.is_disabled("Undo")
}
