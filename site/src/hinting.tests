// The foreman's hints, as the page gives them. foreman.tests has how he chooses them.
import test_tabs { css, open_tab }
import ./playing { best, fact, follow_hints, load_test, member_count, pin, pin_mast, prompt }

with test_tabs

test "doing what each hint says finishes the last job" {
  tab = open_tab("/")
  tab.click("Job 7: The Elephant")
  follow_hints(tab)
  expect prompt(tab) == "The foreman nods. “That'll do. Hang the load on it.”"
  tab.click("Load test")
  expect tab.is_visible("It holds!")
}

test "a hint takes nothing down by itself, and goes when the player moves on" {
  tab = open_tab("/")
  pin_mast(tab)
  pin(tab, "8 m stout", "A", "4 m medium", "C", "Swing up")
  tab.click("Hint")
  expect prompt(tab).ends_with("He'd take down the last pair.") and member_count(tab) == 4
  tab.click("Undo")
  expect prompt(tab) == "Pick a bar from the heap."
  tab.click("Hint")
  expect tab.texts(css(".slot b")) == ["8 m stout", "on joint B", "4 m medium", "on joint C"]
  tab.click("Swap the two bars")
  expect not prompt(tab).contains("foreman")
}

test "the foreman leaves his own crane when two more pairs will do, and par stays as it was" {
  tab = open_tab("/")
  tab.click("Odd jobs")
  pin(tab, "6 m slender", "A", "4 m medium", "B", "Swing up")
  follow_hints(tab)
  tab.click("Load test")
  expect tab.is_visible("It holds!")
  expect fact(tab, "Par") == "8 bars" and fact(tab, "In the frame") == "6 bars"
  expect best(tab) == "6 bars ★"

  tab.click("Next job")
  follow_hints(tab)
  tab.click("Load test")
  expect tab.is_visible("It holds!")
  expect fact(tab, "Par") == "10 bars" and fact(tab, "In the frame") == "6 bars"
  expect best(tab) == "6 bars ★"
}

test "from his own first pair in Odd Job 1, the foreman hands over the two that finish it" {
  tab = open_tab("/")
  tab.click("Odd jobs")
  pin(tab, "6 m slender", "A", "4 m medium", "B", "Swing up")
  tab.click("Hint")
  expect tab.texts(css(".slot b")) == ["7 m slender", "on joint A", "4 m stout", "on joint C"]
  tab.click("Swing up")
  tab.click("Hint")
  expect tab.texts(css(".slot b")) == ["6 m stout", "on joint C", "8 m slender", "on joint D"]
  tab.click("Swing up")
  expect load_test(tab) == "It holds! | BC 42%"
}
