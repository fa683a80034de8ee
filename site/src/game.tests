import test_tabs { css, open_tab, wait }
import ./playing {
  best, build_by_hints, fact, follow_hints, hold, job_title, load_test, member_count,
  overwrite_saved, pin, pin_jib, pin_mast, heap_place, prompt, saved_text, used_bars,
}

with test_tabs

test "undo returns a pair to the heap, and redo pins it again" {
  tab = open_tab("/")
  expect tab.is_disabled("Undo") and tab.is_disabled("Redo") and tab.is_disabled("Start over")
  pin_mast(tab)
  hold(tab, "8 m stout", "C")
  tab.click("Undo")
  expect member_count(tab) == 0 and used_bars(tab).is_empty()
  expect prompt(tab) == "Pick a bar from the heap."
  tab.click("Redo")
  expect member_count(tab) == 2 and tab.is_disabled("Redo")
}

test "the newest pair can be taken down, which is saved, and is one step of undo" {
  tab = open_tab("/")
  expect tab.is_disabled("Take down a pair")
  pin_mast(tab)
  pin_jib(tab)
  hold(tab, "6 m slender", "D")
  tab.click("Take down a pair")
  expect tab.texts(css(".joint")) == ["A", "B", "C"] and prompt(tab) == "Pick a bar from the heap."
  tab.click("Undo")
  expect member_count(tab) == 4
  tab.click("Redo")
  expect member_count(tab) == 2
  tab.click("Take down a pair")
  tab.reload()
  expect member_count(tab) == 0 and tab.is_disabled("Take down a pair")
}

test "starting over can be undone" {
  tab = open_tab("/")
  pin_mast(tab)
  pin_jib(tab)
  tab.click("Start over")
  expect member_count(tab) == 0
  tab.click("Undo")
  expect member_count(tab) == 4
}

test "each job keeps its crane through a reload, and it can still be undone" {
  tab = open_tab("/")
  pin_mast(tab)
  pin_jib(tab)
  tab.click("Job 2: The Piano")
  expect tab.is_disabled("Undo")
  tab.reload()
  expect job_title(tab) == "The Piano"
  tab.click("Job 1: Over the Shed")
  expect member_count(tab) == 4
  tab.click("Undo")
  tab.reload()
  expect member_count(tab) == 2
}

test "two tabs on one job share its crane, and neither is left holding a joint that has gone" {
  (one, other) = (open_tab("/"), open_tab("/"))
  pin_mast(one)
  wait(1s)
  hold(other, "8 m stout", "C")
  one.click("Undo")
  wait(1s)
  expect member_count(other) == 0 and prompt(other) == "Pick a bar from the heap."
}

test "work on another job in another tab leaves this one's pair in hand" {
  (one, other) = (open_tab("/"), open_tab("/"))
  one.click("Job 2: The Piano")
  hold(one, "9 m stout", "A")
  pin_mast(other)
  wait(1s)
  expect one.texts(css(".slot b")) == ["9 m stout", "on joint A"]
}

test "two tabs that build and finish different jobs in turn both keep their work" {
  (one, other) = (open_tab("/"), open_tab("/"))
  other.click("Job 2: The Piano")
  pin_mast(one)
  follow_hints(other)
  pin_jib(one)
  other.click("Load test")
  one.click("Load test")
  one.reload()
  expect one.texts(css(".mark")) == ["★", "★"] and member_count(one) == 6
  one.click("Job 1: Over the Shed")
  expect member_count(one) == 4
}

test "a report goes when another tab changes the crane that it's about" {
  (one, other) = (open_tab("/"), open_tab("/"))
  pin_mast(one)
  pin_jib(one)
  wait(1s)
  other.click("Load test")
  expect other.is_visible("It holds!")
  one.click("Undo")
  wait(1s)
  expect other.count(css(".results, .tag")) == 0 and member_count(other) == 2
}

test "of two tabs that each have a change in hand, the first to make it drops the other's" {
  (one, other) = (open_tab("/"), open_tab("/"))
  pin_mast(one)
  wait(1s)
  for (tab, name) in [(one, "AC"), (other, "BC")] {
    tab.click(heap_place(name))
    tab.click("6 m slender bar")
    expect tab.is_enabled("Make the change")
  }

  one.click("Make the change")
  wait(1s)
  expect not other.is_visible("Make the change") and used_bars(other) == used_bars(one)
  expect used_bars(other) == ["5 m medium BC", "6 m slender AC"]
}

test "a saved crane that uses a bar twice is cut back to what the rules allow" {
  tab = open_tab("/")
  pin_mast(tab)
  pin_jib(tab)
  text = saved_text(tab)
  overwrite_saved(tab, text.replace(`"length":4`, `"length":5`))
  tab.reload()
  expect member_count(tab) == 2
  pin_jib(tab)
  expect member_count(tab) == 4
}

test "the game goes on when nothing can be read or saved" {
  tab = open_tab("/")
  overwrite_saved(tab, "not a crane")
  tab.set_storage_full(true)
  tab.reload()
  pin_mast(tab)
  pin_jib(tab)
  expect member_count(tab) == 4
}

test "doing what each hint says finishes the last job" {
  tab = open_tab("/")
  tab.click("Job 7: The Elephant")
  follow_hints(tab)
  expect prompt(tab) == "The foreman nods. “That'll do. Hang the load on it.”"
  tab.click("Load test")
  expect tab.is_visible("It holds!")
}

test "a hint takes nothing down by itself, and goes when the player moves on" {
  tab = open_tab("/")
  pin_mast(tab)
  pin(tab, "8 m stout", "A", "4 m medium", "C", "Swing up")
  tab.click("Hint")
  expect prompt(tab).ends_with("He'd take down the last pair.") and member_count(tab) == 4
  tab.click("Undo")
  expect prompt(tab) == "Pick a bar from the heap."
  tab.click("Hint")
  expect tab.texts(css(".slot b")) == ["8 m stout", "on joint B", "4 m medium", "on joint C"]
  tab.click("Swap the two bars")
  expect not prompt(tab).contains("foreman")
}

test "the last listed job leads to the first odd job, with nothing to undo" {
  tab = build_by_hints("Job 7: The Elephant")
  tab.click("Load test")
  tab.click("Next job")
  expect job_title(tab) == "Odd Job 1"
  expect fact(tab, "Load") == "400 kg" and fact(tab, "Par") == "8 bars"
  expect fact(tab, "In the frame") == "0 bars" and best(tab) is none and tab.is_disabled("Undo")
}

test "an odd job is kept through a reload, and finishing it leads to the next" {
  tab = open_tab("/")
  tab.click("Odd jobs")
  follow_hints(tab)
  bars = member_count(tab)
  tab.reload()
  expect job_title(tab) == "Odd Job 1" and member_count(tab) == bars
  tab.click("Load test")
  tab.click("Next job")
  expect job_title(tab) == "Odd Job 2" and member_count(tab) == 0
}

test "an odd job that's finished within par earns a star" {
  tab = open_tab("/")
  tab.click("Odd jobs")
  follow_hints(tab)
  expect not tab.has_text(css("body"), "★")
  tab.click("Load test")
  expect tab.has_text(css("body"), "★")
}

test "the foreman leaves his own crane when two more pairs will do, and par stays as it was" {
  tab = open_tab("/")
  tab.click("Odd jobs")
  pin(tab, "6 m slender", "A", "4 m medium", "B", "Swing up")
  follow_hints(tab)
  tab.click("Load test")
  expect tab.is_visible("It holds!")
  expect fact(tab, "Par") == "8 bars" and fact(tab, "In the frame") == "6 bars"
  expect best(tab) == "6 bars ★"

  tab.click("Next job")
  follow_hints(tab)
  tab.click("Load test")
  expect tab.is_visible("It holds!")
  expect fact(tab, "Par") == "10 bars" and fact(tab, "In the frame") == "6 bars"
  expect best(tab) == "6 bars ★"
}

test "from his own first pair in Odd Job 1, the foreman hands over the two that finish it" {
  tab = open_tab("/")
  tab.click("Odd jobs")
  pin(tab, "6 m slender", "A", "4 m medium", "B", "Swing up")
  tab.click("Hint")
  expect tab.texts(css(".slot b")) == ["7 m slender", "on joint A", "4 m stout", "on joint C"]
  tab.click("Swing up")
  tab.click("Hint")
  expect tab.texts(css(".slot b")) == ["6 m stout", "on joint C", "8 m slender", "on joint D"]
  tab.click("Swing up")
  expect load_test(tab) == "It holds! | BC 42%"
}
