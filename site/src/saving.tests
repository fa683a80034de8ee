// Reloads, other tabs, full storage, and the notice of lost progress.
import test_tabs { css, open_tab, wait }
import ./playing {
  damage_saved, finish_two_jobs, follow_hints, heap_place, hold, job_title, loss_notice,
  member_count, overwrite_saved, pin_jib, pin_mast, prompt, used_bars,
}

with test_tabs

test "each job keeps its crane through a reload, and it can still be undone" {
  tab = open_tab("/")
  pin_mast(tab)
  pin_jib(tab)
  tab.click("Job 2: The Piano")
  expect tab.is_disabled("Undo")
  tab.reload()
  expect job_title(tab) == "The Piano"
  tab.click("Job 1: Over the Shed")
  expect member_count(tab) == 4
  tab.click("Undo")
  tab.reload()
  expect member_count(tab) == 2
}

test "an odd job is kept through a reload, and finishing it leads to the next" {
  tab = open_tab("/")
  tab.click("Odd jobs")
  follow_hints(tab)
  bars = member_count(tab)
  tab.reload()
  expect job_title(tab) == "Odd Job 1" and member_count(tab) == bars
  tab.click("Load test")
  tab.click("Next job")
  expect job_title(tab) == "Odd Job 2" and member_count(tab) == 0
}

test "two tabs on one job share its crane, and neither is left holding a joint that has gone" {
  (one, other) = (open_tab("/"), open_tab("/"))
  pin_mast(one)
  wait(1s)
  hold(other, "8 m stout", "C")
  one.click("Undo")
  wait(1s)
  expect member_count(other) == 0 and prompt(other) == "Pick a bar from the heap."
}

test "work on another job in another tab leaves this one's pair in hand" {
  (one, other) = (open_tab("/"), open_tab("/"))
  one.click("Job 2: The Piano")
  hold(one, "9 m stout", "A")
  pin_mast(other)
  wait(1s)
  expect one.texts(css(".slot b")) == ["9 m stout", "on joint A"]
}

test "two tabs that build and finish different jobs in turn both keep their work" {
  (one, other) = (open_tab("/"), open_tab("/"))
  other.click("Job 2: The Piano")
  pin_mast(one)
  follow_hints(other)
  pin_jib(one)
  other.click("Load test")
  one.click("Load test")
  one.reload()
  expect one.texts(css(".mark")) == ["★", "★"] and member_count(one) == 6
  one.click("Job 1: Over the Shed")
  expect member_count(one) == 4
}

test "a report goes when another tab changes the crane that it's about" {
  (one, other) = (open_tab("/"), open_tab("/"))
  pin_mast(one)
  pin_jib(one)
  wait(1s)
  other.click("Load test")
  expect other.is_visible("It holds!")
  one.click("Undo")
  wait(1s)
  expect other.count(css(".results, .tag")) == 0 and member_count(other) == 2
}

test "of two tabs that each have a change in hand, the first to make it drops the other's" {
  (one, other) = (open_tab("/"), open_tab("/"))
  pin_mast(one)
  wait(1s)
  for (tab, name) in [(one, "AC"), (other, "BC")] {
    tab.click(heap_place(name))
    tab.click("6 m slender bar")
    expect tab.is_enabled("Make the change")
  }

  one.click("Make the change")
  wait(1s)
  expect not other.is_visible("Make the change") and used_bars(other) == used_bars(one)
  expect used_bars(other) == ["5 m medium BC", "6 m slender AC"]
}

test "the game goes on when nothing can be read or saved" {
  tab = open_tab("/")
  overwrite_saved(tab, "not a crane")
  tab.set_storage_full(true)
  tab.reload()
  pin_mast(tab)
  pin_jib(tab)
  expect member_count(tab) == 4
}

test "the notice waits through saves and reloads, and one tab dismisses it for all" {
  (one, other) = (finish_two_jobs(), open_tab("/"))
  damage_saved(one, `"shed":4`, `"shed":null`)
  other.click("Job 3: Tank Row")
  one.reload()
  wait(1s)
  expect one.is_visible(loss_notice) and other.is_visible(loss_notice)
  one.click("Dismiss")
  wait(1s)
  expect not one.is_visible(loss_notice) and not other.is_visible(loss_notice)

  damage_saved(one, `"piano":6`, `"piano":null`)
  wait(1s)
  expect other.is_visible(loss_notice)
}

test "the notice can be dismissed when nothing can be saved" {
  tab = open_tab("/")
  overwrite_saved(tab, "not a crane")
  tab.set_storage_full(true)
  tab.reload()
  tab.click("Dismiss")
  pin_mast(tab)
  expect not tab.is_visible(loss_notice)
}

test "a copy of damaged text is kept when it's saved over" {
  tab = open_tab("/")
  overwrite_saved(tab, "not a crane")
  tab.click("Dismiss")
  expect tab.stored_keys(:local).any(key => tab.stored(:local, key) == "not a crane")
}
