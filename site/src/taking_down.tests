// Taking down the pair that the player picks, from the pick to Undo.
import test_tabs { BrowserTab, css, open_tab, wait }
import ./catalog { jobs }
import ./frame { Frame }
import ./helpers { JobIndex, PairCount, random_crane }
import ./playing {
  best, build_by_hints, coordinates, heap_place, joints, load_test, member_count, open_on,
  open_phone, pin, pin_mast, prompt, saved_text, tab_to, used_bars,
}

with test_tabs

// In the first job, this finishes the crane past a slender pair that carries nothing.
fn build_past_idle_pair() -> BrowserTab {
  tab = open_tab("/")
  pin(tab, "6 m slender", "A", "8 m slender", "B", "Swing up")
  pin_mast(tab)
  pin(tab, "8 m stout", "B", "4 m medium", "D", "Swing right")
  tab
}

fn offer(tab: BrowserTab) -> Text { tab.texts(css("#picked-pair")).join("") }

fn take_down_pair_of(tab: BrowserTab, name: Str) {
  tab.click(heap_place(name))
  tab.click("Take down this pair")
}

const without_idle_pair: List<Text> = [
  "4 m medium CD",
  "5 m medium BC",
  "7 m medium AC",
  "8 m stout BD",
]

test "an idle pair is taken down from its row, and the next load test earns the star" {
  tab = build_past_idle_pair()
  expect load_test(tab) == "It holds! | BE 29%" and best(tab) == "6 bars ✓"
  tab.click("Change bar AC (6 m slender)")
  expect offer(tab) == "AC (6 m slender) and BC (8 m slender) would go back to the heap."
  tab.click("Take down this pair")
  expect tab.is_visible("6 m slender bar") and tab.is_visible("8 m slender bar")
  expect tab.texts(css(".joint")) == ["A", "B", "C", "D"] and used_bars(tab) == without_idle_pair
  expect coordinates(tab, "Joint C") == "(11.00, 5.40)"
    and coordinates(tab, "Joint D") == "(14.67, 7.00)"
  expect tab.count(css("[aria-pressed=true]")) == 0 and not tab.is_visible("Take down this pair")
  expect best(tab) == "6 bars ✓"
  expect load_test(tab) == "It holds! | BD 29%" and best(tab) == "4 bars ★"
}

test "the pair's other bar does the same, which is one step of undo and redo, and is saved" {
  tab = build_past_idle_pair()
  before = (joints(tab), used_bars(tab), saved_text(tab))
  tab.click(heap_place("BC"))
  expect offer(tab) == "AC (6 m slender) and BC (8 m slender) would go back to the heap."
  tab.click("Take down this pair")
  expect used_bars(tab) == without_idle_pair

  tab.click("Undo")
  expect member_count(tab) == 6 and coordinates(tab, "Joint C") == "(4.50, 6.31)"
  expect prompt(tab).starts_with("Joint E is at the hook point.")
  expect (joints(tab), used_bars(tab), saved_text(tab)) == before
  tab.click("Redo")
  expect used_bars(tab) == without_idle_pair

  tab.reload()
  expect used_bars(tab) == without_idle_pair and tab.count(css(".loss")) == 0
  tab.click("Undo")
  expect used_bars(tab) == ["5 m medium BC", "7 m medium AC"]
}

test "the pair at the hook point can come down, and the test is then a trial from the newest joint" {
  tab = build_by_hints("Job 2: The Piano")
  pin(tab, "4 m slender", "A", "5 m slender", "B", "Swing up")
  expect load_test(tab).starts_with("It holds!") and best(tab) == "8 bars ✓"
  tab.click("Bar CE (6 m medium)")
  tab.click("Take down this pair")
  expect tab.is_visible("6 m medium bar") and tab.is_visible("7 m slender bar")
  expect coordinates(tab, "Joint E") == "(4.88, 4.40)"
  expect load_test(tab) == "It holds so far | AE 25%" and best(tab) == "8 bars ✓"
  expect tab.texts(css(".verdict .muted"))[0].starts_with("This was a trial from joint E.")
}

test "it isn't offered with a replacement in hand, and it keeps a change that's been made" {
  tab = open_tab("/")
  tab.click("Job 2: The Piano")
  pin(tab, "4 m slender", "A", "5 m slender", "B", "Swing up")
  pin(tab, "9 m stout", "A", "6 m stout", "B", "Swing up")
  pin(tab, "8 m medium", "B", "4 m medium", "D", "Swing up")
  pin(tab, "6 m medium", "D", "7 m slender", "E", "Swing up")
  tab.click(heap_place("BE"))
  expect tab.is_visible("Take down this pair")
  tab.click("7 m medium bar")
  expect not tab.is_visible("Take down this pair")
  tab.click("Make the change")

  take_down_pair_of(tab, "AC")
  expect used_bars(tab).has("7 m medium BD")
  expect coordinates(tab, "Joint D") == "(8.29, 7.49)"
    and coordinates(tab, "Joint E") == "(14.63, 10.48)"
  tab.click("Undo")
  expect ["4 m slender AC", "5 m slender BC", "7 m medium BE"].all(bar => used_bars(tab).has(bar))
  tab.click("Undo")
  expect used_bars(tab).has("8 m medium BE")
}

test "on a phone, two idle pairs come down by touch, in either order" {
  set_time_limit(120s)
  order = each(["AE", "CF"], ["CG", "AE"])
  tab = open_phone(390, 700)
  tab.click("Job 7: The Elephant")
  pin(tab, "6 m stout", "A", "6 m medium", "B", "Swing up")
  pin(tab, "8 m stout", "B", "5 m stout", "C", "Swing right")
  pin(tab, "4 m medium", "A", "5 m slender", "B", "Swing up")
  pin(tab, "7 m medium", "C", "3 m stout", "D", "Swing up")
  pin(tab, "4 m stout", "C", "6 m slender", "F", "Swing down")
  pin(tab, "7 m stout", "D", "7 m slender", "F", "Swing right")
  pin(tab, "8 m slender", "F", "3 m medium", "H", "Swing up")
  pin(tab, "5 m medium", "H", "4 m slender", "I", "Swing right")
  expect load_test(tab).starts_with("It holds!") and best(tab) == "16 bars ✓"
  expect coordinates(tab, "Joint G") == "(7.66, 5.22)"
  kept = joints(tab)
  for name in order {
    if name == "CF" { expect coordinates(tab, "Joint F") == "(7.66, 5.22)" }
    tab.tap(heap_place(name))
    expect not tab.overflows_horizontally(css("html"))
    expect not tab.overflows_horizontally(css(".bench"))
    tab.tap("Take down this pair")
  }

  expect joints(tab) == [0, 1, 2, 3, 5, 7, 8, 9].map(joint => kept[joint])
  expect used_bars(tab).sorted() == [
    "3 m medium FG", "3 m stout DE", "4 m slender GH", "5 m medium FH", "5 m stout CD",
    "6 m medium BC", "6 m stout AC", "7 m medium CE", "7 m slender EF", "7 m stout DF",
    "8 m slender EG", "8 m stout BD",
  ]
  expect prompt(tab).starts_with("Joint H is at the hook point.")
  expect load_test(tab) == "It holds! | BD 49%" and best(tab) == "12 bars ★"
}

test "“Take down a pair” ignores the pick, and the keyboard alone takes down the rest" {
  set_time_limit(60s)
  tab = build_past_idle_pair()
  tab.click(heap_place("AC"))
  tab.click("Take down a pair")
  expect used_bars(tab) == ["5 m medium BD", "6 m slender AC", "7 m medium AD", "8 m slender BC"]

  tab_to(tab, "Bar AD (7 m medium)", "enter")
  tab_to(tab, "Take down this pair", "enter")
  expect used_bars(tab) == ["6 m slender AC", "8 m slender BC"]
  tab_to(tab, heap_place("AC"), "space")
  tab_to(tab, "Take down this pair", "space")
  expect member_count(tab) == 0 and tab.is_disabled("Load test")
}

test "a pair that's built on stays, and the bars in the way are named" {
  tab = open_on(jobs[1], jobs[1].plan)
  tab.click(heap_place("BC"))
  expect tab.is_disabled("Take down this pair")
  expect offer(tab)
    == "AC (9 m stout) and BC (6 m stout) can't come down while CD and CE are pinned to joint C."
  tab.click("Cancel")
  take_down_pair_of(tab, "DE")
  tab.click(heap_place("AC"))
  expect tab.is_disabled("Take down this pair")
  expect offer(tab).ends_with("can't come down while CD is pinned to joint C.")
  tab.click("Cancel")
  take_down_pair_of(tab, "CD")
  take_down_pair_of(tab, "AC")
  expect member_count(tab) == 0
}

test "three bars in the way are all named, though one carries nothing" {
  tab = build_by_hints("Job 2: The Piano")
  pin(tab, "4 m slender", "A", "7 m medium", "C", "Swing up")
  tab.click(heap_place("BC"))
  expect tab.is_disabled("Take down this pair")
  expect offer(tab)
    == "AC (9 m stout) and BC (6 m stout) can't come down while CD, CE and CF are pinned to joint C."
}

test "of two tabs that have each picked a pair, the first to take it down drops the other's pick" {
  (one, other) = (build_past_idle_pair(), open_tab("/"))
  other.click(heap_place("BE"))
  expect other.is_enabled("Take down this pair")
  take_down_pair_of(one, "AC")
  wait(1s)
  expect not other.is_visible("Take down this pair") and used_bars(other) == without_idle_pair
}

// A bar or a joint that's drawn afresh swings in or pops up, and can't keep the focus.
test "what's left standing isn't drawn afresh when an older pair comes back, or goes again" {
  (after, before) = each(("Bar BD (8 m stout)", "Bar BE (8 m stout)"), ("Joint D", "Joint E"))
  tab = build_past_idle_pair()
  take_down_pair_of(tab, "AC")
  tab.focus(after)
  tab.press("ctrl+z")
  expect tab.is_focused(before)
  tab.press("ctrl+shift+z")
  expect tab.is_focused(after)
}

test "on any crane, a bar's pair is offered unless it's built on, and one undo brings it all back" (
  index: JobIndex,
  seed: u16,
  pairs: PairCount,
) {
  set_time_limit(5m)
  job = jobs[index]
  crane = random_crane(job.lot, seed, pairs)
  tab = open_on(job, crane)
  (places, bars) = (joints(tab), used_bars(tab))
  members = Frame.built(job.lot, crane).members
  picked = members[Int(seed) % members.size]
  letters = "ABCDEFGHIJ".chars.list()
  gone = letters[picked.to]
  tab.click(heap_place("{letters[picked.from]}{gone}"))

  // The rest goes by the names in the heap, as a player would.
  names = tab.texts(css(".used .name"))
  for name in names { expect offer(tab).contains(name) == name.contains("{gone}") }
  is_built_on = names.any(name => name.starts_with("{gone}"))
  expect tab.is_disabled("Take down this pair") == is_built_on
  if is_built_on { return }

  tab.click("Take down this pair")
  var left = bars.filter(bar => not bar.ends_with("{gone}"))
  for later in picked.to + 1..letters.size {
    left = left.map(bar => bar.replace("{letters[later]}", "{letters[later - 1]}"))
  }

  expect used_bars(tab) == left and joints(tab) == places[..picked.to] + places[picked.to + 1..]
  tab.click("Undo")
  expect used_bars(tab) == bars and joints(tab) == places
}
