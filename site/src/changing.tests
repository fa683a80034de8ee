// Changing a bar in a standing crane, from the first pick to Undo.
import test_tabs { BrowserTab, css, open_tab, wait }
import ./bars { slender }
import ./catalog { jobs }
import ./frame { pair }
import ./playing {
  best, build_by_hints, hold, coordinates, joints, load_test, member_count, open_on, outcome, pin,
  pin_weak_crane, heap_place, prompt, saved_text, tab_to, used_bars,
}

with test_tabs

fn open_piano() -> BrowserTab { open_on(jobs[1], jobs[1].plan) }

fn shorten_bd(tab: BrowserTab) {
  tab.click(heap_place("BD"))
  tab.click("7 m medium bar")
}

test "a shorter bar moves its joint and later ones, and the change is saved" {
  tab = build_by_hints("Job 2: The Piano")
  before = joints(tab)
  expect coordinates(tab, "Joint D") == "(9.14, 8.42)"
    and coordinates(tab, "Joint E") == "(16.09, 9.29)"
  tab.click("8 m medium bar, in the crane as BD")
  expect prompt(tab).starts_with("Pick a spare bar to replace BD (8 m medium),")
  expect tab.is_disabled("Make the change")
  tab.click("7 m medium bar")
  expect prompt(tab) == "BD (8 m medium) would be replaced by the 7 m medium bar."
  expect tab.texts(css(".slot b")) == ["8 m medium", "bar BD", "7 m medium", "from the heap"]
  expect tab.texts(css(".bars [aria-pressed=true] > span")) == ["7 m medium", "8 m medium"]
  expect outcome(tab) == "Nearest joint, E: 2.0 m from the hook point"
  expect joints(tab) == before

  tab.click("Make the change")
  tab.reload()
  expect joints(tab)[..3] == before[..3]
  expect coordinates(tab, "Joint D") == "(8.29, 7.49)"
    and coordinates(tab, "Joint E") == "(14.63, 10.48)"
  expect load_test(tab) == "It holds so far | CE 34%"
  expect tab.texts(css(".verdict .muted"))[0].starts_with("This was a trial from joint E.")

  tab.click("Hint")
  expect ["BD (7 m medium)", "DE (7 m slender)"].any(bar => {
    prompt(tab)
      == "The foreman hands you this change. {bar} would be replaced by the 8 m medium bar."
  })

  // The change is no longer a step of its own.
  tab.click("Undo")
  expect member_count(tab) == 4 and used_bars(tab).has("7 m medium BD")
}

test "taking down a pair leaves a changed bar, and each is one step of undo" {
  tab = build_by_hints("Job 2: The Piano")
  shorten_bd(tab)
  tab.click("Make the change")
  tab.click("Take down a pair")
  expect used_bars(tab) == ["4 m medium CD", "6 m stout BC", "7 m medium BD", "9 m stout AC"]
  expect load_test(tab) == "It holds so far | BD 28%"
  expect tab.texts(css(".verdict .muted"))[0].starts_with("This was a trial from joint D.")
  tab.click("Undo")
  expect coordinates(tab, "Joint E") == "(14.63, 10.48)"
  tab.click("Undo")
  expect used_bars(tab).has("8 m medium BD")
  expect prompt(tab).starts_with("Joint E is at the hook point.")
}

fn expect_refused(tab: BrowserTab, target: Str, joint: Str, reason: Str) {
  tab.click(target)
  expect outcome(tab) == "Joint {joint} couldn't be pinned. {reason}"
  expect tab.is_disabled("Make the change")
}

test "a refused change names its joint and its reason, and changes nothing" {
  tab = build_by_hints("Job 2: The Piano")
  before = (joints(tab), used_bars(tab), saved_text(tab))
  tab.click(heap_place("BC"))
  gap = "These bars can't meet. The long one overshoots, leaving a gap of 1.00 m."
  expect_refused(tab, "4 m slender bar", "C", gap)
  flat = "These bars meet only in a straight line, or very nearly, which wouldn't be rigid."
  expect_refused(tab, "5 m medium bar", "C", flat)
  tab.click("Cancel")

  tab.click(heap_place("AC"))
  expect_refused(tab, "4 m slender bar", "E", "Off the site.")
  expect_refused(tab, heap_place("CD"), "D", "Below the street.")
  expect prompt(tab) == "AC (9 m stout) and CD (4 m medium) would exchange places."
  tab.press("escape")
  expect (joints(tab), used_bars(tab), saved_text(tab)) == before
  tab.click("Undo")
  expect joints(tab) == before.0[..4]
}

test "a change is dropped by its first bar, by a joint, and by all that puts down a pair" {
  step = each(
    "8 m medium bar, in the crane as BD",
    "Cancel",
    "Joint C",
    "Load test",
    "Hint",
    "Undo",
    "Take down a pair",
    "Start over",
    "Job 1: Over the Shed",
  )

  tab = open_piano()
  shorten_bd(tab)
  expect tab.is_enabled("Make the change")
  tab.click(step)
  expect not tab.is_visible("Make the change") and tab.count(css(".bars [aria-pressed=true]")) == 0
  if step == "Joint C" { expect prompt(tab) == "Pick a bar to pin to joint C." }
  tab.click("Job 2: The Piano")
  expect tab.is_visible("7 m medium bar")
}

test "picking a bar of the crane ends a load test, and puts down a pair" {
  tab = open_piano()
  tab.click("Load test")
  tab.click(heap_place("BD"))
  expect tab.count(css(".results, .tag")) == 0 and tab.is_visible("Cancel")
  tab.click("Cancel")

  hold(tab, "5 m medium", "A")
  tab.click(heap_place("BD"))
  expect tab.count(css(".loose")) == 0 and tab.texts(css(".slot b")) == ["8 m medium", "bar BD"]
}

test "an empty place can't be dragged, and a bar that's dragged to a joint drops the change" {
  tab = open_piano()
  tab.hover(heap_place("BD"))
  tab.pointer_down()
  tab.point_at("Joint A", 40.0, 40.0)
  expect tab.count(css(".carried")) == 0
  tab.pointer_up()

  shorten_bd(tab)
  tab.drag("5 m medium bar", "Joint A")
  expect tab.texts(css(".slot b")) == ["5 m medium", "on joint A"] and not tab.is_visible("Cancel")
}

test "the nearest joint needn't be the newest" {
  tab = open_piano()
  pin(tab, "4 m slender", "A", "5 m slender", "B", "Swing up")
  tab.click(heap_place("AF"))
  tab.click("5 m medium bar")
  expect outcome(tab) == "Nearest joint, E: At the hook point"
}

test "an exchange of equal lengths moves no joint, and is one step of undo and redo" {
  tab = build_by_hints("Job 2: The Piano")
  before = joints(tab)
  tab.click("Bar BC (6 m stout)")
  tab.click("Bar CE (6 m medium)")
  expect prompt(tab) == "BC (6 m stout) and CE (6 m medium) would exchange places."
  tab.click("Make the change")
  expect joints(tab) == before and load_test(tab) == "Bar BC buckles | BC 120%"
  expect tab.has_text(css(".verdict"), "Its push of 1,995 kg is 120% of the 1,666 kg it can take.")

  tab.click("Hint")
  expect prompt(tab)
    == "The foreman hands you this change. BC (6 m medium) and CE (6 m stout) would exchange places."
  tab.click("Make the change")
  expect load_test(tab) == "It holds! | CE 37%"
  tab.click("Undo")
  expect load_test(tab) == "Bar BC buckles | BC 120%"
  tab.click("Redo")
  expect load_test(tab) == "It holds! | CE 37%"
}

test "a bar that buckles is changed from its row, and only the next load test earns a best" {
  tab = open_tab("/")
  pin_weak_crane(tab)
  before = joints(tab)
  expect load_test(tab) == "Bar BD buckles | BD 319%" and tab.is_visible(css(".mend"))
  tab.click("Change bar BD (8 m slender)")
  expect tab.count(css(".results")) == 0 and tab.is_focused(heap_place("BD"))
  tab.click("8 m stout bar")
  expect outcome(tab) == "Nearest joint, D: At the hook point"
  tab.click("Make the change")
  expect joints(tab) == before and tab.is_visible("8 m slender bar")
  expect not tab.is_visible("Your best")
  expect load_test(tab) == "It holds! | BD 29%" and not tab.is_visible(css(".mend"))
  expect tab.is_visible("Your best") and best(tab) == "4 bars ★"
}

test "a trial that fails also says that a bar can be changed" {
  tab = open_on(jobs[0], [pair(slender(6), 0, slender(8), 1, :left)])
  expect load_test(tab).starts_with("Bar AC buckles")
  expect tab.has_text(css(".verdict"), "trial") and tab.has_text(css(".verdict"), "change a bar")
}

test "on a phone, a tap on the far end of any row picks that row's bar, and shows the heap" {
  set_time_limit(60s)
  tab = open_piano()
  tab.resize(390, 700)
  for i, name in ["CE", "BC", "AC", "CD", "DE", "BD"] {
    tab.click("Load test")
    row = css(".readings tbody tr:nth-child({i + 1})")
    tab.finger_down(row, tab.bounding_box(row).width - 5.0, 5.0)
    tab.finger_up()
    wait(1s)
    expect tab.texts(css(".slot b"))[1] == "bar {name}"
    (place, scene) = (tab.bounding_box(heap_place(name)), tab.bounding_box(css("#scene")))
    expect scene.y + scene.height <= place.y and place.y + place.height <= 700.0
  }
}

test "of four changes that would finish the job, the foreman hands over the one that moves nothing" {
  tab = open_tab("/")
  tab.click("Odd jobs")
  pin(tab, "8 m slender", "A", "6 m slender", "B", "Swing up")
  pin(tab, "5 m medium", "A", "4 m stout", "B", "Swing up")
  pin(tab, "8 m stout", "B", "6 m stout", "D", "Swing right")
  pin(tab, "7 m medium", "C", "5 m slender", "E", "Swing up")
  pin(tab, "8 m medium", "D", "4 m medium", "F", "Swing down")
  expect load_test(tab) == "Bar EF buckles | EF 125%"
  tab.click("Hint")
  expect prompt(tab).ends_with("AD (5 m medium) and EF (5 m slender) would exchange places.")
  tab.click("Make the change")
  expect load_test(tab) == "It holds! | BE 43%" and best(tab) == "10 bars ✓"
}

test "the foreman's change isn't made for the player, who can try another replacement" {
  tab = open_tab("/")
  pin_weak_crane(tab)
  before = used_bars(tab)
  tab.click("Hint")
  expect tab.is_enabled("Make the change") and used_bars(tab) == before
  tab.click("6 m slender bar")
  expect prompt(tab) == "BD (8 m slender) would be replaced by the 6 m slender bar."
}

test "keys with nothing to act on, and the open job's own button, leave a change and its undo" {
  tab = open_tab("/")
  pin_weak_crane(tab)
  tab.click("Hint")
  for key in ["s", "ctrl+shift+z"] { tab.press(key) }
  tab.click("Job 1: Over the Shed")
  expect prompt(tab)
    == "The foreman hands you this change. BD (8 m slender) would be replaced by the 8 m stout bar."

  for step in ["Make the change", "Job 1: Over the Shed", "Undo"] { tab.click(step) }
  expect member_count(tab) == 4 and used_bars(tab).has("8 m slender BD")
}

test "where no change would finish the job he takes pairs down, and the keyboard alone makes one" {
  set_time_limit(60s)
  tab = open_tab("/")
  tab.click("Job 2: The Piano")
  pin(tab, "8 m medium", "A", "5 m medium", "B", "Swing up")
  pin(tab, "9 m stout", "B", "5 m slender", "C", "Swing up")
  pin(tab, "7 m medium", "C", "7 m slender", "D", "Swing right")
  expect load_test(tab) == "Bar CD buckles | CD 133%"
  tab.press("h")
  expect prompt(tab).ends_with("He'd take down the last 3 pairs.")

  tab.press("t")
  (first, second) = each(
    ("Change bar CE (7 m medium)", "7 m slender bar, in the crane as DE"),
    ("Bar CE (7 m medium)", "Bar DE (7 m slender)"),
  )

  tab_to(tab, first, "enter")
  tab_to(tab, second, "space")
  tab_to(tab, "Make the change", "enter")
  tab.press("t")
  expect tab.is_visible("Bar CE buckles") and tab.texts(css(".tag.worst")) == ["CE 143%"]
}
