import random
import test_tabs { BrowserTab, css, open_tab }
import ./catalog { jobs }
import ./frame { Move, Refusal }
import ./helpers { JobIndex, PairCount, pinned_from_scratch, random_crane, rebarred }
import ./measuring { expect_gap_in_view }
import ./playing {
  build_by_hints, coordinates, heap_place, joints, open_on, outcome, pin, saved_text,
}

with test_tabs

fn new_joint(tab: BrowserTab, letter: Str) -> Text {
  coordinates(tab, css(".new-joint", text: letter))
}

test "the new shape is drawn over the old, until the change is dropped" {
  tab = open_on(jobs[1], jobs[1].plan)
  tab.click(heap_place("BD"))
  expect tab.attribute(css(".member[aria-pressed=true]"), "data-name") == "BD"
  expect tab.count(css(".new-shape")) == 0
  tab.click("7 m medium bar")
  expect tab.count(css(".member.faded")) == 6 and tab.count(css(".new-bar")) == 6
  expect tab.attribute(css(".new-bar.changed"), "data-new") == "BD"
  expect tab.texts(css(".new-joint")) == ["D", "E"] and tab.texts(css(".joint.faded")) == ["D", "E"]
  expect new_joint(tab, "D") == "(8.29, 7.49)" and new_joint(tab, "E") == "(14.63, 10.48)"
  tab.click("Cancel")
  expect tab.count(css(".new-shape, .new-joint, .faded, [aria-pressed=true]")) == 0
}

test "a change that's refused is drawn up to its refused pair, with the reason" {
  tab = open_on(jobs[1], jobs[1].plan)
  tab.click(heap_place("BC"))
  tab.click("5 m medium bar")
  expect tab.count(css(".new-bar")) == 0 and tab.count(css(".refused-bar")) == 2
  expect tab.texts(css(".gap text")) == ["Too flat to be rigid"]
  tab.click("Cancel")

  tab.click(heap_place("AC"))
  tab.click("4 m slender bar")
  expect tab.texts(css(".new-joint")) == ["C", "D"] and tab.count(css(".new-bar")) == 4
  expect tab.count(css(".refused-bar")) == 2 and tab.texts(css(".reason text")) == ["Off the site"]
}

test "on a phone, a change in the last job is refused for a gap, and another for the wires" {
  set_time_limit(60s)
  tab = build_by_hints("Job 7: The Elephant")
  tab.resize(390, 800)
  tab.click("8 m slender bar, in the crane as EG")
  tab.click("5 m medium bar, in the crane as FH")
  expect outcome(tab).starts_with("Joint H couldn't be pinned. These bars can't meet.")
  expect outcome(tab).ends_with("a gap of 1.00 m.")
  expect tab.texts(css(".gap text")) == ["Gap: 1.00 m"]
  expect_gap_in_view(tab)
  expect not tab.overflows_horizontally(css("html"))
  tab.click("Cancel")

  tab.click(heap_place("DE"))
  tab.click("4 m stout bar")
  expect outcome(tab) == "Joint E couldn't be pinned. Too near the wires."
  expect tab.texts(css(".reason text")) == ["Too near the wires"]
}

test "a change is refused at a joint that wouldn't move, if another would crowd it" {
  tab = open_tab("/")
  tab.resize(390, 800)
  tab.click("Job 2: The Piano")
  pin(tab, "6 m medium", "A", "5 m medium", "B", "Swing up")
  pin(tab, "5 m slender", "A", "6 m stout", "B", "Swing up")
  tab.click(heap_place("AC"))
  tab.click(heap_place("BC"))
  expect outcome(tab) == "Joint D couldn't be pinned. Too close to joint C."
  expect tab.attribute(css(".reason .cross"), "transform") == tab.attribute("Joint D", "transform")
}

// A change to a crane, with what the slow model makes of it.
data Trial { bar: Bar, replacement: Bar, crane: List<Move>, frame: Frame, refusal: Refusal? }

fn trials(index: JobIndex, seed: u16, pairs: PairCount) -> (BrowserTab, List<Trial>) {
  job = jobs[index]
  crane = random_crane(job.lot, seed, pairs)
  var all = List<Trial>()
  for place, member in Frame.built(job.lot, crane).members {
    for replacement in job.lot.heap.filter(bar => bar != member.bar) {
      wanted = rebarred(crane, place, replacement)
      (frame, refusal) = pinned_from_scratch(job.lot, wanted)
      all.push(Trial { bar: member.bar, replacement, crane: wanted, frame, refusal })
    }
  }

  (open_on(job, crane), all)
}

fn pick_both_bars(tab: BrowserTab, trial: Trial) {
  for bar in [trial.bar, trial.replacement] {
    tab.press_in(css(".bars [aria-label^=\"{words.bar_name(bar)} \"]"), "enter")
  }
}

test "on any crane, a change is drawn as if pinned from scratch, and is made as it was drawn" (
  index: JobIndex,
  seed: u16,
  pairs: PairCount,
) {
  set_time_limit(60s)
  (tab, all) = trials(index, seed, pairs)
  var rng = random.new(Int(seed))
  trial = rng.choice(all) else panic("it has no bars")
  before = (joints(tab), saved_text(tab))
  pick_both_bars(tab, trial)

  frame = trial.frame
  expect tab.count(css(".new-bar")) == frame.members.size
  for member in frame.members {
    drawn = "[data-new={words.member_name(member)}]"
    expect tab.attribute(css("{drawn} > g"), "transform") == moved_to(frame.joints[member.from])
    expect tab.attribute(css("{drawn} .paint"), "d") == "M0 0H{40 * member.bar.length}"
  }

  expect (joints(tab), saved_text(tab)) == before
  expect tab.is_disabled("Make the change") == (trial.refusal is not none)
  if trial.refusal is not none {
    expect outcome(tab).starts_with("Joint {words.joint_name(frame.joints.size)} couldn't")
    return
  }

  tab.click("Make the change")
  expect joints(tab) == frame.joints.map(moved_to)
}

fn has_gap_off_lot(trial: Trial) -> Bool {
  if trial.refusal is not some(:misfit(_)) { return false }
  gap = poses.gap_of(trial.crane[trial.frame.pair_count()], trial.frame) else panic("it has no gap")
  gap.ends.any(end => not picture.usual.has(end))
}

test "on a phone, the picture steps back for a gap that's off the lot, until the change is dropped" {
  set_time_limit(120s)
  var rng = random.new(1), tried = 0
  for index in 0..7 {
    (tab, all) = trials(index, 1, 8)
    tab.resize(390, 800)
    for trial in rng.sample(all.filter(has_gap_off_lot), 3) {
      pick_both_bars(tab, trial)
      expect_gap_in_view(tab)
      tab.press("escape")
      expect tab.attribute(css("#scene"), "viewBox") == "-20 -620 1000 660"
      tried += 1
    }

    tab.close()
  }

  expect tried >= 3
}
