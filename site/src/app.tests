import test_tabs { css, open_tab, wait }
import ./playing {
  build_by_hints, fact, follow_hints, hold, job_title, member_count, open_phone, outcome, pin,
  pin_jib, pin_mast, heap_place, prompt, used_bars,
}

with test_tabs

test "each job has its own brief, buildings and hook point" {
  tab = open_tab("/")
  expect job_title(tab) == "Over the Shed"
  expect tab.attribute(css(".hook-point"), "transform") == "translate(600 -280)"

  tab.click("Job 5: Roof to Roof")
  expect fact(tab, "Load") == "450 kg" and fact(tab, "Par") == "8 bars"
  expect tab.attribute(css(".hook-point"), "transform") == "translate(720 -320)"
  expect tab.count(css(".obstacle")) == 2
}

test "the brief lists the load, the par and the bars in the frame, and then any best" {
  tab = build_by_hints("Job 1: Over the Shed")
  expect tab.texts(css(".facts dt")) == ["Load", "Par", "In the frame"]
  tab.click("Load test")
  expect tab.texts(css(".facts dt")) == ["Load", "Par", "In the frame", "Your best"]
}

test "a pair swings up into a new joint, and its bars leave the heap" {
  tab = open_tab("/")
  expect prompt(tab) == "Pick a bar from the heap."
  hold(tab, "7 m medium", "A")
  expect tab.attribute(css(".reach"), "r") == "280"
  hold(tab, "5 m medium", "B")
  expect tab.texts(css(".slot small"))
    == ["11.1 m from the hook point", "8.2 m from the hook point"]
  expect tab.texts(css(".swings small")) == ["4.3 m from the hook point", "Below the street"]
  expect tab.is_disabled("Swing down")

  // The anchors are 4 m apart, so the joint is 5 m along from A and the root of 24 above it.
  tab.click("Swing up")
  expect tab.attribute("Joint C", "transform") == "translate(440 -215.96)"
  expect used_bars(tab) == ["5 m medium BC", "7 m medium AC"]
  expect prompt(tab) == "Pick a bar from the heap."
}

// The joint is 0.53 m away.
test "a near miss doesn't read as within half a meter, for a swing, a joint or a change" {
  tab = open_tab("/")
  pin(tab, "7 m medium", "B", "6 m slender", "A", "Swing up")
  pin(tab, "8 m stout", "A", "4 m medium", "C", "Swing right")
  hold(tab, "8 m slender", "B")
  hold(tab, "5 m medium", "D")
  expect tab.texts(css(".swings button")) == ["Swing left", "Swing right"]
  expect tab.texts(css(".swings small"))
    == ["9.7 m from the hook point", "0.6 m from the hook point"]

  tab.click("Swing right")
  tab.click("Joint E")
  expect tab.texts(css(".slot small")) == ["0.6 m from the hook point"]
  for name in ["BE", "AD"] { tab.click(heap_place(name)) }
  expect outcome(tab) == "Nearest joint, E: 0.6 m from the hook point"
}

test "a swing that lands in the ring reads as at the hook point" {
  tab = open_tab("/")
  pin_mast(tab)
  hold(tab, "8 m stout", "B")
  hold(tab, "4 m medium", "C")
  expect tab.texts(css(".swings button")) == ["Swing left", "Swing right"]
  expect tab.texts(css(".swings small")) == ["6.9 m from the hook point", "At the hook point"]
}

test "each bar is drawn from its pin to its joint, at its own length" {
  tab = open_tab("/")
  pin_mast(tab)
  pin_jib(tab)
  expect tab.attribute(css("[data-name=AC] > g"), "transform") == "translate(240 -20)"
  expect tab.attribute(css("[data-name=AC] .paint"), "d") == "M0 0H280"
  expect tab.attribute(css("[data-name=BC] .paint"), "d") == "M0 0H200"

  // The mast's angles have the cosines 5/7 and 1/5, and the jib's point at (14.667, 6.998).
  angles = [("AC", "-44.415deg"), ("BC", "-78.463deg"), ("BD", "-54.316deg"), ("CD", "-23.563deg")]
  for (name, angle) in angles {
    style = tab.attribute(css("[data-name={name}] .turning"), "style") else ""
    expect style.contains(angle)
  }
}

test "a pair can be pinned from the picture, and a double click pins it once" {
  tab = open_tab("/")
  hold(tab, "7 m medium", "A")
  hold(tab, "5 m medium", "B")
  tab.double_click(css(".target"))
  expect member_count(tab) == 2
}

test "a pair that's too short is refused, with its gap in words and in the picture" {
  tab = open_tab("/")
  tab.click("Job 7: The Elephant")
  pin(tab, "8 m stout", "A", "8 m slender", "B", "Swing up")
  hold(tab, "3 m medium", "A")
  hold(tab, "4 m medium", "C")
  expect prompt(tab) == "These bars can't meet. Even end to end, they leave a gap of 1.00 m."
  expect tab.texts(css(".gap text")) == ["Gap: 1.00 m"]
  expect tab.count(css(".swings")) == 0 and tab.count(css(".target")) == 0

  tab.click("5 m medium bar")
  expect prompt(tab).contains("straight line")
  tab.click("6 m medium bar")
  expect tab.count(css(".swings")) == 1 and tab.count(css(".gap")) == 0
}

test "a pair that's too uneven is refused, and the gap is drawn between its ends" {
  tab = open_tab("/")
  tab.click("Job 2: The Piano")
  hold(tab, "9 m stout", "A")
  hold(tab, "4 m medium", "B")
  expect prompt(tab) == "These bars can't meet. The long one overshoots, leaving a gap of 1.00 m."
  expect tab.attribute(css(".gap path"), "d") == "M520 -20L480 -20"
}

test "a pair with no room on either side says why, and swapping its bars frees it" {
  tab = open_tab("/")
  tab.click("Job 3: Tank Row")
  hold(tab, "8 m stout", "A")
  hold(tab, "5 m stout", "B")
  expect tab.texts(css(".swings small")) == ["Hits a building", "Below the street"]
  expect prompt(tab).contains("no room")
  tab.click("Swap the two bars")
  expect tab.texts(css(".slot b")) == ["5 m stout", "on joint A", "8 m stout", "on joint B"]
  expect not tab.is_disabled("Swing up")
}

test "a bar can't be swung into a tower" {
  tab = open_tab("/")
  tab.click("Job 6: The Bell")
  hold(tab, "7 m stout", "A")
  hold(tab, "4 m stout", "B")
  expect tab.texts(css(".swings small")) == ["Hits a building", "Below the street"]
  expect tab.is_disabled("Swing up") and tab.count(css(".target")) == 0
}

test "a bar can't clip the wires, even if its joint would be clear of them" {
  tab = open_tab("/")
  tab.click("Job 4: Under the Wires")
  pin(tab, "5 m slender", "A", "6 m slender", "B", "Swing up")
  pin(tab, "8 m stout", "A", "5 m stout", "C", "Swing left")

  // The wires end at 14.5 m along, and the higher joint would be at 14.86 m.
  hold(tab, "7 m medium", "C")
  hold(tab, "4 m slender", "D")
  expect tab.texts(css(".swings small")) == ["Too near the wires", "5.5 m from the hook point"]
  expect tab.is_disabled("Swing up") and tab.count(css(".target")) == 1
}

test "a half-made pair doesn't follow the player to another job" {
  tab = open_tab("/")
  pin_mast(tab)
  hold(tab, "8 m stout", "C")
  tab.click("Job 2: The Piano")
  expect prompt(tab) == "Pick a bar from the heap." and member_count(tab) == 0
}

test "the pair in hand can be put down" {
  tab = open_tab("/")
  pin_mast(tab)
  hold(tab, "8 m stout", "B")
  tab.click("Put the pair down")
  expect tab.count(css(".loose")) == 0 and member_count(tab) == 2
  expect tab.texts(css(".heap h3"))[0].starts_with("The heap 4 bars left")
}

test "after one of two bars is let go, the other goes on the joint that's picked for it" {
  tab = open_tab("/")
  for bar in ["4 m medium", "7 m medium", "4 m medium"] { tab.click("{bar} bar") }
  expect prompt(tab) == "Pick a joint to pin the 7 m medium bar to."
  tab.click("Joint A")
  hold(tab, "5 m medium", "B")
  tab.click("Swing up")
  expect tab.attribute(css("[data-name=AC] .paint"), "d") == "M0 0H280"
}

test "on a phone, a pair is pinned by taps, and the largest job's results fit" {
  set_time_limit(60s)
  tab = open_phone(360, 740)
  for target in ["7 m medium bar", "Joint A", "5 m medium bar", "Joint B"] { tab.tap(target) }
  tab.tap(css(".target"))
  expect member_count(tab) == 2

  tab.click("Job 7: The Elephant")
  follow_hints(tab)
  tab.click("Load test")
  expect not tab.overflows_horizontally(css("html"))
  expect not tab.overflows_horizontally(css(".readings"))
}

test "nothing that's clicked at random breaks the page" {
  set_time_limit(120s)
  tab = open_tab("/")
  pin_mast(tab)
  tab.run_random_steps(150)
}

test "the heap lists each bar with the push that it can take" {
  tab = open_tab("/")
  expect tab.texts(css(".bars small"))
    == ["3,750", "2,400", "500", "1,224", "281", "3,125"].map(limit => "push ≤ {limit} kg")
}

test "a building is drawn exactly where it's in the way" {
  tab = open_tab("/")
  tab.click("Job 2: The Piano")
  expect tab.attribute(css(".obstacle"), "transform") == "translate(440 -160)"
  expect tab.attribute(css(".wall"), "width") == "140"
  expect tab.attribute(css(".wall"), "height") == "160"
}

test "each spot in the picture pins the joint at that spot" {
  tab = open_tab("/")
  tab.click("Job 5: Roof to Roof")
  pin(tab, "6 m stout", "A", "6 m slender", "B", "Swing up")
  hold(tab, "4 m medium", "B")
  hold(tab, "4 m stout", "C")
  expect tab.count(css(".target")) == 2
  target = css(each(".swing:has(+ .swing) .target", ".swing + .swing .target"))
  spot = tab.attribute(target, "transform")
  tab.click(target)
  expect tab.attribute("Joint D", "transform") == spot
}

test "resting on a job's number shows its name" {
  tab = open_tab("/")
  tab.hover("Job 6: The Bell")
  wait(1s)
  expect tab.is_visible("The Bell: not done yet")
}
