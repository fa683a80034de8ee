import codec
import test_tabs { BrowserTab, css, open_tab, wait }
import ./playing {
  best, build_by_hints, coordinates, fact, follow_hints, open_with_odd_plan, pin_jib, pin_mast,
  pin_weak_crane, prompt, table_rows,
}

with test_tabs

// The forces in these tests were worked out separately, by solving all the joints' equations at
// once.

fn load_place(tab: BrowserTab) -> Text? { tab.attribute(css(".load"), "transform") }

test "a sound crane lifts its load, and lists the force in each bar" {
  tab = open_tab("/")
  expect tab.is_disabled("Load test")
  pin_mast(tab)
  pin_jib(tab)
  expect prompt(tab) == "Joint D is at the hook point. Will it take the load?"
  tab.click("Load test")
  expect tab.texts(css(".verdict > *")) == [
    "It holds!",
    "The bar nearest to its limit is BD, the 8 m stout one."
      + " Its push of 896 kg is 29% of the 3,125 kg it can take.",
    "You lifted the hot tub with 4 bars, right on par.",
  ]
  expect table_rows(tab) == [
    "BD 8 m stout | 896 push | 3,125 | 29%",
    "AC 7 m medium | 833 pull | 5,000 | 17%",
    "BC 5 m medium | 363 push | 2,400 | 16%",
    "CD 4 m medium | 570 pull | 5,000 | 12%",
  ]
  expect tab.texts(css(".tag")) == ["17%", "16%", "29%", "12%"]
  wait(3s)
  expect load_place(tab) == "translate(586.66 -239.92)"
}

test "every job is tested with its own weight, and shows the forces that it makes" {
  (button, weight, expected) = each(foreman_results)
  tab = open_with_odd_plan()
  tab.click(button)
  expect fact(tab, "Load") == weight
  follow_hints(tab)
  tab.click("Load test")
  expect tab.is_visible("It holds!") and table_rows(tab) == expected
}

// The rows go by each bar's exact share of its limit. The first job is read back above.
const foreman_results: List<(Text, Text, List<Text>)> = [
  (
    "Job 2: The Piano",
    "350 kg",
    [
      "CE 6 m medium | 609 push | 1,666 | 37%",
      "BC 6 m stout | 1,995 push | 5,555 | 36%",
      "AC 9 m stout | 1,332 pull | 8,000 | 17%",
      "CD 4 m medium | 606 push | 3,750 | 17%",
      "DE 7 m slender | 457 pull | 3,000 | 16%",
      "BD 8 m medium | 538 pull | 5,000 | 11%",
    ],
  ),
  (
    "Job 3: Tank Row",
    "600 kg",
    [
      "AC 5 m slender | 1,742 pull | 3,000 | 59%",
      "DE 4 m medium | 1,849 push | 3,750 | 50%",
      "CE 6 m medium | 2,367 pull | 5,000 | 48%",
      "DF 8 m stout | 1,239 push | 3,125 | 40%",
      "BD 5 m stout | 2,485 push | 8,000 | 32%",
      "CD 3 m slender | 547 push | 2,000 | 28%",
      "EF 6 m stout | 1,086 pull | 8,000 | 14%",
      "BC 4 m slender | 314 pull | 3,000 | 11%",
    ],
  ),
  (
    "Job 4: Under the Wires",
    "400 kg",
    [
      "AD 8 m stout | 1,539 push | 3,125 | 50%",
      "BC 6 m slender | 1,321 pull | 3,000 | 45%",
      "CE 5 m medium | 972 push | 2,400 | 41%",
      "CD 5 m stout | 1,870 pull | 8,000 | 24%",
      "EF 7 m stout | 950 push | 4,081 | 24%",
      "AC 5 m slender | 156 push | 720 | 22%",
      "DF 7 m medium | 907 pull | 5,000 | 19%",
      "DE 3 m medium | 495 pull | 5,000 | 10%",
    ],
  ),
  (
    "Job 5: Roof to Roof",
    "450 kg",
    [
      "DF 7 m medium | 614 push | 1,224 | 51%",
      "BD 6 m stout | 2,104 push | 5,555 | 38%",
      "CE 7 m slender | 1,076 pull | 3,000 | 36%",
      "AC 5 m stout | 2,657 pull | 8,000 | 34%",
      "DE 4 m medium | 1,186 push | 3,750 | 32%",
      "BC 3 m medium | 1,200 push | 5,000 | 24%",
      "CD 5 m medium | 982 pull | 5,000 | 20%",
      "EF 8 m medium | 861 pull | 5,000 | 18%",
    ],
  ),
  (
    "Job 6: The Bell",
    "400 kg",
    [
      "CD 4 m slender | 866 push | 1,125 | 77%",
      "AC 5 m medium | 1,145 push | 2,400 | 48%",
      "CE 7 m stout | 1,450 push | 4,081 | 36%",
      "AD 8 m medium | 1,766 pull | 5,000 | 36%",
      "BC 4 m medium | 1,245 push | 3,750 | 34%",
      "FG 7 m slender | 895 pull | 3,000 | 30%",
      "EF 3 m medium | 979 push | 5,000 | 20%",
      "DF 6 m medium | 917 pull | 5,000 | 19%",
      "EG 6 m stout | 931 push | 5,555 | 17%",
      "DE 5 m stout | 220 pull | 8,000 | 3%",
    ],
  ),
  (
    "Job 7: The Elephant",
    "350 kg",
    [
      "BD 8 m stout | 1,531 push | 3,125 | 49%",
      "CE 7 m medium | 2,235 pull | 5,000 | 45%",
      "DF 7 m stout | 1,383 push | 4,081 | 34%",
      "EF 7 m slender | 748 pull | 3,000 | 25%",
      "DE 3 m stout | 1,808 push | 8,000 | 23%",
      "EG 8 m slender | 661 pull | 3,000 | 23%",
      "FH 5 m medium | 526 push | 2,400 | 22%",
      "GH 4 m slender | 572 pull | 3,000 | 20%",
      "CD 5 m stout | 1,208 push | 8,000 | 16%",
      "AC 6 m stout | 1,186 pull | 8,000 | 15%",
      "FG 3 m medium | 330 push | 5,000 | 7%",
      "BC 6 m medium | 19 pull | 5,000 | 1%",
    ],
  ),
  (
    "Odd jobs",
    "400 kg",
    [
      "BC 4 m medium | 2,970 push | 3,750 | 80%",
      "AC 6 m slender | 1,734 pull | 3,000 | 58%",
      "BD 7 m slender | 1,213 pull | 3,000 | 41%",
      "CE 8 m stout | 904 push | 3,125 | 29%",
      "DF 8 m medium | 168 push | 937 | 18%",
      "EF 5 m slender | 457 pull | 3,000 | 16%",
      "DE 7 m medium | 718 pull | 5,000 | 15%",
      "CD 4 m stout | 968 push | 8,000 | 13%",
    ],
  ),
]

test "each bar is colored by whether it's pushed or pulled, until the test ends" {
  tab = open_tab("/")
  pin_mast(tab)
  pin_jib(tab)
  tab.click("Load test")
  for (name, sense) in [("AC", "pull"), ("BC", "push"), ("BD", "push"), ("CD", "pull")] {
    expect tab.count(css(".member.{sense}[data-name={name}]")) == 1
  }

  tab.click("Back to building")
  expect tab.count(css(".member.push, .member.pull, .tag")) == 0
}

// A page test can't see colors, so this reads the style sheet.
test "pushed bars are painted red, and pulled ones blue" {
  (pushed, pulled) = (paint_of("push"), paint_of("pull"))
  expect pushed[0] > 2 * Int(max(pushed[1], pushed[2]))
  expect pulled[2] > 2 * Int(max(pulled[0], pulled[1]))
}

const crane_styles: [u8] = embed "crane.css"

// The red, green and blue of the first color in a class's rule.
fn paint_of(class: Str) -> List<u8> {
  (_, some(rule)) = crane_styles.cut_bytes(".{class} \{ --paint:") else panic("it has no paint")
  (_, some(color)) = rule.cut('#') else panic("it has no color")
  codec.from_hex(color[..6]) else panic("it isn't in hex")
}

test "a slender strut buckles and is named, and the load stays on the ground" {
  tab = open_tab("/")
  pin_weak_crane(tab)
  tab.click("Load test")
  expect tab.texts(css(".verdict > *"))[..2] == [
    "Bar BD buckles",
    "The bar furthest over its limit is BD, the 8 m slender one."
      + " Its push of 896 kg is 319% of the 281 kg it can take.",
  ]
  expect tab.texts(css(".tag.worst")) == ["BD 319%"]

  // Until the bar gives way, its tag is halfway from B to D.
  expect tab.attribute(css(".tag.worst"), "transform") == "translate(493.33 -149.96)"
  wait(3s)
  expect (tab.attribute(css("[data-name=BD] .paint"), "d") else "").contains("Q")
  expect tab.attribute(css("[data-name=CD] .paint"), "d") == "M0 0H160"
  expect load_place(tab) == "translate(600 -68)"
}

test "a test from short of the hook point is only a trial" {
  tab = open_tab("/")
  pin_mast(tab)
  tab.click("Load test")
  expect tab.texts(css(".verdict h3")) == ["It holds so far"]
  expect tab.texts(css(".verdict .muted"))[0].starts_with("This was a trial from joint C.")
  expect tab.texts(css(".trial-weight")) == ["500 kg"]
  wait(3s)
  expect load_place(tab) == "translate(600 -68)"
}

test "keys with nothing to act on leave the load hanging, and picking a bar sets it down" {
  tab = build_by_hints("Job 1: Over the Shed")
  tab.click("Load test")
  wait(3s)
  expect coordinates(tab, css(".load")) == "(14.67, 6.00)"
  for key in ["t", "s", "ctrl+shift+z"] {
    tab.press(key)
    wait(100ms)
    expect tab.is_visible("It holds!") and coordinates(tab, css(".load")) == "(14.67, 6.00)"
  }

  tab.click("6 m slender bar")
  expect tab.count(css(".tag")) == 0 and load_place(tab) == "translate(600 -68)"
  expect best(tab) == "4 bars ★"
  expect prompt(tab) == "Pick a joint to pin the 6 m slender bar to."

  // The next test lifts it from the street again.
  tab.click("Load test")
  expect load_place(tab) == "translate(600 -68)"
  wait(3s)
  expect coordinates(tab, css(".load")) == "(14.67, 6.00)"
}

test "with reduced motion, the load is lifted at once" {
  tab = build_by_hints("Job 1: Over the Shed")
  tab.set_reduced_motion(true)
  tab.click("Load test")
  wait(50ms)
  expect coordinates(tab, css(".load")) == "(14.67, 6.00)"
}

test "a report never outlasts the frame that it's about" {
  step = each("Undo", "Take down a pair", "Start over", "Job 2: The Piano", "Joint A")
  tab = open_tab("/")
  pin_mast(tab)
  pin_jib(tab)
  tab.click("Load test")
  wait(300ms)
  expect tab.count(css(".results")) == 1
  tab.click(step)
  wait(3s)
  expect tab.count(css(".results, .tag, .cable")) == 0
}

test "a bar's share of its limit sets the depth of its color, and is tagged at its middle" {
  tab = open_tab("/")
  pin_mast(tab)
  pin_jib(tab)
  tab.click("Load test")
  expect (tab.attribute(css("[data-name=BD]"), "style") else "").contains("29%")
  expect tab.attribute(css(".tag", text: "16%"), "transform") == "translate(420 -117.98)"
}
