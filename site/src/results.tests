import test_tabs { BrowserTab, css, open_tab, wait }
import ./playing { pin, pin_jib, pin_mast, pin_weak_crane, prompt }

with test_tabs

// The forces in these tests were worked out separately, by solving all the joints' equations at
// once.

fn rows(tab: BrowserTab) -> List<Text> {
  tab.texts(css(".readings tbody td")).chunks(4).map(cells => cells.join(" | "))
}

fn load_place(tab: BrowserTab) -> Text? { tab.attribute(css(".load"), "transform") }

test "a sound crane lifts its load, and lists the force in each bar" {
  tab = open_tab("/")
  expect tab.is_disabled("Load test")
  pin_mast(tab)
  pin_jib(tab)
  expect prompt(tab) == "Joint D is at the hook point. Will it take the load?"
  tab.click("Load test")
  expect tab.texts(css(".verdict > *")) == [
    "It holds!",
    "The bar nearest to its limit is BD, the 8 m stout one."
      + " Its push of 896 kg is 29% of the 3,125 kg it can take.",
    "You lifted the hot tub with 4 bars, right on par.",
  ]
  expect rows(tab) == [
    "BD 8 m stout | 896 push | 3,125 | 29%",
    "AC 7 m medium | 833 pull | 5,000 | 17%",
    "BC 5 m medium | 363 push | 2,400 | 16%",
    "CD 4 m medium | 570 pull | 5,000 | 12%",
  ]
  expect tab.texts(css(".tag")) == ["17%", "16%", "29%", "12%"]
  wait(3s)
  expect load_place(tab) == "translate(586.66 -239.92)"
}

test "each bar is colored by whether it's pushed or pulled, until the test ends" {
  tab = open_tab("/")
  pin_mast(tab)
  pin_jib(tab)
  tab.click("Load test")
  for (name, sense) in [("AC", "pull"), ("BC", "push"), ("BD", "push"), ("CD", "pull")] {
    expect tab.count(css(".member.{sense}[data-name={name}]")) == 1
  }

  tab.click("Back to building")
  expect tab.count(css(".member.push, .member.pull, .tag")) == 0
}

test "a slender strut buckles and is named, and the load stays on the ground" {
  tab = open_tab("/")
  pin_weak_crane(tab)
  tab.click("Load test")
  expect tab.texts(css(".verdict > *"))[..2] == [
    "Bar BD buckles",
    "The bar furthest over its limit is BD, the 8 m slender one."
      + " Its push of 896 kg is 319% of the 281 kg it can take.",
  ]
  expect tab.texts(css(".tag.worst")) == ["BD 319%"]
  wait(3s)
  expect (tab.attribute(css("[data-name=BD] .paint"), "d") else "").contains("Q")
  expect tab.attribute(css("[data-name=CD] .paint"), "d") == "M0 0H160"
  expect load_place(tab) == "translate(600 -68)"
}

test "a test from short of the hook point is only a trial" {
  tab = open_tab("/")
  pin_mast(tab)
  tab.click("Load test")
  expect tab.texts(css(".verdict h3")) == ["It holds so far"]
  expect tab.texts(css(".verdict .muted"))[0].starts_with("This was a trial from joint C.")
  expect tab.texts(css(".trial-weight")) == ["500 kg"]
  wait(3s)
  expect load_place(tab) == "translate(600 -68)"
}

test "a report never outlasts the frame that it's about" {
  step = each("Undo", "Start over", "Job 2: The Piano", "Joint A")
  tab = open_tab("/")
  pin_mast(tab)
  pin_jib(tab)
  tab.click("Load test")
  wait(300ms)
  expect tab.count(css(".results")) == 1
  tab.click(step)
  wait(3s)
  expect tab.count(css(".results, .tag, .cable")) == 0
}

test "only a lift marks a job as done, and the mark outlasts the crane" {
  tab = open_tab("/")
  pin_mast(tab)
  tab.click("Load test")
  expect tab.count(css(".mark")) == 0 and not tab.is_visible("Next job")
  tab.click("Start over")
  pin_weak_crane(tab)
  tab.click("Load test")
  expect tab.count(css(".mark")) == 0 and not tab.is_visible("Next job")

  tab.click("Undo")
  pin_jib(tab)
  tab.click("Load test")
  expect tab.is_visible("Next job")
  tab.click("Start over")
  tab.reload()
  expect tab.texts(css(".mark")) == ["★"]
  expect tab.texts(css(".facts dd")) == ["500 kg", "4 bars", "0 bars", "4 bars"]
}

test "a crane with bars to spare is over par, and a leaner one then earns the star" {
  tab = open_tab("/")
  pin_mast(tab)
  pin_jib(tab)
  pin(tab, "6 m slender", "A", "8 m slender", "C", "Swing up")
  tab.click("Load test")
  expect tab.texts(css(".verdict .muted")) == ["You lifted the hot tub with 6 bars, 2 over par."]
  expect tab.texts(css(".mark")) == ["✓"] and tab.count(css(".member.idle")) == 2

  tab.click("Undo")
  tab.click("Load test")
  tab.click("Redo")
  tab.click("Load test")
  expect tab.texts(css(".mark")) == ["★"]
  tab.click("Next job")
  expect tab.texts(css(".brief h2")) == ["The Piano"]
}

test "a bar's share of its limit sets the depth of its color, and is tagged at its middle" {
  tab = open_tab("/")
  pin_mast(tab)
  pin_jib(tab)
  tab.click("Load test")
  expect (tab.attribute(css("[data-name=BD]"), "style") else "").contains("29%")
  expect tab.attribute(css(".tag", text: "16%"), "transform") == "translate(420 -117.98)"
}
