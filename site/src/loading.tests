import test_tabs { BrowserTab, css, open_tab, wait }
import ./catalog { jobs }
import ./frame { Frame }
import ./geometry { cross, direction }
import ./helpers { JobIndex, PairCount, random_crane }
import ./measuring { Width, encloses }
import ./playing { follow_hints, numbers_in, open_on, pin, prompt, translation_of }

with test_tabs

fn run_until_settled(tab: BrowserTab) {
  tab.click("Load test")
  wait(2s)
}

fn expect_tags_apart(tab: BrowserTab) {
  tags = tab.bounding_boxes(css(".tag"))
  for i, tag in tags { expect not tags[..i].any(other => other.overlaps(tag)) }
}

fn expect_tags_inside(tab: BrowserTab) {
  scene = tab.bounding_box(css("#scene"))
  for tag in tab.bounding_boxes(css(".tag")) { expect encloses(scene, tag) }
}

// Whether none of these tags covers a joint's letter or the hook point's words.
fn leaves_words_clear(tab: BrowserTab, tags: Str) -> Bool {
  writing = tab.bounding_boxes(css(".joint text, .hook-point text"))
  tab.bounding_boxes(css(tags)).all(tag => not writing.any(word => word.overlaps(tag)))
}

test "on a phone, the tags of crossing bars don't hide each other" {
  set_time_limit(60s)
  tab = open_tab("/")
  tab.resize(390, 800)
  tab.click("Job 2: The Piano")
  pin(tab, "6 m medium", "A", "5 m medium", "B", "Swing up")
  pin(tab, "5 m slender", "A", "6 m stout", "B", "Swing up")
  run_until_settled(tab)
  expect tab.texts(css(".readings td b")) == ["AD", "42%", "BD", "2%", "AC", "0%", "BC", "0%"]
  expect tab.texts(css("[data-bar=AD]")) == ["42%"]
  expect_tags_apart(tab)
}

test "on a phone, the last job's tags leave the hook point and the letters to be read" {
  set_time_limit(60s)
  tab = open_tab("/")
  tab.resize(390, 800)
  tab.click("Job 7: The Elephant")
  follow_hints(tab)
  run_until_settled(tab)
  expect tab.texts(css("[data-bar=BD]")) == ["49%"]
    and tab.texts(css(".joint")).join("") == "ABCDEFGH"
  expect leaves_words_clear(tab, ".tag")
  expect_tags_apart(tab)
}

test "on a phone, the tag of a named bar that droops out of the picture stays in it" {
  set_time_limit(60s)
  tab = open_tab("/")
  tab.resize(390, 800)
  tab.click("Job 6: The Bell")
  pin(tab, "5 m medium", "A", "4 m stout", "B", "Swing up")
  pin(tab, "4 m medium", "C", "5 m stout", "A", "Swing down")
  pin(tab, "6 m slender", "B", "7 m stout", "D", "Swing up")
  pin(tab, "8 m medium", "E", "4 m slender", "C", "Swing up")
  pin(tab, "3 m slender", "D", "5 m slender", "E", "Swing up")
  pin(tab, "7 m slender", "E", "6 m stout", "F", "Swing right")
  run_until_settled(tab)
  expect tab.is_visible("Bar BE buckles") and tab.texts(css(".tag.worst")) == ["BE 160%"]
  expect_on_its_bar(tab, "BE")
  expect_tags_inside(tab)
  expect_tags_apart(tab)
}

test "on a phone, the left edge cuts off no tag" {
  set_time_limit(60s)
  tab = open_tab("/")
  tab.resize(390, 800)
  pin(tab, "4 m medium", "A", "5 m medium", "B", "Swing up")
  pin(tab, "8 m stout", "C", "6 m slender", "A", "Swing left")
  pin(tab, "7 m medium", "C", "8 m slender", "D", "Swing up")
  run_until_settled(tab)
  expect tab.texts(css(".tag.worst")) == ["DE 166%"] and is_against_edge(tab, ".tag.worst")
  expect_tags_inside(tab)

  tab.click("Job 7: The Elephant")
  pin(tab, "7 m medium", "A", "6 m slender", "B", "Swing up")
  pin(tab, "7 m slender", "A", "5 m medium", "C", "Swing up")
  run_until_settled(tab)
  expect tab.texts(css(".tag.worst")) == ["AD 101%"]
  expect_tags_inside(tab)
}

test "a bar that snaps is drawn in two pieces, and its tag picks it" {
  set_time_limit(60s)
  tab = open_tab("/")
  tab.click("Job 7: The Elephant")
  pin(tab, "3 m medium", "A", "6 m slender", "B", "Swing up")
  pin(tab, "4 m medium", "A", "6 m stout", "B", "Swing up")
  pin(tab, "7 m stout", "C", "6 m medium", "D", "Swing down")
  run_until_settled(tab)
  expect tab.is_visible("Bar BC snaps")
  expect tab.has_text(css(".verdict"), "Its pull of 3,450 kg is 115% of the 3,000 kg it can take.")
  expect (tab.attribute(css("[data-name=BC] .paint"), "d") else "").count("M") == 2
  expect tab.texts(css(".tag.worst")) == ["BC 115%"]
  tab.click(css(".tag.worst"))
  expect prompt(tab).starts_with("Pick a spare bar to replace BC (6 m slender),")
}

// The tag's middle is on the line that's drawn for the bar, whether that's straight, bowed or
// broken.
fn expect_on_its_bar(tab: BrowserTab, name: Str) {
  (from, to) = (translation_of(tab, "Joint {name[..1]}"), translation_of(tab, "Joint {name[1..]}"))
  (step, forward) = (translation_of(tab, css("[data-bar={name}]")) - from, direction(from, to))
  along = step.x * forward.x + step.y * forward.y
  aside = cross(forward, step) * if to.x < from.x { -1.0 } else { 1.0 }
  path = numbers_in(tab.attribute(css("[data-name={name}] .paint"), "d"))
  span = path.get(4) else path[2]
  drawn = match path {
    [_, _, _, control, _, _] => 2.0 * control * (along / span) * (1.0 - along / span)
    [_, _, half, kink, ..] if along <= half => kink * along / half
    [_, _, half, kink, ..] if span - along <= half => -kink * (span - along) / half
    else => 0.0
  }

  expect -0.1 <= along <= span + 0.1 and aside.is_near(drawn, 0.5)
}

// Whether the tag's outline touches the picture's edge. Its box leaves the outline out.
fn is_against_edge(tab: BrowserTab, target: Str) -> Bool {
  (scene, tag) = (tab.bounding_box(css("#scene")), tab.bounding_box(css(target)))
  room = min(
    min(tag.x - scene.x, scene.x + scene.width - tag.x - tag.width),
    min(tag.y - scene.y, scene.y + scene.height - tag.y - tag.height),
  )

  room <= 0.065 * tag.height
}

test "on any crane and at any width, each tag is in view, on its own bar, and covers nothing" (
  index: JobIndex,
  seed: u16,
  pairs: PairCount,
  width: Width,
) {
  set_time_limit(60s)
  job = jobs[index]
  crane = random_crane(job.lot, seed, pairs)
  report = job.load(Frame.built(job.lot, crane)) else panic("it has no bars")
  tab = open_on(job, crane)
  tab.set_reduced_motion(true)
  tab.click("Load test")
  tab.resize(width, 900)
  wait(100ms)

  named = "[data-bar={words.member_name(report.worst().member)}]"
  expect tab.is_visible(css(named)) and tab.count(css(".readings tbody tr")) == 2 * crane.size
  expect_tags_inside(tab)
  expect_tags_apart(tab)
  if tab.count(css(".tag")) > 1 { expect leaves_words_clear(tab, ".tag:not({named})") }
  for reading in report.readings {
    name = words.member_name(reading.member)
    if tab.count(css("[data-bar={name}]")) == 0 { continue }
    expect tab.texts(css("[data-bar={name}]"))[0].trim_prefix("{name} ") == "{reading.percent()}%"

    // The edge may hold the named bar's tag back. tags.tests checks that it only does if it must.
    if reading == report.worst() and is_against_edge(tab, named) { continue }
    expect_on_its_bar(tab, name)
  }
}
