// What the page tests share: opening the page, playing on it, and reading it back. Boxes are in
// measuring.tests, and what needs no page is in helpers.tests.
import json
import test_tabs { BrowserTab, css, open_blank_tab, open_tab }
import ./frame { Move }
import ./geometry { Point }
import ./job { Job }
import ./odd_jobs
import ./progress { Progress }

// Opening the page

pub fn saved_on(job: Job, crane: [Move]) -> Progress {
  var saved = Progress { last_job: job.id }
  saved.keep_crane(job.id, crane)
  saved
}

pub fn open_on(job: Job, crane: [Move]) -> BrowserTab { open_with(saved_on(job, crane)) }

// Opens job 1, with the foreman's own crane standing in Odd Job 1. His hints find a smaller one.
pub fn open_with_odd_plan() -> BrowserTab {
  job = odd_jobs.numbered(1)
  open_with(Progress { ..saved_on(job, job.plan), last_job: "" })
}

pub fn open_with(saved: Progress) -> BrowserTab {
  tab = open_blank_tab()
  tab.visit("/")
  overwrite_saved(tab, json.encode(saved))
  tab.reload()
  tab
}

// A touch screen of this size, on which nothing is saved unless `saved` is given.
pub fn open_phone(width: Int, height: Int, saved: Progress? = none) -> BrowserTab {
  tab = open_blank_tab()
  tab.add_touch_screen()
  tab.resize(width, height)
  if saved is some(progress) { overwrite_saved(tab, json.encode(progress)) }
  tab.visit("/")
  tab
}

pub fn build_by_hints(job_button: Str) -> BrowserTab {
  tab = open_tab("/")
  tab.click(job_button)
  follow_hints(tab)
  tab
}

pub fn finish_two_jobs() -> BrowserTab {
  tab = open_tab("/")
  for job in ["Job 1: Over the Shed", "Job 2: The Piano"] {
    tab.click(job)
    follow_hints(tab)
    tab.click("Load test")
  }

  tab
}

// Storage

pub const loss_notice = "Some saved progress couldn't be read."

pub fn saved_text(tab: BrowserTab) -> Text { tab.stored(:local, "progress") else "" }

// An open page hears this as another tab's doing.
pub fn overwrite_saved(tab: BrowserTab, text: Str) { tab.store(:local, "progress", text) }

pub fn damage_saved(tab: BrowserTab, sound: Str, damaged: Str) {
  text = saved_text(tab)
  expect text.count(sound) == 1
  overwrite_saved(tab, text.replace(sound, damaged))
}

// Playing

pub fn hold(tab: BrowserTab, bar: Str, joint: Str) {
  tab.click("{bar} bar")
  tab.click("Joint {joint}")
}

pub fn pin(tab: BrowserTab, first: Str, on_first: Str, second: Str, on_second: Str, swing: Str) {
  hold(tab, first, on_first)
  hold(tab, second, on_second)
  tab.click(swing)
}

// In the first job, this puts joint C at (11, 5.399).
pub fn pin_mast(tab: BrowserTab) { pin(tab, "7 m medium", "A", "5 m medium", "B", "Swing up") }

// This goes on to put joint D at the hook point.
pub fn pin_jib(tab: BrowserTab) { pin(tab, "8 m stout", "B", "4 m medium", "C", "Swing right") }

// This reaches the hook point too, but its strut is slender.
pub fn pin_weak_crane(tab: BrowserTab) {
  pin_mast(tab)
  pin(tab, "8 m slender", "B", "4 m medium", "C", "Swing right")
}

// A bar of the crane, by its place in the heap.
pub fn heap_place(name: Str) -> Text { css(".used[aria-label$=\" {name}\"]") }

pub fn follow_hints(tab: BrowserTab) {
  loop {
    tab.click("Hint")
    (_, some(advice)) = prompt(tab).cut_text("“Swing ") else return
    tab.click("Swing " + advice.replace(".”", ""))
  }
}

// Runs the load test, and gives its headline, its named bar and that bar's percentage.
pub fn load_test(tab: BrowserTab) -> Text {
  tab.click("Load test")
  (headline, cells) = (tab.texts(css(".verdict h3"))[0], tab.texts(css(".readings td b")))
  "{headline} | {cells[0]} {cells[1]}"
}

// Presses Tab until the target has the focus, and then the key.
pub fn tab_to(tab: BrowserTab, target: Str, key: Str) {
  for _ in 0..80 {
    if tab.is_focused(target) { break }
    tab.press("tab")
  }

  expect tab.is_focused(target)
  tab.press(key)
}

// Reading what the page says

pub fn job_title(tab: BrowserTab) -> Text { tab.texts(css(".brief h2")).join("") }

// The figure that the brief gives under this label, such as "Par".
pub fn fact(tab: BrowserTab, label: Text) -> Text? {
  tab.texts(css(".facts dd"))[try tab.texts(css(".facts dt")).find(label)]
}

pub fn best(tab: BrowserTab) -> Text? { fact(tab, "Your best") }

// The open job's title, the bars in its frame, and its best if it has one.
pub fn job_summary(tab: BrowserTab) -> List<Text> {
  [some(job_title(tab)), fact(tab, "In the frame"), best(tab)].filter_map(text => text)
}

pub fn prompt(tab: BrowserTab) -> Text { tab.texts(css(".prompt")).join("") }

pub fn outcome(tab: BrowserTab) -> Text { tab.texts(css(".outcome")).join("") }

// The heap's empty places, each as its bar and the name that it shows.
pub fn used_bars(tab: BrowserTab) -> List<Text> {
  (bars, names) = (tab.texts(css(".used > span")), tab.texts(css(".used .name")))
  List.filled_by(bars.size, i => "{bars[i]} {names[i]}")
}

// The load test's table, with each row's cells joined by " | ".
pub fn table_rows(tab: BrowserTab) -> List<Text> {
  tab.texts(css(".readings tbody td")).chunks(4).map(cells => cells.join(" | "))
}

// Reading the picture

pub fn member_count(tab: BrowserTab) -> Int { tab.count(css(".member")) }

pub fn numbers_in(attribute: Text?) -> List<F64> {
  (attribute else "").split_in(ascii_set(" ()MHQle")).filter_map(part => part.to_float())
}

// Where a joint, a tag or the load is drawn, in the picture's units.
pub fn translation_of(tab: BrowserTab, target: Str) -> Point {
  [x, y] = numbers_in(tab.attribute(target, "transform")) else panic("it has no place")
  Point { x, y }
}

// The same, in meters.
pub fn drawn_at(tab: BrowserTab, target: Str) -> Point {
  at = translation_of(tab, target)
  Point { x: at.x / 40.0, y: at.y / -40.0 }
}

// The same, as text such as "(9.14, 8.42)".
pub fn coordinates(tab: BrowserTab, target: Str) -> Text {
  at = drawn_at(tab, target)
  "({at.x.to_fixed(2)}, {at.y.to_fixed(2)})"
}

// Where all the crane's joints are drawn.
pub fn joints(tab: BrowserTab) -> List<Text> {
  tab.texts(css(".joint")).map(letter => tab.attribute("Joint {letter}", "transform") else "")
}
