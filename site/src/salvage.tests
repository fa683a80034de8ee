import json
import test_tabs { BrowserTab, css, open_blank_tab, open_tab, wait }
import ./catalog { jobs }
import ./frame { Frame }
import ./helpers { Attempt, PairCount, pinned_from_scratch, random_crane }
import ./odd_jobs
import ./playing {
  best, build_by_hints, fact, follow_hints, job_title, member_count, open_with, overwrite_saved,
  pin, pin_jib, pin_mast, saved_text,
}
import ./progress { Progress }

with test_tabs

const notice = "Some saved progress couldn't be read."

fn finish_two_jobs() -> BrowserTab {
  tab = open_tab("/")
  for job in ["Job 1: Over the Shed", "Job 2: The Piano"] {
    tab.click(job)
    follow_hints(tab)
    tab.click("Load test")
  }

  tab
}

fn damage(tab: BrowserTab, sound: Str, damaged: Str) {
  text = saved_text(tab)
  expect text.count(sound) == 1
  overwrite_saved(tab, text.replace(sound, damaged))
}

// The open job's title, the bars in its frame, and its best if it has one.
fn summary(tab: BrowserTab) -> List<Text> {
  [some(job_title(tab)), fact(tab, "In the frame"), best(tab)].filter_map(text => text)
}

test "a crane that can't be read is lost whole, and nothing else is" {
  tab = finish_two_jobs()
  damage(tab, `"length":9`, each(`"length":"x"`, `"length":x`))
  tab.reload()
  expect summary(tab) == ["The Piano", "0 bars", "6 bars ★"] and tab.is_visible(notice)
  tab.click("Job 1: Over the Shed")
  expect summary(tab) == ["Over the Shed", "4 bars", "4 bars ★"]

  tab.click("Dismiss")
  tab.click("Job 2: The Piano")
  pin(tab, "9 m stout", "A", "6 m stout", "B", "Swing up")
  tab.reload()
  expect not tab.is_visible(notice) and tab.texts(css(".mark")) == ["★", "★"]
  expect member_count(tab) == 2
  tab.click("Job 1: Over the Shed")
  expect member_count(tab) == 4
}

test "a best that can't be read is lost, and nothing else is" {
  tab = finish_two_jobs()
  damage(tab, `"shed":4`, `"shed":"four"`)
  tab.reload()
  expect summary(tab) == ["The Piano", "6 bars", "6 bars ★"] and tab.is_visible(notice)
  tab.click("Job 1: Over the Shed")
  expect summary(tab) == ["Over the Shed", "4 bars"] and tab.texts(css(".mark")) == ["★"]
}

test "a first visit says nothing, but one on which nothing can be read says so" {
  tab = open_tab("/")
  expect not tab.is_visible(notice)
  overwrite_saved(tab, "not a crane")
  tab.reload()
  expect summary(tab) == ["Over the Shed", "0 bars"] and tab.is_visible(notice)
  pin_mast(tab)
  pin_jib(tab)
  tab.click("Load test")
  expect tab.is_visible("It holds!")
}

test "a crane that's cut back keeps its best, and the notice stays until it's dismissed" {
  tab = build_by_hints("Job 2: The Piano")
  tab.click("Load test")
  tab.reload()
  expect summary(tab) == ["The Piano", "6 bars", "6 bars ★"] and not tab.is_visible(notice)

  damage(tab, `"length":7`, `"length":9`)
  for _ in 0..2 {
    tab.reload()
    expect tab.texts(css(".used .name")).sorted() == ["AC", "BC", "BD", "CD"]
    expect summary(tab) == ["The Piano", "4 bars", "6 bars ★"] and tab.is_visible(notice)
  }

  tab.click("Dismiss")
  tab.reload()
  expect member_count(tab) == 4 and not tab.is_visible(notice)
}

test "undo and redo reach only the pairs that are left of a crane that's cut back" {
  tab = build_by_hints("Job 2: The Piano")
  damage(tab, `"length":7`, `"length":9`)
  tab.reload()
  expect member_count(tab) == 4 and tab.is_disabled("Redo")
  for (step, bars) in [("Undo", 2), ("Undo", 0), ("Redo", 2), ("Redo", 4)] {
    tab.click(step)
    expect member_count(tab) == bars
  }

  expect tab.is_disabled("Redo") and tab.is_visible(notice)
}

test "another job's crane that's cut back is told of when that job is opened, and only once" {
  tab = build_by_hints("Job 2: The Piano")
  tab.click("Job 1: Over the Shed")
  damage(tab, `"length":9`, `"length":8`)
  tab.reload()
  tab.click("Job 2: The Piano")
  expect member_count(tab) == 0 and tab.is_visible(notice)

  tab.click("Dismiss")
  for job in ["Job 1: Over the Shed", "Job 2: The Piano"] {
    tab.click(job)
    expect not tab.is_visible(notice)
  }

  tab.reload()
  expect not tab.is_visible(notice)
}

test "two tabs that open a crane that's cut back tell of it once, and a later loss again" {
  (one, other) = (build_by_hints("Job 2: The Piano"), open_tab("/"))
  for (sound, damaged, bars) in [(`"length":7`, `"length":9`, 4), (`"length":9`, `"length":8`, 0)] {
    damage(one, sound, damaged)
    one.reload()
    wait(1s)
    for tab in [one, other] { expect member_count(tab) == bars and tab.is_visible(notice) }
    other.click("Dismiss")
    wait(1s)
    expect not one.is_visible(notice) and not other.is_visible(notice)
  }
}

test "a crane that's cut back is told of, and can be dismissed, when nothing can be saved" {
  build_by_hints("Job 2: The Piano").close()
  tab = open_blank_tab()
  damage(tab, `"length":7`, `"length":9`)
  tab.set_storage_full(true)
  tab.visit("/")
  expect member_count(tab) == 4 and tab.is_visible(notice)

  // The notice that saving failed has a "Dismiss" too.
  tab.click(css(".loss button"))
  for job in ["Job 1: Over the Shed", "Job 2: The Piano"] { tab.click(job) }
  expect member_count(tab) == 4 and not tab.is_visible(notice)
}

const on_buttons = jobs + [odd_jobs.numbered(1)]

type Button = Int where 0 <= it < 8
type Arrival = page_load | job_button | other_tab

test "however a saved crane arrives, the notice shows just if a bar is lost, until it's dismissed" (
  index: Button,
  seed: u16,
  pairs: PairCount,
  stray: Attempt?,
  place: u8,
  arrival: Arrival,
) {
  set_time_limit(5m)
  job = on_buttons[index]
  button = if index < jobs.size { "Job {index + 1}: {job.title}" } else { "Odd jobs" }
  var crane = random_crane(job.lot, seed, pairs)
  if stray is some(attempt) {
    crane.insert(Int(place) % (crane.size + 1), attempt.on(Frame.built(job.lot, crane)))
  }

  standing = crane[..pinned_from_scratch(job.lot, crane).0.pair_count()]
  var saved = Progress { last_job: if arrival == :job_button { "odd-2" } else { job.id } }
  saved.bests["shed"] = 4
  saved.keep_crane(job.id, if arrival == :other_tab { standing } else { crane })
  tab = open_with(saved)
  if arrival == :job_button { tab.click(button) }
  if arrival == :other_tab {
    saved.keep_crane(job.id, crane)
    overwrite_saved(tab, json.encode(saved))
    wait(1s)
  }

  is_lost = standing.size < crane.size
  expect member_count(tab) == 2 * standing.size and tab.is_visible(notice) == is_lost
  tab.click(if index == 0 { "Job 2: The Piano" } else { "Job 1: Over the Shed" })
  tab.reload()
  expect tab.is_visible(notice) == is_lost

  if is_lost { tab.click("Dismiss") }
  tab.click(button)
  expect member_count(tab) == 2 * standing.size and not tab.is_visible(notice)
  expect read_progress(saved_text(tab)).bests == saved.bests
}

const played = [jobs[0], jobs[6], odd_jobs.numbered(1)]

type Played = Int where 0 <= it < 3
type Part = last_job | crane(Played) | best(Played)

fn all_finished() -> Progress {
  var progress = Progress { last_job: jobs[6].id }
  for job in played {
    progress.keep_crane(job.id, job.plan)
    progress.record_test(job, job.plan)
  }

  progress
}

fn without(part: Part) -> Progress {
  var progress = all_finished()
  match part {
    :last_job => progress.last_job = ""
    :crane(index) => _ = progress.cranes.swap_remove(played[index].id)
    :best(index) => _ = progress.bests.swap_remove(played[index].id)
  }

  progress
}

// The part's name and its value, as the game saves them.
fn written(part: Part) -> (Text, Text) {
  match part {
    :last_job => ("last_job", json.encode(jobs[6].id))
    :crane(index) => (played[index].id, json.encode(played[index].plan))
    :best(index) => (played[index].id, "{played[index].par()}")
  }
}

const punctuation = `"[]{},:\`

type Mark = Int where 0 <= it < 8
type Marks = List<Mark> where it.size <= 3
type Damage = other_json(json.Sample) | scribble(from: u16, length: u8, marks: Marks)

// The first kind leaves the text as JSON, with names in it that belong elsewhere. The second seldom
// does.
fn Damage.done_to(self, value: Str) -> Text {
  match self {
    :other_json(sample) => json.fill(`{"bests": {"shed": 2}, "cranes": ?}`, sample.tree())
    :scribble(from, length, marks) => {
      start = Int(from) % value.size
      scribble = marks.map(mark => punctuation[mark..mark + 1]).join("")
      "{value[..start]}#{scribble}{value[min(start + length, value.size)..]}"
    }
  }
}

test "any damage to any one part is told once, and costs just that part" (
  part: Part,
  harm: Damage,
) {
  set_time_limit(5m)
  (name, value) = written(part)
  tab = open_tab("/")
  overwrite_saved(tab, json.encode(all_finished()))
  damage(tab, "\"{name}\":{value}", "\"{name}\":{harm.done_to(value)}")
  tab.reload()
  expect job_title(tab) == jobs[if part == :last_job { 0 } else { 6 }].title
  expect tab.is_visible(notice)

  tab.click("Dismiss")
  tab.reload()
  expect not tab.is_visible(notice)
  expect json.try_decode<Progress>(saved_text(tab)) == without(part)
}

test "progress that was saved before losses were told opens whole, with no notice" {
  tab = open_tab("/")
  overwrite_saved(
    tab,
    `{"last_job":"","cranes":{"shed":[{"first":{"bar":{"length":7,"gauge":"medium"},"joint":0},`
      + `"second":{"bar":{"length":5,"gauge":"medium"},"joint":1},"side":"left"}]},`
      + `"bests":{"shed":6,"odd-1":8}}`,
  )
  tab.reload()
  expect summary(tab) == ["Over the Shed", "2 bars", "6 bars ✓"] and not tab.is_visible(notice)
  tab.click("Odd jobs")
  expect summary(tab) == ["Odd Job 2", "0 bars"]
}

test "the notice waits through saves and reloads, and one tab dismisses it for all" {
  (one, other) = (finish_two_jobs(), open_tab("/"))
  damage(one, `"shed":4`, `"shed":null`)
  other.click("Job 3: Tank Row")
  one.reload()
  wait(1s)
  expect one.is_visible(notice) and other.is_visible(notice)
  one.click("Dismiss")
  wait(1s)
  expect not one.is_visible(notice) and not other.is_visible(notice)

  damage(one, `"piano":6`, `"piano":null`)
  wait(1s)
  expect other.is_visible(notice)
}

test "the notice can be dismissed when nothing can be saved" {
  tab = open_tab("/")
  overwrite_saved(tab, "not a crane")
  tab.set_storage_full(true)
  tab.reload()
  tab.click("Dismiss")
  pin_mast(tab)
  expect not tab.is_visible(notice)
}

test "a copy of damaged text is kept when it's saved over" {
  tab = open_tab("/")
  overwrite_saved(tab, "not a crane")
  tab.click("Dismiss")
  expect tab.stored_keys(:local).any(key => tab.stored(:local, key) == "not a crane")
}

test "one stray character in a crane, or in its name, costs no other part" {
  set_time_limit(5m)
  index = each(0..3)
  (text, (name, value)) = (json.encode(all_finished()), written(:crane(index)))
  entry = "\"{name}\":{value}"
  for at in 1..entry.size {
    for stray in ["", "x", "\"", "[", "]", "\{", "}", ","] {
      damaged = text.replace(entry, entry[..at] + stray + entry[at + 1..])
      if damaged == text { continue }
      expect read_progress(damaged) == Progress { ..without(:crane(index)), has_loss: true }
    }
  }
}

test "text that's cut short keeps the parts before the cut, and no piece of the next" {
  set_time_limit(5m)
  whole = all_finished()
  text = json.encode(whole)
  for size in 0..text.size {
    kept = read_progress(text[..size])
    expect kept.has_loss
    expect kept.cranes.all((id, crane) => whole.cranes.get(id) == crane)
    expect kept.bests.all((id, best) => whole.bests.get(id) == best)
    if text[..size].contains("bests") { expect kept.cranes == whole.cranes }
  }
}

const lost_cranes = Progress {
  last_job: "piano",
  bests: Map.of([4], it => ("shed", it)),
  has_loss: true,
}

expect read_progress(`{"last_job":"piano","cranes":null,"bests":{"shed":4}}`) == lost_cranes
expect read_progress(`{"last_job":"piano","cranes":7,"bests":{"shed":4}}`) == lost_cranes
expect read_progress(`{"last_job":"piano","crates":{},"bests":{"shed":4}}`) == lost_cranes

expect read_progress(`{"last_job":"piano","cranes":{},"bests":{"shed":4,"tank":1,0}}`)
  == lost_cranes

expect read_progress(`{"last_job":"organ","cranes":{},"bests":{}}`) == Progress { has_loss: true }
expect read_progress(`{"last_job":"","cranes":{},"bests":{},"theme":"dark"}`) == Progress {}
