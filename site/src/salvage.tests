// Saved text that can't be read, in whole or in part.
import json
import test_tabs { css, open_tab }
import ./catalog { jobs }
import ./odd_jobs
import ./playing {
  damage_saved, finish_two_jobs, job_summary, job_title, loss_notice, member_count, overwrite_saved,
  pin, pin_jib, pin_mast, saved_text,
}
import ./progress { Progress }

with test_tabs

test "a crane that can't be read is lost whole, and nothing else is" {
  tab = finish_two_jobs()
  damage_saved(tab, `"length":9`, each(`"length":"x"`, `"length":x`))
  tab.reload()
  expect job_summary(tab) == ["The Piano", "0 bars", "6 bars ★"] and tab.is_visible(loss_notice)
  tab.click("Job 1: Over the Shed")
  expect job_summary(tab) == ["Over the Shed", "4 bars", "4 bars ★"]

  tab.click("Dismiss")
  tab.click("Job 2: The Piano")
  pin(tab, "9 m stout", "A", "6 m stout", "B", "Swing up")
  tab.reload()
  expect not tab.is_visible(loss_notice) and tab.texts(css(".mark")) == ["★", "★"]
  expect member_count(tab) == 2
  tab.click("Job 1: Over the Shed")
  expect member_count(tab) == 4
}

test "a best that can't be read is lost, and nothing else is" {
  tab = finish_two_jobs()
  damage_saved(tab, `"shed":4`, `"shed":"four"`)
  tab.reload()
  expect job_summary(tab) == ["The Piano", "6 bars", "6 bars ★"] and tab.is_visible(loss_notice)
  tab.click("Job 1: Over the Shed")
  expect job_summary(tab) == ["Over the Shed", "4 bars"] and tab.texts(css(".mark")) == ["★"]
}

test "a first visit says nothing, but one on which nothing can be read says so" {
  tab = open_tab("/")
  expect not tab.is_visible(loss_notice)
  overwrite_saved(tab, "not a crane")
  tab.reload()
  expect job_summary(tab) == ["Over the Shed", "0 bars"] and tab.is_visible(loss_notice)
  pin_mast(tab)
  pin_jib(tab)
  tab.click("Load test")
  expect tab.is_visible("It holds!")
}

const played = [jobs[0], jobs[6], odd_jobs.numbered(1)]

type Played = Int where 0 <= it < 3
type Part = last_job | crane(Played) | best(Played)

fn all_finished() -> Progress {
  var progress = Progress { last_job: jobs[6].id }
  for job in played {
    progress.keep_crane(job.id, job.plan)
    progress.record_test(job, job.plan)
  }

  progress
}

fn without(part: Part) -> Progress {
  var progress = all_finished()
  match part {
    :last_job => progress.last_job = ""
    :crane(index) => _ = progress.cranes.swap_remove(played[index].id)
    :best(index) => _ = progress.bests.swap_remove(played[index].id)
  }

  progress
}

// The part's name and its value, as the game saves them.
fn written(part: Part) -> (Text, Text) {
  match part {
    :last_job => ("last_job", json.encode(jobs[6].id))
    :crane(index) => (played[index].id, json.encode(played[index].plan))
    :best(index) => (played[index].id, "{played[index].par()}")
  }
}

const punctuation = `"[]{},:\`

type Mark = Int where 0 <= it < 8
type Marks = List<Mark> where it.size <= 3
type Damage = other_json(json.Sample) | scribble(from: u16, length: u8, marks: Marks)

// The first kind leaves the text as JSON, with names in it that belong elsewhere. The second seldom
// does.
fn Damage.done_to(self, value: Str) -> Text {
  match self {
    :other_json(sample) => json.fill(`{"bests": {"shed": 2}, "cranes": ?}`, sample.tree())
    :scribble(from, length, marks) => {
      start = Int(from) % value.size
      scribble = marks.map(mark => punctuation[mark..mark + 1]).join("")
      "{value[..start]}#{scribble}{value[min(start + length, value.size)..]}"
    }
  }
}

test "any damage to any one part is told once, and costs just that part" (
  part: Part,
  harm: Damage,
) {
  set_time_limit(5m)
  (name, value) = written(part)
  tab = open_tab("/")
  overwrite_saved(tab, json.encode(all_finished()))
  damage_saved(tab, "\"{name}\":{value}", "\"{name}\":{harm.done_to(value)}")
  tab.reload()
  expect job_title(tab) == jobs[if part == :last_job { 0 } else { 6 }].title
  expect tab.is_visible(loss_notice)

  tab.click("Dismiss")
  tab.reload()
  expect not tab.is_visible(loss_notice)
  expect json.try_decode<Progress>(saved_text(tab)) == without(part)
}

test "progress that was saved before losses were told opens whole, with no notice" {
  tab = open_tab("/")
  overwrite_saved(
    tab,
    `{"last_job":"","cranes":{"shed":[{"first":{"bar":{"length":7,"gauge":"medium"},"joint":0},`
      + `"second":{"bar":{"length":5,"gauge":"medium"},"joint":1},"side":"left"}]},`
      + `"bests":{"shed":6,"odd-1":8}}`,
  )
  tab.reload()
  expect job_summary(tab) == ["Over the Shed", "2 bars", "6 bars ✓"]
    and not tab.is_visible(loss_notice)
  tab.click("Odd jobs")
  expect job_summary(tab) == ["Odd Job 2", "0 bars"]
}

test "one stray character in a crane, or in its name, costs no other part" {
  set_time_limit(5m)
  index = each(0..3)
  (text, (name, value)) = (json.encode(all_finished()), written(:crane(index)))
  entry = "\"{name}\":{value}"
  for at in 1..entry.size {
    for stray in ["", "x", "\"", "[", "]", "\{", "}", ","] {
      damaged = text.replace(entry, entry[..at] + stray + entry[at + 1..])
      if damaged == text { continue }
      expect read_progress(damaged) == Progress { ..without(:crane(index)), has_loss: true }
    }
  }
}

test "text that's cut short keeps the parts before the cut, and no piece of the next" {
  set_time_limit(5m)
  whole = all_finished()
  text = json.encode(whole)
  for size in 0..text.size {
    kept = read_progress(text[..size])
    expect kept.has_loss
    expect kept.cranes.all((id, crane) => whole.cranes.get(id) == crane)
    expect kept.bests.all((id, best) => whole.bests.get(id) == best)
    if text[..size].contains("bests") { expect kept.cranes == whole.cranes }
  }
}

const lost_cranes = Progress {
  last_job: "piano",
  bests: Map.of([4], it => ("shed", it)),
  has_loss: true,
}

expect read_progress(`{"last_job":"piano","cranes":null,"bests":{"shed":4}}`) == lost_cranes
expect read_progress(`{"last_job":"piano","cranes":7,"bests":{"shed":4}}`) == lost_cranes
expect read_progress(`{"last_job":"piano","crates":{},"bests":{"shed":4}}`) == lost_cranes

expect read_progress(`{"last_job":"piano","cranes":{},"bests":{"shed":4,"tank":1,0}}`)
  == lost_cranes

expect read_progress(`{"last_job":"organ","cranes":{},"bests":{}}`) == Progress { has_loss: true }
expect read_progress(`{"last_job":"","cranes":{},"bests":{},"theme":"dark"}`) == Progress {}
