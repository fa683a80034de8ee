// A saved crane that can be read, but breaks a rule, is cut back to the pairs that stand.
import json
import test_tabs { css, open_blank_tab, open_tab, wait }
import ./catalog { jobs }
import ./frame { Frame }
import ./helpers { Attempt, PairCount, pinned_from_scratch, random_crane }
import ./odd_jobs
import ./playing {
  build_by_hints, damage_saved, job_summary, loss_notice, member_count, open_with, overwrite_saved,
  pin_jib, pin_mast, saved_text,
}
import ./progress { Progress }
import ./salvage { read_progress }

with test_tabs

test "a saved crane that uses a bar twice is cut back to what the rules allow" {
  tab = open_tab("/")
  pin_mast(tab)
  pin_jib(tab)
  text = saved_text(tab)
  overwrite_saved(tab, text.replace(`"length":4`, `"length":5`))
  tab.reload()
  expect member_count(tab) == 2
  pin_jib(tab)
  expect member_count(tab) == 4
}

test "a crane that's cut back keeps its best, and the notice stays until it's dismissed" {
  tab = build_by_hints("Job 2: The Piano")
  tab.click("Load test")
  tab.reload()
  expect job_summary(tab) == ["The Piano", "6 bars", "6 bars ★"] and not tab.is_visible(loss_notice)

  damage_saved(tab, `"length":7`, `"length":9`)
  for _ in 0..2 {
    tab.reload()
    expect tab.texts(css(".used .name")).sorted() == ["AC", "BC", "BD", "CD"]
    expect job_summary(tab) == ["The Piano", "4 bars", "6 bars ★"] and tab.is_visible(loss_notice)
  }

  tab.click("Dismiss")
  tab.reload()
  expect member_count(tab) == 4 and not tab.is_visible(loss_notice)
}

test "undo and redo reach only the pairs that are left of a crane that's cut back" {
  tab = build_by_hints("Job 2: The Piano")
  damage_saved(tab, `"length":7`, `"length":9`)
  tab.reload()
  expect member_count(tab) == 4 and tab.is_disabled("Redo")
  for (step, bars) in [("Undo", 2), ("Undo", 0), ("Redo", 2), ("Redo", 4)] {
    tab.click(step)
    expect member_count(tab) == bars
  }

  expect tab.is_disabled("Redo") and tab.is_visible(loss_notice)
}

test "another job's crane that's cut back is told of when that job is opened, and only once" {
  tab = build_by_hints("Job 2: The Piano")
  tab.click("Job 1: Over the Shed")
  damage_saved(tab, `"length":9`, `"length":8`)
  tab.reload()
  tab.click("Job 2: The Piano")
  expect member_count(tab) == 0 and tab.is_visible(loss_notice)

  tab.click("Dismiss")
  for job in ["Job 1: Over the Shed", "Job 2: The Piano"] {
    tab.click(job)
    expect not tab.is_visible(loss_notice)
  }

  tab.reload()
  expect not tab.is_visible(loss_notice)
}

test "two tabs that open a crane that's cut back tell of it once, and a later loss again" {
  (one, other) = (build_by_hints("Job 2: The Piano"), open_tab("/"))
  for (sound, damaged, bars) in [(`"length":7`, `"length":9`, 4), (`"length":9`, `"length":8`, 0)] {
    damage_saved(one, sound, damaged)
    one.reload()
    wait(1s)
    for tab in [one, other] {
      expect member_count(tab) == bars and tab.is_visible(loss_notice)
    }

    other.click("Dismiss")
    wait(1s)
    expect not one.is_visible(loss_notice) and not other.is_visible(loss_notice)
  }
}

test "a crane that's cut back is told of, and can be dismissed, when nothing can be saved" {
  build_by_hints("Job 2: The Piano").close()
  tab = open_blank_tab()
  damage_saved(tab, `"length":7`, `"length":9`)
  tab.set_storage_full(true)
  tab.visit("/")
  expect member_count(tab) == 4 and tab.is_visible(loss_notice)

  // The notice that saving failed has a "Dismiss" too.
  tab.click(css(".loss button"))
  for job in ["Job 1: Over the Shed", "Job 2: The Piano"] { tab.click(job) }
  expect member_count(tab) == 4 and not tab.is_visible(loss_notice)
}

const on_buttons = jobs + [odd_jobs.numbered(1)]

type Button = Int where 0 <= it < 8
type Arrival = page_load | job_button | other_tab

test "however a saved crane arrives, the notice shows just if a bar is lost, until it's dismissed" (
  index: Button,
  seed: u16,
  pairs: PairCount,
  stray: Attempt?,
  place: u8,
  arrival: Arrival,
) {
  set_time_limit(5m)
  job = on_buttons[index]
  button = if index < jobs.size { "Job {index + 1}: {job.title}" } else { "Odd jobs" }
  var crane = random_crane(job.lot, seed, pairs)
  if stray is some(attempt) {
    crane.insert(Int(place) % (crane.size + 1), attempt.on(Frame.built(job.lot, crane)))
  }

  standing = crane[..pinned_from_scratch(job.lot, crane).0.pair_count()]
  var saved = Progress { last_job: if arrival == :job_button { "odd-2" } else { job.id } }
  saved.bests["shed"] = 4
  saved.keep_crane(job.id, if arrival == :other_tab { standing } else { crane })
  tab = open_with(saved)
  if arrival == :job_button { tab.click(button) }
  if arrival == :other_tab {
    saved.keep_crane(job.id, crane)
    overwrite_saved(tab, json.encode(saved))
    wait(1s)
  }

  is_lost = standing.size < crane.size
  expect member_count(tab) == 2 * standing.size and tab.is_visible(loss_notice) == is_lost
  tab.click(if index == 0 { "Job 2: The Piano" } else { "Job 1: Over the Shed" })
  tab.reload()
  expect tab.is_visible(loss_notice) == is_lost

  if is_lost { tab.click("Dismiss") }
  tab.click(button)
  expect member_count(tab) == 2 * standing.size and not tab.is_visible(loss_notice)
  expect read_progress(saved_text(tab)).bests == saved.bests
}
