import test_tabs { BrowserTab, css, role }
import ./playing { best, job_title, member_count, open_phone, open_with, open_with_odd_plan, pin }
import ./progress { Progress }

with test_tabs

// Every third one is over par.
fn finished(count: Number) -> Progress {
  var saved = Progress { last_job: odd_jobs.id(count + 1) }
  for number in 1..=count {
    job = odd_jobs.numbered(number)
    saved.keep_crane(job.id, job.plan)
    saved.bests[job.id] = job.par() + if number % 3 == 0 { 2 } else { 0 }
  }

  saved
}

fn offered(tab: BrowserTab) -> List<Text> {
  tab.click("Pick an odd job")
  offers = tab.texts(role(:option))
  tab.press("escape")
  offers
}

fn pick_odd_job(tab: BrowserTab, offer: Str) {
  tab.click("Pick an odd job")
  tab.click(offer)
}

test "an odd job that was finished over par can be reopened for its star" {
  tab = open_with_odd_plan()
  expect not tab.is_visible("Pick an odd job")
  tab.click("Odd jobs")
  expect offered(tab) == ["1"]
  pin(tab, "7 m stout", "A", "8 m slender", "B", "Swing up")
  tab.click("Load test")
  expect best(tab) == "10 bars ✓"
  tab.click("Next job")
  tab.click("Hint")
  tab.click("Swing up")
  tab.reload()
  expect offered(tab) == ["1 ✓", "2"]

  pick_odd_job(tab, "Odd Job 1: done")
  expect job_title(tab) == "Odd Job 1" and member_count(tab) == 10 and best(tab) == "10 bars ✓"
  tab.click("Undo")
  tab.click("Load test")
  expect best(tab) == "8 bars ★" and offered(tab) == ["1 ★", "2"]
  tab.click("Next job")
  expect job_title(tab) == "Odd Job 2" and member_count(tab) == 2

  // Neither a worse crane nor none at all takes the star away.
  pick_odd_job(tab, "Odd Job 1: done within par")
  pin(tab, "7 m stout", "A", "8 m slender", "B", "Swing up")
  tab.click("Load test")
  tab.click("Start over")
  tab.click("Job 1: Over the Shed")
  tab.click("Odd jobs")
  expect job_title(tab) == "Odd Job 2" and member_count(tab) == 2 and offered(tab) == ["1 ★", "2"]
}

test "the finished, the first unfinished and the open one are offered in order of number" {
  bests = Map.of([10, 1, 3], number => (odd_jobs.id(number), Size(12)))
  tab = open_with(Progress { last_job: "odd-7", bests })
  expect offered(tab) == ["1 ✓", "2", "3 ✓", "7", "10 ✓"]
  pick_odd_job(tab, "Odd Job 10: done")
  expect offered(tab) == ["1 ✓", "2", "3 ✓", "10 ✓"]
  tab.click("Odd jobs")
  expect job_title(tab) == "Odd Job 2"
}

test "an odd job can be picked by its number or the arrows, and the list keeps its keys" {
  tab = open_with(finished(14))
  tab.press_in("Pick an odd job", "enter")
  for key in ["1", "2", "down", "enter"] { tab.press(key) }
  expect job_title(tab) == "Odd Job 13" and tab.is_focused("Pick an odd job")

  tab.press("enter")
  for key in ["t", "escape"] { tab.press(key) }
  expect tab.count(css(".results")) == 0
}

test "with 300 finished, the list fits a phone and any of them can be tapped" {
  set_time_limit(120s)
  tab = open_phone(360, 740, saved: finished(300))

  // Until the list is opened, none of its jobs is made.
  expect tab.count(css("[role=option]")) == 0
  tab.tap("Pick an odd job")
  marks = List.filled_by(300, i => "{i + 1} {if (i + 1) % 3 == 0 { "✓" } else { "★" }}")
  expect tab.texts(role(:option)) == marks + ["301"]
  list = tab.bounding_box(css("[role=listbox]"))
  expect 0.0 <= list.x <= 360.0 - list.width and 0.0 <= list.y <= 740.0 - list.height
  expect not tab.overflows_horizontally(css("html"))
  tab.tap("Odd Job 150: done")
  expect job_title(tab) == "Odd Job 150" and member_count(tab) == odd_jobs.numbered(150).par()
}
