// Bests, and the stars and ticks that they earn.
import test_tabs { css, open_tab }
import ./catalog { jobs }
import ./odd_jobs
import ./playing {
  best, fact, follow_hints, job_title, open_with, pin, pin_jib, pin_mast, pin_weak_crane,
}
import ./progress { Progress }

with test_tabs

test "only a lift marks a job as done, and the mark outlasts the crane" {
  tab = open_tab("/")
  pin_mast(tab)
  tab.click("Load test")
  expect tab.count(css(".mark")) == 0 and not tab.is_visible("Next job")
  tab.click("Start over")
  pin_weak_crane(tab)
  tab.click("Load test")
  expect tab.count(css(".mark")) == 0 and not tab.is_visible("Next job")

  tab.click("Undo")
  pin_jib(tab)
  tab.click("Load test")
  expect tab.is_visible("Next job")
  tab.click("Start over")
  tab.reload()
  expect tab.texts(css(".mark")) == ["★"]
  expect fact(tab, "Load") == "500 kg" and fact(tab, "Par") == "4 bars"
  expect fact(tab, "In the frame") == "0 bars" and best(tab) == "4 bars ★"
}

test "a crane with bars to spare is over par, and a leaner one then earns the star" {
  tab = open_tab("/")
  pin_mast(tab)
  pin_jib(tab)
  pin(tab, "6 m slender", "A", "8 m slender", "C", "Swing up")
  tab.click("Load test")
  expect tab.texts(css(".verdict .muted")) == ["You lifted the hot tub with 6 bars, 2 over par."]
  expect tab.texts(css(".mark")) == ["✓"] and tab.count(css(".member.idle")) == 2

  tab.click("Undo")
  tab.click("Load test")
  tab.click("Redo")
  tab.click("Load test")
  expect tab.texts(css(".mark")) == ["★"]
  tab.click("Next job")
  expect job_title(tab) == "The Piano"
}

test "an odd job that's finished within par earns a star" {
  tab = open_tab("/")
  tab.click("Odd jobs")
  follow_hints(tab)
  expect not tab.has_text(css("body"), "★")
  tab.click("Load test")
  expect tab.has_text(css("body"), "★")
}

test "any open job shows a star for a best within par, and a tick for one that's over" {
  set_time_limit(120s)
  job = each(jobs + [1, 2, 30].map(number => odd_jobs.numbered(number)))
  over_par = each(-2, 0, 2)
  var saved = Progress { last_job: job.id }
  saved.bests[job.id] = job.par() + over_par
  tab = open_with(saved)
  expect job_title(tab) == job.title
  expect tab.has_text(css("body"), "★") == (over_par <= 0)
  expect tab.has_text(css("body"), "✓") == (over_par > 0)
}
