// Steps that the page tests share.
import json
import test_tabs { BrowserTab, css, open_blank_tab }
import ./frame { Move }
import ./job { Job }
import ./progress { Progress }

pub type JobIndex = Int where 0 <= it < 7
pub type Width = Int where 320 <= it <= 1920

pub fn open_on(job: Job, crane: [Move]) -> BrowserTab {
  var saved = Progress { last_job: job.id }
  saved.keep_crane(job.id, crane)
  open_with(saved)
}

pub fn open_with(saved: Progress) -> BrowserTab {
  tab = open_blank_tab()
  tab.visit("/")
  tab.store(:local, "progress", json.encode(saved))
  tab.reload()
  tab
}

pub fn hold(tab: BrowserTab, bar: Str, joint: Str) {
  tab.click("{bar} bar")
  tab.click("Joint {joint}")
}

pub fn pin(tab: BrowserTab, first: Str, on_first: Str, second: Str, on_second: Str, swing: Str) {
  hold(tab, first, on_first)
  hold(tab, second, on_second)
  tab.click(swing)
}

// In the first job, this puts joint C at (11, 5.399).
pub fn pin_mast(tab: BrowserTab) { pin(tab, "7 m medium", "A", "5 m medium", "B", "Swing up") }

// This goes on to put joint D at the hook point.
pub fn pin_jib(tab: BrowserTab) { pin(tab, "8 m stout", "B", "4 m medium", "C", "Swing right") }

// This reaches the hook point too, but its strut is slender.
pub fn pin_weak_crane(tab: BrowserTab) {
  pin_mast(tab)
  pin(tab, "8 m slender", "B", "4 m medium", "C", "Swing right")
}

pub fn prompt(tab: BrowserTab) -> Text { tab.texts(css(".prompt")).join("") }

pub fn follow_hints(tab: BrowserTab) {
  loop {
    tab.click("Hint")
    (_, some(advice)) = prompt(tab).cut_text("“Swing ") else return
    tab.click("Swing " + advice.replace(".”", ""))
  }
}

pub fn member_count(tab: BrowserTab) -> Int { tab.count(css(".member")) }
