import test_tabs { BrowserTab, css, open_tab }
import ./playing { follow_hints, member_count, pin, pin_jib, pin_mast }

with test_tabs

const notice = "Some saved progress couldn't be read."

fn finish_two_jobs() -> BrowserTab {
  tab = open_tab("/")
  for job in ["Job 1: Over the Shed", "Job 2: The Piano"] {
    tab.click(job)
    follow_hints(tab)
    tab.click("Load test")
  }

  tab
}

fn damage(tab: BrowserTab, sound: Str, damaged: Str) {
  text = tab.stored(:local, "progress") else ""
  expect text.count(sound) == 1
  tab.store(:local, "progress", text.replace(sound, damaged))
}

// The open job's title, the bars in its frame, and its best if it has one.
fn summary(tab: BrowserTab) -> List<Text> {
  tab.texts(css(".brief h2")) + tab.texts(css(".facts dd"))[2..]
}

test "a crane that can't be read is lost whole, and nothing else is" {
  tab = finish_two_jobs()
  damage(tab, `"length":9`, each(`"length":"x"`, `"length":x`))
  tab.reload()
  expect summary(tab) == ["The Piano", "0 bars", "6 bars ★"] and tab.is_visible(notice)
  tab.click("Job 1: Over the Shed")
  expect summary(tab) == ["Over the Shed", "4 bars", "4 bars ★"]

  tab.click("Dismiss")
  tab.click("Job 2: The Piano")
  pin(tab, "9 m stout", "A", "6 m stout", "B", "Swing up")
  tab.reload()
  expect not tab.is_visible(notice) and tab.texts(css(".mark")) == ["★", "★"]
  expect member_count(tab) == 2
  tab.click("Job 1: Over the Shed")
  expect member_count(tab) == 4
}

test "a best that can't be read is lost, and nothing else is" {
  tab = finish_two_jobs()
  damage(tab, `"shed":4`, `"shed":"four"`)
  tab.reload()
  expect summary(tab) == ["The Piano", "6 bars", "6 bars ★"] and tab.is_visible(notice)
  tab.click("Job 1: Over the Shed")
  expect summary(tab) == ["Over the Shed", "4 bars"] and tab.texts(css(".mark")) == ["★"]
}

test "a first visit says nothing, but one on which nothing can be read says so" {
  tab = open_tab("/")
  expect not tab.is_visible(notice)
  tab.store(:local, "progress", "not a crane")
  tab.reload()
  expect summary(tab) == ["Over the Shed", "0 bars"] and tab.is_visible(notice)
  pin_mast(tab)
  pin_jib(tab)
  tab.click("Load test")
  expect tab.is_visible("It holds!")
}
