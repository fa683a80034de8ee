// Steps that the page tests share.
import test_tabs { BrowserTab, css }

pub fn hold(tab: BrowserTab, bar: Str, joint: Str) {
  tab.click("{bar} bar")
  tab.click("Joint {joint}")
}

pub fn pin(tab: BrowserTab, first: Str, on_first: Str, second: Str, on_second: Str, swing: Str) {
  hold(tab, first, on_first)
  hold(tab, second, on_second)
  tab.click(swing)
}

// In the first job, this puts joint C at (11, 5.399).
pub fn pin_mast(tab: BrowserTab) { pin(tab, "7 m medium", "A", "5 m medium", "B", "Swing up") }

// This goes on to put joint D at the hook point.
pub fn pin_jib(tab: BrowserTab) { pin(tab, "8 m stout", "B", "4 m medium", "C", "Swing right") }

// This reaches the hook point too, but its strut is slender.
pub fn pin_weak_crane(tab: BrowserTab) {
  pin_mast(tab)
  pin(tab, "8 m slender", "B", "4 m medium", "C", "Swing right")
}

pub fn prompt(tab: BrowserTab) -> Text { tab.texts(css(".prompt")).join("") }

pub fn follow_hints(tab: BrowserTab) {
  loop {
    tab.click("Hint")
    (_, some(advice)) = prompt(tab).cut_text("“Swing ") else return
    tab.click("Swing " + advice.replace(".”", ""))
  }
}

pub fn member_count(tab: BrowserTab) -> Int { tab.count(css(".member")) }
