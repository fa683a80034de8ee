import test_tabs { css, open_tab }
import ./playing { hold, member_count, pin_mast, prompt }

with test_tabs

test "a pair can be pinned, tested and undone with the keyboard alone" {
  tab = open_tab("/")
  tab.press_in("5 m medium bar", "enter")
  tab.press_in("Joint A", "enter")
  tab.press_in("7 m medium bar", "space")
  tab.press_in("Joint B", "space")
  tab.press("s")
  tab.press_in("Swing up", "enter")
  expect tab.attribute("Joint C", "transform") == "translate(440 -215.96)"
  tab.press("t")
  expect tab.is_visible("It holds so far")
  tab.press("escape")
  expect not tab.is_visible("It holds so far")
  tab.press("ctrl+z")
  expect member_count(tab) == 0
  tab.press("ctrl+shift+z")
  expect member_count(tab) == 2
}

test "keys that have nothing to act on do nothing" {
  tab = open_tab("/")
  hold(tab, "7 m medium", "A")
  for key in ["t", "s", "ctrl+z", "ctrl+shift+z"] { tab.press(key) }
  expect tab.texts(css(".slot b")) == ["7 m medium", "on joint A"]
}

test "Escape calls off a drag" {
  tab = open_tab("/")
  tab.hover("7 m medium bar")
  tab.pointer_down()
  tab.point_at("Joint A", 40.0, 40.0)
  expect tab.count(css(".carried")) == 1
  tab.press("escape")
  tab.pointer_up()
  expect prompt(tab) == "Pick a bar from the heap."
}

test "closing the help leaves the crane and the pair as they were" {
  tab = open_tab("/")
  pin_mast(tab)
  hold(tab, "8 m stout", "B")
  tab.click("How to play")
  expect tab.has_text(css("dialog"), "3,000 kg if it's slender")
  tab.press("ctrl+z")
  tab.press("escape")
  expect tab.count(css("dialog")) == 0 and member_count(tab) == 2
  expect tab.texts(css(".slot b")) == ["8 m stout", "on joint B"]
}

test "the help tells how to change a bar, and closing it leaves the change in hand" {
  tab = open_tab("/")
  pin_mast(tab)
  tab.click("Bar AC (7 m medium)")
  tab.click("How to play")
  expect tab.has_text(css("dialog"), "Changing a bar")
  tab.press("escape")
  expect tab.count(css("dialog")) == 0 and tab.is_visible("Cancel")
  tab.press("escape")
  expect not tab.is_visible("Cancel")
}

test "the help tells how to take down a pair" {
  tab = open_tab("/")
  tab.click("How to play")
  expect tab.has_text(css("dialog"), "press “Take down this pair”")
}
