import test_tabs { css, open_tab, wait }
import ./playing { hold, pin_mast, prompt }

with test_tabs

test "bars can be dragged from the heap to their joints" {
  tab = open_tab("/")
  tab.drag("7 m medium bar", "Joint A")
  tab.drag("4 m medium bar", "Joint B")
  tab.drag("5 m medium bar", "Joint B")
  expect tab.texts(css(".slot b")) == ["7 m medium", "on joint A", "5 m medium", "on joint B"]
}

test "a bar that's dropped away from any joint goes back, and can still be picked" {
  tab = open_tab("/")
  tab.hover("7 m medium bar")
  tab.pointer_down()
  tab.point_at(css("#scene"), 600.0, -400.0)
  expect tab.count(css(".carried")) == 1
  tab.pointer_up()
  expect tab.count(css(".carried")) == 0 and prompt(tab) == "Pick a bar from the heap."
  tab.press_in("7 m medium bar", "enter")
  expect prompt(tab) == "Pick a joint to pin the 7 m medium bar to."
}

test "pointing at a bar shows where it would land, without picking it" {
  tab = open_tab("/")
  hold(tab, "7 m medium", "A")
  tab.click("Joint B")
  tab.hover("5 m medium bar")
  expect tab.attribute(css(".landing"), "transform") == "translate(440 -215.96)"
  expect prompt(tab) == "Pick a bar to pin to joint B."
  tab.hover("Hint")
  expect tab.count(css(".landing")) == 0
}

test "a joint that's undone from under the pointer leaves no preview" {
  tab = open_tab("/")
  pin_mast(tab)
  tab.click("8 m stout bar")
  tab.hover("Joint C")
  expect tab.count(css(".range")) == 1
  tab.press_in("Undo", "enter")
  tab.press_in("8 m stout bar", "enter")
  expect tab.count(css(".range")) == 0
}

test "a bar that another tab uses in the middle of a drag can't be dropped" {
  (tab, other) = (open_tab("/"), open_tab("/"))
  tab.hover("7 m medium bar")
  tab.pointer_down()
  tab.point_at("Joint A", 40.0, 40.0)
  pin_mast(other)
  wait(1s)
  tab.pointer_up()
  expect tab.count(css(".carried")) == 0 and prompt(tab) == "Pick a bar from the heap."
}
