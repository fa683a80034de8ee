import test_tabs { css, open_tab }

with test_tabs

test "each job has its own brief, buildings and hook point" {
  tab = open_tab("/")
  expect tab.texts(css(".brief h2")) == ["Over the Shed"]
  expect tab.attribute(css(".hook-point"), "transform") == "translate(600 -280)"

  tab.click("Job 5: Roof to Roof")
  expect tab.texts(css(".facts dd"))[..2] == ["450 kg", "8 bars"]
  expect tab.attribute(css(".hook-point"), "transform") == "translate(720 -320)"
  expect tab.count(css(".obstacle")) == 2
}
