import test_tabs { css, open_tab, wait }

with test_tabs

test "the chart shows the strait" {
  tab = open_tab("/")
  expect tab.texts(css(".water")) == ["Widow Bank", "The Sisters"]
  expect tab.count(css(".lane")) == 2
}

test "the clock runs at the chosen pace, and stops when it's paused" {
  tab = open_tab("/")
  tab.click("Run")
  wait(2100ms)
  tab.click("Pause")
  wait(5s)
  expect tab.texts(css("[role=timer]")) == ["09:01:00"]
  tab.click("10×")
  tab.click("Run")
  wait(2100ms)
  expect tab.texts(css("[role=timer]")) == ["09:01:20"]
}

test "a silent ship stays on the chart, and her patch grows until she reports" {
  tab = open_tab("/")
  patch = css("[data-ship='6'] .patch")

  // Girl Morag last reported 200 seconds before the watch, and drifts 100 meters a minute.
  expect tab.attribute(patch, "r") == "373"
  tab.click("Run")
  wait(14100ms)
  expect tab.attribute(patch, "r") == "1073" and tab.texts(css(".age")) == ["silent 10 min"]
  wait(6s)
  expect tab.attribute(patch, "r")?.to_int() is some(40..=110) and tab.count(css(".age")) == 0
}
