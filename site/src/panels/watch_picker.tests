import test_tabs { css, open_tab, wait }

with test_tabs

test "a new watch starts with a stopped clock, no calls and no draft" {
  tab = open_tab("/")
  tab.click("Kittiwake")
  tab.click("Ask her position")
  tab.click("Run")
  wait(2100ms)
  tab.click("Try an advisory")
  tab.click("New watch")
  tab.click("Ferry hour")
  wait(2s)
  expect tab.texts(css("[role=timer]")) == ["17:00:00"] and tab.count(css(".call, .verdict")) == 0
  expect tab.is_visible("Ferry hour: you have the watch")
    and tab.is_visible("Cape Orange on the chart")
}

test "looking at the other watches costs no time on this one" {
  tab = open_tab("/")
  tab.click("Run")
  wait(2100ms)
  tab.click("New watch")
  wait(5s)
  tab.click("Stay on this one")
  expect tab.texts(css("[role=timer]")) == ["09:01:00"]
}

test "in fog, a silent turn raises no warning, and only the replay shows where she really was" {
  tab = open_tab("/")
  tab.click("New watch")
  tab.click("Fog")
  tab.click("Run")
  wait(10100ms)
  meeting = css(".encounters tr", showing: "Okhotsk · Girl Morag")
  expect tab.count(css(".real")) == 0 and tab.count(meeting) == 0
  tab.click("Skip to replay")
  expect tab.count(css(".real")) == 1 and tab.count(meeting) == 0
  tab.type("Replay time", "420")
  expect tab.count(css(".real")) == 0 and tab.has_text(meeting, "Close")
  expect tab.has_text(css(".story"), "It showed when Girl Morag reported, after a gap of")
}
