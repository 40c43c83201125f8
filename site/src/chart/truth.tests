import test_tabs { css, open_tab, wait }
import ../steps { begin_named }

with test_tabs

test "in fog, a silent turn raises no warning, and only the replay shows where she really was" {
  tab = open_tab("/")
  begin_named(tab, "Fog")
  tab.click("Run")
  wait(10100ms)
  meeting = css(".encounters tr", showing: "Okhotsk · Girl Morag")
  expect tab.count(css(".real")) == 0 and tab.count(meeting) == 0
  tab.click("Skip to replay")
  expect tab.count(css(".real")) == 1 and tab.count(meeting) == 0
  tab.type("Replay time", "420")
  expect tab.count(css(".real")) == 0 and tab.has_text(meeting, "Close")
  expect tab.has_text(css(".story"), "It showed when Girl Morag reported, after a gap of")
}
