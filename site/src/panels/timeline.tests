import test_tabs { BrowserTab, css, open_tab, wait }

with test_tabs

fn time_on(tab: BrowserTab) -> Text { tab.texts(css("[role=timer]")).join("") }

test "the replay opens when the watch ends, and runs again from its start" {
  tab = open_tab("/")
  tab.click("90×")
  tab.click("Run")
  wait(19s)
  expect not tab.is_visible("Replay time") and tab.count(css(".site")) == 0
  wait(6s)
  expect time_on(tab) == "09:30:00"
    and tab.is_visible("Replay time")
    and tab.count(css(".site")) == 3
  tab.click("Run")
  wait(1050ms)
  expect time_on(tab) == "09:01:30"
}

test "the replay shows only the warnings that there were at the time" {
  tab = open_tab("/")
  tab.click("Skip to replay")
  tab.type("Replay time", "970")
  expect not tab.is_visible("Sanderling on the chart")
    and not tab.has_text(css(".encounters"), "Sanderling")
  tab.type("Replay time", "1010")
  expect tab.is_visible("Sanderling on the chart")
    and tab.has_text(css(".encounters"), "Sanderling")
}

test "a lane's warning runs from when the pass was foreseeable to when it began" {
  tab = open_tab("/")
  tab.click("Skip to replay")
  lane = tab.bounding_box(css(".lanes > :nth-child(3) .history"))
  band = tab.bounding_box(css(".lanes > :nth-child(3) .band"))
  expect ((band.x - lane.x) / lane.width * 1800.0).is_near(990.0, 3.0)
  expect (band.width / lane.width * 1800.0).is_near(410.0, 3.0)
}

test "taking over keeps the calls that were made by then, and forgets the later ones" {
  tab = open_tab("/")
  tab.click("Kittiwake")
  tab.click("Ask her position")
  tab.click("Run")
  wait(4100ms)
  tab.click("Ask her position")
  tab.click("Skip to replay")
  tab.click("Take over from here")
  expect time_on(tab) == "09:02:00" and tab.count(css(".call")) == 2
  tab.click("Skip to replay")
  tab.type("Replay time", "60")
  tab.click("Take over from here")
  expect time_on(tab) == "09:01:00" and tab.texts(css(".call time")) == ["09:00:00"]
}

test "a draft is dropped for the replay, in which no ship can be called" {
  tab = open_tab("/")
  tab.click("Kittiwake")
  tab.click("Try an advisory")
  tab.click("Skip to replay")
  tab.click("Kittiwake")
  expect tab.count(css(".verdict")) == 0 and not tab.is_visible("Try an advisory")
}
