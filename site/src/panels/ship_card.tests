import test_tabs { css, open_tab, wait }
import ../steps { choose, replay_of, take_over_at, time_on }

with test_tabs

test "a ship's card gives her last report, and how far out it may be" {
  tab = open_tab("/")
  tab.click("Girl Morag on the chart")
  expect tab.texts(css(".ship-card hgroup p")) == ["Trawler · draws 3.8 m · responds in 40 s"]
  expect tab.texts(css(".facts dd")) == ["128°", "4.0 kn", "3 min 20 s", "±380 m"]
}

test "a ship that's overdue at the end of her route can be asked, but not advised" {
  tab = open_tab("/")
  take_over_at(tab, 660)
  choose(tab, "Nordlys")
  expect tab.is_visible("She should be at the end of her route, but hasn't said so.")
  expect tab.is_disabled("Try an advisory") and tab.is_enabled("Ask her position")
}

test "a ship that's aground can be asked, but not advised" {
  tab = replay_of("forenoon", 0, "Nordlys", 90, 13, 10)
  expect tab.texts(css(".aground")) == ["Nordlys went aground at 09:12:00."]
  tab.type("Replay time", "900")
  tab.click("Take over from here")
  choose(tab, "Nordlys")
  expect tab.texts(css(".facts dd"))[1] == "0.0 kn" and tab.is_visible("She's aground.")
  expect tab.is_disabled("Try an advisory") and tab.is_enabled("Ask her position")
}

test "a ship's card says that her answer needs the clock to run, and then that it's awaited" {
  tab = open_tab("/")
  remark = css(".ship-card > p")
  choose(tab, "Aldebaran")
  tab.click("Ask her position")
  expect tab.texts(remark) == ["Run the clock to hear her answer."]
  tab.click("Run")
  expect tab.texts(remark) == ["Waiting for her answer…"]
  wait(800ms)
  expect time_on(tab) == "09:00:20" and tab.texts(remark) == ["Waiting for her answer…"]
  wait(300ms)
  expect time_on(tab) == "09:00:30" and tab.count(remark) == 0
}
