import test_tabs { BrowserTab, css, open_tab, wait }

with test_tabs

fn advising(ship: Str) -> BrowserTab {
  tab = open_tab("/")
  tab.click("{ship} on the chart")
  tab.click("Try an advisory")
  tab
}

fn verdict_on(tab: BrowserTab) -> List<Text> { tab.texts(css(".verdict strong, .verdict li")) }

test "a ship's card gives her last report, and how far out it may be" {
  tab = open_tab("/")
  tab.click("Girl Morag on the chart")
  expect tab.is_visible("Trawler · draws 3.8 m · responds in 40 s")
  expect tab.texts(css(".facts dd")) == ["128°", "4.0 kn", "3 min 20 s", "±380 m"]
}

test "an advisory that changes nothing leaves the conflict, and slowing the ferry clears it" {
  tab = advising("Kittiwake")
  expect verdict_on(tab) == ["Not clear: close pass", "Still 130 m from Aldebaran in 8 min 50 s."]
  tab.type("Speed", "5")
  expect verdict_on(tab)[0] == "Clear" and tab.count(css(".proposal.tone-clear")) == 1
  tab.click("4 min")
  expect verdict_on(tab)[0].starts_with("Not clear") and tab.count(css(".proposal .meeting")) == 1
}

test "a turn into another ship's path names the new conflict" {
  tab = advising("Nordlys")
  expect verdict_on(tab)[0] == "Clear"
  tab.type("Turn", "-60")
  expect tab.is_visible("204°, 60° to port")
  tab.click("Corvina on the chart")
  tab.click("Try an advisory")
  tab.type("Speed", "2")
  tab.click("10 min")
  expect verdict_on(tab).any(line => line.starts_with("New:") and line.contains("Aldebaran"))
}

test "a turn toward a bank isn't clear, and the chart shows where" {
  tab = advising("Nordlys")
  tab.type("Turn", "60")
  tab.click("10 min")
  expect verdict_on(tab)[0] == "Not clear: too shallow"
  expect verdict_on(tab)[1].starts_with("She needs 15.1 m of water")
  expect tab.count(css(".grounding")) == 1
}

test "the clock is held while an advisory is tried, and goes on once it's discarded" {
  tab = open_tab("/")
  tab.click("Run")
  tab.click("Kittiwake on the chart")
  tab.click("Try an advisory")
  wait(5s)
  expect tab.texts(css("[role=timer]")) == ["09:00:00"]
  tab.click("Discard")
  wait(1100ms)
  expect tab.texts(css("[role=timer]")) == ["09:00:30"]
}

test "a draft survives a second click on its ship, but never passes to another" {
  tab = advising("Kittiwake")
  tab.type("Speed", "5")
  tab.click("Kittiwake on the chart")
  expect tab.value("Speed") == "5"
  tab.click("Samson on the chart")
  expect verdict_on(tab).is_empty() and tab.count(css(".proposal")) == 0
}

test "each wedge and each piece of a slider has the color of the verdict that it leads to" {
  tab = advising("Kittiwake")
  var seen = Set<Text>()
  for turn in -90..=90 by 15 {
    tone = ["clear", "possible", "close", "shoal"].first_where(
      name => tab.count(css(".fan .tone-{name}[data-turn='{turn}']")) == 1
    ) else panic("no wedge for {turn}")
    expect tab.count(css("label:first-of-type .tone-{tone}[data-setting='{turn}']")) == 1
    tab.type("Turn", "{turn}")
    expect tab.count(css(".verdict.tone-{tone}")) == 1
    expect tab.count(css("label:last-of-type .tone-{tone}[data-setting='15']")) == 1
    seen.add(tone)
  }

  expect seen.size >= 3
}

test "a click on a wedge sets the turn" {
  tab = advising("Kittiwake")
  tab.click(css(".fan [data-turn='-5']"))
  expect tab.value("Turn") == "-5" and tab.is_visible("179°, 5° to port")
}
