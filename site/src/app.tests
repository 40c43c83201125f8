import test_tabs { BrowserTab, css, open_tab, wait }
import ./steps { open_watch, time_on, try_advisory, verdict_on }

with test_tabs

// This takes each step just as README.md words it, so change the two together.
test "README.md's example runs as shown" {
  tab = open_watch("forenoon")
  rows = css(".encounters tbody tr")
  expect time_on(tab) == "09:00:00"
    and tab.texts(rows)[0] == "Close Aldebaran · Kittiwake 130 m 8:50"
  for step in ["Kittiwake", "Try an advisory"] { tab.click(step) }
  expect verdict_on(tab) == ["Not clear: close pass", "Still 130 m from Aldebaran in 8 min 50 s."]

  tab.type("Speed", "5")
  expect tab.is_visible("Follow her route") and tab.attribute("7 min", "aria-pressed") == "true"
  expect verdict_on(tab) == [
    "Clear",
    "She keeps clear of every charted ship for 20 minutes.",
    "She has at least 6.5 m of water until she's back on her route, in harbor or off the chart.",
    "This takes every ship to keep her plan, and can't allow for one that hasn't reported yet.",
  ]

  for step in ["Send advisory", "Run"] { tab.click(step) }
  wait(1100ms)
  expect time_on(tab) == "09:00:30" and tab.is_visible("Will comply")
  expect tab.texts(rows).any(row => row.starts_with("Safe Aldebaran · Kittiwake"))

  tab.click("Skip to replay")
  expect tab.texts(css(".debrief hgroup > *"))
    == ["2 close passes", "With nobody on watch, there would have been 3 close passes."]
  expect tab.texts(css(".finding .title"))[0] == "1. Samson · Hanse Trader 190 m at 09:16:30"
  expect tab.texts(css(".story")) == [
    "Foreseeable from 09:00:00, 15 min 10 s before they were too close. It was on the list when you came on watch.",
  ]

  for step in ["Go to the warning", "Take over from here"] { tab.click(step) }
  expect time_on(tab) == "09:00:00" and tab.count(css(".call")) == 1
}

test "the chart shows the strait" {
  tab = open_tab("/")
  expect tab.texts(css(".water")) == ["Widow Bank", "The Sisters"]
  expect tab.count(css(".lane")) == 2
}

test "the key's amber covers uncertainty, and a ship that stops or turns" {
  expect open_tab("/").texts(css(".legend li:has(.tone-possible)"))
    == ["Could, given uncertainty or if one stops or turns"]
}

test "the clock runs at the chosen pace, and stops when it's paused" {
  tab = open_tab("/")
  tab.click("Run")
  wait(2100ms)
  tab.click("Pause")
  wait(5s)
  expect time_on(tab) == "09:01:00"
  tab.click("10×")
  tab.click("Run")
  wait(2100ms)
  expect time_on(tab) == "09:01:20"
}

test "a silent ship stays on the chart, and her patch grows until she reports" {
  tab = open_tab("/")
  patch = css("[data-ship='6'] .patch")

  // Girl Morag last reported 200 seconds before the watch, and drifts 100 meters a minute.
  expect tab.attribute(patch, "r") == "373"
  tab.click("Run")
  wait(14100ms)
  expect tab.attribute(patch, "r") == "1073" and tab.texts(css(".age")) == ["silent 10 min"]
  wait(6s)
  expect tab.attribute(patch, "r")?.to_int() is some(40..=110) and tab.count(css(".age")) == 0
}

// By hand: the ferry reaches the crossing at 528 s and the tanker 31 s later, which at their speeds
// is a pass of 133 m. The tow's route is just under 200 m from the freighter's.
test "the encounters are listed in order, and count down" {
  tab = open_tab("/")
  expect tab.texts(css(".encounters td"))[..8] == [
    "Close",
    "Aldebaran · Kittiwake",
    "130 m",
    "8:50",
    "Close",
    "Samson · Hanse Trader",
    "190 m",
    "16:30",
  ]
  expect tab.is_visible("2 conflicts") and tab.count(css(".meeting")) == 2
  tab.click("Run")
  wait(2100ms)
  expect tab.texts(css(".encounters td"))[3] == "7:50"
}

test "a conflict is marked where the ferry line crosses the lane, with figures once it's chosen" {
  tab = open_tab("/")
  expect tab.count(css(".caption")) == 0
  tab.click("Kittiwake on the chart")
  expect tab.texts(css(".caption")) == ["130 m · 8:50"]

  // The two routes cross at (5839, 6351).
  ring = css(".conflict:not(.aside) .ring")
  expect tab.attribute(ring, "cx")?.to_int() is some(5720..=5900)
  expect tab.attribute(ring, "cy")?.to_int() is some(6290..=6420)
}

test "a close pass that wasn't on the list before is announced, once" {
  tab = open_tab("/")
  tab.click("90×")
  tab.click("Run")
  wait(10s)
  expect tab.count(css(".toast")) == 0
  wait(2s)
  expect tab.count(css(".toast")) == 1
  expect tab.is_visible("Close pass ahead: Corvina and Sanderling.")
}

test "the keys go through the ships in conflict, back out a step at a time, and run the clock" {
  tab = open_tab("/")
  for name in ["Aldebaran", "Kittiwake", "Samson", "Hanse Trader", "Aldebaran"] {
    tab.press("n")
    expect tab.texts(css(".ship-card h3")) == [name]
  }

  tab.click("Try an advisory")
  expect tab.is_focused("Turn")
  tab.press("escape")
  expect tab.count(css(".verdict")) == 0 and tab.count(css(".ship-card")) == 1
  tab.press("escape")
  expect tab.count(css(".ship-card")) == 0
  tab.press("p")
  expect tab.is_visible("Pause")
}

test "a ship can be chosen on a chart that's zoomed in" {
  tab = open_tab("/")
  tab.click("Zoom in")
  wait(1s)
  tab.click("Samson on the chart")
  expect tab.texts(css(".ship-card h3")) == ["Samson"]
}

test "the watch, an advisory and the replay all fit a phone" {
  tab = open_tab("/")
  tab.resize(390, 800)
  for step in ["Kittiwake", "Try an advisory", "Skip to replay"] {
    tab.click(step)
    expect not tab.overflows_horizontally(css("html"))
  }
}

// Each figure on the screen that has an ordinary space before its unit.
fn loose_figures(tab: BrowserTab) -> List<Text> {
  var screen = tab.screen()
  for mark in ["\n", "[", "]", ".", ","] { screen = screen.replace(mark, " ") }
  words = screen.split(' ').list()
  List.filled_by(words.size - 1, i => i).filter_map(i => {
    unit = words[i + 1]
    is_unit = ["m", "km", "s", "min", "minutes", "kn", "knots"].has(unit)
    if is_unit and words[i].bytes.last()?.is_digit() == true { "{words[i]} {unit}" } else { none }
  })
}

test "no line can break between a number and its unit" {
  tab = open_watch("ferry-hour")
  expect loose_figures(tab) == []
  tab.click("Goliath on the chart")
  expect loose_figures(tab) == []
  try_advisory(tab, "Goliath", turn: 80, minutes: 10)
  expect tab.screen().contains("20\u{a0}min\u{a0}10\u{a0}s")

  // These are buttons, which never wrap.
  expect loose_figures(tab) == ["4 min", "7 min", "10 min"]
  tab.type("Turn", "35")
  expect loose_figures(tab) == ["4 min", "7 min", "10 min"]
  for step in ["Send advisory", "Skip to replay", "Worked answer"] {
    tab.click(step)
    expect loose_figures(tab) == []
  }
}

test "no run of clicks and keys breaks the page" {
  set_time_limit(120s)
  open_tab("/").run_random_steps(150)
}
