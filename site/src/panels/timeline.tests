import test_tabs { BrowserTab, css, open_tab, wait }
import ../rules/geometry { Point }
import ../steps { replay_at, take_over_at, time_on, try_advisory }

with test_tabs

test "the replay opens when the watch ends, and runs again from its start" {
  tab = open_tab("/")
  tab.click("90×")
  tab.click("Run")
  wait(19s)
  expect not tab.is_visible("Replay time") and tab.count(css(".site")) == 0
  wait(6s)
  expect time_on(tab) == "09:30:00"
    and tab.is_visible("Replay time")
    and tab.count(css(".site")) == 3
  tab.click("Run")
  wait(1050ms)
  expect time_on(tab) == "09:01:30"
}

test "the replay shows only the warnings that there were at the time" {
  tab = open_tab("/")
  replay_at(tab, 970)
  expect not tab.is_visible("Sanderling on the chart")
    and not tab.has_text(css(".encounters"), "Sanderling")
  tab.type("Replay time", "1010")
  expect tab.is_visible("Sanderling on the chart")
    and tab.has_text(css(".encounters"), "Sanderling")
}

test "a lane's warning runs from when the pass was foreseeable to when it began" {
  tab = open_tab("/")
  tab.click("Skip to replay")
  lane = tab.bounding_box(css(".lanes > :nth-child(3) .history"))
  band = tab.bounding_box(css(".lanes > :nth-child(3) .band"))
  expect ((band.x - lane.x) / lane.width * 1800.0).is_near(990.0, 3.0)
  expect (band.width / lane.width * 1800.0).is_near(410.0, 3.0)
}

test "taking over keeps the calls that were made by then, and forgets the later ones" {
  tab = open_tab("/")
  tab.click("Kittiwake")
  tab.click("Ask her position")
  tab.click("Run")
  wait(4100ms)
  tab.click("Ask her position")
  tab.click("Skip to replay")
  tab.click("Take over from here")
  expect time_on(tab) == "09:02:00" and tab.count(css(".call")) == 2
  take_over_at(tab, 60)
  expect time_on(tab) == "09:01:00" and tab.texts(css(".call time")) == ["09:00:00"]
}

test "a draft is dropped for the replay, in which no ship can be called" {
  tab = open_tab("/")
  try_advisory(tab, "Kittiwake")
  tab.click("Skip to replay")
  tab.click("Kittiwake")
  expect tab.count(css(".verdict")) == 0 and not tab.is_visible("Try an advisory")
}

fn charted_at(tab: BrowserTab, ship: Int) -> Point? {
  leader = try tab.attribute(css("[data-ship='{ship}'] .leader"), "d")
  (x, y) = leader[1..].cut('L').0.cut(' ')
  Point { x: try x.to_int(), y: try y?.to_int() }
}

// How far apart the chart has Aldebaran and Kittiwake.
fn gap_on(tab: BrowserTab) -> Int? { (try charted_at(tab, 0)).distance_to(try charted_at(tab, 1)) }

const own_passes: List<Text> = ["110 m at 09:08:50", "190 m at 09:16:30", "40 m at 09:24:00"]

fn passes_on(tab: BrowserTab) -> List<Text> { tab.texts(css(".finding .title span")) }

test "the switch comes with the replay, keeps the time, and loses nothing of your watch" {
  tab = open_tab("/")
  expect not tab.is_visible("Worked answer")
  replay_at(tab, 530)
  expect passes_on(tab) == own_passes and gap_on(tab) is some(0..=200)
  before = tab.screen()

  tab.press_in("Worked answer", "enter")
  expect time_on(tab) == "09:08:50" and gap_on(tab) is some(500..=2000)
  expect tab.attribute("Worked answer", "aria-pressed") == "true"
    and tab.is_focused("Worked answer")
  expect tab.count(css(".finding, .site, .aground, .encounters .tone-close")) == 0
  expect tab.texts(css(".call time")) == ["09:04:30", "09:00:00"]

  tab.press_in("Your watch", "enter")
  expect passes_on(tab) == own_passes and tab.count(css(".call")) == 0
  expect tab.screen() == before
}

test "the worked answer's replay runs, and your own calls are still there afterward" {
  tab = open_tab("/")
  for step in ["Samson", "Ask her position", "Skip to replay", "Worked answer", "Run"] {
    tab.click(step)
  }

  wait(9100ms)
  expect time_on(tab) == "09:04:30" and tab.count(css(".call")) == 2
  tab.click("Your watch")
  expect time_on(tab) == "09:04:30"
  expect tab.texts(css(".call span")) == ["Samson, say your position."]
}

test "taking over the worked answer asks first, and then makes its calls so far yours" {
  tab = open_tab("/")
  for step in ["Samson", "Ask her position", "Skip to replay"] { tab.click(step) }
  tab.type("Replay time", "600")
  own = tab.screen()
  tab.click("Worked answer")
  worked = tab.screen()
  for step in ["Take over from here", "Keep my watch"] { tab.click(step) }
  expect tab.screen() == worked
  tab.click("Your watch")
  expect tab.screen() == own

  for step in ["Worked answer", "Take over from here", "Take over"] { tab.click(step) }
  expect time_on(tab) == "09:10:00" and not tab.is_visible("Worked answer")
  expect tab.texts(css(".call span")) == [
    "Samson, steer 303° at 6 knots for 7 minutes.",
    "Kittiwake, steer 169° at 15 knots for 10 minutes.",
  ]

  // Its third call came later, so that pass is still yours to deal with.
  tab.click("Skip to replay")
  expect tab.texts(css(".finding b")) == ["1. Corvina · Sanderling"]
  tab.click("Worked answer")
  expect tab.count(css(".finding")) == 0
}

test "a running replay waits at the time that the question is about" {
  tab = open_tab("/")
  for step in ["Skip to replay", "Worked answer", "Run"] { tab.click(step) }
  wait(2100ms)
  tab.click("Take over from here")
  wait(5s)
  expect tab.is_visible("Take over the worked answer at 09:01:00?")
  tab.click("Take over")
  expect time_on(tab) == "09:01:00" and tab.is_visible("Run")
}

test "a new watch has its own worked answer, which isn't shown until it's asked for" {
  tab = open_tab("/")
  for step in ["Skip to replay", "Worked answer", "New watch", "Fog"] { tab.click(step) }
  expect not tab.is_visible("Worked answer") and tab.count(css(".call")) == 0
  tab.click("Skip to replay")
  expect tab.count(css(".finding")) == 5
  tab.click("Worked answer")
  tab.type("Replay time", "30")
  expect tab.texts(css(".call span")) == ["Sanderling, steer 355° at 12 knots for 10 minutes."]
}
