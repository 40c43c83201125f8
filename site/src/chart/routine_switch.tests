import test_tabs { BrowserTab, css, open_tab, role, wait }
import ../steps {
  begin_numbered, open_watch, replay_at, run_to, send_unclear, try_advisory, verdict_on,
}

with test_tabs

const switch = role(:switch, "Hide routine traffic")

fn hiding_in(watch: Str) -> BrowserTab {
  tab = open_watch(watch)
  tab.click(switch)
  tab
}

fn count_on(tab: BrowserTab) -> Text { tab.texts(css(".hidden-count")).join("|") }
fn names_on(tab: BrowserTab) -> List<Text> { tab.texts(css(".ship .name")).sorted() }
fn draws(tab: BrowserTab, ship: Str) -> Bool { tab.is_visible("{ship} on the chart") }

test "the switch hides the ships in no conflict and counts them, and H brings them back" {
  tab = open_watch("ferry-hour")
  (all, list) = (names_on(tab), tab.texts(css(".encounters tr")))
  expect all.size == 9 and count_on(tab) == "" and not tab.is_checked(switch)
  tab.click(switch)
  expect all.filter(name => not draws(tab, name)) == ["Providence", "Saga Pearl", "Thalassa"]
  for part in [".symbol", ".name", ".leader", ".patch"] {
    expect tab.count(css(".ship {part}")) == 6
  }

  expect count_on(tab) == "3 hidden" and tab.address() == "/?watch=ferry-hour"
  expect tab.texts(css(".encounters tr")) == list and tab.is_visible("3 conflicts")
  tab.press("h")
  expect names_on(tab) == all and count_on(tab) == "" and not tab.is_checked(switch)
  expect tab.has_text(css(".keys"), "Hide routine traffic")
}

test "the chosen ship stays until she's put aside, and the keys still work once she has gone" {
  tab = open_watch("ferry-hour")
  tab.click("Thalassa on the chart")
  tab.click(switch)
  expect draws(tab, "Thalassa") and count_on(tab) == "2 hidden"
  tab.press_in("Thalassa on the chart", "escape")
  expect not draws(tab, "Thalassa") and count_on(tab) == "3 hidden"
  tab.press("h")
  expect draws(tab, "Thalassa")
}

test "every ship is drawn while an advisory is tried" {
  tab = hiding_in("ferry-hour")
  try_advisory(tab, "Goliath", minutes: 10)
  expect names_on(tab).size == 9 and count_on(tab) == "None hidden"
  tab.type("Turn", "80")
  tab.type("Speed", "6")
  expect verdict_on(tab)[0] == "Not clear: too shallow"
  panels = panels_of(tab)
  tab.press("h")
  expect count_on(tab) == "" and panels_of(tab) == panels
  tab.press("h")
  tab.click("Discard")
  expect count_on(tab) == "3 hidden"
}

test "an advised ship is drawn while her answer is awaited, and until her advisory runs out" {
  tab = open_watch("ferry-hour")
  try_advisory(tab, "Thalassa", knots: 12, minutes: 4)
  expect tab.is_visible("Follow her route") and verdict_on(tab)[0] == "Clear"
  for step in ["Send advisory", "Put this ship aside"] { tab.click(step) }
  tab.click(switch)
  for time in ["17:01:50", "17:02:00", "17:05:50"] {
    run_to(tab, time)
    expect draws(tab, "Thalassa") and count_on(tab) == "2 hidden"
  }

  run_to(tab, "17:06:00")
  expect not draws(tab, "Thalassa") and count_on(tab) == "3 hidden"
}

test "a ship that's asked for her position is drawn until she gives it" {
  tab = open_watch("ferry-hour")
  for step in ["Thalassa on the chart", "Ask her position", "Put this ship aside"] {
    tab.click(step)
  }

  tab.click(switch)
  run_to(tab, "17:00:20")
  expect draws(tab, "Thalassa")
  run_to(tab, "17:00:30")
  expect not draws(tab, "Thalassa")
}

test "the switch lasts through a new watch, the replay and taking over, but not a reload" {
  tab = hiding_in("forenoon")
  begin_numbered(tab, "Busy", "417")
  expect names_on(tab) == ["Juno", "Skua"] and count_on(tab) == "5 hidden"
  replay_at(tab, 410)
  expect count_on(tab) == "6 hidden"
  tab.type("Replay time", "420")
  for step in ["Your watch", "Worked answer", "Take over from here", "Take over"] {
    tab.click(step)
    expect names_on(tab) == ["Curlew", "Halcyon", "Juno", "Resolute", "Skua"]
    expect count_on(tab) == "4 hidden"
  }

  tab.reload()
  expect not tab.is_checked(switch) and count_on(tab) == "" and names_on(tab).size == 7
}

test "the switch and its count are beside the chart, however far a phone is scrolled" {
  tab = hiding_in("light-4")
  expect names_on(tab) == [] and count_on(tab) == "4 hidden"
  for (width, height) in [(390, 844), (320, 568), (844, 390), (1440, 900)] {
    tab.resize(width, height)
    for scroll in [2000.0, -2000.0] {
      tab.scroll_by(css("html"), 0.0, scroll)
      picture = tab.bounding_box(css(".picture"))
      expect picture.y + picture.height <= F64(height)
      for box in tab.bounding_boxes(css(".routine-switch > *")) {
        expect box.y >= 0.0 and box.x + box.width <= F64(width) and not box.overlaps(picture)
        expect not tab.bounding_boxes(css(".place, .water")).any(name => name.overlaps(box))
      }
    }
  }
}

test "a silent ship stays on the chart, though she's in no conflict" {
  tab = hiding_in("forenoon")
  expect not tab.has_text(css(".encounters"), "Girl Morag")
  expect draws(tab, "Girl Morag") and tab.attribute(css("[data-ship='6'] .patch"), "r") == "373"
  tab.click("Run")
  wait(20100ms)
  expect not draws(tab, "Girl Morag")
}

// The ships that are named in the list's rows of this risk.
fn listed(tab: BrowserTab, risk: Str) -> List<Text> {
  tab.texts(css(".encounters tr:has(.tone-{risk}) .ship-link"))
}

fn panels_of(tab: BrowserTab) -> List<Text> { tab.texts(css(".sidebar, .under, .toast")) }

test "all through a replay, no conflict or silent ship is hidden, and the panels don't change" {
  set_time_limit(120s)
  tab = open_watch(each("ferry-hour", "fog", "busy-417"))
  for step in ["Skip to replay", each("Your watch", "Worked answer")] { tab.click(step) }
  for seconds in 0..=1800 by 200 {
    tab.type("Replay time", "{seconds}")
    (panels, ships, silent) = (panels_of(tab), names_on(tab), tab.texts(css(".silent .name")))
    tab.press("h")
    expect panels_of(tab) == panels and tab.texts(css(".silent .name")) == silent
    for ship in listed(tab, "close") + listed(tab, "possible") { expect draws(tab, ship) }
    hidden = ships.size - names_on(tab).size
    expect count_on(tab) == if hidden == 0 { "None hidden" } else { "{hidden} hidden" }
    tab.press("h")
  }
}

test "a running watch raises the same alerts with the switch on" {
  var seen = List<List<Text>>()
  for keys in [["p"].list(), ["h", "p"].list()] {
    tab = open_watch("fog")
    tab.click("90×")
    for key in keys { tab.press(key) }
    wait(6950ms)
    expect tab.count(css(".toast")) == 4
    seen.push(panels_of(tab))
    tab.close()
  }

  expect seen[0] == seen[1]
}

test "the replay goes by the watch that's shown, and a safe row's names choose hidden ships" {
  tab = hiding_in("forenoon")
  replay_at(tab, 480)
  expect draws(tab, "Aldebaran")
  tab.click("Worked answer")
  expect listed(tab, "safe").has("Aldebaran") and not draws(tab, "Aldebaran")
  tab.click("Aldebaran")
  expect draws(tab, "Aldebaran")
}

test "a ship is drawn while she may be short of water, and once she's aground" {
  tab = open_tab("/")
  try_advisory(tab, "Nordlys", turn: 90, minutes: 10)
  send_unclear(tab)
  tab.click("Skip to replay")
  tab.click(switch)
  for (seconds, warning) in [(150, "may be short of water"), (1800, "is aground")] {
    tab.type("Replay time", "{seconds}")
    expect tab.has_text(css(".shoal-warning"), "Nordlys {warning}") and draws(tab, "Nordlys")
  }
}

// Ingrid has changed her plan, but hasn't been quiet for long enough to count as silent.
test "where a hidden ship really was isn't drawn either" {
  tab = open_watch("murky-72")
  replay_at(tab, 280)
  ghosts = tab.count(css(".real"))
  tab.click(switch)
  expect not draws(tab, "Ingrid") and tab.count(css(".real")) == ghosts - 1
}
