import test_tabs { BrowserTab, css, open_tab, wait }
import ../rules/traffic { Traffic }
import ../rules/voyage { Advice }
import ../world/dealer { Level, Number }
import ../world/scenarios { Scenario }
import ../world/strait
import ../world/watch { Watch }
import ./steps { try_at }

with test_tabs

fn advising(ship: Str) -> BrowserTab {
  tab = open_tab("/")
  tab.click("{ship} on the chart")
  tab.click("Try an advisory")
  tab
}

const caveat =
  "This takes every ship to keep her plan, and can't allow for one that hasn't reported yet."

fn verdict_on(tab: BrowserTab) -> List<Text> { tab.texts(css(".verdict strong, .verdict li")) }

test "a ship's card gives her last report, and how far out it may be" {
  tab = open_tab("/")
  tab.click("Girl Morag on the chart")
  expect tab.texts(css(".ship-card hgroup p")) == ["Trawler · draws 3.8 m · responds in 40 s"]
  expect tab.texts(css(".facts dd")) == ["128°", "4.0 kn", "3 min 20 s", "±380 m"]
}

test "an advisory that changes nothing leaves the conflict, and slowing the ferry clears it" {
  tab = advising("Kittiwake")
  expect verdict_on(tab) == ["Not clear: close pass", "Still 130 m from Aldebaran in 8 min 50 s."]
  tab.type("Speed", "5")
  expect verdict_on(tab)[0] == "Clear" and tab.count(css(".proposal.tone-clear")) == 1
  tab.click("4 min")
  expect verdict_on(tab)[0].starts_with("Not clear") and tab.count(css(".proposal .meeting")) == 1
}

test "a turn into another ship's path names the new conflict" {
  tab = advising("Nordlys")
  expect verdict_on(tab)[0] == "Clear"
  tab.type("Turn", "-60")
  expect tab.is_visible("204°, 60° to port")
  tab.click("Corvina on the chart")
  tab.click("Try an advisory")
  tab.type("Speed", "2")
  tab.click("10 min")
  expect verdict_on(tab).any(line => line.starts_with("New:") and line.contains("Aldebaran"))
}

test "a turn toward a bank isn't clear, and the chart shows where" {
  tab = advising("Nordlys")
  tab.type("Turn", "60")
  tab.click("10 min")
  expect verdict_on(tab)[0] == "Not clear: too shallow"
  expect verdict_on(tab)[1].starts_with("She needs 15.1 m of water")
  expect tab.count(css(".grounding")) == 1
}

test "the clock is held while an advisory is tried, and goes on once it's discarded" {
  tab = open_tab("/")
  tab.click("Run")
  tab.click("Kittiwake on the chart")
  tab.click("Try an advisory")
  wait(5s)
  expect tab.texts(css("[role=timer]")) == ["09:00:00"]
  tab.click("Discard")
  wait(1100ms)
  expect tab.texts(css("[role=timer]")) == ["09:00:30"]
}

test "a draft survives a second click on its ship, but never passes to another" {
  tab = advising("Kittiwake")
  tab.type("Speed", "5")
  tab.click("Kittiwake on the chart")
  expect tab.value("Speed") == "5"
  tab.click("Samson on the chart")
  expect verdict_on(tab).is_empty() and tab.count(css(".proposal")) == 0
}

test "each wedge and each piece of a slider has the color of the verdict that it leads to" {
  tab = advising("Kittiwake")
  var seen = Set<Text>()
  for turn in -90..=90 by 15 {
    tone = ["clear", "possible", "close", "shoal"].first_where(
      name => tab.count(css(".fan .tone-{name}[data-turn='{turn}']")) == 1
    ) else panic("no wedge for {turn}")
    expect tab.count(css("label:first-of-type .tone-{tone}[data-setting='{turn}']")) == 1
    tab.type("Turn", "{turn}")
    expect tab.count(css(".verdict.tone-{tone}")) == 1
    expect tab.count(css("label:last-of-type .tone-{tone}[data-setting='15']")) == 1
    seen.add(tone)
  }

  expect seen.size >= 3
}

test "a click on a wedge sets the turn" {
  tab = advising("Kittiwake")
  tab.click(css(".fan [data-turn='-5']"))
  expect tab.value("Turn") == "-5" and tab.is_visible("179°, 5° to port")
}

// Tries a ten-minute advisory, this many seconds into a watch in which no call has been made.
fn trying(watch: Str, seconds: Int, ship: Str, turn: Int, knots: Int) -> BrowserTab {
  tab = open_tab("/")
  tab.click("New watch")
  tab.click(watch)
  try_at(tab, seconds, ship, turn, knots)
  tab
}

test "a hard turn isn't clear if the way back crosses a bank, though that's over 20 minutes off" {
  tab = trying("Ferry hour", 0, "Goliath", 80, 6)
  for turn in [80, 85, 90] {
    tab.type("Turn", "{turn}")
    expect verdict_on(tab)[0] == "Not clear: too shallow"
    expect tab.count(css(".fan .tone-shoal[data-turn='{turn}']")) == 1
    expect tab.count(css("label:first-of-type .tone-shoal[data-setting='{turn}']")) == 1
    expect tab.count(css("label:last-of-type .tone-shoal[data-setting='6']")) == 1
  }
}

test "the way back is judged for a ferry and a tanker too" {
  (watch, ship, turn, knots) =
    each(("Ferry hour", "Sanderling", 90, 15), ("Fog", "Nordlys", -85, 11))
  expect verdict_on(trying(watch, 0, ship, turn, knots))[0] == "Not clear: too shallow"
}

test "a gentler turn is clear, and she stays afloat to the end of the watch" {
  tab = trying("Ferry hour", 0, "Goliath", 35, 6)
  expect verdict_on(tab) == [
    "Clear",
    "She keeps clear of every charted ship for 20 minutes.",
    "She has at least 7.5 m of water until she's back on her route, in harbor or off the chart.",
    caveat,
  ]
  tab.click("Send advisory")
  tab.click("Skip to replay")
  tab.type("Replay time", "1800")
  expect tab.is_visible("Goliath on the chart") and tab.count(css(".shoal-warning")) == 0
}

// She answers after 90 seconds, with a fresh position that leaves her 75 m more room.
test "the verdict and the warning both give the time of a bank that's over 20 minutes off" {
  tab = trying("Ferry hour", 0, "Goliath", 90, 6)
  expect verdict_on(tab)[1] == "She needs 7.5 m of water, and may have less in 21 min 50 s."
  tab.click("Send anyway")
  tab.click("Send it")
  tab.click("Run")
  wait(3100ms)
  expect tab.texts(css(".shoal-warning")) == ["Goliath may be short of water in 21 min."]
}

test "a turn along the chart's side isn't clear, since she may not quite leave it" {
  (watch, seconds, ship, turn, knots) =
    each(("Ferry hour", 420, "Saga Pearl", 85, 16), ("Forenoon", 300, "Nordlys", -90, 13))
  expect verdict_on(trying(watch, seconds, ship, turn, knots))[0] == "Not clear: too shallow"
}

test "following her route out of the strait, or into harbor, is clear" {
  (ship, knots) = each(("Nordlys", 13), ("Kittiwake", 5))
  tab = trying("Forenoon", 0, ship, 0, knots)
  tab.click("7 min")
  expect verdict_on(tab)[0] == "Clear"
}

// Grey Petrel's transponder is dead, so nothing says whether she took the first.
test "an advisory isn't clear if an earlier one that she never answered would spoil it" {
  tab = trying("Fog", 0, "Grey Petrel", -60, 14)
  for step in ["Send anyway", "Send it", "Run"] { tab.click(step) }
  wait(5100ms)
  tab.click("Try an advisory")
  tab.type("Turn", "-15")
  expect verdict_on(tab)[0] == "Not clear: close pass"
  expect tab.texts(css("[role=timer]")) == ["03:02:30"]
  for duration in ["7 min", "10 min"] {
    tab.click(duration)
    expect verdict_on(tab)[0] == "Not clear: close pass"
    expect verdict_on(tab).last()
      == "That's on another way that she may go, drawn dashed. She may have taken your unanswered advisory of 03:00:00."
  }

  // Her track, that other way and its passage are all drawn, and only the track is solid.
  expect tab.attribute(css(".projected"), "d")?.count("M") == 1
  expect tab.attribute(css(".other-way"), "d")?.count("M") == 2
}

test "a verdict about another way says why she may go it, and the chart draws it apart" {
  (watch, seconds, ship, turn, knots, why, stops) = each(
    (
      "ferry-hour",
      1080,
      "Thalassa",
      -20,
      12,
      "She may be late at the end of her route, or just miss it and sail on.",
      0,
    ),
    (
      "murky-11",
      0,
      "Belle Isle",
      20,
      11,
      "A few meters could decide which way she turns for her route.",
      0,
    ),
    (
      "murky-10",
      240,
      "Meridian",
      0,
      13,
      "She's silent, so she may still be at the end of her route.",
      1,
    ),
  )

  tab = open_tab("/?watch={watch}")
  try_at(tab, seconds, ship, turn, knots)
  expect verdict_on(tab).last() == "That's on another way that she may go, drawn dashed. {why}"
  expect tab.count(css(".other-way")) == 1 + stops and tab.count(css(".stop")) == stops
  tab.click("Discard")
  expect tab.count(css(".other-way")) == 0
}

fn steering(ship: Contact, turn: Int, knots: Int) -> Advice {
  course = if turn == 0 { none } else { some((ship.course() + turn).floor_mod(360)) }
  Advice { course, knots, minutes: 10 }
}

fn named(standing: Watch, name: Str) -> Contact {
  standing.outlook().contacts.first_where(ship => ship.report.vessel.name == name)
    else panic("{name} is on the chart")
}

fn trial_of(traffic: Traffic, ship: Contact, turn: Int, knots: Int) -> Trial {
  Trial(traffic, ship.id(), steering(ship, turn, knots), strait.bottom)
    else panic("she's on the chart")
}

fn has_tone(tab: BrowserTab, parent: Str, piece: Str, tried: Trial) -> Bool {
  tab.count(css("{parent} .tone-{tried.verdict().name}{piece}")) == 1
}

// A watch is stood beside the page. One ship is sent an advisory, and another is tried while it's
// still unanswered.
test "the page shows the verdict that the rules give, in every place that it shows one" {
  (scenario, now, (first, first_turn), (name, turn, knots), verdict) = each(
    (Scenario.forenoon, 0, ("Corvina", 0), ("Aldebaran", 0, 12), "close"),
    (Scenario.forenoon, 300, ("Aldebaran", 85), ("Kittiwake", -30, 9), "close"),
    (Scenario.ferry_hour, 600, ("Mistral", -35), ("Goliath", 85, 8), "shoal"),
    (Scenario.fog, 300, ("Grey Petrel", -60), ("Sanderling", -10, 8), "possible"),
    (Scenario.fog, 1500, ("Nordlys", 20), ("Providence", 0, 5), "clear"),
  )

  var standing = copy Watch(scenario.scripts()).play_out(scenario.scripts())[now / 10]
  (earlier, ship) = (named(standing, first), named(standing, name))
  tab = trying(scenario.title(), now, first, first_turn, 2)
  for step in ["Send advisory", "Send anyway", "Send it"] {
    if tab.is_visible(step) { tab.click(step) }
  }

  standing.radio(earlier.report.vessel, steering(earlier, first_turn, 2))
  tab.press_in("{name} on the chart", "enter")
  tab.click("Try an advisory")
  tab.type("Turn", "{turn}")
  tab.type("Speed", "{knots}")
  tab.click("10 min")

  traffic = standing.traffic()
  tried = trial_of(traffic, ship, turn, knots)
  expect tried.verdict().name == verdict
  expect verdict_on(tab)[0] == tried.verdict().label
  expect tab.has_text(css(".verdict"), "She keeps clear") == tried.is_clear()
  expect tab.is_visible("Send advisory") == tried.is_clear()
  expect has_tone(tab, ".ship-card", ".verdict", tried)
    and has_tone(tab, ".chart", ".proposal", tried)
  for other in -90..=90 by 5 {
    turned = trial_of(traffic, ship, other, knots)
    expect has_tone(tab, ".fan", "[data-turn='{other}']", turned)
    expect has_tone(tab, "label:first-of-type", "[data-setting='{other}']", turned)
  }

  for other in 2..=ship.report.vessel.kind.top_knots {
    expect has_tone(
      tab,
      "label:last-of-type",
      "[data-setting='{other}']",
      trial_of(traffic, ship, turn, other),
    )
  }
}

// Nordlys is reckoned to skirt The Calf and sail on, but would really go aground there.
test "a pass with a ship that isn't on her expected track says so" {
  tab = trying("Fog", 0, "Nordlys", 50, 14)
  for step in ["7 min", "Send anyway", "Send it", "Run"] { tab.click(step) }
  wait(5700ms)
  tab.press_in("Sanderling on the chart", "enter")
  tab.click("Try an advisory")
  tab.type("Turn", "70")
  tab.type("Speed", "14")
  expect verdict_on(tab) == [
    "Not clear: close pass",
    "Still 460 m from Nordlys in 15 min 40 s, if that ship stops or turns.",
  ]
}

// Hanse Trader is aground on The Sisters, but is reckoned to have crossed them into deep water.
test "an advisory isn't clear for a ship that may have gone aground since her report" {
  tab = trying("Forenoon", 300, "Hanse Trader", -60, 17)
  for step in ["7 min", "Send anyway", "Send it", "Skip to replay"] { tab.click(step) }
  expect tab.has_text(css(".aground"), "Hanse Trader went aground at 09:14:")
  tab.type("Replay time", "920")
  tab.click("Take over from here")
  tab.press_in("Hanse Trader on the chart", "enter")
  tab.click("Try an advisory")
  expect verdict_on(tab)[..2]
    == ["Not clear: too shallow", "She needs 12.4 m of water, and may have less now."]
  expect tab.count(css(".fan .tone-clear")) == 0
  expect tab.texts(css(".shoal-warning")) == ["Hanse Trader may be short of water now."]
}

// Goliath passes at 150 m too, but not for 19 minutes.
test "a verdict gives the first of two close passes with a ship, and says that another follows" {
  tab = open_tab("/?watch=ferry-hour")
  try_at(tab, 520, "Mistral", 25, 3)
  expect verdict_on(tab)[0] == "Not clear: too shallow"
  expect verdict_on(tab)[2..] == [
    "Still 350 m from Goliath in 4 min 40 s, and again later.",
    "New: 380 m from Cape Orange in 17 min 50 s.",
  ]
  expect tab.texts(css(".figures")) == ["350 m · 4:40", "380 m · 17:50"]
}

// It would be 300 m, in 17 min 50 s, if Deneb stopped or turned.
test "a verdict gives close passes that are sure with no if, though another way comes nearer" {
  tab = open_tab("/?watch=light-375")
  try_at(tab, 0, "Fulmar", 25, 2, minutes: 4)
  expect verdict_on(tab)
    == ["Not clear: close pass", "Still 480 m from Deneb in 3 min 40 s, and again later."]
}

test "a verdict's if goes just when the ship's expected track comes within 500 m" {
  tab = open_tab("/?watch=ferry-hour")
  try_at(tab, 990, "Baltic Wren", 0, 19, minutes: 7)
  expect verdict_on(tab) == [
    "Not clear: close pass",
    "New: 430 m from Thalassa in 19 min.",
    "Still 530 m from Guillemot in 9 min 10 s, too near for their uncertainty.",
  ]
  tab.type("Speed", "18")
  expect verdict_on(tab)[..2] == [
    "Not clear: close pass",
    "New: 470 m from Thalassa in 19 min 20 s, if that ship stops or turns.",
  ]
}

// Calypso has changed her plan in silence, and Pegasus would pass 50 m from her.
test "a clear verdict says what it can't foresee, and fits the window with its button" {
  tab = open_tab("/?watch=murky-499")
  tab.resize(1440, 900)
  try_at(tab, 230, "Pegasus", -30, 13, minutes: 7)
  expect verdict_on(tab) == [
    "Clear",
    "She keeps clear of every charted ship for 20 minutes.",
    "She has at least 12.0 m of water until she's back on her route, in harbor or off the chart.",
    caveat,
  ]
  expect tab.bounding_box(css(".encounters")).y > 0.0
  for part in [".verdict", ".ship-card .primary"] {
    box = tab.bounding_box(css(part))
    expect (part, box.y + box.height <= 900.0) is (_, true)
  }

  buttons = tab.bounding_box(css(".ship-card .row"))
  tab.type("Turn", "0")
  expect verdict_on(tab).size == 2 and tab.bounding_box(css(".ship-card .row")) == buttons
}

test "every verdict that's clear ends with what it takes for granted, and no other has that" (
  level: Level,
  number: Number,
  pick: u8,
) {
  set_time_limit(120s)
  charted = Watch(Scenario.numbered(level, number).scripts()).outlook().contacts
  ships = charted.filter(ship => ship.is_under_way())
  tab = open_tab("/?watch={level.name}-{number}")
  tab.press_in("{ships[pick % ships.size].report.vessel.name} on the chart", "enter")
  tab.click("Try an advisory")
  for turn in -90..=90 by 30 {
    tab.type("Turn", "{turn}")
    lines = verdict_on(tab)
    expect lines.find(caveat) == if lines[0] == "Clear" { some(lines.size - 1) } else { none }
  }
}
