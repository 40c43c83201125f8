import test_tabs { BrowserTab, css, open_tab, wait }
import ../rules/traffic { Traffic }
import ../steps {
  open_watch, replay_at, replay_of, run_to, send_clear_or_not, send_unclear, take_over_at, time_on,
  trial_of, try_advisory, verdict_on,
}
import ../world/dealer { Level, Number }
import ../world/hindsight { advice_for }
import ../world/naming { link_name }
import ../world/sample_watches { ship_named, watch_at }
import ../world/scenarios { Scenario }
import ../world/strait
import ../world/watch { Watch }

with test_tabs

const caveat =
  "This takes every ship to keep her plan, and can't allow for one that hasn't reported yet."

test "an advisory that changes nothing leaves the conflict, and slowing the ferry clears it" {
  tab = open_tab("/")
  try_advisory(tab, "Kittiwake")
  expect verdict_on(tab) == ["Not clear: close pass", "Still 130 m from Aldebaran in 8 min 50 s."]
  tab.type("Speed", "5")
  expect verdict_on(tab)[0] == "Clear" and tab.count(css(".proposal.tone-clear")) == 1
  tab.click("4 min")
  expect verdict_on(tab)[0].starts_with("Not clear") and tab.count(css(".proposal .meeting")) == 1
}

test "a turn into another ship's path names the new conflict" {
  tab = open_tab("/")
  try_advisory(tab, "Nordlys")
  expect verdict_on(tab)[0] == "Clear"
  tab.type("Turn", "-60")
  expect tab.is_visible("204°, 60° to port")
  try_advisory(tab, "Corvina", knots: 2, minutes: 10)
  expect verdict_on(tab).any(line => line.starts_with("New:") and line.contains("Aldebaran"))
}

test "a turn toward a bank isn't clear, and the chart shows where" {
  tab = open_tab("/")
  try_advisory(tab, "Nordlys", turn: 60, minutes: 10)
  expect verdict_on(tab)[0] == "Not clear: too shallow"
  expect verdict_on(tab)[1].starts_with("She needs 15.1 m of water")
  expect tab.count(css(".grounding")) == 1
}

test "the clock is held while an advisory is tried, and goes on once it's discarded" {
  tab = open_tab("/")
  tab.click("Run")
  try_advisory(tab, "Kittiwake")
  wait(5s)
  expect time_on(tab) == "09:00:00"
  tab.click("Discard")
  wait(1100ms)
  expect time_on(tab) == "09:00:30"
}

test "the bar says that the clock is held, for just as long as it is" {
  tab = open_tab("/")
  tab.resize(1440, 900)
  try_advisory(tab, "Kittiwake")
  expect tab.is_visible("Clock held for your advisory")
  tab.click("Discard")
  expect not tab.is_visible("Clock held for your advisory")
}

test "a draft survives a second click on its ship, but never passes to another" {
  tab = open_tab("/")
  try_advisory(tab, "Kittiwake", knots: 5)
  tab.click("Kittiwake on the chart")
  expect tab.value("Speed") == "5"
  tab.click("Samson on the chart")
  expect verdict_on(tab).is_empty() and tab.count(css(".proposal")) == 0
}

test "each wedge and each piece of a slider has the color of the verdict that it leads to" {
  tab = open_tab("/")
  try_advisory(tab, "Kittiwake")
  var seen = Set<Text>()
  for turn in -90..=90 by 15 {
    tone = ["clear", "possible", "close", "shoal"].first_where(
      name => tab.count(css(".fan .tone-{name}[data-turn='{turn}']")) == 1
    ) else panic("no wedge for {turn}")
    expect tab.count(css("label:first-of-type .tone-{tone}[data-setting='{turn}']")) == 1
    tab.type("Turn", "{turn}")
    expect tab.count(css(".verdict.tone-{tone}")) == 1
    expect tab.count(css("label:last-of-type .tone-{tone}[data-setting='15']")) == 1
    seen.add(tone)
  }

  expect seen.size >= 3
}

test "a click on a wedge sets the turn" {
  tab = open_tab("/")
  try_advisory(tab, "Kittiwake")
  tab.click(css(".fan [data-turn='-5']"))
  expect tab.value("Turn") == "-5" and tab.is_visible("179°, 5° to port")
}

test "a hard turn isn't clear if the way back crosses a bank, though that's over 20 minutes off" {
  tab = trial_of("ferry-hour", 0, "Goliath", 80, 6, 10)
  for turn in [80, 85, 90] {
    tab.type("Turn", "{turn}")
    expect verdict_on(tab)[0] == "Not clear: too shallow"
    expect tab.count(css(".fan .tone-shoal[data-turn='{turn}']")) == 1
    expect tab.count(css("label:first-of-type .tone-shoal[data-setting='{turn}']")) == 1
    expect tab.count(css("label:last-of-type .tone-shoal[data-setting='6']")) == 1
  }
}

test "the way back is judged for a ferry and a tanker too" {
  (watch, ship, turn, knots) =
    each(("ferry-hour", "Sanderling", 90, 15), ("fog", "Nordlys", -85, 11))
  expect verdict_on(trial_of(watch, 0, ship, turn, knots, 10))[0] == "Not clear: too shallow"
}

test "a gentler turn is clear, and she stays afloat to the end of the watch" {
  tab = trial_of("ferry-hour", 0, "Goliath", 35, 6, 10)
  expect verdict_on(tab) == [
    "Clear",
    "She keeps clear of every charted ship for 20 minutes.",
    "She has at least 7.5 m of water until she's back on her route, in harbor or off the chart.",
    caveat,
  ]
  tab.click("Send advisory")
  replay_at(tab, 1800)
  expect tab.is_visible("Goliath on the chart") and tab.count(css(".shoal-warning")) == 0
}

// She answers after 90 seconds, with a fresh position that leaves her 75 m more room.
test "the verdict and the warning both give the time of a bank that's over 20 minutes off" {
  tab = trial_of("ferry-hour", 0, "Goliath", 90, 6, 10)
  expect verdict_on(tab)[1] == "She needs 7.5 m of water, and may have less in 21 min 50 s."
  send_unclear(tab)
  tab.click("Run")
  wait(3100ms)
  expect tab.texts(css(".shoal-warning")) == ["Goliath may be short of water in 21 min."]
}

test "a turn along the chart's side isn't clear, since she may not quite leave it" {
  (watch, seconds, ship, turn, knots) =
    each(("ferry-hour", 420, "Saga Pearl", 85, 16), ("forenoon", 300, "Nordlys", -90, 13))
  expect verdict_on(trial_of(watch, seconds, ship, turn, knots, 10))[0] == "Not clear: too shallow"
}

test "following her route out of the strait, or into harbor, is clear" {
  (ship, knots) = each(("Nordlys", 13), ("Kittiwake", 5))
  tab = trial_of("forenoon", 0, ship, 0, knots, 7)
  expect verdict_on(tab)[0] == "Clear"
}

// Grey Petrel's transponder is dead, so nothing says whether she took the first.
test "an advisory isn't clear if an earlier one that she never answered would spoil it" {
  tab = trial_of("fog", 0, "Grey Petrel", -60, 14, 10)
  send_unclear(tab)
  tab.click("Run")
  wait(5100ms)
  try_advisory(tab, "Grey Petrel", turn: -15)
  expect verdict_on(tab)[0] == "Not clear: close pass"
  expect time_on(tab) == "03:02:30"
  for duration in ["7 min", "10 min"] {
    tab.click(duration)
    expect verdict_on(tab)[0] == "Not clear: close pass"
    expect verdict_on(tab).last()
      == "That's on another way that she may go, drawn dashed. She may have taken your unanswered advisory of 03:00:00."
  }

  // Her track, that other way and its passage are all drawn, and only the track is solid.
  expect tab.attribute(css(".projected"), "d")?.count("M") == 1
  expect tab.attribute(css(".other-way"), "d")?.count("M") == 2
}

test "a verdict says when it takes her to have taken all of her unanswered advisories" {
  tab = open_watch("fog")
  for time in ["03:02:30", "03:05:00"] {
    try_advisory(tab, "Grey Petrel", turn: -30, knots: 14, minutes: 4)
    send_clear_or_not(tab)
    run_to(tab, time)
  }

  expect tab.texts(css(".call b")) == ["No answer", "No answer"]
  try_advisory(tab, "Grey Petrel", turn: 0, knots: 14, minutes: 4)
  expect verdict_on(tab) == [
    "Not clear: possible close pass",
    "New: 910 m from Okhotsk in 4 min 40 s, too near for their uncertainty.",
    "That's on another way that she may go, drawn dashed. She may have taken every one of your unanswered advisories.",
  ]
}

test "a verdict about another way says why she may go it, and the chart draws it apart" {
  (watch, seconds, ship, turn, knots, why, stops) = each(
    (
      "ferry-hour",
      1080,
      "Thalassa",
      -20,
      12,
      "She may be late at the end of her route, or just miss it and sail on.",
      0,
    ),
    (
      "murky-11",
      0,
      "Belle Isle",
      20,
      11,
      "A few meters could decide which way she turns for her route.",
      0,
    ),
    (
      "murky-10",
      240,
      "Meridian",
      0,
      13,
      "She's silent, so she may still be at the end of her route.",
      1,
    ),
  )

  tab = trial_of(watch, seconds, ship, turn, knots, 10)
  expect verdict_on(tab).last() == "That's on another way that she may go, drawn dashed. {why}"
  expect tab.count(css(".other-way")) == 1 + stops and tab.count(css(".stop")) == stops
  tab.click("Discard")
  expect tab.count(css(".other-way")) == 0
}

fn trial_in(traffic: Traffic, ship: Contact, turn: Int, knots: Int) -> Trial {
  Trial(traffic, ship.id(), advice_for(ship, turn, knots, 10), strait.bottom)
    else panic("she's on the chart")
}

fn has_tone(tab: BrowserTab, parent: Str, piece: Str, tried: Trial) -> Bool {
  tab.count(css("{parent} .tone-{tried.verdict().name}{piece}")) == 1
}

// A watch is stood beside the page. One ship is sent an advisory, and another is tried while it's
// still unanswered.
test "the page shows the verdict that the rules give, in every place that it shows one" {
  (scenario, now, (first, first_turn), (name, turn, knots), verdict) = each(
    (Scenario.forenoon, 0, ("Corvina", 0), ("Aldebaran", 0, 12), "close"),
    (Scenario.forenoon, 300, ("Aldebaran", 85), ("Kittiwake", -30, 9), "close"),
    (Scenario.ferry_hour, 600, ("Mistral", -35), ("Goliath", 85, 8), "shoal"),
    (Scenario.fog, 300, ("Grey Petrel", -60), ("Sanderling", -10, 8), "possible"),
    (Scenario.fog, 1500, ("Nordlys", 20), ("Providence", 0, 5), "clear"),
  )

  var standing = watch_at(scenario, now)
  (earlier, ship) = (ship_named(standing, first), ship_named(standing, name))
  tab = trial_of(link_name(scenario), now, first, first_turn, 2, 10)
  send_clear_or_not(tab)
  standing.radio(earlier.report.vessel, advice_for(earlier, first_turn, 2, 10))
  try_advisory(tab, name, turn: turn, knots: knots, minutes: 10)

  traffic = standing.traffic()
  tried = trial_in(traffic, ship, turn, knots)
  expect tried.verdict().name == verdict
  expect verdict_on(tab)[0] == tried.verdict().label
  expect tab.has_text(css(".verdict"), "She keeps clear") == tried.is_clear()
  expect tab.is_visible("Send advisory") == tried.is_clear()
  expect has_tone(tab, ".ship-card", ".verdict", tried)
    and has_tone(tab, ".chart", ".proposal", tried)
  for other in -90..=90 by 5 {
    turned = trial_in(traffic, ship, other, knots)
    expect has_tone(tab, ".fan", "[data-turn='{other}']", turned)
    expect has_tone(tab, "label:first-of-type", "[data-setting='{other}']", turned)
  }

  for other in 2..=ship.report.vessel.kind.top_knots {
    expect has_tone(
      tab,
      "label:last-of-type",
      "[data-setting='{other}']",
      trial_in(traffic, ship, turn, other),
    )
  }
}

// Nordlys is reckoned to skirt The Calf and sail on, but would really go aground there.
test "a pass with a ship that isn't on her expected track says so" {
  tab = trial_of("fog", 0, "Nordlys", 50, 14, 7)
  send_unclear(tab)
  tab.click("Run")
  wait(5700ms)
  try_advisory(tab, "Sanderling", turn: 70, knots: 14)
  expect verdict_on(tab) == [
    "Not clear: close pass",
    "Still 460 m from Nordlys in 15 min 40 s, if that ship stops or turns.",
  ]
}

// Hanse Trader is aground on The Sisters, but is reckoned to have crossed them into deep water.
test "an advisory isn't clear for a ship that may have gone aground since her report" {
  tab = replay_of("forenoon", 300, "Hanse Trader", -60, 17, 7)
  expect tab.has_text(css(".aground"), "Hanse Trader went aground at 09:14:")
  tab.type("Replay time", "920")
  tab.click("Take over from here")
  try_advisory(tab, "Hanse Trader")
  expect verdict_on(tab)[..2]
    == ["Not clear: too shallow", "She needs 12.4 m of water, and may have less now."]
  expect tab.count(css(".fan .tone-clear")) == 0
  expect tab.texts(css(".shoal-warning")) == ["Hanse Trader may be short of water now."]
}

// Goliath passes at 150 m too, but not for 19 minutes.
test "a verdict gives the first of two close passes with a ship, and says that another follows" {
  tab = trial_of("ferry-hour", 520, "Mistral", 25, 3, 10)
  expect verdict_on(tab)[0] == "Not clear: too shallow"
  expect verdict_on(tab)[2..] == [
    "Still 350 m from Goliath in 4 min 40 s, and again later.",
    "New: 380 m from Cape Orange in 17 min 50 s.",
  ]
  expect tab.texts(css(".figures")) == ["350 m · 4:40", "380 m · 17:50"]
}

// It would be 300 m, in 17 min 50 s, if Deneb stopped or turned.
test "a verdict gives close passes that are sure with no if, though another way comes nearer" {
  tab = trial_of("light-375", 0, "Fulmar", 25, 2, 4)
  expect verdict_on(tab)
    == ["Not clear: close pass", "Still 480 m from Deneb in 3 min 40 s, and again later."]
}

test "a verdict's if goes just when the ship's expected track comes within 500 m" {
  tab = trial_of("ferry-hour", 990, "Baltic Wren", 0, 19, 7)
  expect verdict_on(tab) == [
    "Not clear: close pass",
    "New: 430 m from Thalassa in 19 min.",
    "Still 530 m from Guillemot in 9 min 10 s, too near for their uncertainty.",
  ]
  tab.type("Speed", "18")
  expect verdict_on(tab)[..2] == [
    "Not clear: close pass",
    "New: 470 m from Thalassa in 19 min 20 s, if that ship stops or turns.",
  ]
}

// Calypso has changed her plan in silence, and Pegasus would pass 50 m from her.
test "a clear verdict says what it can't foresee, and fits the window with its button" {
  tab = open_watch("murky-499")
  tab.resize(1440, 900)
  take_over_at(tab, 230)
  try_advisory(tab, "Pegasus", turn: -30, knots: 13, minutes: 7)
  expect verdict_on(tab) == [
    "Clear",
    "She keeps clear of every charted ship for 20 minutes.",
    "She has at least 12.0 m of water until she's back on her route, in harbor or off the chart.",
    caveat,
  ]
  expect tab.bounding_box(css(".encounters")).y > 0.0
  for part in [".verdict", ".ship-card .primary"] {
    box = tab.bounding_box(css(part))
    expect (part, box.y + box.height <= 900.0) is (_, true)
  }

  buttons = tab.bounding_box(css(".ship-card .row"))
  tab.type("Turn", "0")
  expect verdict_on(tab).size == 2 and tab.bounding_box(css(".ship-card .row")) == buttons
}

test "every verdict that's clear ends with what it takes for granted, and no other has that" (
  level: Level,
  number: Number,
  pick: u8,
) {
  set_time_limit(120s)
  charted = Watch(Scenario.numbered(level, number).scripts()).outlook().contacts
  ships = charted.filter(ship => ship.is_under_way())
  tab = open_watch("{level.name}-{number}")
  try_advisory(tab, ships[pick % ships.size].report.vessel.name)
  for turn in -90..=90 by 30 {
    tab.type("Turn", "{turn}")
    lines = verdict_on(tab)
    expect lines.find(caveat) == if lines[0] == "Clear" { some(lines.size - 1) } else { none }
  }
}
