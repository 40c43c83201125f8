import test_tabs { BrowserTab, css, open_tab }
import ../rules/outlook { Outlook }
import ../rules/samples { plot_of }
import ../steps {
  choose, open_watch, replay_of, send_unclear, story_of, time_on, trial_of, try_advisory,
  verdict_on,
}
import ../world/dealer { Level, Number }
import ../world/incidents { ClosePass }
import ../world/review { findings }
import ../world/sample_watches { left_alone }
import ../world/strait

with test_tabs

test "the debrief says when each close pass became foreseeable, and goes there" {
  tab = open_tab("/")
  tab.click("Skip to replay")
  expect tab.is_visible("3 close passes")
  expect tab.texts(css(".finding .title span"))
    == ["110 m at 09:08:50", "190 m at 09:16:30", "40 m at 09:24:00"]
  tab.click(css(".finding:last-child .title"))
  expect tab.texts(css(".story")) == [
    "Foreseeable from 09:16:30, 6 min 40 s before they were too close. That's when Sanderling first reported.",
  ]
  expect time_on(tab) == "09:16:30"

  // The warning is 990 / 1390 of the way across, and a pass of 25 to 49 m is one step up.
  expect tab.attribute(css(".foreseen"), "d") == "M252 8V88"
  curve = tab.attribute(css(".predicted"), "d") else ""
  expect curve.starts_with("M252 ") and curve.ends_with("L336 87")
  tab.click("Go to the pass")
  expect time_on(tab) == "09:24:00"
}

test "a clear advisory takes its close pass out of the debrief" {
  tab = open_tab("/")
  try_advisory(tab, "Kittiwake", knots: 5)
  tab.click("Send advisory")
  tab.click("Skip to replay")
  expect tab.texts(css(".finding b")) == ["1. Samson · Hanse Trader", "2. Corvina · Sanderling"]
  expect tab.is_visible("With nobody on watch, there would have been 3\u{a0}close passes.")
}

test "a grounding is in the debrief" {
  tab = open_tab("/")
  try_advisory(tab, "Nordlys", turn: 90, minutes: 10)
  send_unclear(tab)
  tab.click("Skip to replay")
  expect tab.has_text(css(".aground"), "Nordlys went aground at 09:")
  tab.type("Replay time", "1800")
  expect tab.texts(css(".shoal-warning")) == ["Nordlys is aground."]
}

// She comes within 500 m of Sanderling as she turns, and again when she has gone aground.
fn after_turning_baltic_wren() -> BrowserTab {
  tab = replay_of("ferry-hour", 330, "Baltic Wren", 70, 19, 7)
  expect tab.texts(css(".aground")) == ["Baltic Wren went aground at 17:13:40."]
  tab.click("4. Sanderling · Baltic Wren 450\u{a0}m at 17:14:20")
  tab
}

test "a pass with a ship that's bound for a bank is warned of, and was foreseeable" {
  tab = after_turning_baltic_wren()
  tab.type("Replay time", "780")
  expect tab.has_text(css(".shoal-warning"), "Baltic Wren may be short of water")
  expect tab.texts(css(".encounters tr"))
    .has("Possible Sanderling · Baltic Wren, if one stops or turns 340 m 1:40")
  expect tab.count(css(".meeting.tone-possible")) == 1
    and tab.count(css(".tone-possible .approach")) == 0
  expect tab.has_text(css(".story"), "Foreseeable from")
}

// Their first pass was on the list from the start, and lasted until 17:10:50.
test "two ships' second close pass isn't dated from the warning of their first" {
  expect after_turning_baltic_wren().texts(css(".story")) == [
    "Foreseeable from 17:10:50, 3 min 30 s before they were too close. That's when their last close pass ended.",
  ]
}

// Baltic Wren is sped up until she overtakes Thalassa. She answers after 80 seconds.
test "a pass that an advisory set up is put down to it, though it was nearest 20 minutes ahead" {
  tab = replay_of("ferry-hour", 460, "Baltic Wren", 0, 19, 10)
  expect story_of(tab, "Thalassa · Baltic Wren")
    == "Foreseeable from 17:09:00, 18 min before they were too close. It became close at 17:09:00, when Baltic Wren took your advisory."
}

test "a pass that's under 8 minutes off isn't said to have just come within 20" {
  tab = open_watch("fog")
  for step in ["Skip to replay", "5. Samson · Valparaiso 190\u{a0}m at 03:21:20"] {
    tab.click(step)
  }

  expect tab.texts(css(".story")) == [
    "Foreseeable from 03:11:50, 7 min 40 s before they were too close. By then the reports were too old to rule it out.",
  ]
}

test "a ship that's aground keeps her heading, however old her report is" {
  tab = after_turning_baltic_wren()
  choose(tab, "Baltic Wren")
  var courses = Set<Text>()
  for seconds in 1200..=1300 by 10 {
    tab.type("Replay time", "{seconds}")
    courses.add(tab.texts(css(".facts dd"))[0])
  }

  expect courses.size == 1
}

// Their row goes from "Safe, 660 m" to "Close, 400 m" as she answers.
test "a pass that your advisory made isn't blamed on old reports" {
  tab = replay_of("busy-570", 0, "Wayfarer", -65, 18, 4)
  expect tab.texts(css(".finding .title")).has("1. Wayfarer · Lyra 400 m at 16:03:20")
  expect story_of(tab, "Wayfarer · Lyra")
    == "Foreseeable from 16:01:20, 1 min 20 s before they were too close. It became close at 16:01:20, when Wayfarer took your advisory."
}

test "a possible pass that your advisory made close isn't blamed on the console's 20 minutes" {
  tab = replay_of("light-297", 480, "Ulysses", 10, 5, 7)
  expect story_of(tab, "Rigel")
    == "Foreseeable from 11:09:10, 7 min before they were too close. It became close at 11:09:20, when Ulysses took your advisory."
}

test "a possible pass that your advisory made close isn't blamed on the handover" {
  tab = replay_of("busy-620", 0, "Ulysses", -65, 18, 10)
  expect story_of(tab, "Altair · Ulysses")
    == "Foreseeable from 16:00:00, 1 min 10 s before they were too close. It became close at 16:00:30, when Ulysses took your advisory."
}

test "an advisory that only made a pass possible is named as what began its warning" {
  tab = trial_of("fog", 240, "Valparaiso", -5, 11, 10)
  expect verdict_on(tab) == [
    "Not clear: possible close pass",
    "New: 760 m from Samson in 19 min 50 s, too near for their uncertainty.",
  ]
  send_unclear(tab)
  tab.click("Skip to replay")
  expect tab.texts(css(".finding .title"))
    .any(it => it.ends_with("Samson · Valparaiso 230 m at 03:21:00"))
  expect story_of(tab, "Samson · Valparaiso")
    == "Foreseeable from 03:05:20, 14 min before they were too close. That's when Valparaiso took your advisory."
  tab.click("Go to the pass")
  expect time_on(tab) == "03:21:00"
  tab.click("Go to the warning")
  expect time_on(tab) == "03:05:20"
}

// They're 2,390 m apart at 16:16:40.
test "ships that drew well clear between two close passes aren't said not to have" {
  tab = replay_of("busy-157", 430, "Redshank", -90, 9, 4)
  expect tab.texts(css(".finding .title"))
    .any(it => it.ends_with("Capella · Redshank 260 m at 16:29:10"))
  expect story_of(tab, "at 16:29:10")
    == "Foreseeable from 16:10:10, 15 min 50 s before they were too close. That's when their last close pass ended."
  expect story_of(tab, "at 16:08:30").ends_with("It was on the list when you came on watch.")
}

// Whether the record bears out these words, of a warning that began at `time`. Words that aren't
// here are false, so a new reason has to come with its check.
fn is_borne_out(told: Str, pass: ClosePass, time: Int, moments: [Watch]) -> Bool {
  if time == 0 { return told == "It was on the list when you came on watch." }

  (before, known) = (moments[time / 10 - 1].known, moments[time / 10].known)
  for vessel in [pass.first, pass.second] {
    (last, latest) = (before.contact(vessel.id), known.contact(vessel.id))
    if told == "That's when {vessel.name} first reported." { return last is none }
    gap = words.span((latest?.taken else 0) - (last?.taken else 0))
    if told == "It showed when {vessel.name} reported, after a gap of {gap}." {
      return last != latest
    }
  }

  // Neither of the last two needs any news, so it would be a conflict on the old reports too.
  unchanged = Outlook(plot_of(before.contacts(), now: time), strait.bottom).encounters.first_where(
    it => it.involves(pass.first.id) and it.involves(pass.second.id) and it.pass.is_conflict()
  )
  match told {
    "That's when their last close pass ended." =>
      close_passes(moments).any(other => other.pair() == pass.pair() and other.ended == time)
    "That's when it came within the console's 20\u{a0}minutes." => unchanged?.pass.seconds() == 1190
    "By then the reports were too old to rule it out." => unchanged is not none
    else => false
  }
}

fn false_reasons(level: Level, number: Number) -> List<Text> {
  moments = left_alone(Scenario.numbered(level, number).scripts())
  findings(moments).filter_map(finding => {
    warning = try finding.warning
    told = reason(warning)
    if is_borne_out(told, finding.pass, warning.time, moments) { none } else { told }
  })
}

test "every reason that the debrief gives for an unattended watch is true" (
  level: Level,
  number: Number,
) {
  set_time_limit(120s)
  expect false_reasons(level, number) == []
}

// Few watches have one, so it's seldom drawn.
test "the reason that the debrief gives for two ships' second close pass is true" {
  expect false_reasons(:murky, 263) == []
}
