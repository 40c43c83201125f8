// The steps and readings that the page's tests share.
import test_tabs { BrowserTab, css, open_tab, wait }

// `watch` is its name in an address, such as "busy-417".
pub fn open_watch(watch: Str) -> BrowserTab { open_tab("/?watch={watch}") }

pub fn begin_named(tab: BrowserTab, title: Str) {
  tab.click("New watch")
  tab.click(title)
}

pub fn begin_numbered(tab: BrowserTab, level: Str, number: Str) {
  tab.click("New watch")
  tab.click(level)
  tab.type("Number", number)
  tab.click("Start")
}

pub fn replay_at(tab: BrowserTab, seconds: Int) {
  tab.click("Skip to replay")
  tab.type("Replay time", "{seconds}")
}

// This is the quick way to any moment of a watch.
pub fn take_over_at(tab: BrowserTab, seconds: Int) {
  replay_at(tab, seconds)
  tab.click("Take over from here")
}

// Runs the clock, a tick at a time, until it shows this time.
pub fn run_to(tab: BrowserTab, time: Str) {
  while time_on(tab) < time {
    tab.press("p")
    wait(400ms)
    tab.press("p")
  }

  expect time_on(tab) == time
}

// This uses the keyboard, since a click would miss a ship that's under another.
pub fn choose(tab: BrowserTab, ship: Str) { tab.press_in("{ship} on the chart", "enter") }

// A setting that's left out stays as the page first has it.
pub fn try_advisory(
  tab: BrowserTab,
  ship: Str,
  turn: Int? = none,
  knots: Int? = none,
  minutes: Int? = none,
) {
  choose(tab, ship)
  tab.click("Try an advisory")
  if turn is some(setting) { tab.type("Turn", "{setting}") }
  if knots is some(setting) { tab.type("Speed", "{setting}") }
  if minutes is some(setting) { tab.click("{setting} min") }
}

// The page asks first, when an advisory isn't clear.
pub fn send_unclear(tab: BrowserTab) {
  tab.click("Send anyway")
  tab.click("Send it")
}

pub fn send_clear_or_not(tab: BrowserTab) {
  if tab.is_visible("Send advisory") { tab.click("Send advisory") } else { send_unclear(tab) }
}

// An advisory that's being tried, this many seconds into a watch in which no call has been made.
pub fn trial_of(
  watch: Str,
  seconds: Int,
  ship: Str,
  turn: Int,
  knots: Int,
  minutes: Int,
) -> BrowserTab {
  tab = open_watch(watch)
  take_over_at(tab, seconds)
  try_advisory(tab, ship, turn: turn, knots: knots, minutes: minutes)
  tab
}

// The replay of a watch whose only call is this advisory, which isn't clear.
pub fn replay_of(
  watch: Str,
  seconds: Int,
  ship: Str,
  turn: Int,
  knots: Int,
  minutes: Int,
) -> BrowserTab {
  tab = trial_of(watch, seconds, ship, turn, knots, minutes)
  send_unclear(tab)
  tab.click("Skip to replay")
  tab
}

pub fn time_on(tab: BrowserTab) -> Text { tab.texts(css("[role=timer]")).join("|") }
pub fn title_on(tab: BrowserTab) -> Text { tab.texts(css(".watch-title")).join("|") }

// The heading, and then each line.
pub fn verdict_on(tab: BrowserTab) -> List<Text> { tab.texts(css(".verdict strong, .verdict li")) }

// Opens the debrief's close pass that has these words in its title.
pub fn story_of(tab: BrowserTab, title: Str) -> Text {
  tab.click(css(".finding .title", showing: title))
  tab.texts(css(".story")).join("|")
}
