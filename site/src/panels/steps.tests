// Steps that the panels' tests share.
import test_tabs { BrowserTab, open_tab }

// Takes the watch over this many seconds in, and tries an advisory.
pub fn try_at(tab: BrowserTab, seconds: Int, ship: Str, turn: Int, knots: Int, minutes: Int = 10) {
  tab.click("Skip to replay")
  tab.type("Replay time", "{seconds}")
  tab.click("Take over from here")
  tab.press_in("{ship} on the chart", "enter")
  tab.click("Try an advisory")
  tab.type("Turn", "{turn}")
  tab.type("Speed", "{knots}")
  tab.click("{minutes} min")
}

// The replay of a watch whose only call is this advisory, which isn't clear.
pub fn replay_of(
  watch: Str,
  seconds: Int,
  ship: Str,
  turn: Int,
  knots: Int,
  minutes: Int,
) -> BrowserTab {
  tab = open_tab("/?watch={watch}")
  try_at(tab, seconds, ship, turn, knots, minutes: minutes)
  for step in ["Send anyway", "Send it", "Skip to replay"] { tab.click(step) }
  tab
}
