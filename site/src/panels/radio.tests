import test_tabs { BrowserTab, css, open_tab, wait }
import ../steps { choose, open_watch, send_unclear, time_on, try_advisory }

with test_tabs

fn calls_in(tab: BrowserTab) -> List<Text> { tab.texts(css(".call > *")) }

test "an empty log says that nobody has been called, by you or by the worked answer" {
  tab = open_watch("light-4")
  expect tab.texts(css(".radio p"))
    == ["You haven't called anyone. An advisory changes a prediction only once the ship answers."]
  for step in ["Skip to replay", "Worked answer"] { tab.click(step) }
  expect time_on(tab) == "11:00:00"
  expect tab.texts(css(".radio p")) == ["The worked answer hasn't called anyone yet."]
}

test "a conflict stays on the list after an advisory is sent, until the ship answers" {
  tab = open_tab("/")
  try_advisory(tab, "Kittiwake", knots: 5)
  tab.click("Send advisory")
  expect calls_in(tab)
    == ["09:00:00", "Kittiwake, follow your route at 5 knots for 7 minutes.", "Waiting…"]
  expect tab.is_disabled("Try an advisory") and tab.is_disabled("Ask her position")
  tab.click("Run")
  wait(800ms)
  expect tab.is_visible("2 conflicts")
  wait(300ms)
  expect tab.is_visible("1 conflict") and calls_in(tab)[2] == "Will comply"
  expect tab.is_visible("She's following your advisory until 09:07:30.")
}

test "an advisory that isn't clear is sent only after a second thought, and may get no answer" {
  tab = open_tab("/")
  try_advisory(tab, "Corvina", turn: 60)
  tab.click("Send anyway")
  tab.click("Keep trying")
  expect calls_in(tab).is_empty() and tab.value("Turn") == "60"
  send_unclear(tab)
  tab.click("Run")
  wait(5100ms)
  expect calls_in(tab)
    == ["09:00:00", "Corvina, steer 144° at 12 knots for 7 minutes.", "No answer"]
  expect tab.is_visible("Corvina doesn't answer.")
}

test "a ship that's advised toward the shallows raises a warning" {
  tab = open_tab("/")
  try_advisory(tab, "Nordlys", turn: 60, minutes: 10)
  send_unclear(tab)
  expect tab.count(css(".shoal-warning")) == 0
  tab.click("Run")
  wait(4100ms)
  expect tab.has_text(css(".shoal-warning"), "Nordlys may be short of water in")
}

test "asking a silent ship for her position shrinks her patch only when she answers" {
  tab = open_tab("/")
  choose(tab, "Girl Morag")
  tab.click("Ask her position")
  tab.click("Run")
  wait(800ms)
  expect tab.texts(css(".facts dd"))[2..] == ["3 min 40 s", "±410 m"]
  wait(300ms)
  expect tab.texts(css(".facts dd"))[2..] == ["0 s", "±40 m"]
  expect calls_in(tab)[1..] == ["Girl Morag, say your position.", "Position given"]
}

test "an advisory is tried against another that hasn't been answered yet" {
  tab = open_tab("/")
  try_advisory(tab, "Aldebaran")
  expect not tab.has_text(css(".verdict"), "Corvina")
  try_advisory(tab, "Corvina", knots: 2, minutes: 10)
  send_unclear(tab)
  try_advisory(tab, "Aldebaran")
  expect tab.has_text(css(".verdict"), "Corvina")
}
