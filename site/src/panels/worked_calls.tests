import test_tabs { BrowserTab, css }
import ../steps { open_watch, send_unclear, time_on, try_advisory }

with test_tabs

fn answer_to(watch: Str) -> BrowserTab {
  tab = open_watch(watch)
  for step in ["Skip to replay", "Worked answer"] { tab.click(step) }
  tab
}

test "the debrief lists each call with its time and its conflict, and goes there" {
  tab = answer_to("forenoon")
  expect tab.is_visible("A clean watch")
  expect tab.texts(css(".worked-call > *")) == [
    "09:00:00",
    "Kittiwake, steer 169° at 15 knots for 10 minutes.",
    "For Aldebaran · Kittiwake: close, 130 m in 8 min 50 s.",
    "09:04:30",
    "Samson, steer 303° at 6 knots for 7 minutes.",
    "For Samson · Hanse Trader: close, 190 m in 12 min.",
    "09:16:30",
    "Sanderling, steer 355° at 15 knots for 10 minutes.",
    "For Corvina · Sanderling: close, 60 m in 7 min 30 s.",
  ]

  tab.press_in("Go to 09:16:30, Sanderling", "enter")
  expect time_on(tab) == "09:16:30" and tab.count(css(".call")) == 3
  expect tab.texts(css(".encounters tr")).has("Close Corvina · Sanderling 60 m 7:30")
  tab.click("Your watch")
  expect tab.count(css(".worked-call, .comparison")) == 0
}

test "advisories are compared with yours, and a position request isn't one" {
  tab = open_watch("fog")
  for step in ["Nordlys", "Ask her position"] { tab.click(step) }
  try_advisory(tab, "Sanderling")
  send_unclear(tab)
  for step in ["Skip to replay", "Worked answer"] { tab.click(step) }
  expect tab.texts(css(".comparison")) == ["The worked answer sent 5 advisories, and you sent 1."]
  expect tab.count(css(".worked-call")) == 8
  expect tab.texts(css(".worked-call:nth-child(3) > *")) == [
    "03:09:00",
    "Grey Petrel, say your position.",
    "For Grey Petrel · Kittiwake: close, 170 m in 8 min. She didn't answer.",
  ]
}

// The deals were vetted by native code, and this is the browser's.
test "a numbered watch's worked answer is a clean watch on the page too" {
  tab = answer_to(each("light-1", "busy-417", "busy-999", "murky-417", "murky-999"))
  expect tab.is_visible("A clean watch") and tab.count(css(".worked-call")) >= 1
}

test "the worked answer fits a phone" {
  tab = open_watch("busy-417")
  tab.resize(each(320, 390), 800)
  for step in ["Skip to replay", "Worked answer", css(".worked-call:last-child button")] {
    tab.click(step)
    expect not tab.overflows_horizontally(css("html"))
  }

  for step in ["Take over from here", "Take over"] { tab.click(step) }
  expect time_on(tab) == "16:16:00" and tab.count(css(".call")) == 6
}
