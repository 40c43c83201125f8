import test_tabs { css }
import ../steps { choose, open_watch, replay_at, replay_of }

with test_tabs

// They pass at 230 m at 16:07:40, and far nearer at 16:26:50.
test "two ships that will pass close twice are listed, ranked and drawn by the first pass" {
  tab = replay_of("busy-485", 0, "Lodestar", -10, 3, 7)
  tab.type("Replay time", "250")
  tab.click("Take over from here")
  rows = css(".encounters tbody tr")
  expect tab.texts(rows)[0] == "Close Freyja · Lodestar, and again later 230 m 3:30"
  expect tab.texts(rows).count(row => row.contains("Freyja · Lodestar")) == 1
  choose(tab, "Lodestar")
  expect tab.texts(css(".figures")) == ["230 m · 3:30"]

  // They really pass at (6010, 6183), and the second time over 6 km east of there.
  ring = css(".conflict:not(.aside) .ring")
  expect tab.attribute(ring, "cx")?.to_int() is some(5900..=6100)
  expect tab.attribute(ring, "cy")?.to_int() is some(6100..=6300)

  replay_at(tab, 460)
  expect tab.texts(rows).has("Close Freyja · Lodestar, and again later 230 m now")
  tab.type("Replay time", "600")
  expect tab.texts(rows).has("Close Freyja · Lodestar 10 m 16:50")
}

test "an empty list says that no ships are closing" {
  tab = open_watch("light-4")
  expect tab.is_visible("0 conflicts") and tab.is_visible("No ships are closing on each other.")
}
