import test_tabs { BrowserTab, css, wait }
import ../steps { open_watch, send_unclear, time_on, try_advisory }

with test_tabs

// One window for each size of lettering.
const windows = [(1920, 1200), (1440, 900), (390, 844)]

// How many of the figures on the chart touch something that the selector matches.
fn figures_on(tab: BrowserTab, selector: Str) -> Int {
  boxes = tab.bounding_boxes(css(selector))
  tab.bounding_boxes(css(".figures")).count(figures => boxes.any(box => box.overlaps(figures)))
}

test "a trial's figures and the ships' names can all be read, at any size and zoom" {
  set_time_limit(120s)
  tab = open_watch("fog")
  try_advisory(tab, "Grey Petrel", turn: -60, minutes: 10)
  send_unclear(tab)
  tab.click("Run")
  wait(5100ms)
  try_advisory(tab, "Grey Petrel", turn: -15, minutes: 10)
  expect time_on(tab) == "03:02:30"
  expect tab.texts(css(".figures")) == ["680 m · 13:50", "310 m · 7:40"]
  for (width, height) in windows {
    tab.resize(width, height)
    for step in ["Zoom in", "Zoom in", "Show all"] {
      tab.click(step)
      wait(1s)
      boxes = tab.bounding_boxes(css(".figures"))
      expect (width, step, figures_on(tab, ".name, .hull"), boxes[0].overlaps(boxes[1]))
        is (_, _, 0, false)
    }
  }
}

test "a listed conflict's figures keep off every ship's name, all through a watch" {
  set_time_limit(120s)
  tab = open_watch(each("ferry-hour", "fog", "busy-999"))
  tab.click("Skip to replay")
  (width, height) = windows[each(0..3)]
  tab.resize(width, height)
  var seen = 0
  for seconds in 0..=1500 by 150 {
    tab.type("Replay time", "{seconds}")
    tab.press("n")
    if tab.is_visible("0 conflicts") { continue }
    seen += tab.count(css(".figures"))
    expect (seconds, figures_on(tab, ".name")) is (_, 0)
  }

  expect seen >= 5
}
