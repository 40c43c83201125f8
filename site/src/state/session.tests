import test_tabs { BrowserTab, css, open_blank_tab, open_tab, wait }
import ../steps { begin_named, begin_numbered, choose, take_over_at, time_on, title_on }

with test_tabs

fn with_four_alerts(has_touch: Bool = false) -> BrowserTab {
  tab = open_blank_tab()
  if has_touch { tab.add_touch_screen() }
  tab.visit("/")
  begin_named(tab, "Fog")
  tab.click("90×")
  tab.click("Run")
  wait(6950ms)
  tab.click("Pause")
  expect time_on(tab) == "03:10:20" and tab.count(css(".toast")) == 4
  tab
}

test "opening the replay clears every alert, and taking over brings none back" {
  tab = with_four_alerts()
  tab.click("Skip to replay")
  expect tab.count(css(".toast")) == 0
  tab.type("Replay time", "0")
  tab.click("Take over from here")
  expect not tab.screen().contains("Close pass ahead")
}

test "an alert goes when it's dismissed, or after five seconds" {
  tab = with_four_alerts()
  tab.click(css(".toast:first-child button", text: "Dismiss"))
  expect tab.count(css(".toast")) == 3
  tab.click("30×")
  wait(5s)
  expect tab.count(css(".toast")) == 0
}

test "starting a watch clears every alert" {
  tab = with_four_alerts()
  begin_named(tab, "Forenoon")
  expect tab.count(css(".toast")) == 0 and not tab.screen().contains("Close pass ahead")
}

test "an alert doesn't outlast the end of the watch, when the replay opens by itself" {
  tab = open_tab("/")
  take_over_at(tab, 1620)
  choose(tab, "Corvina")
  tab.click("Ask her position")
  tab.click("Run")
  wait(5100ms)
  expect tab.is_visible("Corvina doesn't answer.")
  wait(1s)
  expect tab.is_visible("Replay time") and tab.count(css(".toast")) == 0
}

type Move = run | open_replay | take_over(Int) | start(Scenario)

const moves: List<Move> = [:run, :open_replay, :take_over(0), :take_over(179), :start(:ferry_hour)]

test "after any two moves, an alert shows only if the clock has just run on since it was raised" {
  set_time_limit(120s)
  tab = open_tab("/")
  begin_named(tab, "Fog")
  tab.click("90×")
  for move in [Move.take_over(41), :run, moves[each(0..5)], moves[each(0..5)]] {
    if move is :open_replay | :take_over(_) and not tab.is_visible("Replay time") {
      tab.click("Skip to replay")
    }

    match move {
      :run => {
        tab.click("Run")
        wait(500ms)
        if tab.is_visible("Pause") { tab.click("Pause") }
      }
      :open_replay => {}
      :take_over(tick) => {
        tab.type("Replay time", "{tick * tick_seconds}")
        tab.click("Take over from here")
      }
      :start(chosen) => begin_named(tab, chosen.title())
    }

    if move != :run or tab.is_visible("Replay time") { expect tab.count(css(".toast")) == 0 }
  }
}

// Whether any alert in a window of this height lies over something that the selector matches.
fn covers(tab: BrowserTab, selector: Str, height: Int) -> Bool {
  boxes = tab.bounding_boxes(css(selector))
  expect not boxes.is_empty()
  tab.bounding_boxes(css(".toast"))
    .any(alert => alert.y < F64(height) and boxes.any(box => box.overlaps(alert)))
}

test "four alerts are all on the screen, and none covers a ship or the Run button" {
  (width, height) = each((390, 800), (1440, 900))
  tab = with_four_alerts()
  tab.resize(width, height)
  expect not covers(tab, ".symbol", height) and not covers(tab, ".play", height)
  expect tab.bounding_boxes(css(".toast")).count(box => {
    0.0 <= box.x
      and box.x + box.width <= F64(width)
      and 0.0 <= box.y
      and box.y + box.height <= F64(height)
  }) == 4
}

// A ship can be anywhere on the chart, so this keeps all of it free, and all of the bar.
test "no alert covers the chart or the bar, in any window and however far it's scrolled" {
  set_time_limit(120s)

  // A touch screen has larger buttons, and so a taller bar.
  tab = with_four_alerts(has_touch: each(false, true))
  kept = ".chart, .console > header"
  for width in [320, 390, 600, 844, 895, 896, 1440, 2560] {
    for height in [390, 568, 800, 1440] {
      tab.resize(width, height)
      for scroll in [2000.0, -2000.0] {
        tab.scroll_by(css("html"), 0.0, scroll)
        expect (width, height, covers(tab, kept, height)) is (_, _, false)
        newest = tab.bounding_box(css(".toast:first-child"))
        room = F64(height) - tab.bounding_boxes(css(kept)).sum(box => box.height)
        expect (width, height, newest.y + newest.height <= F64(height) or room < newest.height)
          is (_, _, true)
      }
    }
  }
}

// The ships on the chart at the start, and then each close pass of the unattended watch.
fn gist_of(tab: BrowserTab) -> List<Text> {
  ships = tab.texts(css(".ship .name"))
  tab.click("Skip to replay")
  ships + tab.texts(css(".finding .title"))
}

test "the address names the watch, and gives the same one in a new tab" {
  tab = open_tab("/")
  begin_numbered(tab, "Busy", "417")
  expect tab.address() == "/?watch=busy-417"
  gist = gist_of(tab)
  expect gist_of(open_tab("/?watch=busy-417")) == gist
  expect gist_of(open_tab("/?watch=busy-418")) != gist
  expect gist_of(open_tab("/?watch=murky-417")) != gist
  begin_named(tab, "Ferry hour")
  expect tab.address() == "/?watch=ferry-hour"
}

test "a reload starts the same watch afresh" {
  tab = open_tab("/?watch=fog")
  expect (title_on(tab), time_on(tab), tab.count(css(".link-note"))) == ("Fog", "03:00:00", 0)
  for step in ["Sanderling", "Ask her position", "Run"] { tab.click(step) }
  wait(1100ms)
  expect time_on(tab) == "03:00:30" and tab.texts(css(".call time")) == ["03:00:00"]
  tab.reload()
  expect (title_on(tab), time_on(tab), tab.count(css(".call"))) == ("Fog", "03:00:00", 0)
}

test "an address that names no real watch opens Forenoon, and says why until another is started" {
  (name, reason) = each(
    ("busy-1000", "The numbers only go from 1 to 999."),
    (
      "storm-3",
      "A link names forenoon, ferry-hour or fog, or light, busy or murky and a number, as in busy-417.",
    ),
  )
  tab = open_tab("/?watch={name}")
  expect title_on(tab) == "Forenoon" and time_on(tab) == "09:00:00"
  expect tab.texts(css(".link-note"))
    == ["There's no watch called “{name}”, so this is Forenoon. {reason}"]
  begin_named(tab, "Forenoon")
  expect tab.count(css(".link-note")) == 0 and tab.address() == "/?watch=forenoon"
}

test "capitals and leading zeros in an address don't matter" {
  tab = open_tab("/?watch=BUSY-0417")
  expect (title_on(tab), time_on(tab), tab.count(css(".link-note"))) == ("Busy 417", "16:00:00", 0)
}

test "the plain address opens Forenoon, with no note" {
  tab = open_tab("/")
  expect tab.texts(css(".watch-title, .link-note")) == ["Forenoon"] and tab.address() == "/"
}
