import test_tabs { css, open_tab, wait }
import ../steps { begin_named, begin_numbered, time_on, title_on }

with test_tabs

test "a new watch starts with a stopped clock, no calls and no draft" {
  tab = open_tab("/")
  tab.click("Kittiwake")
  tab.click("Ask her position")
  tab.click("Run")
  wait(2100ms)
  tab.click("Try an advisory")
  begin_named(tab, "Ferry hour")
  wait(2s)
  expect time_on(tab) == "17:00:00" and tab.count(css(".call, .verdict")) == 0
  expect tab.is_visible("Ferry hour: you have the watch")
    and tab.is_visible("Cape Orange on the chart")
}

test "looking at the other watches costs no time on this one" {
  tab = open_tab("/")
  tab.click("Run")
  wait(2100ms)
  tab.click("New watch")
  wait(5s)
  tab.click("Stay on this one")
  expect time_on(tab) == "09:01:00"
}

test "a numbered watch opens under its title, and left alone has its level's close passes" {
  (level, number, least, most) =
    each(("Light", 1, 2, 3), ("Busy", 417, 4, 7), ("Busy", 999, 4, 7), ("Murky", 999, 3, 5))
  tab = open_tab("/")
  begin_numbered(tab, level, "{number}")
  expect title_on(tab) == "{level} {number}" and tab.title() == "{level} {number} · Skerrow Traffic"
  expect tab.is_visible("{level} {number}: you have the watch") and not tab.is_visible("Number")
  tab.click("Skip to replay")
  expect least <= tab.count(css(".finding")) <= most and tab.count(css(".aground")) == 0
}

test "a number that's no watch's is refused with the reason, and the watch that you're on stays" {
  tab = open_tab("/")
  for step in ["Kittiwake", "Ask her position", "New watch", "Busy"] { tab.click(step) }
  for (typed, reason) in [
    ("0", "The numbers only go from 1 to 999."),
    ("1000", "The numbers only go from 1 to 999."),
    ("4.5", "A watch's number is a whole number, from 1 to 999."),
    ("abc", "A watch's number is a whole number, from 1 to 999."),
    ("", "A number is needed, from 1 to 999."),
  ] {
    tab.type("Number", typed)
    expect not tab.is_visible(reason)
    tab.click("Start")
    expect tab.texts(css("#watch-refusal")) == [reason] and tab.is_focused("Number")
  }

  tab.click("Stay on this one")
  expect title_on(tab) == "Forenoon" and tab.count(css(".call")) == 1
}

test "a number can be picked for you, and the keyboard alone starts its watch" {
  tab = open_tab("/")
  for control in ["New watch", "Murky"] { tab.press_in(control, "enter") }
  var picked = Set<Text>()
  for _ in 0..5 {
    tab.press_in("Pick one for me", "enter")
    picked.add(tab.value("Number"))
  }

  number = tab.value("Number")
  expect picked.size > 1 and picked.all(it => it.to_int() is some(1..=999))
  tab.press_in("Number", "enter")
  expect title_on(tab) == "Murky {number}" and tab.is_focused("New watch")
}

test "the choice of watches fits a small phone" {
  tab = open_tab("/")
  tab.resize(320, 568)
  begin_numbered(tab, "Murky", "abc")
  expect not tab.overflows_horizontally(css("dialog[open]"))
  tab.type("Number", "999")
  tab.click("Start")
  expect title_on(tab) == "Murky 999" and not tab.overflows_horizontally(css("html"))
}
