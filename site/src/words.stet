// How the console writes times, distances and courses.

// The time of day, for a watch that began on this hour.
pub fn clock(hour: Int, seconds: Int) -> Text {
  total = hour * 3600 + seconds
  "{(total / 3600).zero_pad(2)}:{(total / 60 % 60).zero_pad(2)}:{(total % 60).zero_pad(2)}"
}

// A figure and its unit, joined so that no line can break between them.
pub fn unbroken(figure: Str) -> Text { figure.replace(" ", "\u{a0}") }

pub fn span(seconds: Int) -> Text {
  if seconds < 60 { return unbroken("{seconds} s") }
  if seconds % 60 == 0 { return unbroken("{seconds / 60} min") }
  unbroken("{seconds / 60} min {seconds % 60} s")
}

pub fn when(seconds: Int) -> Text {
  if seconds == 0 { "now" } else { "in {span(seconds)}" }
}

pub fn countdown(seconds: Int) -> Text {
  if seconds == 0 { "now" } else { "{seconds / 60}:{(seconds % 60).zero_pad(2)}" }
}

// This rounds down, so that a close pass never reads as a safe one.
pub fn meters(distance: Int) -> Text { unbroken("{distance.round_down(10).with_commas()} m") }

// This rounds up, so that a position never reads as surer than it is.
pub fn give_or_take(radius: Int) -> Text { unbroken("±{radius.round_up(10).with_commas()} m") }

pub fn depth(decimeters: Int) -> Text { unbroken("{decimeters / 10}.{decimeters % 10} m") }

pub fn course(degrees: Int) -> Text { "{degrees.floor_mod(360).zero_pad(3)}°" }

expect [clock(9, 0), clock(9, 610), clock(3, -20)] == ["09:00:00", "09:10:10", "02:59:40"]
expect [span(50), span(120), span(130)] == ["50\u{a0}s", "2\u{a0}min", "2\u{a0}min\u{a0}10\u{a0}s"]
expect [meters(499), meters(1204), give_or_take(41)] == ["490 m", "1,200 m", "±50 m"].map(unbroken)
expect [depth(148), course(360), course(-5)] == ["14.8\u{a0}m", "000°", "355°"]
expect [countdown(0), countdown(540)] == ["now", "9:00"]
