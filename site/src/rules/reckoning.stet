// Sailing a ship on from her report, a tick at a time.
import ./geometry { Point, is_near }
import ./plot { Report, fix_error }
import ./vessel { Kind }
import ./voyage { Voyage, tick_seconds }

// A few meters can decide whether a ship leaves the chart or makes her harbor, which leg she steers
// for, and which way she comes round. So she's sailed again toward each of these, the first of
// which only takes away her luck.
pub const sides: List<Point> = [
  Point { x: 0, y: 0 },
  Point { x: 1, y: 0 },
  Point { x: -1, y: 0 },
  Point { x: 0, y: 1 },
  Point { x: 0, y: -1 },
]

claim every x in -1..=1 {
  every y in -1..=1 { sides.has(Point { x, y }) == (x == 0 or y == 0) }
}

// With a `side`, she sails as if her fix were out that way, and she were set a meter more that way
// each tick. She also misses a harbor that she only clips.
pub type Reckoning {
  pub readonly report: read Report,
  pub readonly side: Point?,
  // The ticks since her report was taken.
  pub readonly ticks: Int,
  pub readonly voyage: Voyage,
}
  claim @ticks >= 0 and identical(some(@voyage), voyage_after(@report, @side, @ticks))

// Where she's reckoned to be at the time `now`.
pub fn Reckoning.new(report: Report, now: Int, side: Point? = none) -> Reckoning {
  claim identical(result.report, report) and result.side == side
  claim result.ticks == age_in_ticks(report, now)

  var reckoned = Reckoning { report, side, ticks: 0, voyage: at_fix(report.voyage, side) }
  for _ in 0..ticks_since(report, now) { reckoned.sail_on() }
  reckoned
}

// The ticks that she has to be sailed for, from her report until `now`.
pub fn ticks_since(report: Report, now: Int) -> Int {
  claim result == age_in_ticks(report, now)

  max(now - report.taken, 0).ceil_div(tick_seconds)
}

pub fn Reckoning.sail_on(edit self) {
  claim identical(@report, old @report) and @side == old @side and @ticks == old @ticks + 1

  sail_tick(edit @voyage, @report.vessel.kind, @report.taken + @ticks * tick_seconds, @side)
  @ticks += 1
}

fn at_fix(take voyage: Voyage, side: Point?) -> Voyage {
  if side is some(toward) { voyage.shift(toward, fix_error) }
  voyage
}

fn sail_tick(edit voyage: Voyage, kind: Kind, time: Int, side: Point?) {
  voyage.sail(kind, time, is_unlucky: side is not none)
  if side is some(toward) { voyage.shift(toward, 1) }
}

// Whether the `known` points still stand for a ship that's been sailed to `at` by this tick.
pub fn is_still_on(known: [Point], tick: Int, at: Point, within: Int) -> Bool {
  claim if result { tick < known.size and is_near(at, known[tick], within) }

  tick < known.size and at.distance_to(known[tick]) <= within
}

// Where she is, this many ticks after `now`.
pub spec fn place_at(report: Report, now: Int, side: Point?, ticks: Int) -> Point? {
  (try voyage_after(report, side, age_in_ticks(report, now) + ticks)).position()
}

pub spec fn has_arrived_by(report: Report, now: Int, side: Point?, ticks: Int) -> Bool {
  voyage_after(report, side, age_in_ticks(report, now) + ticks) is some(voyage)
    and voyage.route.size < 2
}

pub spec fn is_back_by(report: Report, now: Int, side: Point?, ticks: Int) -> Bool {
  time = now + ticks * 10
  voyage_after(report, side, age_in_ticks(report, now) + ticks) is some(voyage)
    and voyage.route.size >= 2
    and Int.min_value() <= time <= Int.max_value()
    and voyage.is_back_on_route(time)
}

pub spec fn age_in_ticks(report: Report, now: Int) -> Int {
  max(now - report.taken, 0).ceil_div(10)
}

// What comes of sailing her for this many ticks from her report. It's none only if that panics.
pub spec fn voyage_after(report: Report, side: Point?, ticks: Int) -> Voyage? {
  decreases ticks

  if ticks <= 0 { return at_fix(report.voyage, side) }
  time = report.taken + (ticks - 1) * 10
  if time > Int.max_value() { return none }
  after_tick(try voyage_after(report, side, ticks - 1), report.vessel.kind, time, side)
}

fn after_tick(take voyage: Voyage, kind: Kind, time: Int, side: Point?) -> Voyage? {
  sail_tick(edit voyage, kind, time, side)
  voyage
}
