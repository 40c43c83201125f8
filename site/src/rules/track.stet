// Where a ship is expected to go, and how near two ships' tracks come.
import ./geometry { Point, is_beyond, is_beyond_less, is_near, miss_distance }
import ./plot { Report, patch_radius }
import ./reckoning { Reckoning, has_arrived_by, place_at }
import ./voyage { tick_seconds }

// The console looks twenty minutes ahead.
pub const horizon_ticks = 120

// Ships that come within this many meters of each other have made a close pass.
pub const safe_distance = 500

// Why a ship may leave the track that's expected of her plan.
pub type Departure = veers | sails_on | grounds | lingers

// There's a point for each tick from now, until the horizon or the ship's arrival. `course` and
// `uncertainty` are those at the first point.
pub data Track {
  points: List<Point>,
  course: F64,
  uncertainty: Int,
  // A track that forks from another is judged from this leg on, since the other has those before
  // it.
  first_leg: Size = 0,
  departure: Departure? = none,
}

// It has her place at each tick for the full 20 minutes, unless she's reckoned to arrive sooner.
pub spec fn is_track_of(path: Track, report: Report, now: Int) -> Bool {
  last = path.points.size - 1
  path.first_leg == 0
    and path.uncertainty == patch_radius(report, now)
    and (last == 120 or (1 <= last < 120 and has_arrived_by(report, now, none, last)))
    and every tick, point in path.points { place_at(report, now, none, tick) == point }
}

pub fn Track.new(report: Report, now: Int) -> Track {
  claim is_track_of(result, report, now)

  var reckoned = Reckoning(report, now)
  course = reckoned.voyage.course
  var points: List<Point> = [reckoned.voyage.position()]
  for _ in 0..horizon_ticks {
    reckoned.sail_on()
    points.push(reckoned.voyage.position())
    if reckoned.voyage.has_arrived() { break }
  }

  Track { points, course, uncertainty: report.uncertainty(now) }
}

// A prediction gets a meter less sure with each tick. This is its doubt at the end of a leg.
pub fn Track.doubt(self, leg: Int) -> Int {
  claim if leg >= 0 { result > @uncertainty }

  @uncertainty + leg + 1
}

// How two tracks pass. They're nearest, at `distance`, on `leg`. `room` is the least that they
// could be apart, given the doubt in both.
pub data Pass {
  distance: Int,
  leg: Int,
  room: Int,
  // This is the first of their close passes, and another follows it.
  is_repeated: Bool = false,
}

pub fn Pass.seconds(self) -> Int { @leg * tick_seconds }
pub fn Pass.is_conflict(self) -> Bool { @room < safe_distance }

// At every instant of a leg, the ships are at least this far apart.
pub spec fn is_apart_on(a: Track, b: Track, leg: Int, distance: Int) -> Bool {
  (from_a, to_a, from_b, to_b) =
    (a.points[leg], a.points[leg + 1], b.points[leg], b.points[leg + 1])
  every whole: Int {
    every part in 0..=whole {
      is_beyond(
        from_a.x - from_b.x,
        from_a.y - from_b.y,
        to_a.x - to_b.x,
        to_a.y - to_b.y,
        part,
        whole,
        distance,
      )
    }
  }
}

// How near the ships come during one leg.
pub fn gap_on(a: Track, b: Track, leg: Int) -> Int {
  require 0 <= leg < min(a.points.size, b.points.size) - 1
  claim is_apart_on(a, b, leg, result)

  miss_distance(a.points[leg].minus(b.points[leg]), a.points[leg + 1].minus(b.points[leg + 1]))
}

// For as long as both tracks last, their patches of doubt are a safe distance apart.
pub spec fn keep_clear(a: Track, b: Track) -> Bool {
  every leg in max(a.first_leg, b.first_leg)..min(a.points.size, b.points.size) - 1 {
    gap_on(a, b, leg) >= 500 + a.doubt(leg) + b.doubt(leg)
  }
}

// At no instant are they within 500 m, for as long as both tracks last.
pub spec fn makes_no_close_pass(a: Track, b: Track) -> Bool {
  every leg in max(a.first_leg, b.first_leg)..min(a.points.size, b.points.size) - 1 {
    is_apart_on(a, b, leg, 500)
  }
}

pub proof fn no_conflict_no_close_pass(a: Track, b: Track) {
  require keep_clear(a, b) and a.uncertainty >= 0 and b.uncertainty >= 0
  claim makes_no_close_pass(a, b)

  prove every leg in max(a.first_leg, b.first_leg)..min(a.points.size, b.points.size) - 1 {
    is_apart_on(a, b, leg, 500)
  } by {
    (from, to) = (a.points[leg].minus(b.points[leg]), a.points[leg + 1].minus(b.points[leg + 1]))
    is_beyond_less(from.x, from.y, to.x, to.y, gap_on(a, b, leg), 500)
  }
}

pub fn closest_pass(a: Track, b: Track) -> Pass {
  claim result.is_conflict() == not keep_clear(a, b)
  claim every leg in max(a.first_leg, b.first_leg)..min(a.points.size, b.points.size) - 1 {
    result.distance <= gap_on(a, b, leg)
  }

  closest_on(a, b, max(a.first_leg, b.first_leg), min(a.points.size, b.points.size) - 1)
}

// This looks only at the legs in `from..to`.
fn closest_on(a: Track, b: Track, from: Int, to: Int) -> Pass {
  proved require from >= 0 and to < min(a.points.size, b.points.size)
  claim not result.is_repeated
  claim result.is_conflict()
    == any leg in from..to { gap_on(a, b, leg) < 500 + a.doubt(leg) + b.doubt(leg) }
  claim every leg in from..to { result.distance <= gap_on(a, b, leg) }
  claim if result.distance < 500 {
    from <= result.leg < to
      and result.distance == gap_on(a, b, result.leg)
      and every leg in from..result.leg { result.distance < gap_on(a, b, leg) }
  }

  var pass = Pass { distance: Int.max_value(), leg: 0, room: Int.max_value() }
  for leg in from..to {
    gap = gap_on(a, b, leg)
    if gap < pass.distance { (pass.distance, pass.leg) = (gap, leg) }
    pass.room = min(pass.room, gap - a.doubt(leg) - b.doubt(leg))
  }

  pass
}

// This is none if they never come within the safe distance.
pub fn first_close_pass(a: Track, b: Track) -> Pass? {
  claim (result is not none) == come_close(a, b)
  claim if result is some(pass) { is_first_close_pass(pass, a, b) }
  claim if result is some(pass) and a.uncertainty >= 0 and b.uncertainty >= 0 { pass.is_conflict() }

  (from, to) = (max(a.first_leg, b.first_leg), min(a.points.size, b.points.size) - 1)
  var start: Int = from
  while start < to and gap_on(a, b, start) >= safe_distance { start += 1 }
  if start >= to { return none }

  // Two ships are farthest apart at one end of a leg, so a pass can only end at a tick.
  var end = start + 1
  while end < to and a.points[end].distance_to(b.points[end]) < safe_distance { end += 1 }

  // So their first close pass is on just the legs in `start..end`.
  prove every leg in from..start { gap_on(a, b, leg) >= 500 }
  prove stay_close(a, b, start, end - 1) and (end == to or not stay_close(a, b, end - 1, end))
  if closest_on(a, b, end, to).distance >= safe_distance { return closest_on(a, b, from, to) }
  Pass { ..closest_on(a, b, from, end), is_repeated: true }
}

pub spec fn come_close(a: Track, b: Track) -> Bool {
  any leg in max(a.first_leg, b.first_leg)..min(a.points.size, b.points.size) - 1 {
    gap_on(a, b, leg) < 500
  }
}

// They're within 500 m, and no close pass of theirs has ended before. They come no nearer until
// they're 500 m apart again, and it's repeated if they come within 500 m after that.
pub spec fn is_first_close_pass(pass: Pass, a: Track, b: Track) -> Bool {
  (from, to) = (max(a.first_leg, b.first_leg), min(a.points.size, b.points.size) - 1)
  from <= pass.leg < to
    and pass.distance == gap_on(a, b, pass.leg)
    and pass.distance < 500
    and (every leg in from..pass.leg {
      gap_on(a, b, leg) >= 500 or stay_close(a, b, leg, pass.leg)
    })
    and (every leg in from..pass.leg { pass.distance < gap_on(a, b, leg) })
    and (every leg in pass.leg..to {
      if stay_close(a, b, pass.leg, leg) { pass.distance <= gap_on(a, b, leg) }
    })
    and pass.is_repeated == any leg in pass.leg..to {
      gap_on(a, b, leg) < 500 and not stay_close(a, b, pass.leg, leg)
    }
}

// They're under 500 m apart at each tick between these two legs.
spec fn stay_close(a: Track, b: Track, earlier: Int, later: Int) -> Bool {
  every tick in earlier + 1..=later { is_near(a.points[tick], b.points[tick], 499) }
}
