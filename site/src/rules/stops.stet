// The tracks of a ship that stops on her way, and stays there.
import ./contact { Contact }
import ./geometry { Point }
import ./plot { Report, fix_error }
import ./reckoning { Reckoning, age_in_ticks, ticks_since, voyage_after }
import ./seabed { Seabed, is_deep_around }
import ./track { Departure, Track, horizon_ticks }

// `stop` forks from `path` at this tick, and stays put until the 20 minutes are up.
pub spec fn waits_at(stop: Track, path: Track, tick: Int) -> Bool {
  0 <= tick < path.points.size
    and stop.first_leg == tick
    and stop.points.size == 121
    and every later in tick..121 { stop.points[later] == path.points[tick] }
}

pub fn waiting(path: Track, tick: Int, departure: Departure) -> Track {
  require 0 <= tick < path.points.size
  claim waits_at(result, path, tick) and result.uncertainty == path.uncertainty

  points = List.filled_by(horizon_ticks + 1, later => path.points[min(later, tick)])
  Track { ..path, points, first_leg: tick, departure }
}

// There's one for each place where she may go aground on these paths, or may have since her report.
// She's taken to be as far off them as on a side way. A silent ship's whole patch would reach some
// shoal from anywhere, and she'd be stopped all along the strait.
pub fn strandings(ship: Contact, paths: [Track], now: Int, bottom: Seabed) -> List<Track> {
  claim every path in paths {
    every tick in path.first_leg..path.points.size {
      floats_or_stops_at(ship.report, now, path, tick, bottom, result)
    }
  }

  claim every stop in result {
    stop.uncertainty == ship.track.uncertainty
      or any path in paths { stop.uncertainty == path.uncertainty }
  }

  age = ticks_since(ship.report, now)
  draft = ship.report.vessel.draft
  var stops = touches_since(ship.report, now, bottom)
    .map(at => waiting(Track { ..ship.track, points: [at] }, 0, :grounds))
  for path in paths {
    for tick in path.first_leg..path.points.size {
      if may_touch(path.points[tick], fix_error + age + tick, draft, bottom) {
        stops.push(waiting(path, tick, :grounds))
      }
    }
  }

  stops
}

// She floats everywhere near her place at this tick, or else one of the stops is there.
pub spec fn floats_or_stops_at(
  report: Report,
  now: Int,
  path: Track,
  tick: Int,
  bottom: Seabed,
  stops: [Track],
) -> Bool {
  (at, margin) = (path.points[tick], 40 + age_in_ticks(report, now) + tick)
  is_deep_around(bottom, at, at, margin, report.vessel.draft + 1)
    or any stop in stops { waits_at(stop, path, tick) }
}

// The places where she may have gone aground since her report, earliest first.
pub fn touches_since(report: Report, now: Int, bottom: Seabed) -> List<Point> {
  claim if result.is_empty() { has_stayed_afloat(report, now, bottom) }

  var places = List<Point>(), reckoned = Reckoning(report, report.taken)
  for tick in 0..ticks_since(report, now) {
    at = reckoned.voyage.position()
    if may_touch(at, fix_error + tick, report.vessel.draft, bottom) { places.push(at) }
    reckoned.sail_on()
  }

  places
}

// From her report until now, she has floated within 40 m of her way, and a meter more each tick.
pub spec fn has_stayed_afloat(report: Report, now: Int, bottom: Seabed) -> Bool {
  every tick in 0..age_in_ticks(report, now) {
    voyage_after(report, none, tick)?.position() is some(at)
      and is_deep_around(bottom, at, at, 40 + tick, report.vessel.draft + 1)
  }
}

fn may_touch(at: Point, margin: Int, draft: Int, bottom: Seabed) -> Bool {
  not bottom.has_room(at, at, margin, draft + 1)
}
