// The tracks of a ship that stops on her way, and stays there.
import ./geometry { Point }
import ./outlook { Contact }
import ./reckoning { Reckoning }
import ./seabed { Seabed, is_deep_around }
import ./track { Track, horizon_ticks }
import ./voyage { tick_seconds }

// `stop` forks from `path` at this tick, and stays put until the 20 minutes are up.
pub spec fn waits_at(stop: Track, path: Track, tick: Int) -> Bool {
  0 <= tick < path.points.size
    and stop.first_leg == tick
    and stop.points.size == 121
    and every later in tick..121 { stop.points[later] == path.points[tick] }
}

pub fn waiting(path: Track, tick: Int) -> Track {
  require 0 <= tick < path.points.size
  claim waits_at(result, path, tick) and result.uncertainty == path.uncertainty

  points = List.filled_by(horizon_ticks + 1, later => path.points[min(later, tick)])
  Track { ..path, points, first_leg: tick }
}

// There's one for each place where she may go aground on these paths, or may have since her report.
pub fn strandings(ship: Contact, paths: [Track], now: Int, bottom: Seabed) -> List<Track> {
  claim every path in paths {
    every tick in path.first_leg..path.points.size {
      is_covered(path, tick, ship.report.vessel.draft, bottom, result)
    }
  }

  claim every stop in result {
    stop.uncertainty == ship.track.uncertainty
      or any path in paths { stop.uncertainty == path.uncertainty }
  }

  draft = ship.report.vessel.draft
  var stops = List<Track>()
  var reckoned = Reckoning(ship.report, ship.report.taken)
  for _ in ship.report.taken..now by tick_seconds {
    at = reckoned.voyage.position()
    if may_touch(at, ship.track.uncertainty, draft, bottom) {
      stops.push(waiting(Track { ..ship.track, points: [at] }, 0))
    }

    reckoned.sail_on()
  }

  for path in paths {
    for tick in path.first_leg..path.points.size {
      if may_touch(path.points[tick], path.uncertainty + tick, draft, bottom) {
        stops.push(waiting(path, tick))
      }
    }
  }

  stops
}

// She floats everywhere within her doubt at this tick, or else one of the stops is there.
pub spec fn is_covered(path: Track, tick: Int, draft: Int, bottom: Seabed, stops: [Track]) -> Bool {
  is_deep_around(bottom, path.points[tick], path.points[tick], path.uncertainty + tick, draft + 1)
    or any stop in stops { waits_at(stop, path, tick) }
}

fn may_touch(at: Point, doubt: Int, draft: Int, bottom: Seabed) -> Bool {
  not bottom.has_room(at, at, doubt, draft + 1)
}
