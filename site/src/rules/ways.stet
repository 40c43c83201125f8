// The ways that a ship may go in the next 20 minutes, if she keeps to one plan.
import ./geometry { Point, is_near }
import ./outlook { Contact }
import ./reckoning { Reckoning, age_in_ticks, has_arrived_by, place_at, sides }
import ./track { Track, horizon_ticks, is_track_of }

// The first is the way that she's expected to go, and the others each fork from it.
pub type Ways { pub readonly now: Int, pub readonly all: List<Contact> }
  claim @all.size >= 1 and is_track_of(@all[0].track, @all[0].report, @now)
  claim every way in @all {
    identical(way.report, @all[0].report) and way.track.uncertainty == @all[0].track.uncertainty
  }
  // A ship that's been silent for over two minutes is somewhere for the whole 20 minutes.
  claim if @now - @all[0].report.taken > 120 and @all[0].track.points.size < 121 {
    any way in @all { waits_after(way.track, @all[0].track) }
  }
  // Toward whichever side she's sailed, she's on one of these ways until she has arrived.
  claim every side in sides { has_fork(@all, @now, side) }

pub fn Ways.new(ship: Contact, now: Int) -> Ways {
  proved require is_track_of(ship.track, ship.report, now)
  claim result.now == now and identical(result.all[0], ship)

  var all: List<Contact> = [ship]
  if ship.report.is_stale(now) and ship.track.points.size <= horizon_ticks {
    all.push(Contact { ..ship, track: waiting(ship.track) })
  }

  for side in sides {
    fork = stray(ship, now, side)
    if fork.first_leg < fork.points.size - 1 { all.push(Contact { ..ship, track: fork }) }
  }

  Ways { now, all }
}

// A fork that never leaves her expected track has no leg to be judged, and so can be left out.
spec fn has_fork(ways: [Contact], now: Int, side: Point) -> Bool {
  ways.size >= 1 and any fork: Track {
    follows(fork, ways[0], now, side)
      and (fork.first_leg == fork.points.size - 1 or any way in ways { identical(way.track, fork) })
  }
}

// It follows her, sailed toward `side`, for 20 minutes or until she has arrived.
spec fn follows(fork: Track, ship: Contact, now: Int, side: Point) -> Bool {
  last = fork.points.size - 1
  (last == 120 or (1 <= last < 120 and has_arrived_by(ship.report, now, side, last)))
    and keeps_up(fork, ship, now, side)
}

// It's the same as her expected track up to its first leg, and she's always within its doubt.
spec fn keeps_up(fork: Track, ship: Contact, now: Int, side: Point) -> Bool {
  fork.uncertainty == ship.track.uncertainty
    and fork.first_leg < min(fork.points.size, ship.track.points.size)
    and (every tick in 0..=fork.first_leg { fork.points[tick] == ship.track.points[tick] })
    and every tick in 1..fork.points.size {
      place_at(ship.report, now, side, tick) is some(at)
        and is_near(at, fork.points[tick], fork.uncertainty + tick)
    }
}

// Sails her toward `side`. Her expected track stands for her until she leaves its doubt or outlasts
// it.
fn stray(ship: Contact, now: Int, side: Point) -> Track {
  proved require ship.track.points.size >= 1 and ship.track.uncertainty >= 0
  claim follows(result, ship, now, side)

  known = ship.track.points
  var reckoned = Reckoning(ship.report, now, side: side)
  var fork = Track { ..ship.track, points: [known[0]], first_leg: 0 }
  for leg in 0..horizon_ticks {
    invariant fork.points.size == leg + 1 and keeps_up(fork, ship, now, side)
    invariant reckoned.ticks == age_in_ticks(ship.report, now) + leg

    reckoned.sail_on()
    at = reckoned.voyage.position()
    if fork.first_leg == leg
        and leg + 1 < known.size
        and at.distance_to(known[leg + 1]) <= fork.doubt(leg) {
      fork.points.push(known[leg + 1])
      fork.first_leg += 1
    } else {
      fork.points.push(at)
    }

    if reckoned.voyage.has_arrived() { break }
  }

  fork
}

// From where `path` ends, `fork` stays put until the 20 minutes are up.
spec fn waits_after(fork: Track, path: Track) -> Bool {
  last = path.points.size - 1
  fork.first_leg == last
    and fork.points.size == 121
    and every tick in last..121 { fork.points[tick] == path.points[last] }
}

// Nobody can tell when a silent ship arrives, so she may be at the end of her route at any time.
fn waiting(path: Track) -> Track {
  require 1 <= path.points.size <= horizon_ticks
  claim waits_after(result, path) and result.uncertainty == path.uncertainty

  last = path.points.size - 1
  points = List.filled_by(horizon_ticks + 1, tick => path.points[min(tick, last)])
  Track { ..path, points, first_leg: last }
}
