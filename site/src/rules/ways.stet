// The ways that a ship may go in the next 20 minutes, if she keeps to one plan. A way is one track
// that she may take: the one that's expected of her, or one on which she strays from it or stops.
import ./contact { Contact }
import ./geometry { Point, is_near }
import ./reckoning { Reckoning, age_in_ticks, has_arrived_by, is_still_on, place_at, sides }
import ./seabed { Seabed }
import ./stops { floats_or_stops_at, strandings, waiting, waits_at }
import ./track { Departure, Track, horizon_ticks, is_track_of }

// The first is the way that she's expected to go, and the others each fork from it.
pub type Ways { pub readonly now: Int, pub readonly all: List<Contact> }
  claim @all.size >= 1 and is_track_of(@expected().track, @expected().report, @now)
  claim every way in @all {
    identical(way.report, @expected().report)
      and way.track.uncertainty == @expected().track.uncertainty
  }
  // A ship that's been silent for over two minutes is somewhere for the whole 20 minutes.
  claim if @now - @expected().report.taken > 120 and @expected().track.points.size < 121 {
    any way in @all {
      waits_at(way.track, @expected().track, @expected().track.points.size - 1)
    }
  }
  // Toward whichever side she's sailed, she's on one of these ways until she has arrived.
  claim every side in sides {
    has_fork(@all.map(way => way.track), @expected(), @now, side)
  }

pub fn Ways.expected(self) -> read Contact { @all[0] }

pub fn Ways.new(ship: Contact, now: Int, bottom: Seabed) -> Ways {
  proved require is_track_of(ship.track, ship.report, now)
  claim result.now == now and identical(result.expected(), ship)
  claim stops_aground(result, bottom)

  var tracks: List<Track> = [ship.track]
  for i, side in sides {
    invariant every path in tracks { path.uncertainty == ship.track.uncertainty }
    invariant every done in 0..i { has_fork(tracks, ship, now, sides[done]) }

    fork = side_way(ship, now, side)
    if fork.first_leg < fork.points.size - 1 { tracks.push(fork) }
  }

  // Every route has enough water, so only a ship that has taken advice can go aground.
  if not ship.report.voyage.orders.is_empty() {
    stops = strandings(ship, tracks, now, bottom)
    tracks.append(stops)
  }

  // Nobody can tell when a silent ship arrives, so she may be at the end of her route at any time.
  last = ship.track.points.size - 1
  if ship.report.is_stale(now) and last < horizon_ticks {
    tracks.push(waiting(ship.track, last, :lingers))
  }

  all = tracks.map(path => Contact { report: ship.report, track: path })
  prove identical(all.map(way => way.track), tracks)
  Ways { now, all }
}

// If she has taken advice, she stops wherever her expected track may put her aground.
pub spec fn stops_aground(ways: Ways, bottom: Seabed) -> Bool {
  ship = ways.expected()
  ship.report.voyage.orders.is_empty() or every tick in 0..ship.track.points.size {
    floats_or_stops_at(
      ship.report,
      ways.now,
      ship.track,
      tick,
      bottom,
      ways.all.map(way => way.track),
    )
  }
}

// A fork that never leaves her expected track has no leg to be judged, and so can be left out.
spec fn has_fork(tracks: [Track], ship: Contact, now: Int, side: Point) -> Bool {
  any fork: Track {
    is_whole_fork(fork, ship, now, side)
      and (fork.first_leg == fork.points.size - 1 or any path in tracks { identical(path, fork) })
  }
}

// It follows her, sailed toward `side`, for 20 minutes or until she has arrived.
spec fn is_whole_fork(fork: Track, ship: Contact, now: Int, side: Point) -> Bool {
  last = fork.points.size - 1
  (last == 120 or (1 <= last < 120 and has_arrived_by(ship.report, now, side, last)))
    and is_fork_so_far(fork, ship, now, side)
}

// It's the same as her expected track up to its first leg, and she's always within its doubt.
spec fn is_fork_so_far(fork: Track, ship: Contact, now: Int, side: Point) -> Bool {
  fork.uncertainty == ship.track.uncertainty
    and fork.first_leg < min(fork.points.size, ship.track.points.size)
    and (every tick in 0..=fork.first_leg { fork.points[tick] == ship.track.points[tick] })
    and every tick in 1..fork.points.size {
      place_at(ship.report, now, side, tick) is some(at)
        and is_near(at, fork.points[tick], fork.uncertainty + tick)
    }
}

// Sails her toward `side`, to judge her passes. They're judged on her doubt, so her expected track
// stands for her until she leaves that doubt or outlasts the track. `side_passage` in passage.stet
// sails her the same way to judge her depth, but it parts later and goes on for longer.
fn side_way(ship: Contact, now: Int, side: Point) -> Track {
  proved require ship.track.points.size >= 1 and ship.track.uncertainty >= 0
  claim is_whole_fork(result, ship, now, side)

  known = ship.track.points
  var reckoned = Reckoning(ship.report, now, side: side)
  var fork = Track { ..ship.track, points: [known[0]], first_leg: 0 }
  for leg in 0..horizon_ticks {
    invariant fork.points.size == leg + 1 and is_fork_so_far(fork, ship, now, side)
    invariant reckoned.ticks == age_in_ticks(ship.report, now) + leg

    reckoned.sail_on()
    at = reckoned.voyage.position()
    if fork.first_leg == leg and is_still_on(known, leg + 1, at, fork.doubt(leg)) {
      fork.points.push(known[leg + 1])
      fork.first_leg += 1
    } else {
      fork.points.push(at)
      fork.departure = departure_at(fork.first_leg, known)
    }

    if reckoned.voyage.has_arrived() { break }
  }

  fork
}

fn departure_at(leg: Int, expected: [Point]) -> Departure {
  if leg == expected.size - 1 { :sails_on } else { :veers }
}
