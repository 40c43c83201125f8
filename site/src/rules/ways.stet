// The ways that a ship may go in the next 20 minutes, if she keeps to one plan.
import ./outlook { Contact }
import ./track { Track, horizon_ticks, is_track_of }

// The first is the way that she's expected to go, and the others each fork from it.
pub type Ways { pub readonly now: Int, pub readonly all: List<Contact> }
  claim @all.size >= 1 and is_track_of(@all[0].track, @all[0].report, @now)
  claim every way in @all {
    identical(way.report, @all[0].report) and way.track.uncertainty == @all[0].track.uncertainty
  }
  // A ship that's been silent for over two minutes is somewhere for the whole 20 minutes.
  claim if @now - @all[0].report.taken > 120 and @all[0].track.points.size < 121 {
    any way in @all { waits_after(way.track, @all[0].track) }
  }

pub fn Ways.new(ship: Contact, now: Int) -> Ways {
  proved require is_track_of(ship.track, ship.report, now)
  claim result.now == now and identical(result.all[0], ship)

  var all: List<Contact> = [ship]
  if ship.report.is_stale(now) and ship.track.points.size <= horizon_ticks {
    all.push(Contact { ..ship, track: waiting(ship.track) })
  }

  Ways { now, all }
}

// From where `path` ends, `fork` stays put until the 20 minutes are up.
spec fn waits_after(fork: Track, path: Track) -> Bool {
  last = path.points.size - 1
  fork.first_leg == last
    and fork.points.size == 121
    and every tick in last..121 { fork.points[tick] == path.points[last] }
}

// Nobody can tell when a silent ship arrives, so she may be at the end of her route at any time.
fn waiting(path: Track) -> Track {
  require 1 <= path.points.size <= horizon_ticks
  claim waits_after(result, path) and result.uncertainty == path.uncertainty

  last = path.points.size - 1
  points = List.filled_by(horizon_ticks + 1, tick => path.points[min(tick, last)])
  Track { ..path, points, first_leg: last }
}
