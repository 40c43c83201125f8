// Whether a ship has enough water, from now until she's back on her route or at its end.
import ./geometry { Point }
import ./outlook { Contact }
import ./seabed { Seabed, is_deep_around }
import ./track { Track, horizon_ticks }
import ./voyage { tick_seconds }

// A track has to miss shallow water by this many meters, beyond the ship's uncertainty.
const shoal_margin = 50

// There's a point for each tick from now, and `shoal` is the first leg that's too near shallow
// water.
pub type Passage { pub readonly points: List<Point>, pub readonly shoal: Int? }
  // The points always reach the place that's too shallow.
  claim if @shoal is some(leg) { 0 <= leg < @points.size - 1 }

// There are `needed` decimeters within `margin` of every leg.
pub spec fn is_deep_along(bottom: Seabed, points: [Point], margin: Int, needed: Int) -> Bool {
  every leg in 0..points.size - 1 {
    is_deep_around(bottom, points[leg], points[leg + 1], margin, needed)
  }
}

pub fn Passage.new(ship: Contact, now: Int, bottom: Seabed) -> Passage {
  spec margin = ship.track.uncertainty + 50
  spec needed = ship.report.vessel.depth_needed()
  claim if result.shoal is none {
    is_deep_along(bottom, ship.track.points, margin, needed)
      and is_deep_along(bottom, result.points, margin, needed)
  }

  shoal = first_shoal(ship.track, ship.report.vessel.depth_needed(), bottom)
  if shoal is not none { return Passage { points: ship.track.points, shoal } }
  follow(ship, now, ship.track.points, bottom)
}

// Sails her on from the end of the points that are `known` to be deep. The margin widens past the
// horizon, so even a ship that never got back would come to an end, at the shore.
fn follow(ship: Contact, now: Int, known: [Point], bottom: Seabed) -> Passage {
  spec needed = ship.report.vessel.depth_needed()
  proved require is_deep_along(bottom, known, ship.track.uncertainty + 50, needed)
  claim if result.shoal is none {
    is_deep_along(bottom, result.points, ship.track.uncertainty + 50, needed)
  }

  (vessel, margin) = (ship.report.vessel, ship.track.uncertainty + shoal_margin)
  var voyage = copy ship.report.voyage
  for time in ship.report.taken..now by tick_seconds { voyage.sail(vessel.kind, time) }
  var points: List<Point> = [known[0]]
  loop {
    invariant points.size >= 1 and is_deep_along(bottom, points, margin, needed)
    invariant if points.size <= known.size { points[points.size - 1] == known[points.size - 1] }

    leg = points.size - 1
    voyage.sail(vessel.kind, now + leg * tick_seconds)
    if leg + 1 < known.size {
      points.push(known[leg + 1])
    } else {
      points.push(voyage.position())
      widened = margin + max(leg + 1 - horizon_ticks, 0)
      if not bottom.has_room(points[leg], points[leg + 1], widened, vessel.depth_needed()) {
        return Passage { points, shoal: leg }
      }
    }

    if voyage.has_arrived() { break }
    if leg + 1 >= horizon_ticks and voyage.is_back_on_route(now + (leg + 1) * tick_seconds) {
      break
    }
  }

  Passage { points, shoal: none }
}

pub fn first_shoal(path: Track, needed: Int, bottom: Seabed) -> Int? {
  claim if result is some(leg) { 0 <= leg < path.points.size - 1 }
  claim if result is none {
    is_deep_along(bottom, path.points, path.uncertainty + 50, needed)
  }

  margin = path.uncertainty + shoal_margin
  for leg in 0..path.points.size - 1 {
    if not bottom.has_room(path.points[leg], path.points[leg + 1], margin, needed) { return leg }
  }

  none
}
