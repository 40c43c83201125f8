// Whether a ship has enough water, from her report until she's back on her route or surely at its
// end.
import ./contact { Contact }
import ./geometry { Point }
import ./reckoning {
  Reckoning, age_in_ticks, has_arrived_by, is_back_by, is_still_on, place_at, sides,
}
import ./seabed { Seabed, is_deep_around }
import ./stops { has_stayed_afloat, touches_since }
import ./track { Track, horizon_ticks }
import ./voyage { tick_seconds }

// A track has to miss shallow water by this many meters, beyond the ship's uncertainty.
const shoal_margin = 50

// There's a point for each tick from now, along the way that she's reckoned to go, or else along a
// way that she may go and that ends at a shoal. `shoal` is the first leg that's too near one. If
// she may be aground already, its one leg leads back to that place.
pub type Passage { pub readonly points: List<Point>, pub readonly shoal: Int? }
  // The points always reach the place that's too shallow.
  claim if @shoal is some(leg) { 0 <= leg < @points.size - 1 }

// There are `needed` decimeters within `margin` of every leg.
pub spec fn is_deep_along(bottom: Seabed, points: [Point], margin: Int, needed: Int) -> Bool {
  every leg in 0..points.size - 1 {
    is_deep_around(bottom, points[leg], points[leg + 1], margin, needed)
  }
}

// These points follow her, sailed toward `side`, until she has arrived, or until 20 minutes have
// passed and she's back on her route. Each is within her doubt of where she is, and 50 m more.
pub spec fn is_whole_way(ship: Contact, now: Int, side: Point, points: [Point]) -> Bool {
  last = points.size - 1
  last >= 1
    and stays_near_her(ship, now, side, points)
    and (has_arrived_by(ship.report, now, side, last)
      or (last >= 120 and is_back_by(ship.report, now, side, last)))
}

spec fn stays_near_her(ship: Contact, now: Int, side: Point, points: [Point]) -> Bool {
  every tick in 1..points.size {
    place_at(ship.report, now, side, tick) is some(at)
      and (at == points[tick] or at.distance_to(points[tick]) <= ship.track.uncertainty + tick + 50)
  }
}

// Toward whichever side she's sailed, her whole way has `needed` decimeters within `margin`.
pub spec fn is_deep_every_way(
  ship: Contact,
  now: Int,
  bottom: Seabed,
  margin: Int,
  needed: Int,
) -> Bool {
  every side in sides {
    any way: List<Point> {
      is_whole_way(ship, now, side, way) and is_deep_along(bottom, way, margin, needed)
    }
  }
}

pub fn Passage.new(ship: Contact, now: Int, bottom: Seabed) -> Passage {
  spec margin = ship.track.uncertainty + 50
  spec needed = ship.report.vessel.depth_needed()
  claim if result.shoal is none {
    is_deep_along(bottom, ship.track.points, margin, needed)
      and is_deep_along(bottom, result.points, margin, needed)
      and is_whole_way(ship, now, sides[0], result.points)
      and is_deep_every_way(ship, now, bottom, margin, needed)
      and has_stayed_afloat(ship.report, now, bottom)
  }

  // She's reckoned to sail on over a bank, but a real ship stops there.
  if touches_since(ship.report, now, bottom).first() is some(astern) {
    return Passage { points: [ship.position(), astern], shoal: 0 }
  }

  shoal = first_shoal(ship.track, ship.report.vessel.depth_needed(), bottom)
  if shoal is not none { return Passage { points: ship.track.points, shoal } }
  reckoned = side_passage(ship, now, sides[0], ship.track.points, bottom)
  if reckoned.shoal is not none { return reckoned }

  for side in sides[1..] {
    strayed = side_passage(ship, now, side, reckoned.points, bottom)
    if strayed.shoal is not none { return strayed }
  }

  reckoned
}

// The leg on which she may be short of water. Every route has enough, so only a ship that has taken
// advice is checked.
pub fn shoal_ahead(ship: Contact, now: Int, bottom: Seabed) -> Int? {
  if ship.report.voyage.orders.is_empty() { none } else { Passage(ship, now, bottom).shoal }
}

// Sails her toward `side`, to judge her depth. The `known` points are deep, and stand for her until
// she parts from them or outlasts them. `side_way` in ways.stet, which judges her passes, parts at
// her doubt and ends at 20 minutes. This parts `shoal_margin` farther out, since depth is judged
// that much wider, and goes on until she's back on her route.
fn side_passage(ship: Contact, now: Int, side: Point, known: [Point], bottom: Seabed) -> Passage {
  spec needed = ship.report.vessel.depth_needed()
  proved require is_deep_along(bottom, known, ship.track.uncertainty + 50, needed)
  claim if result.shoal is none {
    is_deep_along(bottom, result.points, ship.track.uncertainty + 50, needed)
  }

  claim if result.shoal is none { is_whole_way(ship, now, side, result.points) }

  (vessel, margin) = (ship.report.vessel, ship.track.uncertainty + shoal_margin)
  var reckoned = Reckoning(ship.report, now, side: side)
  var points: List<Point> = [known[0]], has_parted = false
  loop {
    // The way so far is deep, and is the known one unless she has parted from that.
    invariant points.size >= 1 and is_deep_along(bottom, points, margin, needed)
    invariant has_parted
      or (points.size <= known.size and points[points.size - 1] == known[points.size - 1])
    invariant stays_near_her(ship, now, side, points)
    invariant reckoned.ticks == age_in_ticks(ship.report, now) + points.size - 1

    (leg, end) = (points.size - 1, points.size)
    reckoned.sail_on()
    at = reckoned.voyage.position()
    has_parted = has_parted or not is_still_on(known, end, at, ship.track.doubt(leg) + shoal_margin)
    points.push(if has_parted { at } else { known[end] })

    // The margin widens past the horizon, so even a ship that never got back would end at a shore.
    widened = margin + max(end - horizon_ticks, 0)
    if has_parted and not bottom.has_room(points[leg], at, widened, vessel.depth_needed()) {
      return Passage { points, shoal: leg }
    }

    // The new leg is either a known one or was just sounded.
    prove is_deep_around(bottom, points[leg], points[end], margin, needed)
    if reckoned.voyage.has_arrived() { break }
    if end >= horizon_ticks and reckoned.voyage.is_back_on_route(now + end * tick_seconds) { break }
  }

  Passage { points, shoal: none }
}

pub fn first_shoal(path: Track, needed: Int, bottom: Seabed) -> Int? {
  claim if result is some(leg) { 0 <= leg < path.points.size - 1 }
  claim if result is none {
    is_deep_along(bottom, path.points, path.uncertainty + 50, needed)
  }

  margin = path.uncertainty + shoal_margin
  for leg in 0..path.points.size - 1 {
    if not bottom.has_room(path.points[leg], path.points[leg + 1], margin, needed) { return leg }
  }

  none
}
