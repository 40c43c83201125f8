// How two ships pass. outlook.stet picks an encounter for each row of the list, and conflicts.stet
// picks one for each line of a verdict.
import ./contact { Contact }
import ./geometry { Point }
import ./track {
  Pass, Track, closest_pass, come_close, first_close_pass, is_first_close_pass, keep_clear,
  safe_distance,
}
import ./vessel { Vessel }
import ./ways { Ways }

// A close pass is predicted, or is possible given the ships' uncertainty and the ways that they may
// go, or is neither.
pub table Risk | label: Str {
  close        | "Close"
  possible     | "Possible"
  safe         | "Safe"
}

pub fn Risk.is_safer_than(self, other: Risk) -> Bool { Int(self) > Int(other) }

// Two ships' pass, and where each will be.
pub data Encounter {
  first: Vessel,
  second: Vessel,
  pass: Pass,
  first_at: Point,
  second_at: Point,
  risk: Risk,
  // It's told with an "if", since it takes a ship to stop or to leave her expected track.
  is_conditional: Bool = false,
}

pub fn Encounter.new(a: Contact, b: Contact) -> Encounter {
  claim result.pair() == (a.id(), b.id())
  claim result.pass.is_conflict() == not keep_clear(a.track, b.track)
  claim (result.pass.distance < 500) == come_close(a.track, b.track)
  claim (result.risk == :close) == come_close(a.track, b.track) and not result.is_conditional

  encounter_at(closest_pass(a.track, b.track), a, b)
}

pub fn Encounter.pair(self) -> (Int, Int) { (@first.id, @second.id) }
pub fn Encounter.involves(self, ship: Int) -> Bool { @first.id == ship or @second.id == ship }

// This is none if their tracks never come within the safe distance.
pub fn first_close_encounter(a: Contact, b: Contact) -> Encounter? {
  claim (result is not none) == come_close(a.track, b.track)
  claim if result is some(found) {
    found.pair() == (a.id(), b.id()) and is_first_close_encounter(found, a, b)
  }

  encounter_at(try first_close_pass(a.track, b.track), a, b)
}

fn encounter_at(pass: Pass, a: Contact, b: Contact) -> Encounter {
  Encounter {
    first: a.report.vessel,
    second: b.report.vessel,
    pass,
    first_at: a.track.points[pass.leg],
    second_at: b.track.points[pass.leg],
    risk: risk_of(pass),
  }
}

fn risk_of(pass: Pass) -> Risk {
  claim if pass.is_conflict() { result != :safe }

  if pass.distance < safe_distance {
    :close
  } else if pass.is_conflict() {
    :possible
  } else {
    :safe
  }
}

// It's shown as "Close", with no "if", and with the distance, time and place of their first close
// pass.
pub spec fn is_first_close_encounter(encounter: Encounter, a: Contact, b: Contact) -> Bool {
  pass = encounter.pass
  encounter.risk == :close
    and not encounter.is_conditional
    and is_first_close_pass(pass, a.track, b.track)
    and encounter.first_at == a.track.points[pass.leg]
    and encounter.second_at == b.track.points[pass.leg]
}

// The nearest of her conflicts with the other ship's ways, or the first of them if there's a tie.
pub fn nearest_conflict(ship: Contact, other: Ways) -> Encounter? {
  claim (result is none) == every way in other.all { keep_clear(ship.track, way.track) }
  claim if result is some(found) {
    found.pass.is_conflict()
      and found.pair() == (ship.id(), other.expected().id())
      and found.risk != :safe
      and (found.risk == :close) == (found.pass.distance < 500)
  }

  claim if result is some(found) {
    (any way in other.all { found.pass == closest_pass(ship.track, way.track) })
      and is_no_farther(found.pass, ship.track, other)
  }

  claim if ship.track.uncertainty >= 0 {
    (result?.risk == :close) == any way in other.all { come_close(ship.track, way.track) }
  }

  var nearest: Encounter? = none
  for way in other.all {
    pass = closest_pass(ship.track, way.track)
    if not pass.is_conflict() { continue }
    if nearest is some(known) and known.pass.distance <= pass.distance { continue }
    nearest = encounter_at(pass, ship, way)
  }

  nearest
}

// No conflict between `path` and these ways is nearer than `pass`.
pub spec fn is_no_farther(pass: Pass, path: Track, other: Ways) -> Bool {
  every way in other.all {
    keep_clear(path, way.track) or pass.distance <= closest_pass(path, way.track).distance
  }
}
