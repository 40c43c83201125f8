// What the console expects to happen, which it works out from a Plot and the seabed alone.
import ./contact { Contact, reckon }
import ./geometry { Point }
import ./plot { Plot }
import ./seabed { Seabed }
import ./track {
  Pass, Track, closest_pass, come_close, first_close_pass, is_first_close_pass, is_track_of,
  keep_clear, safe_distance,
}
import ./vessel { Vessel }
import ./ways { Ways, stops_aground }

// A pass that's safe is still listed if it's nearer than this many meters.
const notable_distance = 1300

// A close pass is predicted, or is possible given the ships' uncertainty and the ways that they may
// go, or is neither.
pub table Risk | label: Str {
  close        | "Close"
  possible     | "Possible"
  safe         | "Safe"
}

// Two ships' pass, and where each will be.
pub data Encounter { first: Vessel, second: Vessel, pass: Pass, first_at: Point, second_at: Point }

pub fn Encounter.new(a: Contact, b: Contact) -> Encounter {
  claim result.pair() == (a.id(), b.id())
  claim result.pass.is_conflict() == not keep_clear(a.track, b.track)
  claim result.pass.is_expected and (result.pass.distance < 500) == come_close(a.track, b.track)

  encounter_at(closest_pass(a.track, b.track), a, b)
}

// This is none if their tracks never come within the safe distance.
pub fn first_close_encounter(a: Contact, b: Contact) -> Encounter? {
  claim (result is not none) == come_close(a.track, b.track)
  claim if result is some(found) {
    found.pair() == (a.id(), b.id()) and is_first_close_encounter(found, a, b)
  }

  encounter_at(try first_close_pass(a.track, b.track), a, b)
}

fn encounter_at(pass: Pass, a: Contact, b: Contact) -> Encounter {
  Encounter {
    first: a.report.vessel,
    second: b.report.vessel,
    pass,
    first_at: a.track.points[pass.leg],
    second_at: b.track.points[pass.leg],
  }
}

// The next close pass that's expected, or else the nearest conflict on any of their ways.
pub fn worst_encounter(a: Ways, b: Ways) -> Encounter {
  claim result.pair() == (a.expected().id(), b.expected().id())
  claim result.pass.is_conflict() == not keep_clear_every_way(a, b)
  claim if come_close(a.expected().track, b.expected().track) {
    is_first_close_encounter(result, a.expected(), b.expected())
  }

  expected = Encounter(a.expected(), b.expected())
  if expected.pass.distance < safe_distance
      and first_close_encounter(a.expected(), b.expected()) is some(next) {
    return next
  }

  nearest = nearest_conflict(a, b) else return expected
  if expected.pass.is_conflict() and expected.pass.distance <= nearest.pass.distance {
    return expected
  }

  Encounter { ..nearest, pass: Pass { ..nearest.pass, is_expected: false } }
}

fn nearest_conflict(a: Ways, b: Ways) -> Encounter? {
  claim (result is none) == keep_clear_every_way(a, b)
  claim if result is some(found) {
    found.pass.is_conflict() and found.pair() == (a.expected().id(), b.expected().id())
  }

  var nearest: Encounter? = none
  for first in a.all {
    for j, second in b.all {
      invariant nearest is not none
        or every done in 0..j { keep_clear(first.track, b.all[done].track) }

      encounter = Encounter(first, second)
      if not encounter.pass.is_conflict() { continue }
      if nearest is some(known) and known.pass.distance <= encounter.pass.distance { continue }
      nearest = encounter
    }
  }

  nearest
}

pub fn Encounter.pair(self) -> (Int, Int) { (@first.id, @second.id) }
pub fn Encounter.involves(self, ship: Int) -> Bool { @first.id == ship or @second.id == ship }

pub fn risk_of(pass: Pass) -> Risk {
  claim if pass.is_conflict() { result != :safe }

  if pass.is_expected and pass.distance < safe_distance {
    :close
  } else if pass.is_conflict() {
    :possible
  } else {
    :safe
  }
}

// Conflicts come first. Among them, a minute sooner counts as much as 60 meters closer.
fn Encounter.rank(self) -> (Bool, Int) {
  (not @pass.is_conflict(), @pass.distance + @pass.seconds())
}

fn Encounter.is_worth_listing(self) -> Bool {
  @pass.is_conflict() or (@pass.distance < notable_distance and @pass.leg > 0)
}

pub type Outlook {
  pub readonly now: Int,
  pub readonly contacts: List<Contact>,
  // These are the ways that each of the contacts may go.
  ships: List<Ways>,
  pub readonly encounters: List<Encounter>,
}
  claim every contact in @contacts { contact.report.received <= @now }

pub fn Outlook.new(known: Plot, bottom: Seabed) -> Outlook {
  claim result.now == known.now
  claim identical(result.contacts, known.contacts().map(report => reckon(report, known.now)))
  claim identical(result.ships.map(ways => ways.expected()), result.contacts)
  claim every ways in result.ships { ways.now == known.now and stops_aground(ways, bottom) }
  claim identical(result.encounters, ranked_encounters(result.ships))

  // Every ship that hasn't reported her arrival is there, with the track and patch of her last
  // report.
  claim every _, report in known.latest {
    report.voyage.route.size < 2 or any contact in result.contacts {
      identical(contact.report, report) and is_track_of(contact.track, report, known.now)
    }
  }

  contacts = known.contacts().map(report => reckon(report, known.now))
  ships = contacts.map(contact => Ways(contact, known.now, bottom))
  Outlook { now: known.now, encounters: ranked_encounters(ships), contacts, ships }
}

fn ranked_encounters(ships: [Ways]) -> List<Encounter> {
  // No conflict is left off the list, whichever way each ship goes, and nor is the next close pass
  // of any two ships' expected tracks.
  claim every j in 0..ships.size {
    every i in 0..j { is_listed(ships[i], ships[j], result) }
  }

  claim every i in 1..result.size { result[i - 1].rank() <= result[i].rank() }

  var found = List<Encounter>()
  for j in 0..ships.size {
    for i in 0..j {
      // Every conflict among the ships before `j` is listed.
      invariant every b in 0..j {
        every a in 0..b { is_listed(ships[a], ships[b], found) }
      }

      // So is this ship's conflict with each one before `i`.
      invariant every a in 0..i { is_listed(ships[a], ships[j], found) }

      encounter = worst_encounter(ships[i], ships[j])
      if encounter.is_worth_listing() { found.push(encounter) }
    }
  }

  found.sort_by(encounter => encounter.rank())
  found
}

spec fn is_listed(a: Ways, b: Ways, listed: [Encounter]) -> Bool {
  (first, second) = (a.expected(), b.expected())
  keep_clear_every_way(a, b) or any encounter in listed {
    encounter.pair() == (first.id(), second.id())
      and encounter.pass.is_conflict()
      and if come_close(first.track, second.track) {
        is_first_close_encounter(encounter, first, second)
      }
  }
}

// It's shown as "Close", with the distance, time and place of their first close pass.
pub spec fn is_first_close_encounter(encounter: Encounter, a: Contact, b: Contact) -> Bool {
  pass = encounter.pass
  risk_of(pass) == :close
    and is_first_close_pass(pass, a.track, b.track)
    and encounter.first_at == a.track.points[pass.leg]
    and encounter.second_at == b.track.points[pass.leg]
}

spec fn keep_clear_every_way(a: Ways, b: Ways) -> Bool {
  every first in a.all {
    every second in b.all { keep_clear(first.track, second.track) }
  }
}

pub fn Outlook.contact(self, ship: Int) -> Contact? {
  @contacts.first_where(contact => contact.id() == ship)
}

// The worst risk that a ship is in.
pub fn Outlook.risk_to(self, ship: Int) -> Risk {
  risks = @encounters.filter(it => it.involves(ship)).map(it => risk_of(it.pass))
  risks.min_by(risk => Int(risk)) else :safe
}
