// What the console expects to happen, which it works out from a Plot and the seabed alone.
import ./contact { Contact, reckon }
import ./encounter {
  Encounter, Risk, first_close_encounter, is_first_close_encounter, nearest_conflict,
}
import ./plot { Plot }
import ./seabed { Seabed }
import ./track { Pass, come_close, is_track_of, keep_clear, safe_distance }
import ./ways { Ways, stops_aground }

// A pass that's safe is still listed if it's nearer than this many meters.
const notable_distance = 1300

// Two ships' row is their first close pass, if their expected tracks make one. Otherwise it's the
// nearest conflict on any of their ways, and with no conflict it's the pass that's expected.
pub fn row_for(a: Ways, b: Ways) -> Encounter {
  claim result.pair() == (a.expected().id(), b.expected().id())
  claim result.pass.is_conflict() == not keep_clear_every_way(a, b)
  claim if result.pass.is_conflict() { result.risk != :safe }
  claim if come_close(a.expected().track, b.expected().track) {
    is_first_close_encounter(result, a.expected(), b.expected())
  }

  // The expected pass is found first only for speed, since it rules out a close one for most pairs.
  expected = Encounter(a.expected(), b.expected())
  if expected.pass.distance < safe_distance
      and first_close_encounter(a.expected(), b.expected()) is some(first) {
    return first
  }

  nearest = a.all.filter_map(way => nearest_conflict(way, b)).min_by(it => it.pass.distance)
    else return expected
  if expected.pass.is_conflict() and expected.pass.distance <= nearest.pass.distance {
    return expected
  }

  // However near it is, the list calls it only possible, so that it raises no alert.
  Encounter { ..nearest, risk: :possible, is_conditional: true }
}

// Conflicts come first. Among them, a minute sooner counts as much as 60 meters closer.
fn rank(pass: Pass) -> (Bool, Int) { (not pass.is_conflict(), pass.distance + pass.seconds()) }

fn is_worth_listing(pass: Pass) -> Bool {
  pass.is_conflict() or (pass.distance < notable_distance and pass.leg > 0)
}

pub type Outlook {
  pub readonly now: Int,
  pub readonly contacts: List<Contact>,
  // These are the ways that each of the contacts may go.
  ships: List<Ways>,
  pub readonly encounters: List<Encounter>,
}
  claim every contact in @contacts { contact.report.received <= @now }

pub fn Outlook.new(known: Plot, bottom: Seabed) -> Outlook {
  claim result.now == known.now
  claim identical(result.contacts, known.contacts().map(report => reckon(report, known.now)))
  claim identical(result.ships.map(ways => ways.expected()), result.contacts)
  claim every ways in result.ships { ways.now == known.now and stops_aground(ways, bottom) }
  claim identical(result.encounters, ranked_encounters(result.ships))

  // Every ship that hasn't reported her arrival is there, with the track and patch of her last
  // report.
  claim every _, report in known.latest {
    report.voyage.route.size < 2 or any contact in result.contacts {
      identical(contact.report, report) and is_track_of(contact.track, report, known.now)
    }
  }

  contacts = known.contacts().map(report => reckon(report, known.now))
  ships = contacts.map(contact => Ways(contact, known.now, bottom))
  Outlook { now: known.now, encounters: ranked_encounters(ships), contacts, ships }
}

fn ranked_encounters(ships: [Ways]) -> List<Encounter> {
  // No conflict is left off the list, whichever way each ship goes, and nor is the next close pass
  // of any two ships' expected tracks.
  claim every j in 0..ships.size {
    every i in 0..j { is_listed(ships[i], ships[j], result) }
  }

  claim every i in 1..result.size { rank(result[i - 1].pass) <= rank(result[i].pass) }

  var found = List<Encounter>()
  for j in 0..ships.size {
    for i in 0..j {
      // Every conflict among the ships before `j` is listed.
      invariant every b in 0..j {
        every a in 0..b { is_listed(ships[a], ships[b], found) }
      }

      // So is this ship's conflict with each one before `i`.
      invariant every a in 0..i { is_listed(ships[a], ships[j], found) }

      encounter = row_for(ships[i], ships[j])
      if is_worth_listing(encounter.pass) { found.push(encounter) }
    }
  }

  found.sort_by(encounter => rank(encounter.pass))
  found
}

spec fn is_listed(a: Ways, b: Ways, listed: [Encounter]) -> Bool {
  (first, second) = (a.expected(), b.expected())
  keep_clear_every_way(a, b) or any encounter in listed {
    encounter.pair() == (first.id(), second.id())
      and encounter.pass.is_conflict()
      and encounter.risk != :safe
      and if come_close(first.track, second.track) {
        is_first_close_encounter(encounter, first, second)
      }
  }
}

spec fn keep_clear_every_way(a: Ways, b: Ways) -> Bool {
  every first in a.all {
    every second in b.all { keep_clear(first.track, second.track) }
  }
}

pub fn Outlook.contact(self, ship: Int) -> Contact? {
  @contacts.first_where(contact => contact.id() == ship)
}

// The worst risk that a ship is in.
pub fn Outlook.risk_to(self, ship: Int) -> Risk {
  risks = @encounters.filter(it => it.involves(ship)).map(it => it.risk)
  risks.min_by(risk => Int(risk)) else :safe
}
