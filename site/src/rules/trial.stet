// Trying an advisory before it's sent.
import ./outlook { Contact, Encounter, Outlook, reckon, risk_of }
import ./passage { Passage, is_deep_along }
import ./plot { Report }
import ./seabed { Seabed }
import ./track { Track, gap_on, keep_clear }
import ./voyage { Advice, Order }

// An advisory that was sent, and that the ship may or may not be following.
pub data Unanswered { ship: Int, order: Order }

// Only this file can make a Trial, so nothing else can call an advisory clear.
pub type Trial {
  pub readonly advice: Advice,
  pub readonly track: Track,
  pub readonly conflicts: List<Encounter>,
  // Passes are judged along the track, and depth along this, which may go on for much longer.
  pub readonly passage: Passage,
}

pub fn Trial.is_clear(self) -> Bool { @conflicts.is_empty() and @passage.shoal is none }

pub table Verdict | label: Str {
  clear           | "Clear"
  possible        | "Not clear: possible close pass"
  close           | "Not clear: close pass"
  shoal           | "Not clear: too shallow"
}

pub fn Trial.verdict(self) -> Verdict {
  claim (result == :clear) == @is_clear()

  if @passage.shoal is not none { return :shoal }
  if @conflicts.is_empty() { return :clear }
  if @conflicts.any(conflict => risk_of(conflict.pass) == :close) { :close } else { :possible }
}

pub fn Trial.new(
  report: Report,
  advice: Advice,
  now: Int,
  traffic: [Contact],
  bottom: Seabed,
) -> Trial {
  require traffic.all(other => other.track.uncertainty >= 0)
  spec obeying = reckon(report.obeying(Order(advice, report.vessel.kind, now)), now)
  claim identical(result.track, obeying.track)
  claim identical(result.passage, Passage(obeying, now, bottom))

  // It's clear exactly when it keeps clear of every other ship, and of the shallows.
  claim result.is_clear()
    == (result.passage.shoal is none and every other in traffic {
      other.id() == report.vessel.id or keep_clear(result.track, other.track)
    })

  // The harms: a ship on a clear track makes no close pass, and never touches the bottom.
  claim if result.is_clear() {
    every other in traffic {
      other.id() == report.vessel.id or makes_no_close_pass(result.track, other.track)
    }
  }

  claim if result.is_clear() {
    is_deep_along(bottom, result.track.points, 0, report.vessel.draft + 1)
      and is_deep_along(bottom, result.passage.points, 0, report.vessel.draft + 1)
  }

  advised = reckon(report.obeying(Order(advice, report.vessel.kind, now)), now)
  Trial {
    advice,
    track: advised.track,
    conflicts: conflicts_with(advised, traffic),
    passage: Passage(advised, now, bottom),
  }
}

spec fn makes_no_close_pass(a: Track, b: Track) -> Bool {
  every leg in 0..min(a.points.size, b.points.size) - 1 { gap_on(a, b, leg) >= 500 }
}

fn conflicts_with(ship: Contact, traffic: [Contact]) -> List<Encounter> {
  claim result.is_empty() == every other in traffic {
    other.id() == ship.id() or keep_clear(ship.track, other.track)
  }

  var conflicts = List<Encounter>()
  for other in traffic {
    if other.id() == ship.id() { continue }
    encounter = Encounter(ship, other)
    if encounter.pass.is_conflict() { conflicts.push(encounter) }
  }

  conflicts
}

// Every track that an advisory has to keep clear of. Nobody knows whether a ship that hasn't
// answered will turn, so she has a track for each possibility.
pub fn possible_traffic(ahead: Outlook, unanswered: [Unanswered]) -> List<Contact> {
  claim result.size >= ahead.contacts.size
  claim every i in 0..ahead.contacts.size { identical(result[i], ahead.contacts[i]) }

  ahead.contacts + unanswered.filter_map(sent => {
    report = (try ahead.contact(sent.ship)).report
    reckon(report.obeying(sent.order), ahead.now)
  })
}
