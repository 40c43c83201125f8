// Trying an advisory before it's sent.
import ./outlook { Contact, Encounter, Outlook, risk_of }
import ./plot { Report }
import ./seabed { Seabed, is_deep_around }
import ./track { Track, gap_on, keep_clear }
import ./voyage { Advice, Order }

// A track has to miss shallow water by this many meters, beyond the ship's uncertainty.
const shoal_margin = 50

// An advisory that was sent, and that the ship may or may not be following.
pub data Unanswered { ship: Int, order: Order }

// Only this file can make a Trial, so nothing else can call an advisory clear.
pub type Trial {
  pub readonly advice: Advice,
  pub readonly track: Track,
  pub readonly conflicts: List<Encounter>,
  // The first leg of the track that's too near shallow water.
  pub readonly shoal: Int?,
}

pub fn Trial.is_clear(self) -> Bool { @conflicts.is_empty() and @shoal is none }

pub table Verdict | label: Str {
  clear           | "Clear"
  possible        | "Not clear: possible close pass"
  close           | "Not clear: close pass"
  shoal           | "Not clear: too shallow"
}

pub fn Trial.verdict(self) -> Verdict {
  claim (result == :clear) == @is_clear()

  if @shoal is not none { return :shoal }
  if @conflicts.is_empty() { return :clear }
  if @conflicts.any(conflict => risk_of(conflict.pass) == :close) { :close } else { :possible }
}

pub fn Trial.new(
  report: Report,
  advice: Advice,
  now: Int,
  traffic: [Contact],
  bottom: Seabed,
) -> Trial {
  require traffic.all(other => other.track.uncertainty >= 0)
  claim identical(result.track, Track.obeying(report, Order(advice, report.vessel.kind, now), now))

  // It's clear exactly when it keeps clear of every other ship, and of the shallows.
  claim result.is_clear()
    == (first_shoal(result.track, report.vessel.depth_needed(), bottom) is none
      and every other in traffic {
        other.id() == report.vessel.id or keep_clear(result.track, other.track)
      })

  // The harms: a ship on a clear track makes no close pass, and never touches the bottom.
  claim if result.is_clear() {
    every other in traffic {
      other.id() == report.vessel.id or makes_no_close_pass(result.track, other.track)
    }
  }

  claim if result.is_clear() {
    every leg in 0..result.track.points.size - 1 {
      is_deep_around(
        bottom,
        result.track.points[leg],
        result.track.points[leg + 1],
        0,
        report.vessel.draft + 1,
      )
    }
  }

  advised = Contact {
    report,
    track: Track.obeying(report, Order(advice, report.vessel.kind, now), now),
  }

  Trial {
    advice,
    track: advised.track,
    conflicts: conflicts_with(advised, traffic),
    shoal: first_shoal(advised.track, report.vessel.depth_needed(), bottom),
  }
}

spec fn makes_no_close_pass(a: Track, b: Track) -> Bool {
  every leg in 0..min(a.points.size, b.points.size) - 1 { gap_on(a, b, leg) >= 500 }
}

fn conflicts_with(ship: Contact, traffic: [Contact]) -> List<Encounter> {
  claim result.is_empty() == every other in traffic {
    other.id() == ship.id() or keep_clear(ship.track, other.track)
  }

  var conflicts = List<Encounter>()
  for other in traffic {
    if other.id() == ship.id() { continue }
    encounter = Encounter(ship, other)
    if encounter.pass.is_conflict() { conflicts.push(encounter) }
  }

  conflicts
}

pub fn first_shoal(path: Track, needed: Int, bottom: Seabed) -> Int? {
  claim if result is none {
    every leg in 0..path.points.size - 1 {
      is_deep_around(bottom, path.points[leg], path.points[leg + 1], path.uncertainty + 50, needed)
    }
  }

  margin = path.uncertainty + shoal_margin
  for leg in 0..path.points.size - 1 {
    if not bottom.has_room(path.points[leg], path.points[leg + 1], margin, needed) { return leg }
  }

  none
}

// Every track that an advisory has to keep clear of. Nobody knows whether a ship that hasn't
// answered will turn, so she has a track for each possibility.
pub fn possible_traffic(ahead: Outlook, unanswered: [Unanswered]) -> List<Contact> {
  claim result.size >= ahead.contacts.size
  claim every i in 0..ahead.contacts.size { identical(result[i], ahead.contacts[i]) }

  ahead.contacts + unanswered.filter_map(sent => {
    report = (try ahead.contact(sent.ship)).report
    Contact { report, track: Track.obeying(report, sent.order, ahead.now) }
  })
}
