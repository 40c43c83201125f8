// Trying an advisory before it's sent.
import ./outlook { Contact, Encounter, reckon, risk_of }
import ./passage { Passage, is_deep_along }
import ./seabed { Seabed }
import ./track { Track, gap_on, is_track_of, keep_clear }
import ./traffic { Traffic }
import ./voyage { Advice, Order }

// Only this file can make a Trial, so nothing else can call an advisory clear.
pub type Trial {
  pub readonly advice: Advice,
  pub readonly track: Track,
  pub readonly conflicts: List<Encounter>,
  // Passes are judged along the track, and depth along this, which may go on for much longer.
  pub readonly passage: Passage,
}

pub fn Trial.is_clear(self) -> Bool { @conflicts.is_empty() and @passage.shoal is none }

pub table Verdict | label: Str {
  clear           | "Clear"
  possible        | "Not clear: possible close pass"
  close           | "Not clear: close pass"
  shoal           | "Not clear: too shallow"
}

pub fn Trial.verdict(self) -> Verdict {
  claim (result == :clear) == @is_clear()

  if @passage.shoal is not none { return :shoal }
  if @conflicts.is_empty() { return :clear }
  if @conflicts.any(conflict => risk_of(conflict.pass) == :close) { :close } else { :possible }
}

// This is none if the ship isn't on the chart.
pub fn Trial.new(traffic: Traffic, ship: Int, advice: Advice, bottom: Seabed) -> Trial? {
  claim (result is none) == (traffic.known.contact(ship) is none)
  claim if result is some(tried) and traffic.known.latest.get(ship) is some(report) {
    now = traffic.known.now
    obeying = reckon(report.obeying(Order(advice, report.vessel.kind, now)), now)
    tried.advice == advice
      and identical(tried.track, obeying.track)
      and identical(tried.passage, Passage(obeying, now, bottom))
  }

  // It's clear exactly when it keeps clear of every other ship, and of the shallows.
  claim if result is some(tried) {
    tried.is_clear()
      == (tried.passage.shoal is none and every other in traffic.ways {
        other.id() == ship or keep_clear(tried.track, other.track)
      })
  }

  // The harms: a ship on a clear track makes no close pass, and never touches the bottom.
  claim if result is some(tried) and tried.is_clear() {
    every other in traffic.ways {
      other.id() == ship or makes_no_close_pass(tried.track, other.track)
    }
  }

  claim if result is some(tried) and tried.is_clear() {
    every id, report in traffic.known.latest {
      id == ship or report.voyage.route.size < 2 or any other in traffic.ways {
        is_track_of(other.track, report, traffic.known.now) and keep_clear(tried.track, other.track)
      }
    }
  }

  claim if result is some(tried)
      and tried.is_clear()
      and traffic.known.latest.get(ship) is some(report) {
    is_deep_along(bottom, tried.track.points, 0, report.vessel.draft + 1)
      and is_deep_along(bottom, tried.passage.points, 0, report.vessel.draft + 1)
  }

  (report, now) = (try traffic.known.contact(ship), traffic.known.now)
  advised = reckon(report.obeying(Order(advice, report.vessel.kind, now)), now)
  Trial {
    advice,
    track: advised.track,
    conflicts: conflicts_with(advised, traffic.ways),
    passage: Passage(advised, now, bottom),
  }
}

spec fn makes_no_close_pass(a: Track, b: Track) -> Bool {
  every leg in 0..min(a.points.size, b.points.size) - 1 { gap_on(a, b, leg) >= 500 }
}

fn conflicts_with(ship: Contact, traffic: [Contact]) -> List<Encounter> {
  claim result.is_empty() == every other in traffic {
    other.id() == ship.id() or keep_clear(ship.track, other.track)
  }

  var conflicts = List<Encounter>()
  for other in traffic {
    if other.id() == ship.id() { continue }
    encounter = Encounter(ship, other)
    if encounter.pass.is_conflict() { conflicts.push(encounter) }
  }

  conflicts
}
