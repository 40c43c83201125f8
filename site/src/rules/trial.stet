// Trying an advisory before it's sent.
import ./outlook { Contact, Encounter, reckon, risk_of }
import ./passage { Passage, is_deep_along, is_deep_every_way }
import ./plot { Report, is_obeying }
import ./seabed { Seabed }
import ./track { Track, gap_on, is_track_of, keep_clear }
import ./traffic { Traffic, has_every_plan, plans_of }
import ./voyage { Advice, Order }

// Only this file can make a Trial, so nothing else can call an advisory clear.
pub type Trial {
  pub readonly advice: Advice,
  // This is where she's expected to go.
  pub readonly track: Track,
  // If that's clear but another way that she may go isn't, the conflicts and passage are that
  // way's.
  pub readonly other_way: Track? = none,
  pub readonly conflicts: List<Encounter>,
  // Passes are judged along a track, and depth along this, which may go on for much longer.
  pub readonly passage: Passage,
}

pub fn Trial.is_clear(self) -> Bool { @conflicts.is_empty() and @passage.shoal is none }

pub table Verdict | label: Str {
  clear           | "Clear"
  possible        | "Not clear: possible close pass"
  close           | "Not clear: close pass"
  shoal           | "Not clear: too shallow"
}

pub fn Trial.verdict(self) -> Verdict {
  claim (result == :clear) == @is_clear()

  if @passage.shoal is not none { return :shoal }
  if @conflicts.is_empty() { return :clear }
  if @conflicts.any(conflict => risk_of(conflict.pass) == :close) { :close } else { :possible }
}

// This is none if the ship isn't on the chart.
pub fn Trial.new(traffic: Traffic, ship: Int, advice: Advice, bottom: Seabed) -> Trial? {
  spec now = traffic.known.now
  claim (result is none) == (traffic.known.contact(ship) is none)

  claim if result is some(tried) and traffic.known.latest.get(ship) is some(report) {
    order = Order { advice, starts: now + report.vessel.kind.delay }
    tried.advice == advice and any plan: Report {
      is_obeying(plan, report, [order]) and is_track_of(tried.track, plan, now)
    }
  }

  // If it's clear, it's clear whichever of her unanswered advisories she has taken.
  claim if result is some(tried)
      and tried.is_clear()
      and traffic.known.latest.get(ship) is some(report) {
    order = Order { advice, starts: now + report.vessel.kind.delay }
    any plans: List<Report> {
      has_every_plan(plans, report, traffic.unanswered, [order])
        and every plan in plans { is_clear_plan(plan, traffic, bottom) }
    }
  }

  // It's refused only for a shoal, or for a conflict with another ship.
  claim if result is some(tried) and tried.passage.shoal is none {
    tried.is_clear() == keeps_clear_of_all(tried.other_way else tried.track, ship, traffic.ways)
  }

  // The harms: on a clear track she makes no close pass with any charted ship, and never touches
  // the bottom.
  claim if result is some(tried) and tried.is_clear() {
    every id, report in traffic.known.latest {
      id == ship or report.voyage.route.size < 2 or any other in traffic.ways {
        is_track_of(other.track, report, now) and makes_no_close_pass(tried.track, other.track)
      }
    }
  }

  claim if result is some(tried)
      and tried.is_clear()
      and traffic.known.latest.get(ship) is some(report) {
    is_deep_along(bottom, tried.track.points, 0, report.vessel.draft + 1)
      and is_deep_along(bottom, tried.passage.points, 0, report.vessel.draft + 1)
  }

  report = try traffic.known.contact(ship)
  plans =
    plans_of(report, traffic.unanswered, [Order(advice, report.vessel.kind, traffic.known.now)])
  expected = judge(plans[0], advice, traffic, bottom)
  if not expected.is_clear() { return expected }
  for i in 1..plans.size {
    invariant every done in 0..i { is_clear_plan(plans[done], traffic, bottom) }

    other = judge(plans[i], advice, traffic, bottom)
    if not other.is_clear() {
      return Trial { ..other, track: expected.track, other_way: other.track }
    }
  }

  proof tried_every_plan(
    plans,
    report,
    Order { advice, starts: now + report.vessel.kind.delay },
    traffic,
    bottom,
  )
  prove every id, charted in traffic.known.latest {
    id == ship or charted.voyage.route.size < 2 or any other in traffic.ways {
      is_track_of(other.track, charted, now) and makes_no_close_pass(expected.track, other.track)
    }
  } by {
    if id != ship and charted.voyage.route.size >= 2 {
      misses_charted(expected.track, ship, charted, traffic)
    }
  }

  expected
}

proof fn tried_every_plan(
  found: List<Report>,
  report: Report,
  order: Order,
  traffic: Traffic,
  bottom: Seabed,
) {
  require has_every_plan(found, report, traffic.unanswered, [order])
  require every plan in found { is_clear_plan(plan, traffic, bottom) }
  claim any plans: List<Report> {
    has_every_plan(plans, report, traffic.unanswered, [order])
      and every plan in plans { is_clear_plan(plan, traffic, bottom) }
  }
}

proof fn misses_charted(path: Track, ship: Int, report: Report, traffic: Traffic) {
  require path.uncertainty >= 0
    and keeps_clear_of_all(path, ship, traffic.ways)
    and report.vessel.id != ship
  require has_every_plan(traffic.ways.map(way => way.report), report, traffic.unanswered, [])
  claim any other in traffic.ways {
    is_track_of(other.track, report, traffic.known.now) and makes_no_close_pass(path, other.track)
  }
}

// `plan` already has the advice among its orders.
fn judge(plan: Report, advice: Advice, traffic: Traffic, bottom: Seabed) -> Trial {
  spec needed = plan.vessel.draft + 20
  claim result.advice == advice
    and result.other_way is none
    and is_track_of(result.track, plan, traffic.known.now)
  claim result.conflicts.is_empty()
    == keeps_clear_of_all(result.track, plan.vessel.id, traffic.ways)
  claim if result.is_clear() { is_clear_plan(plan, traffic, bottom) }
  claim if result.is_clear() {
    is_deep_along(bottom, result.track.points, result.track.uncertainty + 50, needed)
      and is_deep_along(bottom, result.passage.points, result.track.uncertainty + 50, needed)
  }

  advised = reckon(plan, traffic.known.now)
  Trial {
    advice,
    track: advised.track,
    conflicts: conflicts_with(advised, traffic.ways),
    passage: Passage(advised, traffic.known.now, bottom),
  }
}

// Sailing by this plan, she keeps clear of all the traffic. She also has 2 m under her keel, within
// her uncertainty and 50 m more, until she's back on her route or has arrived.
spec fn is_clear_plan(plan: Report, traffic: Traffic, bottom: Seabed) -> Bool {
  any ship: Contact {
    (margin, needed) = (ship.track.uncertainty + 50, plan.vessel.draft + 20)
    identical(ship.report, plan)
      and is_track_of(ship.track, plan, traffic.known.now)
      and keeps_clear_of_all(ship.track, plan.vessel.id, traffic.ways)
      and is_deep_along(bottom, ship.track.points, margin, needed)
      and is_deep_every_way(ship, traffic.known.now, bottom, margin, needed)
  }
}

spec fn keeps_clear_of_all(path: Track, ship: Int, traffic: [Contact]) -> Bool {
  every other in traffic {
    other.report.vessel.id == ship or keep_clear(path, other.track)
  }
}

spec fn makes_no_close_pass(a: Track, b: Track) -> Bool {
  every leg in 0..min(a.points.size, b.points.size) - 1 { gap_on(a, b, leg) >= 500 }
}

// There's one for each ship that she may meet, on whichever of that ship's ways comes nearest.
fn conflicts_with(ship: Contact, traffic: [Contact]) -> List<Encounter> {
  claim result.is_empty() == keeps_clear_of_all(ship.track, ship.id(), traffic)

  var conflicts = List<Encounter>()
  for other in traffic {
    if other.id() == ship.id() { continue }
    encounter = Encounter(ship, other)
    if not encounter.pass.is_conflict() { continue }
    if edit conflicts.first_where(it => it.pair() == encounter.pair()) is some(listed) {
      if encounter.pass.distance < listed.pass.distance { listed = encounter }
    } else {
      conflicts.push(encounter)
    }
  }

  conflicts
}
