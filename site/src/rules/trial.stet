// Trying an advisory before it's sent.
import ./conflicts {
  comes_close_to_any, conflicts_with, gives_sure_passes, has_close, keeps_clear_of_all,
}
import ./contact { reckon }
import ./encounter { Encounter }
import ./passage { Passage, is_deep_along, is_deep_every_way }
import ./plot { Report, is_obeying }
import ./seabed { Seabed }
import ./stops { has_stayed_afloat }
import ./track { Track, is_track_of, makes_no_close_pass, no_conflict_no_close_pass }
import ./traffic { Traffic, has_every_plan, plans_of }
import ./voyage { Advice, Order }
import ./ways { Ways, stops_aground }

part proofs/trial

// Only this file can make a Trial, so nothing else can call an advisory clear.
pub type Trial {
  pub readonly advice: Advice,
  // This is where she's expected to go.
  pub readonly track: Track,
  // If that's clear but another way that she may go isn't, the conflicts and passage are that
  // way's.
  pub readonly other_way: Track? = none,
  // These are the unanswered advisories that she has taken on that other way.
  pub readonly taken: List<Order> = [],
  pub readonly conflicts: List<Encounter>,
  // Passes are judged along a track, and depth along this, which may go on for much longer.
  pub readonly passage: Passage,
}

pub fn Trial.is_clear(self) -> Bool { @conflicts.is_empty() and @passage.shoal is none }

pub table Verdict | label: Str {
  clear           | "Clear"
  possible        | "Not clear: possible close pass"
  close           | "Not clear: close pass"
  shoal           | "Not clear: too shallow"
}

claim every verdict: Verdict {
  if verdict == :clear { verdict.label == "Clear" } else { verdict.label.starts_with("Not clear") }
}

pub fn Trial.verdict(self) -> Verdict {
  claim (result == :clear) == @is_clear()

  if @passage.shoal is not none { return :shoal }
  if @conflicts.is_empty() { return :clear }
  if @conflicts.any(conflict => conflict.risk == :close) { :close } else { :possible }
}

// This is none if the ship isn't on the chart.
pub fn Trial.new(traffic: Traffic, ship: Int, advice: Advice, bottom: Seabed) -> Trial? {
  spec now = traffic.known.now
  claim (result is none) == (traffic.known.contact(ship) is none)

  claim if result is some(tried) and traffic.known.latest.get(ship) is some(report) {
    order = Order { advice, starts: now + report.vessel.kind.delay }
    tried.advice == advice and any plan: Report {
      is_obeying(plan, report, [order]) and is_track_of(tried.track, plan, now)
    }
  }

  // If it's clear, it's clear whichever of her unanswered advisories she has taken.
  claim if result is some(tried)
      and tried.is_clear()
      and traffic.known.latest.get(ship) is some(report) {
    order = Order { advice, starts: now + report.vessel.kind.delay }
    any plans: List<Report> {
      has_every_plan(plans, report, traffic.unanswered, [order])
        and every plan in plans { is_clear_plan(plan, traffic, bottom) }
    }
  }

  // The track and passage that are drawn have 2 m under the keel, within her uncertainty and 50 m
  // more.
  claim if result is some(tried)
      and tried.is_clear()
      and traffic.known.latest.get(ship) is some(report) {
    (margin, needed) = (tried.track.uncertainty + 50, report.vessel.draft + 20)
    tried.other_way is none
      and is_deep_along(bottom, tried.track.points, margin, needed)
      and is_deep_along(bottom, tried.passage.points, margin, needed)
  }

  // It's refused only for a shoal, or for a conflict with another ship.
  claim if result is some(tried) and tried.passage.shoal is none {
    tried.is_clear() == keeps_clear_of_all(tried.other_way else tried.track, ship, traffic)
  }

  // A close pass with a ship's expected track is never hidden by a later one, or by another way.
  claim if result is some(tried) {
    gives_sure_passes(tried.conflicts, tried.other_way else tried.track, ship, traffic.known)
  }

  // The heading goes by every way that the other ships may go.
  claim if result is some(tried) and tried.passage.shoal is none {
    (tried.verdict() == :close)
      == comes_close_to_any(tried.other_way else tried.track, ship, traffic)
  }

  // The harms: on a clear track she makes no close pass with any charted ship, and never touches
  // the bottom.
  claim if result is some(tried) and tried.is_clear() {
    every id, report in traffic.known.latest {
      id == ship or report.voyage.route.size < 2 or misses(tried.track, report, traffic)
    }
  }

  claim if result is some(tried)
      and tried.is_clear()
      and traffic.known.latest.get(ship) is some(report) {
    is_deep_along(bottom, tried.track.points, 0, report.vessel.draft + 1)
      and is_deep_along(bottom, tried.passage.points, 0, report.vessel.draft + 1)
  }

  report = try traffic.known.contact(ship)
  plans =
    plans_of(report, traffic.unanswered, [Order(advice, report.vessel.kind, traffic.known.now)])
  expected = judge(plans[0], advice, traffic, bottom)
  if not expected.is_clear() { return expected }
  for i in 1..plans.size {
    invariant every done in 0..i { is_clear_plan(plans[done], traffic, bottom) }

    other = judge(plans[i], advice, traffic, bottom)
    if not other.is_clear() {
      orders = plans[i].voyage.orders
      return Trial {
        ..other,
        track: expected.track,
        other_way: other.other_way else other.track,
        taken: orders[report.voyage.orders.size..orders.size - 1],
      }
    }
  }

  proof tried_every_plan(
    plans,
    report,
    Order { advice, starts: now + report.vessel.kind.delay },
    traffic,
    bottom,
  )
  proof misses_every_charted_ship(expected.track, ship, traffic)
  expected
}

// `plan` already has the advice among its orders. This stops at the first way that isn't clear.
fn judge(plan: Report, advice: Advice, traffic: Traffic, bottom: Seabed) -> Trial {
  spec needed = plan.vessel.draft + 20
  claim result.advice == advice and is_track_of(result.track, plan, traffic.known.now)
  claim result.conflicts.is_empty()
    == keeps_clear_of_all(result.other_way else result.track, plan.vessel.id, traffic)
  claim gives_sure_passes(
    result.conflicts,
    result.other_way else result.track,
    plan.vessel.id,
    traffic.known,
  )
  claim has_close(result.conflicts)
    == comes_close_to_any(result.other_way else result.track, plan.vessel.id, traffic)
  claim if result.is_clear() {
    result.other_way is none and is_clear_plan(plan, traffic, bottom)
  }

  claim if result.is_clear() {
    is_deep_along(bottom, result.track.points, result.track.uncertainty + 50, needed)
      and is_deep_along(bottom, result.passage.points, result.track.uncertainty + 50, needed)
  }

  advised = reckon(plan, traffic.known.now)
  expected = Trial {
    advice,
    track: advised.track,
    conflicts: conflicts_with(advised, traffic),
    passage: Passage(advised, traffic.known.now, bottom),
  }

  if not expected.is_clear() { return expected }
  ways = Ways(advised, traffic.known.now, bottom)
  for i in 1..ways.all.size {
    invariant every done in 0..i {
      keeps_clear_of_all(ways.all[done].track, plan.vessel.id, traffic)
    }

    conflicts = conflicts_with(ways.all[i], traffic)
    if not conflicts.is_empty() {
      return Trial { ..expected, other_way: ways.all[i].track, conflicts }
    }
  }

  prove are_clear_ways(ways, plan, traffic, bottom)
  expected
}

spec fn is_clear_plan(plan: Report, traffic: Traffic, bottom: Seabed) -> Bool {
  any ways: Ways { are_clear_ways(ways, plan, traffic, bottom) }
}

// Sailing by this plan, she keeps clear of all the traffic, whichever way she goes. She's still
// afloat, and has 2 m under her keel, within her uncertainty and 50 m more, until she's back on her
// route or has arrived.
spec fn are_clear_ways(ways: Ways, plan: Report, traffic: Traffic, bottom: Seabed) -> Bool {
  ship = ways.expected()
  (margin, needed) = (ship.track.uncertainty + 50, plan.vessel.draft + 20)
  identical(ship.report, plan)
    and ways.now == traffic.known.now
    and stops_aground(ways, bottom)
    and (every way in ways.all { keeps_clear_of_all(way.track, plan.vessel.id, traffic) })
    and has_stayed_afloat(plan, ways.now, bottom)
    and is_deep_along(bottom, ship.track.points, margin, needed)
    and is_deep_every_way(ship, ways.now, bottom, margin, needed)
}

// At no instant is `path` within 500 m of where this report has its ship going.
spec fn misses(path: Track, report: Report, traffic: Traffic) -> Bool {
  any plans in traffic.ships {
    other = plans.expected().track
    is_track_of(other, report, traffic.known.now) and makes_no_close_pass(path, other)
  }
}
