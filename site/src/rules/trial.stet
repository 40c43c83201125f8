// Trying an advisory before it's sent.
import ./contact { Contact, reckon }
import ./encounter { Encounter, first_close_encounter, risk_of }
import ./passage { Passage, is_deep_along, is_deep_every_way }
import ./plot { Plot, Report, is_obeying }
import ./seabed { Seabed }
import ./stops { has_stayed_afloat }
import ./track {
  Track, come_close, is_first_close_pass, is_track_of, keep_clear, makes_no_close_pass,
  no_conflict_no_close_pass, safe_distance,
}
import ./traffic { Traffic, has_every_plan, plans_of }
import ./voyage { Advice, Order }
import ./ways { Ways, stops_aground }

part proofs/trial

// Only this file can make a Trial, so nothing else can call an advisory clear.
pub type Trial {
  pub readonly advice: Advice,
  // This is where she's expected to go.
  pub readonly track: Track,
  // If that's clear but another way that she may go isn't, the conflicts and passage are that
  // way's.
  pub readonly other_way: Track? = none,
  // These are the unanswered advisories that she has taken on that other way.
  pub readonly taken: List<Order> = [],
  pub readonly conflicts: List<Encounter>,
  // Passes are judged along a track, and depth along this, which may go on for much longer.
  pub readonly passage: Passage,
}

pub fn Trial.is_clear(self) -> Bool { @conflicts.is_empty() and @passage.shoal is none }

pub table Verdict | label: Str {
  clear           | "Clear"
  possible        | "Not clear: possible close pass"
  close           | "Not clear: close pass"
  shoal           | "Not clear: too shallow"
}

claim every verdict: Verdict {
  if verdict == :clear { verdict.label == "Clear" } else { verdict.label.starts_with("Not clear") }
}

pub fn Trial.verdict(self) -> Verdict {
  claim (result == :clear) == @is_clear()

  if @passage.shoal is not none { return :shoal }
  if @conflicts.is_empty() { return :clear }
  if @conflicts.any(conflict => risk_of(conflict.pass) == :close) { :close } else { :possible }
}

// This is none if the ship isn't on the chart.
pub fn Trial.new(traffic: Traffic, ship: Int, advice: Advice, bottom: Seabed) -> Trial? {
  spec now = traffic.known.now
  claim (result is none) == (traffic.known.contact(ship) is none)

  claim if result is some(tried) and traffic.known.latest.get(ship) is some(report) {
    order = Order { advice, starts: now + report.vessel.kind.delay }
    tried.advice == advice and any plan: Report {
      is_obeying(plan, report, [order]) and is_track_of(tried.track, plan, now)
    }
  }

  // If it's clear, it's clear whichever of her unanswered advisories she has taken.
  claim if result is some(tried)
      and tried.is_clear()
      and traffic.known.latest.get(ship) is some(report) {
    order = Order { advice, starts: now + report.vessel.kind.delay }
    any plans: List<Report> {
      has_every_plan(plans, report, traffic.unanswered, [order])
        and every plan in plans { is_clear_plan(plan, traffic, bottom) }
    }
  }

  // The track and passage that are drawn have 2 m under the keel, within her uncertainty and 50 m
  // more.
  claim if result is some(tried)
      and tried.is_clear()
      and traffic.known.latest.get(ship) is some(report) {
    (margin, needed) = (tried.track.uncertainty + 50, report.vessel.draft + 20)
    tried.other_way is none
      and is_deep_along(bottom, tried.track.points, margin, needed)
      and is_deep_along(bottom, tried.passage.points, margin, needed)
  }

  // It's refused only for a shoal, or for a conflict with another ship.
  claim if result is some(tried) and tried.passage.shoal is none {
    tried.is_clear() == keeps_clear_of_all(tried.other_way else tried.track, ship, traffic.plans)
  }

  // A close pass with a ship's expected track is never hidden by a later one, or by another way.
  claim if result is some(tried) {
    gives_sure_passes(tried.conflicts, tried.other_way else tried.track, ship, traffic.known)
  }

  // The heading goes by every way that the other ships may go.
  claim if result is some(tried) and tried.passage.shoal is none {
    (tried.verdict() == :close)
      == comes_close_to_any(tried.other_way else tried.track, ship, traffic.plans)
  }

  // The harms: on a clear track she makes no close pass with any charted ship, and never touches
  // the bottom.
  claim if result is some(tried) and tried.is_clear() {
    every id, report in traffic.known.latest {
      id == ship or report.voyage.route.size < 2 or misses(tried.track, report, traffic)
    }
  }

  claim if result is some(tried)
      and tried.is_clear()
      and traffic.known.latest.get(ship) is some(report) {
    is_deep_along(bottom, tried.track.points, 0, report.vessel.draft + 1)
      and is_deep_along(bottom, tried.passage.points, 0, report.vessel.draft + 1)
  }

  report = try traffic.known.contact(ship)
  plans =
    plans_of(report, traffic.unanswered, [Order(advice, report.vessel.kind, traffic.known.now)])
  expected = judge(plans[0], advice, traffic, bottom)
  if not expected.is_clear() { return expected }
  for i in 1..plans.size {
    invariant every done in 0..i { is_clear_plan(plans[done], traffic, bottom) }

    other = judge(plans[i], advice, traffic, bottom)
    if not other.is_clear() {
      orders = plans[i].voyage.orders
      return Trial {
        ..other,
        track: expected.track,
        other_way: other.other_way else other.track,
        taken: orders[report.voyage.orders.size..orders.size - 1],
      }
    }
  }

  proof tried_every_plan(
    plans,
    report,
    Order { advice, starts: now + report.vessel.kind.delay },
    traffic,
    bottom,
  )
  proof misses_every_charted_ship(expected.track, ship, traffic)
  expected
}

// `plan` already has the advice among its orders. This stops at the first way that isn't clear.
fn judge(plan: Report, advice: Advice, traffic: Traffic, bottom: Seabed) -> Trial {
  spec needed = plan.vessel.draft + 20
  claim result.advice == advice and is_track_of(result.track, plan, traffic.known.now)
  claim result.conflicts.is_empty()
    == keeps_clear_of_all(result.other_way else result.track, plan.vessel.id, traffic.plans)
  claim gives_sure_passes(
    result.conflicts,
    result.other_way else result.track,
    plan.vessel.id,
    traffic.known,
  )
  claim has_close(result.conflicts)
    == comes_close_to_any(result.other_way else result.track, plan.vessel.id, traffic.plans)
  claim if result.is_clear() {
    result.other_way is none and is_clear_plan(plan, traffic, bottom)
  }

  claim if result.is_clear() {
    is_deep_along(bottom, result.track.points, result.track.uncertainty + 50, needed)
      and is_deep_along(bottom, result.passage.points, result.track.uncertainty + 50, needed)
  }

  advised = reckon(plan, traffic.known.now)
  expected = Trial {
    advice,
    track: advised.track,
    conflicts: conflicts_with(advised, traffic),
    passage: Passage(advised, traffic.known.now, bottom),
  }

  if not expected.is_clear() { return expected }
  ways = Ways(advised, traffic.known.now, bottom)
  for i in 1..ways.all.size {
    invariant every done in 0..i {
      keeps_clear_of_all(ways.all[done].track, plan.vessel.id, traffic.plans)
    }

    conflicts = conflicts_with(ways.all[i], traffic)
    if not conflicts.is_empty() {
      return Trial { ..expected, other_way: ways.all[i].track, conflicts }
    }
  }

  prove are_clear_ways(ways, plan, traffic, bottom)
  expected
}

spec fn is_clear_plan(plan: Report, traffic: Traffic, bottom: Seabed) -> Bool {
  any ways: Ways { are_clear_ways(ways, plan, traffic, bottom) }
}

// Sailing by this plan, she keeps clear of all the traffic, whichever way she goes. She's still
// afloat, and has 2 m under her keel, within her uncertainty and 50 m more, until she's back on her
// route or has arrived.
spec fn are_clear_ways(ways: Ways, plan: Report, traffic: Traffic, bottom: Seabed) -> Bool {
  ship = ways.expected()
  (margin, needed) = (ship.track.uncertainty + 50, plan.vessel.draft + 20)
  identical(ship.report, plan)
    and ways.now == traffic.known.now
    and stops_aground(ways, bottom)
    and (every way in ways.all { keeps_clear_of_all(way.track, plan.vessel.id, traffic.plans) })
    and has_stayed_afloat(plan, ways.now, bottom)
    and is_deep_along(bottom, ship.track.points, margin, needed)
    and is_deep_every_way(ship, ways.now, bottom, margin, needed)
}

spec fn keeps_clear_of_all(path: Track, ship: Int, plans: [Ways]) -> Bool {
  every ways in plans {
    every other in ways.all {
      other.report.vessel.id == ship or keep_clear(path, other.track)
    }
  }
}

spec fn comes_close_to_any(path: Track, ship: Int, plans: [Ways]) -> Bool {
  any ways in plans {
    any other in ways.all {
      other.report.vessel.id != ship and come_close(path, other.track)
    }
  }
}

// If `path` comes within 500 m of a ship's expected track, her conflict is the first such pass.
spec fn gives_sure_passes(conflicts: [Encounter], path: Track, ship: Int, known: Plot) -> Bool {
  every id, report in known.latest {
    expected = reckon(report, known.now).track
    if id != ship and report.voyage.route.size >= 2 and come_close(path, expected) {
      (any conflict in conflicts { conflict.second.id == id }) and every conflict in conflicts {
        conflict.second.id != id or is_sure_pass(conflict, path, expected)
      }
    }
  }
}

spec fn is_sure_pass(conflict: Encounter, path: Track, expected: Track) -> Bool {
  is_first_close_pass(conflict.pass, path, expected)
    and conflict.second_at == expected.points[conflict.pass.leg]
}

// At no instant is `path` within 500 m of where this report has its ship going.
spec fn misses(path: Track, report: Report, traffic: Traffic) -> Bool {
  any ways in traffic.plans {
    other = ways.expected().track
    is_track_of(other, report, traffic.known.now) and makes_no_close_pass(path, other)
  }
}

// There's one for each ship that she may meet. It's her first close pass with that ship's expected
// track, or else it's on whichever of that ship's ways comes nearest.
fn conflicts_with(ship: Contact, traffic: Traffic) -> List<Encounter> {
  proved require ship.track.uncertainty >= 0
  claim result.is_empty() == keeps_clear_of_all(ship.track, ship.id(), traffic.plans)
  claim gives_sure_passes(result, ship.track, ship.id(), traffic.known)
  claim has_close(result) == comes_close_to_any(ship.track, ship.id(), traffic.plans)

  nearest_conflicts(ship, traffic.plans)
    .map(nearest => conflict_to_give(ship, nearest, traffic.known))
}

fn conflict_to_give(ship: Contact, nearest: Encounter, known: Plot) -> Encounter {
  claim result.second.id == nearest.second.id
  claim if nearest.pass.is_expected {
    (risk_of(result.pass) == :close) == (nearest.pass.distance < 500)
  }

  claim if nearest.pass.distance < 500 and known.latest.get(nearest.second.id) is some(report) {
    expected = reckon(report, known.now).track
    if come_close(ship.track, expected) { is_sure_pass(result, ship.track, expected) }
  }

  if nearest.pass.distance >= safe_distance { return nearest }
  report = known.contact(nearest.second.id) else panic("she's on the chart")
  first_close_encounter(ship, reckon(report, known.now)) else nearest
}

fn nearest_conflicts(ship: Contact, plans: [Ways]) -> List<Encounter> {
  proved require ship.track.uncertainty >= 0
  claim result.is_empty() == keeps_clear_of_all(ship.track, ship.id(), plans)
  claim names_each_once(result)
  claim every conflict in result { conflict.pass.is_expected }
  claim if has_close(result) { comes_close_to_any(ship.track, ship.id(), plans) }
  claim every ways in plans {
    every other in ways.all { is_noted(ship, other, result) }
  }

  var conflicts = List<Encounter>()
  for ways in plans {
    for other in ways.all {
      if other.id() == ship.id() { continue }
      encounter = Encounter(ship, other)
      if encounter.pass.is_conflict() { keep_nearest(edit conflicts, encounter) }
    }
  }

  conflicts
}

spec fn has_close(conflicts: [Encounter]) -> Bool {
  any conflict in conflicts { risk_of(conflict.pass) == :close }
}

spec fn names_each_once(conflicts: [Encounter]) -> Bool {
  every j in 0..conflicts.size {
    every i in 0..j { conflicts[i].second.id != conflicts[j].second.id }
  }
}

// If they come within 500 m, the conflict with the other ship says so.
spec fn is_noted(ship: Contact, other: Contact, conflicts: [Encounter]) -> Bool {
  other.id() == ship.id() or not come_close(ship.track, other.track) or any conflict in conflicts {
    conflict.second.id == other.id() and conflict.pass.distance < 500
  }
}

fn keep_nearest(edit conflicts: List<Encounter>, take encounter: Encounter) {
  claim not conflicts.is_empty()
  claim if names_each_once(old conflicts) { names_each_once(conflicts) }
  claim every kept in conflicts {
    identical(kept, old encounter) or any before in old conflicts { identical(kept, before) }
  }

  claim any kept in conflicts {
    kept.second.id == (old encounter).second.id
      and kept.pass.distance <= (old encounter).pass.distance
  }

  claim every before in old conflicts {
    any kept in conflicts {
      kept.second.id == before.second.id and kept.pass.distance <= before.pass.distance
    }
  }

  if edit conflicts.first_where(it => it.second.id == encounter.second.id) is some(listed) {
    if encounter.pass.distance < listed.pass.distance { listed = encounter }
  } else {
    conflicts.push(encounter)
  }
}
