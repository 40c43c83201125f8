// Every track that an advisory has to keep clear of.
import ./contact { Contact, reckon }
import ./plot { Plot, Report, is_obeying }
import ./seabed { Seabed }
import ./voyage { Order }
import ./ways { Ways, stops_aground }

// An advisory that was sent, and that the ship may or may not be following.
pub data Unanswered { ship: Int, order: Order }

// One ship's ways, on each plan that she may be following. The first is the plan that she reported.
pub type Plans { pub readonly all: List<Ways> }
  claim @all.size >= 1
  claim every ways in @all { ways.expected().id() == @expected().id() }

// This is the track that the chart and the list expect of her.
pub fn Plans.expected(self) -> read Contact { @all[0].expected() }

fn Plans.new(report: Report, unanswered: [Unanswered], now: Int, bottom: Seabed) -> Plans {
  claim identical(result.expected().report, report) and are_reckoned(result, unanswered, now)
  claim every ways in result.all { stops_aground(ways, bottom) }

  plans = plans_of(report, unanswered, [])
  Plans { all: plans.map(plan => Ways(reckon(plan, now), now, bottom)) }
}

// Every plan that she may be following is there, and is reckoned to the time `now`.
spec fn are_reckoned(plans: Plans, unanswered: [Unanswered], now: Int) -> Bool {
  reports = plans.all.map(ways => ways.expected().report)
  has_every_plan(reports, plans.expected().report, unanswered, []) and every ways in plans.all {
    ways.now == now and identical(ways.expected(), reckon(ways.expected().report, now))
  }
}

// A trial takes one of these and not a list, so that no caller can leave a ship out.
pub type Traffic {
  pub readonly known: Plot,
  pub readonly unanswered: List<Unanswered>,
  pub readonly ships: List<Plans>,
}
  claim every plans in @ships { are_reckoned(plans, @unanswered, @known.now) }
  // Each ship on the chart is there just once, with her latest report.
  claim every _, report in @known.latest {
    report.voyage.route.size < 2
      or any plans in @ships { identical(plans.expected().report, report) }
  }
  claim every plans in @ships {
    identical(@known.latest.get(plans.expected().id()), some(plans.expected().report))
  }
  claim every j in 0..@ships.size {
    every i in 0..j { @ships[i].expected().id() != @ships[j].expected().id() }
  }

pub fn Traffic.new(take known: Plot, take unanswered: List<Unanswered>, bottom: Seabed) -> Traffic {
  claim identical(result.known, old known) and identical(result.unanswered, old unanswered)
  claim every plans in result.ships {
    every ways in plans.all { stops_aground(ways, bottom) }
  }

  ships = known.contacts().map(report => Plans(report, unanswered, known.now, bottom))
  Traffic { known, unanswered, ships }
}

// She's there as having taken none of the advisories that she hasn't answered, any one of them, or
// all of them. In each case she then takes the `later` orders.
pub spec fn has_every_plan(
  plans: [Report],
  report: Report,
  unanswered: [Unanswered],
  later: [Order],
) -> Bool {
  orders = unanswered.filter(sent => sent.ship == report.vessel.id).map(sent => sent.order)
  has_plan(plans, report, later)
    and (every order in orders { has_plan(plans, report, [order] + later) })
    and has_plan(plans, report, orders + later)
}

spec fn has_plan(plans: [Report], report: Report, orders: [Order]) -> Bool {
  any plan in plans { is_obeying(plan, report, orders) }
}

// Nobody knows whether a ship that hasn't answered will turn, so she has a plan for each
// possibility. The first is the one that she reported.
pub fn plans_of(report: Report, unanswered: [Unanswered], later: [Order]) -> List<Report> {
  claim has_every_plan(result, report, unanswered, later)
  claim result.size >= 1 and is_obeying(result[0], report, later)
  claim every plan in result { plan.vessel == report.vessel }

  orders = unanswered.filter(sent => sent.ship == report.vessel.id).map(sent => sent.order)
  var plans: List<Report> = [report.obeying(later)]
  for order in orders { plans.push(report.obeying([order].list() + later.list())) }
  if orders.size > 1 { plans.push(report.obeying(orders + later.list())) }
  plans
}
