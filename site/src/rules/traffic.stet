// Every track that an advisory has to keep clear of.
import ./contact { reckon }
import ./plot { Plot, Report, is_obeying }
import ./seabed { Seabed }
import ./voyage { Order }
import ./ways { Ways, stops_aground }

// An advisory that was sent, and that the ship may or may not be following.
pub data Unanswered { ship: Int, order: Order }

// A trial takes one of these and not a list, so that no caller can leave a ship out.
pub type Traffic {
  pub readonly known: Plot,
  pub readonly unanswered: List<Unanswered>,
  // There's one for each plan of each ship.
  pub readonly plans: List<Ways>,
}
  claim every ways in @plans { ways.now == @known.now }
  claim every ways in @plans {
    identical(ways.expected(), reckon(ways.expected().report, @known.now))
  }
  claim every _, report in @known.latest {
    report.voyage.route.size < 2
      or has_every_plan(@plans.map(ways => ways.expected().report), report, @unanswered, [])
  }

pub fn Traffic.new(take known: Plot, take unanswered: List<Unanswered>, bottom: Seabed) -> Traffic {
  claim identical(result.known, old known) and identical(result.unanswered, old unanswered)
  claim every ways in result.plans { stops_aground(ways, bottom) }

  reports = known.contacts().flat_map(report => plans_of(report, unanswered, []))
  prove every report in known.contacts() { has_every_plan(reports, report, unanswered, []) }
  plans = reports.map(report => Ways(reckon(report, known.now), known.now, bottom))
  Traffic { known, unanswered, plans }
}

// She's there as having taken none of the advisories that she hasn't answered, any one of them, or
// all of them. In each case she then takes the `later` orders.
pub spec fn has_every_plan(
  plans: [Report],
  report: Report,
  unanswered: [Unanswered],
  later: [Order],
) -> Bool {
  orders = unanswered.filter(sent => sent.ship == report.vessel.id).map(sent => sent.order)
  has_plan(plans, report, later)
    and (every order in orders { has_plan(plans, report, [order] + later) })
    and has_plan(plans, report, orders + later)
}

spec fn has_plan(plans: [Report], report: Report, orders: [Order]) -> Bool {
  any plan in plans { is_obeying(plan, report, orders) }
}

// Nobody knows whether a ship that hasn't answered will turn, so she has a plan for each
// possibility. The first is the one that she reported.
pub fn plans_of(report: Report, unanswered: [Unanswered], later: [Order]) -> List<Report> {
  claim has_every_plan(result, report, unanswered, later)
  claim result.size >= 1 and is_obeying(result[0], report, later)
  claim every plan in result { plan.vessel == report.vessel }

  orders = unanswered.filter(sent => sent.ship == report.vessel.id).map(sent => sent.order)
  var plans: List<Report> = [report.obeying(later)]
  for order in orders { plans.push(report.obeying([order].list() + later.list())) }
  if orders.size > 1 { plans.push(report.obeying(orders + later.list())) }
  plans
}
