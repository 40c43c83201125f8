part of trial

// This offers `found` as the plans that there have to be.
proof fn tried_every_plan(
  found: List<Report>,
  report: Report,
  order: Order,
  traffic: Traffic,
  bottom: Seabed,
) {
  require has_every_plan(found, report, traffic.unanswered, [order])
  require every plan in found { is_clear_plan(plan, traffic, bottom) }
  claim any plans: List<Report> {
    has_every_plan(plans, report, traffic.unanswered, [order])
      and every plan in plans { is_clear_plan(plan, traffic, bottom) }
  }
}

proof fn misses_every_charted_ship(path: Track, ship: Int, traffic: Traffic) {
  require path.uncertainty >= 0 and path.first_leg == 0 and keeps_clear_of_all(path, ship, traffic)
  claim every id, report in traffic.known.latest {
    id == ship or report.voyage.route.size < 2 or misses(path, report, traffic)
  }

  prove every plans in traffic.ships {
    if plans.expected().report.vessel.id != ship {
      makes_no_close_pass(path, plans.expected().track)
    }
  } by {
    no_conflict_no_close_pass(path, plans.expected().track)
  }
}
