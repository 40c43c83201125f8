// All that the console knows: the time, and the newest report that it has had from each ship.
import ./vessel { Vessel }
import ./voyage { Order, Voyage, tick_seconds }

// Even a fresh position may be this many meters out.
pub const fix_error = 40

// A report is `taken` on board, and takes a while to be `received` ashore.
pub data Report { vessel: Vessel, taken: Int, received: Int, voyage: Voyage }

// The radius in meters of the patch that the ship may be in, if this is still her newest report.
pub fn Report.uncertainty(self, now: Int) -> Int {
  claim result == patch_radius(self, now) and result >= fix_error

  fix_error + max(now - @taken, 0) * Int(@vessel.kind.drift) / 60
}

pub spec fn patch_radius(report: Report, now: Int) -> Int {
  40 + max(now - report.taken, 0) * report.vessel.kind.drift / 60
}

// A working transponder is always heard from sooner than this.
pub fn Report.is_stale(self, now: Int) -> Bool { now - @taken > 120 }

// The report as it would be if she had taken these orders.
pub fn Report.obeying(take self, orders: [Order]) -> Report {
  claim is_obeying(result, old self, orders)

  @voyage.orders.extend(orders)
  self
}

// `plan` is the report with these orders added, and nothing else changed.
pub spec fn is_obeying(plan: Report, report: Report, orders: [Order]) -> Bool {
  voyage = Voyage { ..report.voyage, orders: plan.voyage.orders }
  plan.voyage.orders == report.voyage.orders + orders
    and identical(plan, Report { ..report, voyage })
}

pub type Plot { pub readonly now: Int, pub readonly latest: Map<Int, Report> }
  // Warnings are worked out from a Plot alone, so none can use a report that's still on its way.
  claim every _, report in @latest { report.received <= @now }
  claim every id, report in @latest { report.vessel.id == id }

pub fn Plot.new(now: Int) -> Plot { Plot { now, latest: Map() } }

// Reports can overtake each other, so one that isn't the newest to be taken is dropped.
pub fn Plot.receive(edit self, report: Report) {
  spec id = report.vessel.id
  spec is_news = report.received <= (old @now)
    and if (old @latest).get(id) is some(known) { report.taken > known.taken }
  claim @now == old @now
  claim if is_news { identical(@latest.get(id), some(report)) } else { identical(self, old self) }
  claim every other: Int {
    other == id or identical(@latest.get(other), (old @latest).get(other))
  }

  if report.received > @now { return }
  if @latest.get(report.vessel.id) is some(known) and known.taken >= report.taken { return }
  @latest[report.vessel.id] = report
}

// Moves on by a tick, and takes in those of the reports that have come by then.
pub fn Plot.tick(edit self, reports: [Report]) {
  claim @now == old @now + tick_seconds

  claim keeps_every_ship(old self, self)

  // A ship keeps her last report unless a newer one has come, and it's only ever replaced by one of
  // these.
  claim every id, before in old @latest {
    if every report in reports {
      report.vessel.id != id or report.received > @now or report.taken <= before.taken
    } {
      identical(@latest.get(id), some(before))
    }
  }

  claim every id, held in @latest {
    identical((old @latest).get(id), some(held))
      or any report in reports { identical(report, held) }
  }

  // Nothing that has come is missed.
  claim every report in reports {
    report.received > @now
      or (@latest.get(report.vessel.id) is some(held) and held.taken >= report.taken)
  }

  @now += tick_seconds
  for report in reports { @receive(report) }
}

// No ship is forgotten, and unless she has made a newer report, her uncertainty hasn't shrunk.
pub spec fn keeps_every_ship(before: Plot, after: Plot) -> Bool {
  every id, last in before.latest {
    after.latest.get(id) is some(held)
      and (held.taken > last.taken
        or (identical(held, last)
          and patch_radius(held, after.now) >= patch_radius(last, before.now)))
  }
}

// The ships on the chart.
pub fn Plot.contacts(self) -> List<Report> {
  // However old her report is, a ship is here until she herself reports that she has arrived.
  claim every _, report in @latest {
    report.voyage.has_arrived() or any contact in result { identical(contact, report) }
  }

  claim every contact in result {
    contact.received <= @now
      and not contact.voyage.has_arrived()
      and identical(@latest.get(contact.vessel.id), some(contact))
  }

  claim every j in 0..result.size {
    every i in 0..j { result[i].vessel.id != result[j].vessel.id }
  }

  @latest.values().filter(report => not report.voyage.has_arrived())
}

pub fn Plot.contact(self, id: Int) -> Report? {
  claim (result is not none) == (@latest.get(id) is some(report) and report.voyage.route.size >= 2)
  claim result is none or identical(result, @latest.get(id))

  report = try @latest.get(id)
  if report.voyage.has_arrived() { none } else { report }
}
