// One moment of a watch: the real ships, the reports on their way, and what the console knows.
import ../rules/outlook { Outlook }
import ../rules/plot { Plot, Report, keeps_every_ship }
import ../rules/traffic { Traffic, Unanswered }
import ../rules/vessel { Vessel }
import ../rules/voyage { Advice, Order, tick_seconds }
import ./call { Call }
import ./script { Script }
import ./ship { Ship }
import ./strait

pub const watch_seconds = 30 * 60

pub type Watch {
  pub readonly known: Plot,
  pub readonly ships: List<Ship> = [],
  pub readonly calls: List<Call> = [],
  in_transit: List<Report> = [],
}

// The traffic is run up to time 0, so the officer takes over a strait that's already busy.
pub fn Watch.new(scripts: [Script]) -> Watch {
  earliest = min(scripts.map(plan => plan.enters).min() else 0, 0)
  var watch = Watch { known: Plot(earliest - tick_seconds) }
  while watch.now() < 0 { watch.tick(scripts) }
  watch
}

pub fn Watch.now(self) -> Int { @known.now }
pub fn Watch.is_over(self) -> Bool { @now() >= watch_seconds }

pub fn Watch.tick(edit self, scripts: [Script]) {
  claim @now() == old @now() + 10 and keeps_every_ship(old @known, @known)
  claim are_same_calls(@calls, old @calls)

  (before, now) = (@now(), @now() + tick_seconds)
  for edit afloat in @ships { afloat.sail(scripts[afloat.vessel.id], before) }
  for id, plan in scripts {
    if plan.enters == now { @ships.push(Ship(id, plan)) }
  }

  @answer_calls(scripts, now)
  for edit afloat in @ships {
    if afloat.transmit(scripts[afloat.vessel.id], now) is some(report) { @in_transit.push(report) }
  }

  @ships.retain(afloat => not afloat.voyage.has_arrived())
  @known.tick(@in_transit)
  @in_transit.retain(report => report.received > now)
}

// Only whether they've been answered may differ.
spec fn are_same_calls(a: [Call], b: [Call]) -> Bool {
  a.size == b.size and every i in 0..a.size {
    a[i].to == b[i].to and a[i].sent == b[i].sent and a[i].advice == b[i].advice
  }
}

// An answer is a report that's read out over the radio, so it has no delay and needs no
// transponder.
fn Watch.answer_calls(edit self, scripts: [Script], now: Int) {
  claim identical(@known, old @known) and are_same_calls(@calls, old @calls)

  for edit made in @calls {
    if made.answer_due() != now or not scripts[made.to.id].answers_radio { continue }
    at = @ships.find_where(afloat => afloat.vessel.id == made.to.id) else continue
    if made.order() is some(order) {
      if @ships[at].voyage.is_aground() { continue }
      @ships[at].voyage.orders.push(order)
    }

    made.is_answered = true
    @in_transit.push(@ships[at].report(now, now))
  }
}

pub fn Watch.is_waiting_on(self, id: Int) -> Bool {
  @calls.any(made => made.to.id == id and made.status(@now()) == :waiting)
}

pub fn Watch.advisories_sent(self) -> Int { @calls.count(made => made.advice is not none) }

// A ship takes one call at a time, so this does nothing while the last is waiting for its answer.
pub fn Watch.radio(edit self, to: Vessel, advice: Advice?) {
  claim identical(@known, old @known)
  claim @calls
    == if old @is_waiting_on(to.id) {
      old @calls
    } else {
      old @calls + [Call { to, sent: @now(), advice }]
    }

  if not @is_waiting_on(to.id) { @calls.push(Call { to, sent: @now(), advice }) }
}

pub fn Watch.outlook(self) -> Outlook { Outlook(@known, strait.bottom) }

// What an advisory is tried against. It comes from the console's plot and the officer's own calls.
pub fn Watch.traffic(self) -> Traffic {
  claim identical(result.known, @known)

  // An advisory counts until a report has been taken since it was due to start.
  claim every made in @calls {
    if made.advice is some(advice) and @known.contact(made.to.id) is some(report) {
      report.taken >= made.sent + made.to.kind.delay or any sent in result.unanswered {
        sent.ship == made.to.id and sent.order == Order(advice, made.to.kind, made.sent)
      }
    }
  }

  Traffic(@known, @unanswered(), strait.bottom)
}

// The advisories of which no report has yet said whether they're being followed.
fn Watch.unanswered(self) -> List<Unanswered> {
  @calls.filter_map(made => {
    (order, report) = (try made.order(), try @known.contact(made.to.id))
    if report.taken < order.starts { Unanswered { ship: made.to.id, order } } else { none }
  })
}

// Every moment from this one to the end of the watch, if the officer does nothing more.
pub fn Watch.play_out(take self, scripts: [Script]) -> List<Watch> {
  var moments: List<Watch> = [self]
  while not @is_over() {
    @tick(scripts)
    moments.push(self)
  }

  moments
}
