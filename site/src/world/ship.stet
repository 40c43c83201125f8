// A ship as she really is.
import random
import ../rules/plot { Report }
import ../rules/vessel { Vessel }
import ../rules/voyage { Voyage, tick_seconds }
import ./script { Script }
import ./strait

// The tide carries every ship this many meters east in a tick, which the console doesn't know.
const tidal_set = 0.6

pub data Ship { vessel: Vessel, voyage: Voyage, next_report: Int }

pub fn Ship.new(id: Int, plan: Script) -> Ship {
  Ship {
    vessel: Vessel { id, name: plan.name, kind: plan.kind, draft: plan.draft },
    voyage: Voyage(plan.route, plan.knots),
    next_report: plan.enters,
  }
}

// Sails for the one tick that begins at `now`.
pub fn Ship.sail(edit self, plan: Script, now: Int) {
  if @voyage.is_aground() { return }
  if plan.detour is some(detour) and detour.at == now {
    @voyage.route = [@voyage.position()].list() + detour.points
    @voyage.cruising_knots = detour.knots
  }

  @voyage.sail(@vessel.kind, now)
  @voyage.x += tidal_set
  here = @voyage.position()
  if strait.bottom.depth_at(here.x, here.y) <= @vessel.draft {
    @voyage = Voyage { ..@voyage, knots: 0.0, cruising_knots: 0, orders: [] }
  }
}

pub fn Ship.report(self, now: Int, received: Int) -> Report {
  Report { vessel: @vessel, taken: now, received, voyage: @voyage }
}

// The report that her transponder sends now, if one is due. The gaps and delays are uneven, but
// the same each time that a watch is played.
pub fn Ship.transmit(edit self, plan: Script, now: Int) -> Report? {
  is_due = now >= @next_report or @voyage.has_arrived()
  if not is_due or plan.is_silent(now) { return none }
  var dice = random.stream(now, @vessel.id)
  @next_report = now + (2 + dice.below(8)) * tick_seconds
  @report(now, now + dice.below(4) * tick_seconds)
}
