// The ship that the officer is dealing with, and the advisory that's being tried on her.
import ../rules/draft { Choice, Draft, durations, least_knots }
import ../world/strait
import ./session

var chosen: Int? = none

// The clock is held while there's a draft, so its verdict can't go stale before it's sent.
pub var draft: Draft? = none

// This is none once she has left the chart.
pub live contact = if @chosen is some(id) { session.ahead.contact(id) } else { none }

pub live tried = if @draft is some(draft) and @contact is some(ship) {
  draft.try_on(ship, @traffic, strait.bottom)
} else {
  none
}

live traffic = session.shown.traffic()

// A slider's colors don't depend on where it stands, so moving it doesn't work them out again.
live any_turn = @draft.map(it => Draft { ..it, turn: 0 })
live any_speed = @draft.map(it => Draft { ..it, knots: least_knots })

pub live turns = if @any_turn is some(base) and @contact is some(ship) {
  base.turn_choices(ship, @traffic, strait.bottom)
} else {
  List<Choice>()
}

pub live speeds = if @any_speed is some(base) and @contact is some(ship) {
  base.speed_choices(ship, @traffic, strait.bottom)
} else {
  List<Choice>()
}

pub fn choose(id: Int) {
  if @chosen != id { @draft = none }
  @chosen = id
}

pub fn close() { (@chosen, @draft) = (none, none) }

pub fn begin_draft() {
  ship = @contact else return
  @draft = Draft { turn: 0, knots: ship.report.voyage.cruising_knots, minutes: durations[1] }
}

pub fn revise(next: Draft) {
  if @draft is not none { @draft = next }
}

pub fn discard() { @draft = none }

pub fn send() {
  (some(ship), some(proposed)) = (@contact, @tried) else return
  session.radio(ship.report.vessel, proposed.advice)
  @draft = none
}
