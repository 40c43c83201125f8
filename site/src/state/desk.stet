// The ship that the officer is dealing with, and the advisory that's being tried on her.
import ../rules/outlook { Contact }
import ../rules/trial { Trial, possible_traffic }
import ../rules/voyage { Advice }
import ../world/strait
import ./session

// `turn` is in degrees to starboard of her present course. With no turn, she follows her route.
pub data Draft { turn: Int, knots: Int, minutes: Int }

pub const durations = [4, 7, 10]

var chosen: Int? = none

// The clock is held while there's a draft, so its verdict can't go stale before it's sent.
pub var draft: Draft? = none

// This is none once she has left the chart.
pub live contact = if @chosen is some(id) { session.ahead.contact(id) } else { none }
pub live tried = if @draft is some(draft) { attempt(draft) } else { none }

live traffic = possible_traffic(session.ahead, session.shown.unanswered())

pub fn attempt(proposal: Draft) -> Trial? {
  ship = try @contact
  Trial(ship.report, proposal.advice_for(ship), session.ahead.now, @traffic, strait.bottom)
}

fn Draft.advice_for(self, ship: Contact) -> Advice {
  course = if @turn == 0 { none } else { some((ship.course() + @turn).floor_mod(360)) }
  Advice { course, knots: @knots, minutes: @minutes }
}

pub fn choose(id: Int) {
  if @chosen != id { @draft = none }
  @chosen = id
}

pub fn close() { (@chosen, @draft) = (none, none) }

pub fn begin_draft() {
  ship = @contact else return
  @draft = Draft { turn: 0, knots: ship.report.voyage.cruising_knots, minutes: durations[1] }
}

pub fn revise(next: Draft) {
  if @draft is not none { @draft = next }
}

pub fn discard() { @draft = none }
