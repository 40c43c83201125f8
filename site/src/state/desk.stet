// The ship that the officer is dealing with, and the advisory that's being tried on her.
import ../rules/outlook { Contact }
import ../rules/trial { Trial, Verdict }
import ../rules/voyage { Advice }
import ../world/strait
import ./session

// `turn` is in degrees to starboard of her present course. With no turn, she follows her route.
pub data Draft { turn: Int, knots: Int, minutes: Int }

pub const durations = [4, 7, 10]
pub const widest_turn = 90
pub const turn_step = 5

// A ship can't steer at less than this.
pub const least_knots = 2

// What the verdict would be with one of the draft's settings changed.
pub data Choice { key setting: Int, verdict: Verdict }

var chosen: Int? = none

// The clock is held while there's a draft, so its verdict can't go stale before it's sent.
pub var draft: Draft? = none

// This is none once she has left the chart.
pub live contact = if @chosen is some(id) { session.ahead.contact(id) } else { none }
pub live tried = if @draft is some(draft) { attempt(draft) } else { none }

live traffic = session.shown.traffic()

// A slider's colors don't depend on where it stands, so moving it doesn't work them out again.
live any_turn = @draft.map(it => Draft { ..it, turn: 0 })
live any_speed = @draft.map(it => Draft { ..it, knots: least_knots })

pub live turns = if @any_turn is some(base) { turn_choices(base) } else { List<Choice>() }
pub live speeds = if @any_speed is some(base) { speed_choices(base) } else { List<Choice>() }

fn turn_choices(base: Draft) -> List<Choice> {
  settings = List.filled_by(2 * widest_turn / turn_step + 1, i => i * turn_step - widest_turn)
  settings.filter_map(turn => choice(turn, Draft { ..base, turn }))
}

fn speed_choices(base: Draft) -> List<Choice> {
  ship = @contact else return []
  settings =
    List.filled_by(ship.report.vessel.kind.top_knots - least_knots + 1, i => least_knots + i)
  settings.filter_map(knots => choice(knots, Draft { ..base, knots }))
}

fn choice(setting: Int, proposal: Draft) -> Choice? {
  Choice { setting, verdict: (try attempt(proposal)).verdict() }
}

fn attempt(proposal: Draft) -> Trial? {
  ship = try @contact
  Trial(@traffic, ship.id(), proposal.advice_for(ship), strait.bottom)
}

fn Draft.advice_for(self, ship: Contact) -> Advice {
  course = if @turn == 0 { none } else { some((ship.course() + @turn).floor_mod(360)) }
  Advice { course, knots: @knots, minutes: @minutes }
}

pub fn choose(id: Int) {
  if @chosen != id { @draft = none }
  @chosen = id
}

pub fn close() { (@chosen, @draft) = (none, none) }

pub fn begin_draft() {
  ship = @contact else return
  @draft = Draft { turn: 0, knots: ship.report.voyage.cruising_knots, minutes: durations[1] }
}

pub fn revise(next: Draft) {
  if @draft is not none { @draft = next }
}

pub fn discard() { @draft = none }

pub fn send() {
  (some(ship), some(proposed)) = (@contact, @tried) else return
  session.radio(ship.report.vessel, proposed.advice)
  @draft = none
}
