// The switch that hides routine traffic, and the ships that the chart draws.
import ../rules/routine { Attention, without_routine }
import ../world/strait
import ./desk
import ./session

pub var is_on = false

pub live drawn = if @is_on {
  without_routine(session.ahead, @attention, strait.bottom)
} else {
  session.ahead.contacts
}

live attention = Attention {
  chosen: desk.contact?.id(),
  awaited: session.ahead.contacts
    .map(ship => ship.id())
    .filter(id => session.shown.is_waiting_on(id)),
  is_trying: desk.draft is not none,
}

pub fn toggle() { @is_on = not @is_on }
