// Routine traffic, which is the ships that are in no conflict and need nothing from the officer.
import ./contact { Contact }
import ./outlook { Outlook }
import ./passage { shoal_ahead }
import ./seabed { Seabed }

// What the officer is doing. `awaited` has the ships whose answers she's waiting for.
pub data Attention { chosen: Int? = none, awaited: List<Int> = [], is_trying: Bool = false }

// The ships that the chart still draws when routine traffic is hidden.
pub fn without_routine(ahead: Outlook, attention: Attention, bottom: Seabed) -> List<Contact> {
  claim identical(result, ahead.contacts.filter(ship => matters(ship, ahead, attention, bottom)))

  // The harms: no ship of a listed conflict goes, nor a silent one, nor any during a trial.
  claim every encounter in ahead.encounters {
    encounter.risk == :safe or every ship in ahead.contacts {
      (ship.id() != encounter.first.id and ship.id() != encounter.second.id)
        or is_among(ship, result)
    }
  }

  claim every ship in ahead.contacts {
    ahead.now - ship.report.taken <= 120 or is_among(ship, result)
  }

  claim if attention.is_trying { identical(result, ahead.contacts) }

  ahead.contacts.filter(ship => not is_routine(ship, ahead, attention, bottom))
}

fn is_routine(ship: Contact, ahead: Outlook, attention: Attention, bottom: Seabed) -> Bool {
  claim result == not matters(ship, ahead, attention, bottom)

  (id, report) = (ship.id(), ship.report)
  if attention.is_trying or attention.chosen == id or attention.awaited.has(id) { return false }
  if ahead.encounters.any(it => it.involves(id) and it.risk != :safe) { return false }

  // A silent ship stays on the chart, whatever else is hidden.
  if report.is_stale(ahead.now) or report.voyage.is_aground() { return false }

  // Her answer is a report, so it has every advisory that she has answered.
  if report.voyage.orders.last() is some(order) and ahead.now < order.ends() { return false }
  shoal_ahead(ship, ahead.now, bottom) is none
}

spec fn matters(ship: Contact, ahead: Outlook, attention: Attention, bottom: Seabed) -> Bool {
  id = ship.report.vessel.id
  attention.is_trying
    or attention.chosen == id
    or attention.awaited.has(id)
    or (any listed in ahead.encounters {
      (listed.first.id == id or listed.second.id == id) and listed.risk != :safe
    })
    or ahead.now - ship.report.taken > 120
    or (ship.report.voyage.orders.last() is some(order)
      and ahead.now < order.starts + order.advice.minutes * 60)
    or ship.report.voyage.cruising_knots == 0
    or shoal_ahead(ship, ahead.now, bottom) is not none
}

spec fn is_among(ship: Contact, ships: [Contact]) -> Bool {
  any other in ships { identical(other, ship) }
}
