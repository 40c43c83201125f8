// Predicted tracks, and the places where ships will pass.
import ../rules/contact { Contact }
import ../rules/encounter { Encounter }
import ../rules/outlook { Outlook }
import ./contours { line_through }

// A conflict on two ships' expected tracks is drawn with those tracks.
pub view Passes(ahead: Outlook, chosen: Contact?) {
  if chosen is some(contact) {
    <path class="track" d={line_through(contact.track.points)}/>
  }
  for encounter in ahead.encounters.filter(it => it.pass.is_conflict()) key encounter.pair() {
    is_hers = chosen is some(contact) and encounter.involves(contact.id())
    <g class="conflict tone-{encounter.risk.name}" class.aside={chosen is not none and not is_hers}>
      for ship in ahead.contacts.filter(it => encounter.involves(it.id())) key ship.id() {
        if encounter.is_conditional { continue }
        <path class="approach" d={line_through(ship.track.points[..encounter.pass.leg + 1])}/>
      }
      <Meeting encounter={encounter}/>
    </g>
  }
}

pub view Meeting(encounter: Encounter) {
  live at = encounter.first_at.halfway_to(encounter.second_at)

  <g class="meeting tone-{encounter.risk.name}">
    <path class="gap" d={line_through([encounter.first_at, encounter.second_at])}/>
    <circle class="ring" cx={@at.x} cy={@at.y} r={max(encounter.pass.distance / 2, 250)}/>
  </g>
}
