// Predicted tracks, and the places where ships will pass.
import ../rules/outlook { Contact, Encounter, Outlook, risk_of }
import ../words
import ./contours { line_through }
import ./lettering { Spot, beside }

// A conflict on two ships' expected tracks is drawn with those tracks. The chosen ship's conflicts
// also have their figures.
pub view Passes(ahead: Outlook, chosen: Contact?) {
  if chosen is some(contact) {
    <path class="track" d={line_through(contact.track.points)}/>
  }
  for encounter in ahead.encounters.filter(it => it.pass.is_conflict()) key encounter.pair() {
    is_hers = chosen is some(contact) and encounter.involves(contact.id())
    <g
      class="conflict tone-{risk_of(encounter.pass).name}"
      class.aside={chosen is not none and not is_hers}
    >
      for ship in ahead.contacts.filter(it => encounter.involves(it.id())) key ship.id() {
        if not encounter.pass.is_expected { continue }
        <path class="approach" d={line_through(ship.track.points[..encounter.pass.leg + 1])}/>
      }
      <Meeting encounter={encounter} has_figures={is_hers}/>
    </g>
  }
}

pub view Meeting(encounter: Encounter, has_figures: Bool) {
  live at = encounter.first_at.halfway_to(encounter.second_at)

  <g class="meeting tone-{risk_of(encounter.pass).name}">
    <path class="gap" d={line_through([encounter.first_at, encounter.second_at])}/>
    <circle class="ring" cx={@at.x} cy={@at.y} r={max(encounter.pass.distance / 2, 250)}/>
    if has_figures {
      <Caption
        spot={beside(@at)}
        text="{words.meters(encounter.pass.distance)} · {words.countdown(encounter.pass.seconds())}"
      />
    }
  </g>
}

pub view Caption(spot: Spot, text: Str) {
  <text
    class="caption"
    x={spot.x}
    y={spot.y}
    text-anchor={if spot.runs_west { "end" } else { "start" }}
  >
    {text}
  </text>
}
