// The figures of the passes that the chosen ship, or the advisory that's being tried, would make.
import ../rules/contact { Contact }
import ../rules/encounter { Encounter }
import ../state/desk
import ../state/session
import ../words
import ./fan
import ./lettering { Scale }
import ./placing { Crowd, Label, place_figures }
import ./proposal
import ./ships
import ./truth

// The room that's left depends on the size of the lettering, which only the style sheet knows. So
// the figures are placed for each Scale, and chart.css picks one.
pub view Figures(passes: [Encounter], drawn: [Contact], zoom: F64) {
  live labels = passes.map(label_for)
  live crowd = crowd_of(@labels, drawn)
  live small = place_figures(@labels, @crowd, Scale.small.meters_a_pixel / zoom)
  live medium = place_figures(@labels, @crowd, Scale.medium.meters_a_pixel / zoom)
  live large = place_figures(@labels, @crowd, Scale.large.meters_a_pixel / zoom)

  for i, label in @labels key i {
    <text
      class="caption figures tone-{passes[i].risk.name}"
      x={label.at.x}
      y={label.at.y}
      style.--small="{@small[i].x}px {@small[i].y}px"
      style.--medium="{@medium[i].x}px {@medium[i].y}px"
      style.--large="{@large[i].x}px {@large[i].y}px"
    >
      {label.text}
    </text>
  }
}

fn label_for(encounter: Encounter) -> Label {
  Label {
    at: encounter.first_at.halfway_to(encounter.second_at),
    text: "{words.meters(encounter.pass.distance)} · {words.countdown(encounter.pass.seconds())}",
  }
}

fn crowd_of(labels: [Label], drawn: [Contact]) -> Crowd {
  var others = drawn.flat_map(ships.footprints) + lettering.name_footprints(:place_name)
  others.append(labels.map(label => lettering.square(label.at, 6)))
  if desk.contact is some(contact) and desk.tried is some(tried) {
    others.append(fan.footprints(contact) + proposal.footprints(tried))
  }

  if session.is_replaying { others.append(truth.footprints(drawn)) }
  Crowd { names: drawn.map(ship => ships.name_footprint(ship, drawn, session.ahead.now)), others }
}
