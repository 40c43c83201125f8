// What only the replay shows: where the ships really were, and where they passed too close.
import ../rules/contact { Contact }
import ../rules/geometry { Point }
import ../state/session
import ../world/ship { Ship }
import ./contours { line_through }
import ./lettering { Footprint, square }
import ./ships { hull }

// A smaller error than this, in meters, would be hidden under the ship's own symbol.
const visible_error = 150

pub view Truth(drawn: [Contact]) {
  for i, finding in session.findings key i {
    <g transform="translate({finding.pass.at.x} {finding.pass.at.y})">
      <g class="site"><path d="M0-10L10 0L0 10L-10 0Z"/><text y="3.5">"{i + 1}"</text></g>
    </g>
  }
  for ghost in ghosts(drawn) key ghost.afloat.vessel.id {
    <ReallyHere afloat={ghost.afloat} charted={ghost.charted}/>
  }
}

// A real ship, and where the chart has her instead.
data Ghost { afloat: Ship, charted: Point }

// The ships that get "really here".
fn ghosts(drawn: [Contact]) -> List<Ghost> {
  session.shown.ships.filter_map(afloat => {
    charted = (try drawn.first_where(it => it.id() == afloat.vessel.id)).position()
    if charted.distance_to(afloat.voyage.position()) < visible_error { return none }
    Ghost { afloat, charted }
  })
}

view ReallyHere(afloat: Ship, charted: Point) {
  at = afloat.voyage.position()

  <path class="error" d={line_through([charted, at])}/>
  <g transform="translate({at.x} {at.y})">
    <g class="real">
      <path d={hull(afloat.vessel.kind)} transform="rotate({afloat.voyage.course.round()})"/>
      <text x="-14" y="4">"really here"</text>
    </g>
  </g>
}

pub fn footprints(drawn: [Contact]) -> List<Footprint> {
  sites = session.findings.map(finding => square(finding.pass.at, 10))

  // This takes in her outline, and the words to the west of it.
  sites + ghosts(drawn).map(ghost => Footprint {
    at: ghost.afloat.voyage.position(),
    left: -70,
    right: 12,
    top: -12,
    bottom: 12,
  })
}
