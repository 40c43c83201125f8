// The chart, which is drawn in meters.
import extra/zoomable { Zoom, Zoomable }
import ../rules/encounter { Encounter }
import ../rules/seabed
import ../state/desk
import ../state/hiding
import ../state/session
import ./fan { Fan }
import ./figures { Figures }
import ./lettering { Scale }
import ./passes { Passes }
import ./proposal { Proposal, Shallows }
import ./routine_switch { RoutineSwitch }
import ./scenery { Scenery }
import ./ships { Ships }
import ./truth { Truth }

pub view Chart() {
  var zoom = Zoom()

  // Ships glide from one tick's position to the next, but jump if the time is set by hand.
  live glide = if session.is_ticking { session.tick_time } else { 0s }

  <section class="chart" aria-label="Chart">
    <RoutineSwitch/>
    <div class="picture">
      <Zoomable
        label="Chart of Skerrow Strait"
        zoom={edit @zoom}
        most={4.0}
        fills={true}
        wheel_zooms={true}
      >
        <svg
          viewBox="0 0 {seabed.width} {seabed.height}"
          width="1800"
          height="1100"
          style.--small={Scale.small.meters_a_pixel}
          style.--medium={Scale.medium.meters_a_pixel}
          style.--large={Scale.large.meters_a_pixel}
          style.--zoom={@zoom.scale}
          style.--glide="{@glide.ms()}ms"
        >
          <clipPath id="chart-edge"><rect width={seabed.width} height={seabed.height}/></clipPath>
          <g clip-path="url(#chart-edge)"><Layers zoom={@zoom.scale}/></g>
        </svg>
      </Zoomable>
    </div>
  </section>
}

// These go from the bottom up.
view Layers(zoom: F64) {
  live figured = if desk.tried is some(tried) {
    tried.conflicts
  } else if desk.contact is some(contact) {
    session.ahead.encounters.filter(it => it.pass.is_conflict() and it.involves(contact.id()))
  } else {
    List<Encounter>()
  }

  <Scenery/>
  if desk.contact is some(contact) {
    <Shallows needed={contact.report.vessel.depth_needed()}/>
  }
  if desk.tried is some(tried) {
    <Proposal tried={tried}/>
  } else {
    <Passes ahead={session.ahead} chosen={desk.contact}/>
  }
  <Figures passes={@figured} drawn={hiding.drawn} zoom={zoom}/>
  if desk.contact is some(contact) and desk.draft is some(draft) {
    <Fan contact={contact} draft={draft}/>
  }
  if session.is_replaying { <Truth drawn={hiding.drawn}/> }
  <Ships drawn={hiding.drawn} ahead={session.ahead}/>
}
