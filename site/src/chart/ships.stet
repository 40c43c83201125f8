// The ships on the chart, where the console reckons that they are.
import ../rules/contact { Contact }
import ../rules/geometry { Point }
import ../rules/outlook { Outlook }
import ../rules/seabed
import ../rules/vessel { Kind }
import ../state/desk
import ../words
import ./contours { line_through }
import ./lettering { Anchor, Font, Footprint, Spot, square }

// The line ahead of a ship shows her next three minutes.
const leader_points = 19

// The line that says how long she has been silent is this many pixels below her name, and no wider
// than this.
const age_drop = 12
const age_width = 68

// Each outline is in pixels, with the bow up.
pub table hull(kind: Kind) -> Str {
  :tanker    => "M0-13Q4.5-11 4.5-6V12H-4.5V-6Q-4.5-11 0-13ZM-4.5 7h9"
  :freighter => "M0-13L4-5V10H-4V-5ZM-4-2h8M-4 3h8"
  :tow       => "M0-14L3-10V-5H-3V-10ZM-1-5h2v6h-2ZM-4 1h8v11h-8Z"
  :ferry     => "M0-10L6 8L0 5L-6 8Z"
  :trawler   => "M0-8L4.5 0L2.5 6H-2.5L-4.5 0Z"
}

pub view Ships(drawn: [Contact], ahead: Outlook) {
  for contact in drawn key contact.id() {
    <Ship contact={contact} drawn={drawn} ahead={ahead}/>
  }
}

view Ship(contact: Contact, drawn: [Contact], ahead: Outlook) {
  live at = on_chart(contact.position())
  live report = contact.report
  live is_silent = @report.is_stale(ahead.now)

  <g
    class="ship tone-{ahead.risk_to(contact.id()).name}"
    class.silent={@is_silent}
    data-ship={contact.id()}
  >
    if @is_silent {
      <LastFix fix={@report.voyage.position()} reckoned={@at}/>
    }
    <path class="leader" d={line_through(contact.track.points.first_items(leader_points))}/>
    <g class="moving" style.translate="{@at.x}px {@at.y}px">
      <circle class="patch" r={contact.track.uncertainty}/>
      <g
        class="symbol"
        class.chosen={desk.contact?.id() == contact.id()}
        role="button"
        tabindex="0"
        aria-label="{@report.vessel.name} on the chart"
        on.click={desk.choose(contact.id())}
        on.keydown.enter={desk.choose(contact.id())}
      >
        <circle class="target" r="17"/>
        <path
          class="hull"
          d={hull(@report.vessel.kind)}
          transform="rotate({contact.track.course.round()})"
        />
        <text
          class="name"
          y={label_y(contact, drawn, @is_silent)}
          text-anchor={label_anchor(@at).name}
        >
          {@report.vessel.name}
          if @is_silent {
            <tspan class="age" x="0" dy={age_drop}>
              "silent {words.span((ahead.now - @report.taken).round_down(60))}"
            </tspan>
          }
        </text>
      </g>
    </g>
  </g>
}

// A ship that's reckoned to have strayed past the chart's edge is drawn at it, and never lost.
fn on_chart(at: Point) -> Point {
  Point { x: at.x.clamp(0, seabed.width), y: at.y.clamp(0, seabed.height) }
}

expect on_chart(Point { x: 19_000, y: 5000 }) == Point { x: 18_000, y: 5000 }

view LastFix(fix: Point, reckoned: Point) {
  <path class="reckoned" d={line_through([fix, reckoned])}/>
  <path class="fix" d="M{fix.x} {fix.y}m-70-70l140 140m0-140l-140 140"/>
}

// A name goes above its ship, unless her nearest neighbor is close by on that side.
fn label_y(contact: Contact, drawn: [Contact], has_two_lines: Bool) -> Int {
  at = contact.position()
  others = drawn.filter(other => other.id() != contact.id()).map(other => other.position())
  nearest = others.min_by(other => other.distance_to(at))
  if nearest is some(other) and other.distance_to(at) < 1500 and other.y < at.y { return 26 }
  if has_two_lines { -29 } else { -17 }
}

// Near a side of the chart, a label runs inward.
fn label_anchor(at: Point) -> Anchor {
  if at.x < 1200 { :start } else if at.x > seabed.width - 1200 { :end } else { :middle }
}

// Her symbol, and the line ahead of her.
pub fn footprints(contact: Contact) -> List<Footprint> {
  line = contact.track.points.first_items(leader_points).chunks(3).map(it => square(it[0], 3))
  line + [square(on_chart(contact.position()), 12)]
}

// This takes in the line that says how long she has been silent, and errs on the wide side.
pub fn name_footprint(contact: Contact, drawn: [Contact], now: Int) -> Footprint {
  (at, is_silent) = (on_chart(contact.position()), contact.report.is_stale(now))
  (least_width, drop) = if is_silent { (age_width, age_drop) } else { (0, 0) }
  spot = Spot { at, anchor: label_anchor(at) }
  name = Font.ship_name.footprint(contact.report.vessel.name, spot, least_width: least_width)
  y = label_y(contact, drawn, is_silent)
  Footprint { ..name, top: name.top + y, bottom: name.bottom + y + drop }
}
