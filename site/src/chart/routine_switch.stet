// The switch for routine traffic. It has a strip of its own, since anything on the chart would
// cover a place name once that's panned.
import ../state/hiding
import ../state/session

pub view RoutineSwitch() {
  live hidden = session.ahead.contacts.size - hiding.drawn.size

  <div class="routine-switch">
    <label>
      <input type="checkbox" role="switch" checked={hiding.is_on} on.change={hiding.toggle()}/>
      "Hide routine traffic"
    </label>
    if hiding.is_on {
      <span class="hidden-count muted" role="status">
        if @hidden == 0 { "None hidden" } else { "{@hidden} hidden" }
      </span>
    }
  </div>
}
