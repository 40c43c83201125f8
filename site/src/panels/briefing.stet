// What the watch holds and what to do, which shows while no ship is chosen.
import widgets/shortcuts
import ../state/commands
import ../state/session

pub view Briefing() {
  <section class="panel briefing" aria-label="Briefing">
    <h3>"{session.scenario.title()}: you have the watch"</h3>
    <p>
      "{session.scenario.briefing()} For half an hour, keep every ship 500\u{a0}m from every other."
    </p>
    <ol>
      <li><b>"Choose a ship"</b>" in a conflict, from the list or the chart."</li>
      <li>
        <b>"Try an advisory."</b>
        " Green turns and speeds are clear. If there are none, try the other ship, or wait."
      </li>
      <li>
        <b>"Send it, and run the clock."</b>
        " Heavy ships are slow to respond, and some never answer."
      </li>
    </ol>
    <p class="muted">
      "You see reports, and not ships. Each patch grows until its ship is heard from again."
    </p>
    <shortcuts.Sheet commands={commands.all} class="wide-only keys"/>
  </section>
}
