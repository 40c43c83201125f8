// Choosing which watch to stand.
import icons { Icon }
import widgets/dialog
import ../state/session
import ../world/scenarios { Scenario }

pub view WatchPicker() {
  var is_open = false

  <button
    class="ghost"
    on.click={
      session.pause()
      @is_open = true
    }
  >
    <Icon name={icons.ship}/>"New watch"
  </button>
  if @is_open {
    <dialog.Dialog aria-label="Choose a watch" on.close={@is_open = false}>
      <div class="stack">
        <h2>"Choose a watch"</h2>
        <p class="muted">"It replaces the one that you're on, and its replay."</p>
        for scenario in scenarios.named key scenario.title() {
          <button
            class="plain scenario"
            aria-label={scenario.title()}
            on.click={
              session.start(scenario)
              @is_open = false
            }
          >
            <b>{scenario.title()}</b>
            <small>"{scenario.hour().zero_pad(2)}:00 · {scenario.scripts().size} ships"</small>
            <span>{scenario.briefing()}</span>
          </button>
        }
        <button class="ghost" on.click={@is_open = false}>"Stay on this one"</button>
      </div>
    </dialog.Dialog>
  }
}
