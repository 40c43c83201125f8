// Choosing which watch to stand.
import icons { Icon }
import widgets/dialog
import ../state/session
import ../world/dealer { Level, last_number }
import ../world/naming { Refusal, read_number }
import ../world/scenarios { Scenario }

pub view WatchPicker() {
  var is_open = false

  fn start(chosen: Scenario) {
    session.start(chosen)
    @is_open = false
  }

  <button
    class="ghost"
    on.click={
      session.pause()
      @is_open = true
    }
  >
    <Icon name={icons.ship}/>"New watch"
  </button>
  if @is_open {
    <dialog.Dialog aria-label="Choose a watch" on.close={@is_open = false}>
      <div class="stack">
        <h2>"Choose a watch"</h2>
        <p class="muted">"It replaces the one that you're on, and its replay."</p>
        for scenario in scenarios.named key scenario.title() {
          <button class="plain scenario" aria-label={scenario.title()} on.click={start(scenario)}>
            <b>{scenario.title()}</b>
            <small>"{scenario.hour().zero_pad(2)}:00 · {scenario.scripts().size}\u{a0}ships"</small>
            <span>{scenario.briefing()}</span>
          </button>
        }
        <NumberedWatch on.choose={start(value)}/>
        <button class="ghost" on.click={@is_open = false}>"Stay on this one"</button>
      </div>
    </dialog.Dialog>
  }
}

view NumberedWatch(on.choose: Scenario) {
  var level = Level.light
  var typed = ""
  var refusal: Refusal? = none

  fn submit() {
    number = read_number(@typed) catch why {
      @refusal = why
      Window.focus("watch-number")
      return
    }

    on.choose(:numbered(@level, number))
  }

  <form aria-label="A numbered watch" on.submit={submit()}>
    <header>
      <b>"A numbered watch"</b>
      <small>"{@level.hour.zero_pad(2)}:00 · {@level.ships.0}–{@level.ships.1}\u{a0}ships"</small>
    </header>
    <div class="segmented" role="group" aria-label="Level">
      for level in Level.all {
        <button type="button" aria-pressed={level == @level} on.click={@level = level}>
          {level.title}
        </button>
      }
    </div>
    <span>{@level.briefing}</span>
    <div class="row">
      <input
        id="watch-number"
        aria-label="Number"
        inputmode="numeric"
        autocomplete="off"
        placeholder="1–{last_number}"
        aria-invalid={@refusal is not none}
        aria-describedby="watch-refusal"
        value={edit @typed}
        on.input={@refusal = none}
      />
      <button
        type="button"
        on.click={(@typed, @refusal) = ("{1 + Random.below(last_number)}", none)}
      >
        "Pick one for me"
      </button>
      <button class="primary">"Start"</button>
    </div>
    <p id="watch-refusal" role="alert">{@refusal?.reason else ""}</p>
  </form>
}
