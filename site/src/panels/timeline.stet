// The replay's slider, over a lane for each close pass that shows what the console was saying of
// it.
import ../rules/encounter { Risk }
import ../rules/voyage { tick_seconds }
import ../state/session
import ../world/review { Finding }
import ../world/watch { watch_seconds }

pub view Timeline() {
  <section class="panel timeline" aria-label="Timeline">
    <header>
      <h2>"Replay"</h2>
      <div class="segmented" role="group" aria-label="Replay of">
        <button class="small" aria-pressed={session.answer is none} on.click={session.show_own()}>
          "Your watch"
        </button>
        <button
          class="small"
          aria-pressed={session.answer is not none}
          on.click={session.show_answer()}
        >
          "Worked answer"
        </button>
      </div>
      if session.answer is none {
        <p class="key">
          <span><i class="band tone-possible"></i>"Possible"</span>
          <span><i class="band tone-close"></i>"Predicted"</span>
          <span><i class="called"></i>"Your call"</span>
          <span><i class="passed"></i>"Close pass"</span>
        </p>
      }
    </header>
    <div class="line">
      <span class="muted">{session.time_of_day(session.shown.now())}</span>
      <input
        type="range"
        aria-label="Replay time"
        min="0"
        max={watch_seconds}
        step={tick_seconds}
        value={session.shown.now()}
        on.input={session.seek(value)}
      />
    </div>
    <div class="lanes">
      for i, finding in session.findings key i { <Lane finding={finding}/> }
    </div>
  </section>
}

view Lane(finding: Finding) {
  live pass = finding.pass
  live calls = session.replayed[session.replayed.size - 1].calls.filter(
    made => made.to == @pass.first or made.to == @pass.second
  )

  <div class="line">
    <span>"{@pass.first.name} · {@pass.second.name}"</span>
    <div class="history">
      for stretch in stretches(finding) {
        <i
          class="band tone-{stretch.risk.name}"
          style.left="{percent(stretch.from)}%"
          style.width="{percent(stretch.seconds)}%"
        ></i>
      }
      for i, made in @calls key i { <i class="called" style.left="{percent(made.sent)}%"></i> }
      <i class="passed" style.left="{percent(@pass.began)}%"></i>
      <i class="cursor" style.left="{percent(session.shown.now())}%"></i>
    </div>
  </div>
}

// A time for which the console gave the same warning.
data Stretch { key from: Int, seconds: Int, risk: Risk }

fn stretches(finding: Finding) -> List<Stretch> {
  finding.forecasts
    .chunks_by(forecast => forecast.risk)
    .map(run => Stretch { from: run[0].time, seconds: run.size * tick_seconds, risk: run[0].risk })
    .filter(stretch => stretch.risk != :safe)
}

fn percent(seconds: Int) -> F64 { F64(seconds) * 100.0 / F64(watch_seconds) }
