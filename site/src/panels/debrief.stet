// How the watch went, and the story of each close pass.
import ../state/session
import ../words
import ../world/incidents { close_passes, groundings }
import ../world/review { Finding, Warning }
import ../world/scenarios { Scenario }
import ../world/watch { Watch }
import ./forecast_graph { ForecastGraph }
import ./worked_calls { WorkedCalls }

pub view Debrief() {
  var opened = 0
  live aground = groundings(session.replayed)
  live unattended = passes_if_left_alone(session.scenario)
  live is_clean = session.findings.is_empty() and @aground.is_empty()

  <section class="panel debrief" aria-label="Debrief">
    <hgroup>
      <h3 class.clean={@is_clean}>
        if @is_clean {
          "A clean watch"
        } else {
          {session.findings.size.with_noun("close pass", "close passes")}
        }
      </h3>
      <p class="muted">
        "With nobody on watch, there would have been {@unattended}\u{a0}close passes."
      </p>
    </hgroup>
    if session.answer is some(answer) { <WorkedCalls answer={answer}/> }
    for grounding in @aground key grounding.vessel.id {
      <p class="aground">
        "{grounding.vessel.name} went aground at {session.time_of_day(grounding.time)}."
      </p>
    }
    for i, finding in session.findings key i {
      <article class="finding">
        <button
          class="plain title"
          aria-expanded={i == @opened}
          on.click={
            @opened = i
            session.seek(finding.warning?.time else finding.pass.began)
          }
        >
          <b>"{i + 1}. {finding.pass.first.name} · {finding.pass.second.name}"</b>
          <span>
            "{words.meters(finding.pass.distance)} at {session.time_of_day(finding.pass.time)}"
          </span>
        </button>
        if i == @opened { <Story finding={finding}/> }
      </article>
    }
  </section>
}

fn passes_if_left_alone(scenario: Scenario) -> Int {
  close_passes(Watch(scenario.scripts()).play_out(scenario.scripts())).size
}

view Story(finding: Finding) {
  <p class="story">{story(finding)}</p>
  <ForecastGraph finding={finding}/>
  <div class="row">
    if finding.warning is some(warning) {
      <button class="small" on.click={session.seek(warning.time)}>"Go to the warning"</button>
    }
    <button class="small" on.click={session.seek(finding.pass.time)}>"Go to the pass"</button>
  </div>
}

fn story(finding: Finding) -> Text {
  warning =
    finding.warning else return "It wasn't foreseeable from the reports in hand when it began."
  notice = words.span(finding.pass.began - warning.time)
  "Foreseeable from {session.time_of_day(warning.time)}, {notice} before they were too close. {reason(warning)}"
}

// An advisory that made the pass close matters more to a trainee than what began the warning.
fn reason(warning: Warning) -> Text {
  if warning.made_close_by is some(taken) {
    return "It became close at {session.time_of_day(taken.time)}, when {taken.vessel.name} took your advisory."
  }

  match warning.cause {
    :handover => "It was on the list when you came on watch."
    :earlier_pass => "That's when their last close pass ended."
    :first_report(vessel) => "That's when {vessel.name} first reported."
    :new_report(vessel, gap) =>
      "It showed when {vessel.name} reported, after a gap of {words.span(gap)}."
    :raised_by_advisory(vessel) => "That's when {vessel.name} took your advisory."
    :horizon => "That's when it came within the console's 20\u{a0}minutes."
    :uncertainty => "By then the reports were too old to rule it out."
  }
}
