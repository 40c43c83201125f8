// The log of radio calls, newest first.
import ../state/session
import ../words
import ../world/call { Call }

pub view Radio() {
  <section class="panel radio" aria-label="Radio log">
    <h2>"Radio, channel 12"</h2>
    if session.shown.calls.is_empty() {
      <p class="muted">
        if session.answer is none {
          "You haven't called anyone. An advisory changes a prediction only once the ship answers."
        } else {
          "The worked answer hasn't called anyone yet."
        }
      </p>
    }
    <div class="calls" role="log" tabindex="0" aria-label="Calls">
      for i, made in reverse session.shown.calls key i {
        <p class="call">
          <time>{session.time_of_day(made.sent)}</time>
          <span>{request(made)}</span>
          <b class="is-{made.status(session.shown.now()).name}">
            {reply(made, session.shown.now())}
          </b>
        </p>
      }
    </div>
  </section>
}

pub fn request(made: Call) -> Text {
  advice = made.advice else return "{made.to.name}, say your position."
  steering = if advice.course is some(course) {
    "steer {words.course(course)}"
  } else {
    "follow your route"
  }

  "{made.to.name}, {steering} at {advice.knots}\u{a0}knots for {advice.minutes}\u{a0}minutes."
}

fn reply(made: Call, now: Int) -> Text {
  match made.status(now) {
    :waiting => "Waiting…"
    :answered => if made.advice is none { "Position given" } else { "Will comply" }
    :unanswered => "No answer"
  }
}
