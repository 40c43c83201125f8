// What's known about the chosen ship, and what can be done about her.
import icons { Icon }
import ../rules/contact { Contact }
import ../state/desk
import ../state/session
import ../words
import ./advisory { Advisory }

pub view ShipCard(contact: Contact) {
  live vessel = contact.report.vessel

  <section class="panel ship-card" aria-label="Chosen ship" tabindex="-1">
    <header>
      <hgroup>
        <h3>{@vessel.name}</h3>
        <p class="muted">
          "{@vessel.kind.label} · draws {words.depth(@vessel.draft)} · responds in {words.span(@vessel.kind.delay)}"
        </p>
      </hgroup>
      <button class="ghost icon" aria-label="Put this ship aside" on.click={desk.close()}>
        <Icon name={icons.x}/>
      </button>
    </header>
    if desk.draft is some(draft) and desk.tried is some(tried) {
      <Advisory contact={contact} draft={draft} tried={tried}/>
    } else {
      <Facts contact={contact}/>
      if not session.is_replaying { <Actions contact={contact}/> }
    }
  </section>
}

view Facts(contact: Contact) {
  <dl class="facts">
    <div><dt>"Course"</dt><dd>{words.course(contact.course())}</dd></div>
    <div><dt>"Last speed"</dt><dd>"{contact.report.voyage.knots.to_fixed(1)}\u{a0}kn"</dd></div>
    <div><dt>"Report age"</dt><dd>{words.span(session.ahead.now - contact.report.taken)}</dd></div>
    <div><dt>"Position"</dt><dd>{words.give_or_take(contact.track.uncertainty)}</dd></div>
  </dl>
}

view Actions(contact: Contact) {
  live is_waiting = session.shown.is_waiting_on(contact.id())

  <div class="row">
    <button
      class="primary"
      disabled={@is_waiting or not contact.is_under_way()}
      on.click={desk.begin_draft()}
    >
      <Icon name={icons.route}/>"Try an advisory"
    </button>
    <button disabled={@is_waiting} on.click={session.radio(contact.report.vessel, none)}>
      <Icon name={icons.locate_fixed}/>"Ask her position"
    </button>
  </div>
  if remark(contact, @is_waiting) is some(text) { <p class="muted">{text}</p> }
}

fn remark(contact: Contact, is_waiting: Bool) -> Text? {
  if is_waiting {
    return if session.is_running {
      "Waiting for her answer…"
    } else {
      "Run the clock to hear her answer."
    }
  }

  if contact.report.voyage.is_aground() { return "She's aground." }
  if not contact.is_under_way() {
    return "She should be at the end of her route, but hasn't said so."
  }

  ends = (try contact.report.voyage.orders.last()).ends()
  if ends <= session.ahead.now { return none }
  "She's following your advisory until {session.time_of_day(ends)}."
}
