// What's known about the chosen ship, and what can be done about her.
import icons { Icon }
import ../rules/outlook { Contact }
import ../state/desk
import ../state/session
import ../words
import ./advisory { Advisory }

pub view ShipCard(contact: Contact) {
  live vessel = contact.report.vessel

  <section class="panel ship-card" aria-label="Chosen ship" tabindex="-1">
    <header>
      <hgroup>
        <h3>{@vessel.name}</h3>
        <p class="muted">
          "{@vessel.kind.label} · draws {words.depth(@vessel.draft)} · responds in {words.span(@vessel.kind.delay)}"
        </p>
      </hgroup>
      <button class="ghost icon" aria-label="Put this ship aside" on.click={desk.close()}>
        <Icon name={icons.x}/>
      </button>
    </header>
    if desk.draft is some(draft) and desk.tried is some(tried) {
      <Advisory contact={contact} draft={draft} tried={tried}/>
    } else {
      <Facts contact={contact}/>
      <Actions contact={contact}/>
    }
  </section>
}

view Facts(contact: Contact) {
  <dl class="facts">
    <div><dt>"Course"</dt><dd>{words.course(contact.course())}</dd></div>
    <div><dt>"Last speed"</dt><dd>"{contact.report.voyage.knots.to_fixed(1)} kn"</dd></div>
    <div><dt>"Report age"</dt><dd>{words.span(session.ahead.now - contact.report.taken)}</dd></div>
    <div><dt>"Position"</dt><dd>{words.give_or_take(contact.track.uncertainty)}</dd></div>
  </dl>
}

view Actions(contact: Contact) {
  <div class="row">
    <button class="primary" disabled={not contact.is_under_way()} on.click={desk.begin_draft()}>
      <Icon name={icons.route}/>"Try an advisory"
    </button>
  </div>
  if contact.report.voyage.is_aground() {
    <p class="muted">"She's aground."</p>
  } else if not contact.is_under_way() {
    <p class="muted">"She should have reached the end of her route, but hasn't said so."</p>
  }
}
