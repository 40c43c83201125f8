// The controls for an advisory that's being tried, and its verdict.
import icons { Icon }
import widgets/dialog
import ../rules/contact { Contact }
import ../rules/draft { Choice, Draft, durations, least_knots, turn_step, widest_turn }
import ../rules/encounter { Encounter }
import ../rules/track { Departure, Track }
import ../rules/trial { Trial }
import ../rules/voyage { Order, tick_seconds }
import ../state/desk
import ../state/session
import ../words

pub view Advisory(contact: Contact, draft: Draft, tried: Trial) {
  <label>
    <span class="setting">"Course"<b>{course_words(draft.turn, tried.advice.course)}</b></span>
    <Strip choices={desk.turns}/>
    <input
      type="range"
      aria-label="Turn"
      min={-widest_turn}
      max={widest_turn}
      step={turn_step}
      autofocus
      value={draft.turn}
      on.input={desk.revise(Draft { ..draft, turn: value })}
    />
  </label>
  <label>
    <span class="setting">"Speed"<b>"{draft.knots}\u{a0}kn"</b></span>
    <Strip choices={desk.speeds}/>
    <input
      type="range"
      aria-label="Speed"
      min={least_knots}
      max={contact.report.vessel.kind.top_knots}
      value={draft.knots}
      on.input={desk.revise(Draft { ..draft, knots: value })}
    />
  </label>
  <div class="setting">
    "Hold it for"
    <div class="segmented" role="group" aria-label="Duration">
      for minutes in durations {
        <button
          class="small"
          aria-pressed={minutes == draft.minutes}
          on.click={desk.revise(Draft { ..draft, minutes })}
        >
          "{minutes} min"
        </button>
      }
    </div>
  </div>
  <Verdict contact={contact} tried={tried}/>
  <div class="row">
    if tried.is_clear() {
      <button class="primary" on.click={desk.send()}>
        <Icon name={icons.radio}/>"Send advisory"
      </button>
    } else {
      <button on.click={await send_anyway()}><Icon name={icons.radio}/>"Send anyway"</button>
    }
    <button class="ghost" on.click={desk.discard()}>"Discard"</button>
  </div>
}

fn send_anyway() {
  is_sure = await dialog.confirm(
    "Send an advisory that isn't clear?",
    detail: "If she answers, she'll do just as you say.",
    accept: "Send it",
    decline: "Keep trying",
    is_destructive: true,
  )
  if is_sure { desk.send() }
}

// This lies under a slider as its track, and colors each setting by the verdict that it would get.
view Strip(choices: [Choice]) {
  <span class="strip" aria-hidden="true">
    for choice in choices {
      <i class="tone-{choice.verdict.name}" data-setting={choice.setting}></i>
    }
  </span>
}

fn course_words(turn: Int, course: Int?) -> Text {
  degrees = course else return "Follow her route"
  side = if turn > 0 { "starboard" } else { "port" }
  "{words.course(degrees)}, {turn.abs()}° to {side}"
}

view Verdict(contact: Contact, tried: Trial) {
  live needed = words.depth(contact.report.vessel.depth_needed())

  <div class="verdict tone-{tried.verdict().name}" role="status">
    <strong>{tried.verdict().label}</strong>
    <ul>
      if tried.is_clear() {
        <li>"She keeps clear of every charted ship for 20\u{a0}minutes."</li>
        <li>
          "She has at least {@needed} of water until she's back on her route, in harbor or off the chart."
        </li>
        <li>
          "This takes every ship to keep her plan, and can't allow for one that hasn't reported yet."
        </li>
      }
      if tried.passage.shoal is some(leg) {
        <li>"She needs {@needed} of water, and may have less {words.when(leg * tick_seconds)}."</li>
      }
      for i, conflict in tried.conflicts key i { <li>{conflict_words(conflict)}</li> }
      if tried.other_way is some(way) {
        <li>
          "That's on another way that she may go, drawn dashed. {why_she_may(way, tried.taken, contact)}"
        </li>
      }
    </ul>
  </div>
}

fn conflict_words(conflict: Encounter) -> Text {
  (hers, other) = conflict.pair()
  is_known = session.ahead.encounters.any(
    it => it.involves(hers) and it.involves(other) and it.pass.is_conflict()
  )
  opening = if is_known { "Still" } else { "New:" }
  doubt = if conflict.risk == :possible { ", too near for their uncertainty" } else { "" }
  proviso = if conflict.is_conditional { ", if that ship stops or turns" } else { "" }
  again = if conflict.pass.is_repeated { ", and again later" } else { "" }
  "{opening} {words.meters(conflict.pass.distance)} from {conflict.second.name} {words.when(conflict.pass.seconds())}{doubt}{proviso}{again}."
}

fn why_she_may(way: Track, taken: [Order], contact: Contact) -> Text {
  var reasons = List<Text>()
  if taken is [order] {
    sent = session.time_of_day(order.starts - contact.report.vessel.kind.delay)
    reasons.push("She may have taken your unanswered advisory of {sent}.")
  } else if not taken.is_empty() {
    reasons.push("She may have taken every one of your unanswered advisories.")
  }

  if way.departure is some(departure) { reasons.push(departure_words(departure)) }
  reasons.join(" ")
}

table departure_words(departure: Departure) -> Str {
  :veers    => "A few meters could decide which way she turns for her route."
  :sails_on => "She may be late at the end of her route, or just miss it and sail on."
  :grounds  => "She may go aground, and stop there."
  :lingers  => "She's silent, so she may still be at the end of her route."
}
