// The worked answer's calls, and what each was for.
import ../rules/encounter { Encounter }
import ../state/session
import ../words
import ../world/answer { Answer }
import ../world/officer { Decision }
import ./radio

pub view WorkedCalls(answer: Answer) {
  live end = answer.moments[answer.moments.size - 1]
  live sent = @end.advisories_sent().with_noun("advisory", "advisories")
  live yours = session.moments[session.moments.size - 1].advisories_sent()

  <p class="comparison">"The worked answer sent {words.unbroken(@sent)}, and you sent {@yours}."</p>
  <ol aria-label="The worked answer's calls">
    for i, decision in answer.decisions key i {
      <WorkedCall decision={decision} is_ignored={@end.calls[i].status(@end.now()) == :unanswered}/>
    }
  </ol>
}

view WorkedCall(decision: Decision, is_ignored: Bool) {
  live time = session.time_of_day(decision.call.sent)

  <li class="worked-call">
    <button
      class="small"
      aria-label="Go to {@time}, {decision.call.to.name}"
      aria-current={session.shown.now() == decision.call.sent}
      on.click={session.seek(decision.call.sent)}
    >
      {@time}
    </button>
    <span>{radio.request(decision.call)}</span>
    <small>
      {purpose(decision.conflict)} if is_ignored { <b>" She didn't answer."</b> }
    </small>
  </li>
}

fn purpose(conflict: Encounter) -> Text {
  (pass, risk) = (conflict.pass, conflict.risk.label.lower_ascii())
  "For {conflict.first.name} · {conflict.second.name}: {risk}, {words.meters(pass.distance)} {words.when(pass.seconds())}."
}
