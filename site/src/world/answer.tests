import ../rules/draft { Draft }
import ../rules/voyage { Advice }
import ./call { Call }
import ./review { close_passes, groundings }
import ./scenarios { Scenario }
import ./strait

// Stands the watch again as a trainee would, making the answer's calls through the page's settings.
// It gives what was wrong with the first call that a trainee couldn't have made, or with the end.
pub fn fault_in(worked: Answer, scripts: [Script]) -> Text? {
  var standing = Watch(scripts)
  for Decision { call, conflict } in worked.decisions {
    while standing.now() < call.sent { standing.tick(scripts) }
    if objection(call, conflict.pair(), standing) is some(why) {
      return "{call.to.name} at {call.sent} s: {why}"
    }

    standing.radio(call.to, call.advice)
  }

  while not standing.is_over() { standing.tick(scripts) }
  if worked.moments.size != 181 or worked.moments[180] != standing { return "it ends differently" }
  if not close_passes(worked.moments).is_empty() { return "there's a close pass" }
  if groundings(worked.moments).is_empty() { none } else { "a ship grounds" }
}

fn objection(call: Call, pair: (Int, Int), standing: Watch) -> Text? {
  (ahead, id) = (standing.outlook(), call.to.id)
  ship = ahead.contact(id) else return "she isn't on the chart"
  if not ahead.encounters.any(
    it => it.pair() == pair and it.involves(id) and it.pass.is_conflict()
  ) {
    return "she isn't in that conflict"
  }

  if standing.calls.any(made => made.to.id == id and not made.is_answered) {
    return "she hasn't answered"
  }

  advice = try call.advice
  turn = advice.course.map(course => (course - ship.course() + 180).floor_mod(360) - 180) else 0
  is_on_sliders = turn.abs() <= 90 and turn % 5 == 0 and 2 <= advice.knots <= call.to.kind.top_knots
  if not is_on_sliders or advice.minutes is not (4 | 7 | 10) { return "it isn't offered" }
  settings = Draft { turn, knots: advice.knots, minutes: advice.minutes }
  tried = settings.try_on(ship, standing.traffic(), strait.bottom)
  if tried?.advice == advice and tried?.verdict().label == "Clear" {
    none
  } else {
    "it isn't clear"
  }
}

test "each named watch has a worked answer that a trainee could have given" {
  scripts = each(Scenario.forenoon, Scenario.ferry_hour, Scenario.fog).scripts()
  expect fault_in(Answer(scripts), scripts) is none
}

test "an advisory that isn't offered, or isn't clear, would be found out" {
  (knots, minutes, why) = each((5, 8, "it isn't offered"), (15, 7, "it isn't clear"))
  scripts = Scenario.forenoon.scripts()
  var worked = Answer(scripts)
  worked.decisions[0].call.advice = Advice { course: none, knots, minutes }
  expect fault_in(worked, scripts) == "Kittiwake at 0 s: {why}"
}

test "a ship that never answers gets one advisory at most" {
  calls = Answer(Scenario.ferry_hour.scripts()).moments[180].calls
  for name in ["Cape Orange", "Iron Duchess"] {
    expect calls.count(made => made.to.name == name and made.advice is not none) <= 1
  }

  expect calls.any(made => not made.is_answered)
}

test "a plan that's changed in silence changes no call until a report shows it" {
  var steady = Scenario.fog.scripts()
  expect steady[1].name == "Girl Morag" and steady[1].detour?.at == 120
  steady[1].detour = none
  (turned, held) = (Answer(Scenario.fog.scripts()).moments, Answer(steady).moments)
  parting = List.filled_by(181, i => i).find_where(i => turned[i].known != held[i].known)
    else panic("she reports in the end")

  // The real ships part long before the consoles do.
  expect turned[13].ships != held[13].ships and parting >= 40
  expect not held[parting - 1].calls.is_empty()
  expect turned[parting - 1].calls == held[parting - 1].calls
  expect turned[180].calls != held[180].calls
}
