import ../rules/voyage { Advice }
import ./scenarios { Scenario }
import ./vetting { fault_in }

test "each named watch has a worked answer that a trainee could have given" {
  scripts = each(Scenario.forenoon, Scenario.ferry_hour, Scenario.fog).scripts()
  expect fault_in(Answer(scripts), scripts) is none
}

test "an advisory that isn't offered, or isn't clear, would be found out" {
  (knots, minutes, why) = each((5, 8, "it isn't offered"), (15, 7, "it isn't clear"))
  scripts = Scenario.forenoon.scripts()
  var worked = Answer(scripts)
  worked.decisions[0].call.advice = Advice { course: none, knots, minutes }
  expect fault_in(worked, scripts) == "Kittiwake at 0 s: {why}"
}

test "a ship that never answers gets one advisory at most" {
  calls = Answer(Scenario.ferry_hour.scripts()).moments[180].calls
  for name in ["Cape Orange", "Iron Duchess"] {
    expect calls.count(made => made.to.name == name and made.advice is not none) <= 1
  }

  expect calls.any(made => not made.is_answered)
}

test "a plan that's changed in silence changes no call until a report shows it" {
  var steady = Scenario.fog.scripts()
  expect steady[1].name == "Girl Morag" and steady[1].detour?.at == 120
  steady[1].detour = none
  (turned, held) = (Answer(Scenario.fog.scripts()).moments, Answer(steady).moments)
  parting = List.filled_by(181, i => i).find_where(i => turned[i].known != held[i].known)
    else panic("she reports in the end")

  // The real ships part long before the consoles do.
  expect turned[13].ships != held[13].ships and parting >= 40
  expect not held[parting - 1].calls.is_empty()
  expect turned[parting - 1].calls == held[parting - 1].calls
  expect turned[180].calls != held[180].calls
}
