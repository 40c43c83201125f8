import ../rules/geometry { Point }
import ./sample_watches { ferry, left_alone }
import ./script { Detour }

// Two pairs meet head on, after about 10 and 15 minutes. The others keep out of the way.
const light: List<Script> = [
  ferry("A", (0, 5000), (18000, 5000)),
  ferry("B", (8000, 5100), (0, 5100)),
  ferry("C", (6000, 6300), (18000, 6300)),
  ferry("D", (18000, 6400), (0, 6400)),
  ferry("E", (10000, 4300), (18000, 4300)),
  ferry("F", (12000, 4300), (18000, 4300)),
  ferry("G", (14000, 4300), (18000, 4300)),
]

fn flaw_with(id: Int, plan: Script) -> Text? {
  var scripts = light
  scripts[id] = plan
  flaw_in(:light, scripts)
}

test "a watch is fit only for the level whose counts it has" {
  expect flaw_in(:light, light) is none
  expect flaw_in(each(Level.busy, Level.murky), light) == "the counts are wrong"
  expect flaw_in(:light, light[..6]) == "the counts are wrong"
  expect flaw_with(1, ferry("B", (2000, 5900), (0, 5900))) == "the counts are wrong"
}

test "a close pass has to come after five minutes, and with three minutes' warning" {
  expect flaw_with(1, ferry("B", (4000, 5100), (0, 5100))) == "a close pass begins too soon"
  expect flaw_with(1, ferry("B", (6000, 5100), (0, 5100), enters: 600))
    == "a close pass comes with too little warning"
}

test "every ship has to appear, under her own name, and keep to deep water" {
  expect flaw_with(6, ferry("G", (14000, 4300), (18000, 4300), enters: 1900))
    == "a ship never appears"
  expect flaw_with(6, ferry("A", (14000, 4300), (18000, 4300))) == "a name is repeated"
  expect flaw_with(6, ferry("G", (14000, 2750), (18000, 2750))) == "a ship grounds"
  expect flaw_with(6, ferry("G", (9500, 7750), (18000, 7750), enters: 1700))
    == "a route is too shallow"
}

test "a light watch has no ship that's silent or deaf" {
  plan = each(Script { ..light[6], answers_radio: false }, Script { ..light[6], silence: (0, 300) })
  expect flaw_with(6, plan) == "it lacks its level's trouble"
}

test "a murky watch has three long silences, and a change of plan in one of them" {
  (silence, at, is_murky) = each(
    ((60, 360), 100, true),
    ((60, 350), 100, false),
    ((60, 360), 360, false),
    ((900, 1300), 900, false),
  )
  var scripts = light
  for id in [0, 2, 5] { scripts[id].silence = silence }
  scripts[0].detour = Detour { at, points: [Point { x: 18000, y: 5200 }], knots: 12 }
  expect has_its_trouble(:murky, scripts, left_alone(scripts)) == is_murky
}
