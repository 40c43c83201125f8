import ./sample_watches { east, ferry, left_alone, west }
import ./scenarios { Scenario }

test "a pass that lasts several ticks counts once, at its nearest" {
  passes = close_passes(left_alone([east(), west(7800, 5200)]))
  expect passes.map(pass => (pass.began, pass.time, pass.distance)) == [(560, 600, 200)]
}

test "close passes are in the order of their nearest moments, though a slow one begins earlier" {
  expect close_passes(left_alone(Scenario.fog.scripts())).map(pass => pass.time)
    == [730, 740, 1020, 1230, 1280]
}

test "ships that pass at the safe distance make no close pass" {
  scripts = [east(), west(7800, 5500)]
  expect close_passes(left_alone(scripts)).is_empty()
}

test "a grounding is listed once" {
  scripts = [ferry("Lost", (9900, 5000), (9900, 0))]
  expect groundings(left_alone(scripts)).map(it => it.vessel.name) == ["Lost"]
}
