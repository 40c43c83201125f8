import ../rules/voyage { Advice }
import ./script { Detour, Script }

fn ferry(name: Str, from: (Int, Int), to: (Int, Int), enters: Int = -30) -> Script {
  route: List<Point> = [Point { x: from.0, y: from.1 }, Point { x: to.0, y: to.1 }]
  Script { name, kind: :ferry, draft: 40, route, knots: 12, enters }
}

// These two close by 123.5 meters in a tick.
fn east() -> Script { ferry("East", (0, 5000), (18000, 5000)) }

fn west(x: Int, y: Int, enters: Int = -30) -> Script {
  ferry("West", (x, y), (0, y), enters: enters)
}

fn only_finding(scripts: [Script], advice: Advice? = none) -> Finding {
  var start = Watch(scripts)
  if advice is not none { start.radio(copy start.ships[0].vessel, advice) }
  found = findings(start.play_out(scripts))
  expect found.size == 1
  found[0]
}

test "a pass that lasts several ticks counts once, at its nearest" {
  found = only_finding([east(), west(7800, 5200)])
  expect (found.pass.began, found.pass.time, found.pass.distance) == (560, 600, 200)
  expect found.warning == Warning { time: 0, cause: :handover }
}

test "ships that pass at the safe distance make no close pass" {
  scripts = [east(), west(7800, 5500)]
  expect findings(Watch(scripts).play_out(scripts)).is_empty()
}

test "a distant pass is foreseeable once it's about twenty minutes off" {
  found = only_finding([east(), west(18000, 5200)])
  expect found.pass.began == 1390
  expect found.warning is some(Warning { time: 140..=190, cause: :horizon })
}

test "a pass isn't foreseeable until both ships have reported" {
  found = only_finding([east(), west(7800, 5200, enters: 200)])
  expect found.warning
    is some(Warning { time: 200..=230, cause: :first_report(Vessel { id: 1, .. }) })
}

fn swerving() -> Script {
  points: List<Point> = [Point { x: 9000, y: 5100 }, Point { x: 0, y: 5100 }]
  Script { ..west(12000, 6800), detour: Detour { at: 100, points, knots: 12 } }
}

test "a turn made in silence is foreseeable only when it's reported" {
  found = only_finding([east(), Script { ..swerving(), silence: (90, 300) }])
  expect found.warning
    is some(Warning { time: 300..=330, cause: :new_report(Vessel { id: 1, .. }, 220..=300) })
}

test "if the ship stays silent, her growing uncertainty gives the warning" {
  found = only_finding([east(), Script { ..swerving(), silence: (90, 9000) }])
  expect found.warning?.cause == :uncertainty
  expect found.forecasts.all(forecast => forecast.risk() != :close)
}

test "a pass that an advisory set up is put down to the advisory" {
  found =
    only_finding([east(), west(6800, 6500)], advice: Advice { course: 120, knots: 12, minutes: 10 })
  expect found.warning is some(Warning { time: 30, cause: :advisory(Vessel { id: 0, .. }) })
}

test "a grounding is listed once" {
  scripts = [ferry("Lost", (9900, 5000), (9900, 0))]
  expect groundings(Watch(scripts).play_out(scripts)).map(it => it.vessel.name) == ["Lost"]
}
