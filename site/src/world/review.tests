import ../rules/geometry { Point }
import ../rules/outlook { Outlook }
import ../rules/samples { plot_of }
import ../rules/voyage { Advice }
import ./hindsight { advice_for, lists_conflict }
import ./sample_watches { Opening, Turn, east, left_alone, speed_for, west }
import ./scenarios { Scenario }
import ./script { Detour, Script }

fn only_finding(scripts: [Script], advice: Advice? = none) -> Finding {
  var start = Watch(scripts)
  if advice is not none { start.radio(copy start.ships[0].vessel, advice) }
  found = findings(start.play_out(scripts))
  expect found.size == 1
  found[0]
}

test "a pass that's listed from the start is foreseeable from the handover" {
  found = only_finding([east(), west(7800, 5200)])
  expect found.warning == Warning { time: 0, cause: :handover }
}

test "a distant pass is foreseeable once it's about twenty minutes off" {
  found = only_finding([east(), west(18000, 5200)])
  expect found.pass.began == 1390
  expect found.warning is some(Warning { time: 140..=190, cause: :horizon, made_close_by: none })
}

test "a pass isn't foreseeable until both ships have reported" {
  found = only_finding([east(), west(7800, 5200, enters: 200)])
  expect found.warning is some(Warning {
    time: 200..=230,
    cause: :first_report(Vessel { id: 1, .. }),
    made_close_by: none,
  })
}

fn swerving() -> Script {
  points: List<Point> = [Point { x: 9000, y: 5100 }, Point { x: 0, y: 5100 }]
  Script { ..west(12000, 6800), detour: Detour { at: 100, points, knots: 12 } }
}

test "a turn made in silence is foreseeable only when it's reported" {
  found = only_finding([east(), Script { ..swerving(), silence: (90, 300) }])
  expect found.warning is some(Warning {
    time: 300..=330,
    cause: :new_report(Vessel { id: 1, .. }, 220..=300),
    made_close_by: none,
  })
}

test "if the ship stays silent, her growing uncertainty gives the warning" {
  found = only_finding([east(), Script { ..swerving(), silence: (90, 9000) }])
  expect found.warning is some(Warning { cause: :uncertainty, made_close_by: none, .. })
  expect found.forecasts.all(forecast => forecast.risk != :close)
}

// The ship whose advisory made the pass close, and when she took it.
fn made_close(warning: Warning?) -> (Int, Int)? {
  taken = try warning?.made_close_by
  (taken.vessel.id, taken.time)
}

test "a pass that an advisory set up is put down to the advisory" {
  found =
    only_finding([east(), west(6800, 6500)], advice: Advice { course: 120, knots: 12, minutes: 10 })
  expect found.warning
    is some(Warning { time: 30, cause: :raised_by_advisory(Vessel { id: 0, .. }), .. })
  expect made_close(found.warning) == (0, 30)
}

// Each call is a ten-minute advisory at 12 knots, as (time, ship, course). A ferry answers in 30 s.
fn warning_after(other: Script, calls: [(Int, Int, Int)]) -> Warning? {
  scripts = [east(), other]
  var standing = Watch(scripts), moments = List<Watch>()
  for (time, ship, course) in calls {
    while standing.now() < time {
      moments.push(standing)
      standing.tick(scripts)
    }

    standing.radio(copy standing.ships[ship].vessel, Advice { course, knots: 12, minutes: 10 })
  }

  [found] = findings(moments + standing.play_out(scripts)) else panic("there's one close pass")
  found.warning
}

// Left alone, they're "Possible" at 600 m. A course of 095 makes them "Close", and 090 undoes that.
test "the last advisory to turn a pair Close is named, and not one that found them so" {
  again = warning_after(west(7800, 5600), [(0, 0, 95), (60, 0, 90), (120, 0, 98)])
  expect again is some(Warning { time: 0, cause: :handover, .. }) and made_close(again) == (0, 150)
  once = warning_after(west(7800, 5600), [(0, 0, 95), (60, 0, 98)])
  expect once is some(Warning { time: 0, cause: :handover, .. }) and made_close(once) == (0, 30)
  expect warning_after(west(7800, 5200), [(0, 0, 92)]) == Warning { time: 0, cause: :handover }
}

test "of two ships that answer at once, the one that made it close is named, or else the first" {
  expect made_close(warning_after(west(7800, 5600), [(0, 0, 90), (0, 1, 275)])) == (1, 30)
  expect made_close(warning_after(west(7800, 5600), [(0, 0, 95), (0, 1, 275)])) == (0, 30)
}

test "an advisory isn't blamed if its answer only gives away a turn that was made in silence" {
  expect warning_after(Script { ..swerving(), silence: (90, 9000) }, [(300, 1, 295)])
    is some(Warning { time: 330, cause: :new_report(Vessel { id: 1, .. }, _), made_close_by: none })
}

test "an advisory that only made a pass possible is still what raised its warning" {
  points: List<Point> = [Point { x: 5000, y: 5600 }, Point { x: 0, y: 5600 }]
  nearing = Script { ..west(7800, 6000), detour: Detour { at: 200, points, knots: 12 } }
  expect warning_after(nearing, [(0, 0, 97)]) is some(Warning {
    time: 30,
    cause: :raised_by_advisory(Vessel { id: 0, .. }),
    made_close_by: none,
  })
}

type Pause = Int where 0 <= it <= 20
data Step { wait: Pause, pick: u8, turn: Turn, speed: u8 }
type Steps = List<Step> where 3 <= it.size <= 10

// Each advisory goes to a ship on the list, since those are the ones that make passes.
fn meddled_with(scenario: Scenario, steps: [Step]) -> List<Watch> {
  scripts = scenario.scripts()
  var standing = Watch(scripts), moments = List<Watch>()
  for step in steps {
    for _ in 0..min(step.wait, 180 - moments.size) {
      moments.push(standing)
      standing.tick(scripts)
    }

    ahead = standing.outlook()
    listed = ahead.contacts.filter(ship => ahead.encounters.any(it => it.involves(ship.id())))
    if listed.is_empty() { continue }
    ship = listed[step.pick % listed.size]
    standing.radio(
      ship.report.vessel,
      advice_for(ship, step.turn * 5, speed_for(ship, step.speed), 7),
    )
  }

  moments + standing.play_out(scripts)
}

// Whether the two ships' row would read "Close", had these ships not taken their latest advisories.
fn reads_close(known: Plot, pass: ClosePass, unadvised: [Vessel] = []) -> Bool {
  var reports = known.contacts().filter(it => it.vessel == pass.first or it.vessel == pass.second)
  for edit report in reports {
    if unadvised.has(report.vessel) { _ = report.voyage.orders.pop() }
  }

  Outlook(plot_of(reports, now: known.now), strait.bottom).risk_to(pass.first.id) == :close
}

// The last time in the warning that the row turned "Close" for an advisory, and who may be named.
fn turned_close(moments: [Watch], pass: ClosePass, warning: Warning) -> (Int, List<Vessel>)? {
  answered = moments[180].calls.filter(
    made => made.is_answered and (made.to == pass.first or made.to == pass.second)
  )
  for time in reverse warning.time..=pass.began {
    takers = answered.filter(made => made.answer_due() == time).map(made => made.to)
    if takers.is_empty() { continue }
    (before, known) = (moments[time / 10 - 1].known, moments[time / 10].known)
    if reads_close(before, pass) or not reads_close(known, pass) { continue }
    needed = takers.filter(taker => not reads_close(known, pass, unadvised: [taker]))
    if not needed.is_empty() { return (time, needed) }
    if not reads_close(known, pass, unadvised: takers) { return (time, takers) }
  }

  none
}

test "a pass is put down to the last advisory that turned its row Close, and only to such a one" (
  scenario: Scenario,
  steps: Steps,
) {
  set_time_limit(120s)
  moments = meddled_with(scenario, steps)
  for finding in findings(moments) {
    warning = finding.warning else continue
    if turned_close(moments, finding.pass, warning) is some((when, takers)) {
      expect warning.made_close_by is some(taken)
        and takers.has(taken.vessel)
        and taken.time == when
    } else {
      expect warning.made_close_by is none
    }
  }
}

// The findings whose reason isn't borne out by the real pass, or by the same watch without the
// call.
fn wrong_reasons(
  scenario: Scenario,
  sent: Int,
  pick: Int,
  turn: Int,
  knots: Int,
) -> List<(Text, Text)> {
  unattended = left_alone(scenario.scripts())
  var standing = copy unattended[sent]
  charted = standing.outlook().contacts
  ship = charted[pick % charted.size]
  vessel = ship.report.vessel
  standing.radio(vessel, advice_for(ship, turn, speed_for(ship, knots), 10))
  moments = unattended[..sent].list() + standing.play_out(scenario.scripts())
  answered = if moments[180].calls[0].is_answered {
    some(sent * 10 + vessel.kind.delay)
  } else {
    none
  }

  findings(moments).filter_map(finding => {
    (pass, warning) = (finding.pass, try finding.warning)
    changed = if pass.first == vessel or pass.second == vessel { answered } else { none }
    is_listed_anyway =
      lists_conflict(unattended[warning.time / 10].outlook(), pass.first.id, pass.second.id)

    // A ship that changes her plan unannounced can bring a pass nearer, or give it away as she
    // answers.
    surprises = [pass.first, pass.second].filter(it => scenario.scripts()[it.id].detour is not none)
    known = moments[warning.time / 10].known
    is_right = match warning.cause {
      _ if warning.made_close_by is some(taken) =>
        taken.vessel == vessel and changed == taken.time and taken.time >= warning.time
      :raised_by_advisory(taker) => taker == vessel and changed == warning.time
      :earlier_pass | :first_report(_) => true
      :new_report(sender, _) if surprises.has(sender) => true
      _ if changed == warning.time and not is_listed_anyway => false
      :horizon if surprises.any(it => known.contact(it.id)?.is_stale(known.now) == false) => true
      :horizon => (changed else -1) >= warning.time or pass.began - warning.time >= 1190
      else => true
    }

    if is_right { none } else { (pass.first.name, pass.second.name) }
  })
}

test "the replay blames an advisory for just the warnings that it raised, and its horizon only for a distant pass" (
  scenario: Scenario,
  sent: Opening,
  pick: u8,
  turn: i8,
  knots: u8,
) {
  set_time_limit(120s)
  expect wrong_reasons(scenario, sent, pick, turn, knots) == []
}

// The old reports would have warned at this tick too, but the fresh ones wouldn't have.
test "an advisory that's taken just as a pass reaches the horizon is still blamed for it" {
  expect wrong_reasons(:ferry_hour, 24, 72, -31, 3) == []
}
