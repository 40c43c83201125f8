// A ship that follows a clear advisory never goes aground, and makes no close pass for 20 minutes.
// These follow the real ships, even after the watch is over, so they don't depend on how far the
// console looks.
import ../rules/contact { Contact }
import ../rules/outlook { Outlook }
import ../rules/samples { plot_of }
import ../rules/traffic { Traffic }
import ../rules/trial { Trial }
import ../rules/voyage { Advice, Order, tick_seconds }
import ./hindsight { advice_for, keeps_her_plan, real_path, real_paths, ships_met }
import ./incidents { close_passes, groundings }
import ./sample_watches {
  Minutes, Opening, Turn, fast_speed_for, left_alone, run_until, ship_named, speed_for, watch_at,
}
import ./scenarios { Scenario }
import ./script { Script }
import ./ship { Ship }
import ./strait
import ./watch { Watch }

type Tick = Int where 0 <= it < 180

fn grounds(take afloat: Ship, plan: Script, advice: Advice, sent: Int) -> Bool {
  afloat.voyage.orders.push(Order(advice, plan.kind, sent))
  var now = sent
  while not afloat.voyage.has_arrived() {
    afloat.sail(plan, now)
    if afloat.voyage.is_aground() and not afloat.voyage.has_arrived() { return true }
    now += tick_seconds
  }

  false
}

// The turns that are called clear and leave her aground. There's no traffic, which could only hide
// one.
fn false_greens(
  scenario: Scenario,
  standing: Watch,
  contact: Contact,
  knots: Int,
  minutes: Int,
) -> List<Int> {
  plan = scenario.scripts()[contact.id()]
  afloat = standing.ships.first_where(it => it.vessel.id == contact.id()) else return []
  if not keeps_her_plan(plan, contact.report) { return [] }
  alone = Traffic(plot_of([contact.report], now: standing.now()), [], strait.bottom)
  List.filled_by(37, i => i * 5 - 90).filter(turn => {
    advice = advice_for(contact, turn, knots, minutes)
    Trial(alone, contact.id(), advice, strait.bottom)?.is_clear() == true
      and grounds(afloat, plan, advice, standing.now())
  })
}

test "no clear turn puts any ship aground, however long she takes to get back" (
  scenario: Scenario,
  sent: Tick,
  speed: u8,
  minutes: Minutes,
) {
  set_time_limit(120s)
  standing = watch_at(scenario, sent * tick_seconds)
  for contact in standing.outlook().contacts {
    turns = false_greens(scenario, standing, contact, fast_speed_for(contact, speed), minutes)
    expect (contact.report.vessel.name, turns) is (_, [])
  }
}

type Lead = Int where 0 <= it <= 60
data Step { turn: Turn, speed: u8, minutes: Minutes, wait: Lead }
type Steps = List<Step> where 1 <= it.size <= 4

// Sends her the step's advisory, and runs on until its wait after her answer is due.
fn take_step(edit standing: Watch, scenario: Scenario, contact: Contact, step: Step) {
  (vessel, knots) = (contact.report.vessel, fast_speed_for(contact, step.speed))
  standing.radio(vessel, advice_for(contact, step.turn * 5, knots, step.minutes))
  run_until(edit standing, scenario, standing.now() + vessel.kind.delay + step.wait * tick_seconds)
}

// A few meters matter most as she nears a harbor or the chart's side, or is well off her route.
test "no clear turn puts a ship aground near the end of her route, or after other advisories" (
  scenario: Scenario,
  pick: u8,
  lead: Lead,
  steps: Steps,
) {
  set_time_limit(120s)
  moments = left_alone(scenario.scripts())
  id = pick % scenario.scripts().size
  last_seen = moments.find_last_where(moment => moment.known.contact(id) is not none)
    else panic("every ship appears")
  var standing = copy moments[max(last_seen - lead, 0)]
  for step in steps {
    contact = standing.outlook().contact(id) else return
    if not contact.is_under_way() { return }
    knots = fast_speed_for(contact, step.speed)
    expect false_greens(scenario, standing, contact, knots, step.minutes) == []
    take_step(edit standing, scenario, contact, step)
  }
}

// Sends a ship each advisory, as (time, turn, knots, minutes), and stops at the time of the last.
fn is_false_green(scenario: Scenario, name: Str, calls: [(Int, Int, Int, Int)]) -> Bool {
  var standing = Watch(scenario.scripts())
  for i, (time, turn, knots, minutes) in calls {
    run_until(edit standing, scenario, time)
    contact = ship_named(standing, name)
    if i == calls.size - 1 {
      return false_greens(scenario, standing, contact, knots, minutes).has(turn)
    }

    standing.radio(contact.report.vessel, advice_for(contact, turn, knots, minutes))
  }

  false
}

test "a turn isn't clear if she may come round the other way, onto The Calf" {
  expect not is_false_green(:forenoon, "Whimbrel", [
    (90, -25, 13, 10), (230, -5, 3, 4), (450, -60, 20, 10), (590, -85, 11, 4), (1010, -85, 11, 7),
    (1170, 30, 7, 4), (1210, -40, 7, 10), (1290, -45, 10, 7), (1450, -60, 17, 7),
  ])
}

test "a turn isn't clear if she may make for her next leg, across The Sisters" {
  expect not is_false_green(:forenoon, "Girl Morag", [
    (370, -65, 2, 4), (460, -90, 2, 4), (500, 20, 7, 7), (550, -30, 10, 10),
  ])
}

test "a turn isn't clear if she may just miss her harbor" {
  expect not is_false_green(:ferry_hour, "Sanderling", [(440, 5, 18, 7)])
}

test "a turn isn't clear if she may cross the corner of her harbor between two ticks" {
  expect not is_false_green(:fog, "Kittiwake", [(1100, 15, 20, 4), (1530, -30, 18, 7)])
}

// The turns that are called clear and lead to a close pass, each with the ship that she meets.
fn close_calls(
  scenario: Scenario,
  standing: Watch,
  contact: Contact,
  knots: Int,
  minutes: Int,
) -> List<(Int, Text)> {
  (scripts, traffic, paths) =
    (scenario.scripts(), standing.traffic(), real_paths(scenario.scripts(), standing))
  afloat = standing.ships.first_where(it => it.vessel.id == contact.id()) else return []
  if not paths.has(contact.id()) { return [] }
  var found = List<(Int, Text)>()
  for turn in -90..=90 by 5 {
    advice = advice_for(contact, turn, knots, minutes)
    if Trial(traffic, contact.id(), advice, strait.bottom)?.is_clear() != true { continue }
    hers = real_path(afloat, scripts[contact.id()], advice, standing.now())
    for id in ships_met(contact.id(), hers, paths) { found.push((turn, scripts[id].name)) }
  }

  found
}

// Sends each advisory, as (time, ship, turn, knots, minutes), and tries the fan at the last.
fn close_calls_after(scenario: Scenario, calls: [(Int, Str, Int, Int, Int)]) -> List<(Int, Text)> {
  var standing = Watch(scenario.scripts())
  for i, (time, name, turn, knots, minutes) in calls {
    run_until(edit standing, scenario, time)
    contact = ship_named(standing, name)
    if i == calls.size - 1 {
      return close_calls(scenario, standing, contact, knots, minutes)
    }

    standing.radio(contact.report.vessel, advice_for(contact, turn, knots, minutes))
  }

  []
}

test "a turn isn't clear if she may just miss her exit, and sail on into another ship" {
  expect close_calls_after(:ferry_hour, [
    (360, "Saga Pearl", -45, 10, 7), (810, "Saga Pearl", -35, 6, 10),
  ]) == []
}

test "a turn isn't clear if the other ship may just miss her exit" {
  expect close_calls_after(:ferry_hour, [
    (360, "Saga Pearl", -45, 10, 7), (810, "Saga Pearl", -35, 6, 10),
    (1100, "Providence", -35, 7, 4),
  ]) == []
}

test "a turn isn't clear if she may just miss her harbor, and come round into another ship" {
  expect close_calls_after(:fog, [
    (530, "Sanderling", -35, 4, 10), (920, "Sanderling", 50, 7, 7), (1210, "Sanderling", 70, 8, 4),
    (1360, "Girl Morag", 15, 9, 10),
  ]) == []
}

test "a turn isn't clear if it passes where another ship may go aground and stop" {
  expect close_calls_after(:fog, [(0, "Nordlys", 50, 14, 7), (170, "Sanderling", 70, 14, 7)]) == []
  expect close_calls_after(:forenoon, [(0, "Aldebaran", 85, 8, 10), (20, "Kittiwake", -5, 7, 7)])
    == []
}

// Each advisory is sent whether it's clear or not, so she may end up far off her route, or aground.
test "no clear turn leads to a close pass, for a ship that's had a series of advisories or for any other" (
  scenario: Scenario,
  pick: u8,
  opening: Opening,
  steps: Steps,
) {
  set_time_limit(120s)
  var standing = watch_at(scenario, opening * tick_seconds)
  charted = standing.known.contacts()
  id = charted[pick % charted.size].vessel.id
  for step in steps {
    contact = standing.outlook().contact(id) else break
    knots = fast_speed_for(contact, step.speed)
    expect close_calls(scenario, standing, contact, knots, step.minutes) == []
    take_step(edit standing, scenario, contact, step)
  }

  for contact in standing.outlook().contacts {
    if standing.is_waiting_on(contact.id()) { continue }
    calls = close_calls(
      scenario,
      standing,
      contact,
      fast_speed_for(contact, steps[0].speed),
      steps[0].minutes,
    )
    expect (contact.report.vessel.name, calls) is (_, [])
  }
}

test "a ship that's sent a clear advisory stays within the doubt of its track, and afloat" (
  scenario: Scenario,
  sent: Opening,
  pick: u8,
  turn: i8,
  knots: u8,
) {
  set_time_limit(120s)
  follow_if_clear(scenario, sent, pick, turn, knots)
}

fn follow_if_clear(scenario: Scenario, sent: Int, pick: Int, turn: Int, knots: Int) {
  var standing = watch_at(scenario, sent * 10)
  ahead = standing.outlook()
  contact = ahead.contacts[pick % ahead.contacts.size]
  plan = scenario.scripts()[contact.id()]

  // No turn would have her follow her route, so a full circle has her hold her course.
  advice = advice_for(contact, if turn == 0 { 360 } else { turn }, speed_for(contact, knots), 10)
  tried =
    Trial(standing.traffic(), contact.id(), advice, strait.bottom) else panic("she's on the chart")

  // Nothing is promised of a ship that ignores the advisory, or that changes her plan unannounced.
  if not tried.is_clear() or not plan.answers_radio or plan.detour is not none { return }
  standing.radio(contact.report.vessel, advice)
  moments = standing.play_out(scenario.scripts()).first_items(tried.track.points.size).list()
  expect groundings(moments).is_empty()
  for leg, moment in moments {
    afloat = moment.ships.first_where(it => it.vessel.id == contact.id()) else break
    expect afloat.voyage.position().distance_to(tried.track.points[leg]) <= tried.track.doubt(leg)
  }
}

test "a ship that rejoins her route near a bend or its end stays within the doubt of her track" {
  follow_if_clear(:ferry_hour, 21, 23, 3, 11)
  follow_if_clear(:forenoon, 33, 1, -95, 2)
  for turn in -90..=90 by 15 { follow_if_clear(:forenoon, 11, 7, turn, 18) }
}

// Sends the gentlest clear advisory that there is for the ship, and says whether there was one.
fn advise(edit standing: Watch, ahead: Outlook, id: Int) -> Bool {
  contact = ahead.contact(id) else return false
  if standing.calls.any(made => made.to.id == id and not made.is_answered) { return false }
  traffic = standing.traffic()
  cruising = contact.report.voyage.cruising_knots
  for turn in [0, 20, -20, 40, -40, 60, -60, 90, -90] {
    for knots in [cruising, cruising / 2, 2, contact.report.vessel.kind.top_knots] {
      advice = advice_for(contact, turn, knots, 8)
      if Trial(traffic, id, advice, strait.bottom)?.is_clear() == true {
        standing.radio(contact.report.vessel, advice)
        return true
      }
    }
  }

  false
}

fn with_careful_officer(scenario: Scenario) -> List<Watch> {
  var standing = Watch(scenario.scripts()), moments = List<Watch>()
  while not standing.is_over() {
    ahead = standing.outlook()
    for encounter in ahead.encounters.filter(it => it.pass.is_conflict()) {
      (a, b) = encounter.pair()
      if standing.is_waiting_on(a) or standing.is_waiting_on(b) { continue }
      _ = advise(edit standing, ahead, b) or advise(edit standing, ahead, a)
    }

    for _ in 0..6 {
      standing.tick(scenario.scripts())
      moments.push(standing)
    }
  }

  moments
}

test "an officer who sends only clear advisories prevents close passes, and grounds nobody" {
  set_time_limit(120s)
  played = scenarios.named.map(with_careful_officer)
  expect played.all(moments => groundings(moments).is_empty())
  expect played.map(moments => close_passes(moments).size) == [0, 0, 0]
}
