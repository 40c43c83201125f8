import ../rules/outlook { Outlook }
import ../rules/passage { first_shoal }
import ../rules/trial { Trial }
import ./hindsight { advice_for, lists_conflict }
import ./review { close_passes, findings, groundings }
import ./sample_watches { Opening, left_alone, speed_for, watch_at }
import ./strait
import ./vetting { flaw_in }
import ./watch { Watch }

test "left alone, no ship goes aground or is warned of the shallows" {
  moments = left_alone(each(Scenario.forenoon, Scenario.ferry_hour, Scenario.fog).scripts())
  expect groundings(moments).is_empty()
  for i in 0..moments.size by 6 {
    for contact in moments[i].outlook().contacts {
      if contact.track.uncertainty > 200 { continue }
      shoal = first_shoal(contact.track, contact.report.vessel.depth_needed(), strait.bottom)
      expect (contact.report.vessel.name, shoal.map(leg => contact.track.points[leg])) is (_, none)
    }
  }
}

test "left alone, each watch has its close passes" {
  expect named.map(scenario => close_passes(left_alone(scenario.scripts())).size) == [3, 7, 5]
}

test "the first and last watches of each level fit it, and have a worked answer" {
  (level, number) = (each(Level.light, Level.busy, Level.murky), each(1, 417, 999))
  expect flaw_in(level, Scenario.numbered(level, number).scripts()) is none
}

// slow/every_watch.stet tries them all.
test "a numbered watch fits its level, and has a worked answer" (level: Level, number: Number) {
  set_time_limit(120s)
  expect flaw_in(level, Scenario.numbered(level, number).scripts()) is none
}

fn every_watch(level: Level) -> List<List<Script>> {
  List.filled_by(last_number, i => Scenario.numbered(level, i + 1).scripts())
}

test "no two numbered watches have the same ships, or the same timing" {
  all = Level.all.flat_map(every_watch)
  expect Set.of(all.map(scripts => scripts.map(plan => plan.name).sorted())).size == 2997
  expect Set.of(all.map(scripts => scripts.map(plan => plan.enters).sorted())).size == 2997
}

// If this fails, links that have been handed out lead to other watches than they did.
test "the numbered watches are the ones that were first dealt" {
  plans = Level.all.flat_map(every_watch).flat_map(scripts => scripts)
  expect plans.sum(plan => plan.name.size * plan.enters + plan.knots * plan.route[0].y + plan.draft)
    == 1_906_391_429
  expect plans.sum(plan => (plan.silence?.1 else 0) + (plan.detour?.points[0].x else 0))
    == 12_264_147
  expect plans.sum(plan => if plan.answers_radio { 0 } else { plan.draft }) == 199_756
}

test "every name is sometimes a troublesome ship's, and mostly not" {
  var counts = Map<Text, (Int, Int)>()
  for scripts in every_watch(each(Level.busy, Level.murky)) {
    for plan in scripts {
      edit count = counts.get_or_insert(plan.name, (0, 0))
      count.1 += 1
      if not plan.answers_radio or plan.silence is not none { count.0 += 1 }
    }
  }

  expect counts.size == 64
  for name, (troubled, all) in counts { expect (name, 100 * troubled / all) is (_, 8..=55) }
}

// Sends the gentlest clear advisory that there is for the ship, and says whether there was one.
fn advise(edit standing: Watch, ahead: Outlook, id: Int) -> Bool {
  contact = ahead.contact(id) else return false
  if standing.calls.any(made => made.to.id == id and not made.is_answered) { return false }
  traffic = standing.traffic()
  cruising = contact.report.voyage.cruising_knots
  for turn in [0, 20, -20, 40, -40, 60, -60, 90, -90] {
    for knots in [cruising, cruising / 2, 2, contact.report.vessel.kind.top_knots] {
      advice = advice_for(contact, turn, knots, 8)
      if Trial(traffic, id, advice, strait.bottom)?.is_clear() == true {
        standing.radio(contact.report.vessel, advice)
        return true
      }
    }
  }

  false
}

fn with_careful_officer(scenario: Scenario) -> List<Watch> {
  var standing = Watch(scenario.scripts()), moments = List<Watch>()
  while not standing.is_over() {
    ahead = standing.outlook()
    for encounter in ahead.encounters.filter(it => it.pass.is_conflict()) {
      (a, b) = encounter.pair()
      if standing.is_waiting_on(a) or standing.is_waiting_on(b) { continue }
      _ = advise(edit standing, ahead, b) or advise(edit standing, ahead, a)
    }

    for _ in 0..6 {
      standing.tick(scenario.scripts())
      moments.push(standing)
    }
  }

  moments
}

test "an officer who sends only clear advisories prevents close passes, and grounds nobody" {
  set_time_limit(120s)
  played = named.map(with_careful_officer)
  expect played.all(moments => groundings(moments).is_empty())
  expect played.map(moments => close_passes(moments).size) == [0, 0, 0]
}

test "close passes are in the order of their nearest moments, though a slow one begins earlier" {
  expect close_passes(left_alone(fog)).map(pass => pass.time) == [730, 740, 1020, 1230, 1280]
}

test "a ship that's sent a clear advisory stays within the doubt of its track, and afloat" (
  scenario: Scenario,
  sent: Opening,
  pick: u8,
  turn: i8,
  knots: u8,
) {
  set_time_limit(120s)
  follow_if_clear(scenario, sent, pick, turn, knots)
}

fn follow_if_clear(scenario: Scenario, sent: Int, pick: Int, turn: Int, knots: Int) {
  var standing = watch_at(scenario, sent * 10)
  ahead = standing.outlook()
  contact = ahead.contacts[pick % ahead.contacts.size]
  plan = scenario.scripts()[contact.id()]

  // No turn would have her follow her route, so a full circle has her hold her course.
  advice = advice_for(contact, if turn == 0 { 360 } else { turn }, speed_for(contact, knots), 10)
  tried =
    Trial(standing.traffic(), contact.id(), advice, strait.bottom) else panic("she's on the chart")

  // Nothing is promised of a ship that ignores the advisory, or that changes her plan unannounced.
  if not tried.is_clear() or not plan.answers_radio or plan.detour is not none { return }
  standing.radio(contact.report.vessel, advice)
  moments = standing.play_out(scenario.scripts()).first_items(tried.track.points.size).list()
  expect groundings(moments).is_empty()
  for leg, moment in moments {
    afloat = moment.ships.first_where(it => it.vessel.id == contact.id()) else break
    expect afloat.voyage.position().distance_to(tried.track.points[leg]) <= tried.track.doubt(leg)
  }
}

test "a ship that rejoins her route near a bend or its end stays within the doubt of her track" {
  follow_if_clear(:ferry_hour, 21, 23, 3, 11)
  follow_if_clear(:forenoon, 33, 1, -95, 2)
  for turn in -90..=90 by 15 { follow_if_clear(:forenoon, 11, 7, turn, 18) }
}

// The findings whose reason isn't borne out by the real pass, or by the same watch without the
// call.
fn wrong_reasons(
  scenario: Scenario,
  sent: Int,
  pick: Int,
  turn: Int,
  knots: Int,
) -> List<(Text, Text)> {
  unattended = left_alone(scenario.scripts())
  var standing = copy unattended[sent]
  charted = standing.outlook().contacts
  ship = charted[pick % charted.size]
  vessel = ship.report.vessel
  standing.radio(vessel, advice_for(ship, turn, speed_for(ship, knots), 10))
  moments = unattended[..sent].list() + standing.play_out(scenario.scripts())
  answered = if moments[180].calls[0].is_answered {
    some(sent * 10 + vessel.kind.delay)
  } else {
    none
  }

  findings(moments).filter_map(finding => {
    (pass, warning) = (finding.pass, try finding.warning)
    changed = if pass.first == vessel or pass.second == vessel { answered } else { none }
    is_listed_anyway =
      lists_conflict(unattended[warning.time / 10].outlook(), pass.first.id, pass.second.id)

    // A ship that changes her plan unannounced can bring a pass nearer, or give it away as she
    // answers.
    surprises = [pass.first, pass.second].filter(it => scenario.scripts()[it.id].detour is not none)
    known = moments[warning.time / 10].known
    is_right = match warning.cause {
      :made_close(taker, time) => taker == vessel and changed == time and time >= warning.time
      :advisory(taker) => taker == vessel and changed == warning.time
      :earlier_pass | :first_report(_) => true
      :new_report(sender, _) if surprises.has(sender) => true
      _ if changed == warning.time and not is_listed_anyway => false
      :horizon if surprises.any(it => known.contact(it.id)?.is_stale(known.now) == false) => true
      :horizon => (changed else -1) >= warning.time or pass.began - warning.time >= 1190
      else => true
    }

    if is_right { none } else { (pass.first.name, pass.second.name) }
  })
}

test "the replay blames an advisory for just the warnings that it raised, and its horizon only for a distant pass" (
  scenario: Scenario,
  sent: Opening,
  pick: u8,
  turn: i8,
  knots: u8,
) {
  set_time_limit(120s)
  expect wrong_reasons(scenario, sent, pick, turn, knots) == []
}

// The old reports would have warned at this tick too, but the fresh ones wouldn't have.
test "an advisory that's taken just as a pass reaches the horizon is still blamed for it" {
  expect wrong_reasons(:ferry_hour, 24, 72, -31, 3) == []
}
