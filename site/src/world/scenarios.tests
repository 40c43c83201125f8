import ../rules/passage { first_shoal }
import ./incidents { close_passes, groundings }
import ./sample_watches { left_alone }
import ./strait
import ./vetting { flaw_in }

test "left alone, no ship goes aground or is warned of the shallows" {
  moments = left_alone(each(Scenario.forenoon, Scenario.ferry_hour, Scenario.fog).scripts())
  expect groundings(moments).is_empty()
  for i in 0..moments.size by 6 {
    for contact in moments[i].outlook().contacts {
      if contact.track.uncertainty > 200 { continue }
      shoal = first_shoal(contact.track, contact.report.vessel.depth_needed(), strait.bottom)
      expect (contact.report.vessel.name, shoal.map(leg => contact.track.points[leg])) is (_, none)
    }
  }
}

test "left alone, each watch has its close passes" {
  expect named.map(scenario => close_passes(left_alone(scenario.scripts())).size) == [3, 7, 5]
}

test "the first and last watches of each level fit it, and have a worked answer" {
  (level, number) = (each(Level.light, Level.busy, Level.murky), each(1, 417, 999))
  expect flaw_in(level, Scenario.numbered(level, number).scripts()) is none
}

// slow/every_watch.stet tries them all.
test "a numbered watch fits its level, and has a worked answer" (level: Level, number: Number) {
  set_time_limit(120s)
  expect flaw_in(level, Scenario.numbered(level, number).scripts()) is none
}

fn every_watch(level: Level) -> List<List<Script>> {
  List.filled_by(last_number, i => Scenario.numbered(level, i + 1).scripts())
}

test "no two numbered watches have the same ships, or the same timing" {
  all = Level.all.flat_map(every_watch)
  expect Set.of(all.map(scripts => scripts.map(plan => plan.name).sorted())).size == 2997
  expect Set.of(all.map(scripts => scripts.map(plan => plan.enters).sorted())).size == 2997
}

// If this fails, links that have been handed out lead to other watches than they did.
test "the numbered watches are the ones that were first dealt" {
  plans = Level.all.flat_map(every_watch).flat_map(scripts => scripts)
  expect plans.sum(plan => plan.name.size * plan.enters + plan.knots * plan.route[0].y + plan.draft)
    == 1_906_391_429
  expect plans.sum(plan => (plan.silence?.1 else 0) + (plan.detour?.points[0].x else 0))
    == 12_264_147
  expect plans.sum(plan => if plan.answers_radio { 0 } else { plan.draft }) == 199_756
}

test "every name is sometimes a troublesome ship's, and mostly not" {
  var counts = Map<Text, (Int, Int)>()
  for scripts in every_watch(each(Level.busy, Level.murky)) {
    for plan in scripts {
      edit count = counts.get_or_insert(plan.name, (0, 0))
      count.1 += 1
      if not plan.answers_radio or plan.silence is not none { count.0 += 1 }
    }
  }

  expect counts.size == 64
  for name, (troubled, all) in counts { expect (name, 100 * troubled / all) is (_, 8..=55) }
}
