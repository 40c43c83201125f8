// Stands thousands of watches with an officer who sends advisories at random, clear or not, and
// often to the same ship. At each stop it tries many more on the real ships, and fails if one
// that's clear leads to a close pass within 20 minutes, or if a close pass that's coming isn't
// listed. It takes several minutes, even when optimized:
//
//     stet build slow/advisory_series.stet && tmp/advisory_series
import parallel
import random
import ../site/src/rules/contact { Contact }
import ../site/src/rules/trial { Trial }
import ../site/src/rules/voyage { Advice }
import ../site/src/world/dealer { Level }
import ../site/src/world/hindsight { advice_for, real_path, real_paths, ships_met, unlisted_passes }
import ../site/src/world/scenarios { Scenario }
import ../site/src/world/strait
import ../site/src/world/watch { Watch }

// The named watches are stood this many times in all, and then as many numbered ones once each.
const watches = 1500
const tries_at_each_stop = 200

data Tally { clear: Int = 0, close_passes: List<Text> = [] }

// An advisory as the sliders set it.
data Pick { ship: Contact, turn: Int, knots: Int, minutes: Int }

fn Pick.new(ship: Contact, edit dice: random.Rng) -> Pick {
  knots = 2 + dice.below(ship.report.vessel.kind.top_knots - 1)
  Pick { ship, turn: dice.below(37) * 5 - 90, knots, minutes: 4 + 3 * dice.below(3) }
}

fn Pick.advice(self) -> Advice { advice_for(@ship, @turn, @knots, @minutes) }

// This is how clear_advisories.tests writes a call.
fn Pick.text(self, now: Int) -> Text {
  "({now}, \"{@ship.report.vessel.name}\", {@turn}, {@knots}, {@minutes})"
}

fn stand_watch(seed: Int) -> Tally {
  scenario = if seed < watches {
    scenarios.named[seed % 3]
  } else {
    Scenario.numbered(Level.all[seed % 3], (seed - watches) / 3 + 1)
  }

  scripts = scenario.scripts()
  var tally = Tally {}, dice = random.new(seed), standing = Watch(scripts), calls = ""
  while not standing.is_over() {
    (now, traffic, paths) = (standing.now(), standing.traffic(), real_paths(scripts, copy standing))
    ahead = standing.outlook()
    for (a, b) in unlisted_passes(ahead, paths) {
      // The list doesn't go by an advisory until it's answered.
      if standing.is_waiting_on(a) or standing.is_waiting_on(b) { continue }
      tally.close_passes.push(
        "{scenario.title()}: {calls}at {now}, {scripts[a].name} and {scripts[b].name} aren't listed"
      )
    }

    free =
      ahead.contacts.filter(ship => ship.is_under_way() and not standing.is_waiting_on(ship.id()))

    if not free.is_empty() {
      for _ in 0..tries_at_each_stop {
        pick = Pick(free[dice.below(free.size)], edit dice)
        id = pick.ship.id()
        afloat = standing.ships.first_where(it => it.vessel.id == id) else continue
        if not paths.has(id) { continue }
        if Trial(traffic, id, pick.advice(), strait.bottom)?.is_clear() != true { continue }
        tally.clear += 1
        hers = real_path(afloat, scripts[id], pick.advice(), now)
        for other in ships_met(id, hers, paths) {
          tally.close_passes.push(
            "{scenario.title()}: {calls}{pick.text(now)} meets {scripts[other].name}"
          )
        }
      }

      last = free.first_where(ship => ship.id() == standing.calls.last()?.to.id)
      sent = Pick(
        if dice.below(2) == 0 and last is some(ship) { ship } else { free[dice.below(free.size)] },
        edit dice,
      )
      calls += "{sent.text(now)}, "
      standing.radio(sent.ship.report.vessel, sent.advice())
    }

    for _ in 0..=dice.below(20) { standing.tick(scripts) }
  }

  tally
}

fn main() -> u8 {
  tallies = parallel.map(List.filled_by(watches * 2, seed => seed), seed => stand_watch(seed))
  close_passes = tallies.flat_map(tally => tally.close_passes)
  Console.print("{tallies.sum(tally => tally.clear)} clear, {close_passes.size} close passes")
  for pass in close_passes.sorted_by(pass => pass.size) { Console.print("  {pass}") }
  if close_passes.is_empty() { 0 } else { 1 }
}
