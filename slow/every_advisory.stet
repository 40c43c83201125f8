// Tries every advisory that the page offers, on every ship at every moment of each named watch and
// one of each level, as the first call of that watch. It follows the real ship to the end of her
// route, and fails if one that has enough water leaves her under 2 m below the keel. It takes
// several minutes, even when optimized:
//
//     stet build slow/every_advisory.stet && tmp/every_advisory
import parallel
import ../site/src/rules/plot { Plot }
import ../site/src/rules/traffic { Traffic }
import ../site/src/rules/trial { Trial }
import ../site/src/rules/voyage { Advice, Order, tick_seconds }
import ../site/src/world/dealer { Level }
import ../site/src/world/hindsight { advice_for, keeps_her_plan }
import ../site/src/world/scenarios { Scenario }
import ../site/src/world/script { Script }
import ../site/src/world/ship { Ship }
import ../site/src/world/strait
import ../site/src/world/watch { Watch }

data Tally { clear: Int = 0, shallows: List<Text> = [] }

fn runs_short(take afloat: Ship, plan: Script, advice: Advice, sent: Int) -> Bool {
  afloat.voyage.orders.push(Order(advice, plan.kind, sent))
  var now = sent
  while not afloat.voyage.has_arrived() {
    at = afloat.voyage.position()
    if strait.bottom.depth_at(at.x, at.y) < plan.draft + 20 { return true }
    afloat.sail(plan, now)
    now += tick_seconds
  }

  false
}

fn try_all(scripts: [Script], moment: Watch) -> Tally {
  var tally = Tally {}
  for contact in moment.outlook().contacts {
    plan = scripts[contact.id()]
    afloat = moment.ships.first_where(it => it.vessel.id == contact.id()) else continue
    if not keeps_her_plan(plan, contact.report) { continue }

    // Other ships could only hide a shoal.
    var known = Plot(moment.now())
    known.receive(contact.report)
    alone = Traffic(known, [], strait.bottom)
    for turn in -90..=90 by 5 {
      for knots in 2..=plan.kind.top_knots {
        for minutes in [4, 7, 10] {
          advice = advice_for(contact, turn, knots, minutes)
          if Trial(alone, contact.id(), advice, strait.bottom)?.is_clear() != true { continue }

          tally.clear += 1
          if runs_short(copy afloat, plan, advice, moment.now()) {
            tally.shallows.push(
              "{plan.name} at {moment.now()} s: {turn}°, {knots} kn, {minutes} min"
            )
          }
        }
      }
    }
  }

  tally
}

fn main() -> u8 {
  var has_failed = false
  for scenario in scenarios.named.list() + Level.all.map(level => Scenario.numbered(level, 417)) {
    moments = Watch(scenario.scripts()).play_out(scenario.scripts())
    tallies = parallel.map(moments, moment => try_all(scenario.scripts(), moment))
    shallows = tallies.flat_map(tally => tally.shallows)
    Console.print(
      "{scenario.title()}: {tallies.sum(tally => tally.clear)} clear, {shallows.size} short of water"
    )
    for advisory in shallows { Console.print("  {advisory}") }
    has_failed = has_failed or not shallows.is_empty()
  }

  if has_failed { 1 } else { 0 }
}
