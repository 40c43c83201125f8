// Whether a deal is fit to be a numbered watch, and whether a worked answer is sound. The page
// never runs this. It chose the deals, and the tests and slow/ check them by it.
import ../rules/draft { Draft }
import ../rules/voyage { tick_seconds }
import ./answer { Answer, look_seconds }
import ./call { Call }
import ./dealer { Level }
import ./incidents { close_passes, groundings }
import ./officer { Decision }
import ./review { findings }
import ./script { Script }
import ./ship { Ship }
import ./strait
import ./watch { Watch, watch_seconds }

// The ships and unattended close passes that README.md promises of each level. They're written out
// here, and not taken from the dealer, so that a slip in the dealer is found out.
table has_counts(level: Level, ships: Int, passes: Int) -> Bool {
  :light | 7..=9   | 2..=3 => true
  :busy  | 11..=14 | 4..=7 => true
  :murky | 8..=10  | 3..=5 => true
  _      | _       | _     => false
}

// The first thing that's wrong with a watch. The quick checks come first, since most deals fail
// one.
pub fn flaw_in(level: Level, scripts: [Script]) -> Text? {
  start = Watch(scripts)
  if start.known.contacts().size * 2 < scripts.size { return "the chart starts too empty" }
  moments = start.play_out(scripts)
  passes = close_passes(moments)
  if not has_counts(level, scripts.size, passes.size) { return "the counts are wrong" }
  if passes.any(pass => pass.began < 300) { return "a close pass begins too soon" }
  if not groundings(moments).is_empty() { return "a ship grounds" }
  if Set.of(scripts.map(plan => plan.name)).size != scripts.size { return "a name is repeated" }
  for id, plan in scripts {
    if not moments.any(moment => moment.known.contact(id) is not none) {
      return "a ship never appears"
    }

    if not keeps_to_deep_water(plan) { return "a route is too shallow" }
  }

  if not has_its_trouble(level, scripts, moments) { return "it lacks its level's trouble" }
  if findings(moments).any(it => it.pass.began - (it.warning?.time else it.pass.began) < 180) {
    return "a close pass comes with too little warning"
  }

  // An answer that fumbles its way to a clean watch would be a poor lesson.
  worked = Answer(scripts)
  if worked.moments[worked.moments.size - 1].advisories_sent() > passes.size + 2 {
    return "its answer takes too many advisories"
  }

  // Each search that finds nothing tries every setting, and dozens would be slow to open on a
  // phone.
  if fruitless_searches(worked) > 6 { return "its officer is stumped too often" }
  fault_in(worked, scripts)
}

fn fruitless_searches(worked: Answer) -> Int {
  looks = worked.moments.filter(moment => moment.now() % look_seconds == 0 and not moment.is_over())
  looks.sum(moment => officer.count_to_advise(moment.outlook(), moment.calls))
}

// The console takes it that every route has enough water. The margin is a trial's, for a fresh fix.
fn keeps_to_deep_water(plan: Script) -> Bool {
  var afloat = Ship(0, plan), now = plan.enters
  while not afloat.voyage.has_arrived() {
    at = afloat.voyage.position()
    if not strait.bottom.has_room(at, at, 90, afloat.vessel.depth_needed()) { return false }
    afloat.sail(plan, now)
    now += tick_seconds
  }

  true
}

fn has_its_trouble(level: Level, scripts: [Script], moments: [Watch]) -> Bool {
  (deaf, silent) =
    (scripts.count(plan => not plan.answers_radio), scripts.count(plan => plan.silence is not none))
  match level {
    :light => deaf == 0 and silent == 0
    :busy => deaf >= 2
    :murky => {
      changers = scripts.filter(plan => plan.detour is not none)
      silent >= 3
        and List.filled_by(scripts.size, id => id).all(id => is_missed(id, scripts[id], moments))
        and changers.size == 1
        and changers.all(plan => plan.detour is some(detour) and plan.is_silent(detour.at))
    }
  }
}

// Any silence of hers is five minutes or more of this watch. She's on the chart as it begins, and
// still in the strait as it ends.
fn is_missed(id: Int, plan: Script, moments: [Watch]) -> Bool {
  (from, until) = plan.silence else return true
  0 <= from
    and from + 300 <= until <= watch_seconds
    and moments[from / tick_seconds].known.contact(id) is not none
    and moments[until / tick_seconds].ships.any(afloat => afloat.vessel.id == id)
}

// Stands the watch again as a trainee would, making the answer's calls through the page's settings.
// It gives what was wrong with the first call that a trainee couldn't have made, or with the end.
pub fn fault_in(worked: Answer, scripts: [Script]) -> Text? {
  var standing = Watch(scripts)
  for Decision { call, conflict } in worked.decisions {
    while standing.now() < call.sent { standing.tick(scripts) }
    if objection(call, conflict.pair(), standing) is some(why) {
      return "{call.to.name} at {call.sent} s: {why}"
    }

    standing.radio(call.to, call.advice)
  }

  while not standing.is_over() { standing.tick(scripts) }
  if worked.moments.size != 181 or worked.moments[180] != standing { return "it ends differently" }
  if not close_passes(worked.moments).is_empty() { return "there's a close pass" }
  if groundings(worked.moments).is_empty() { none } else { "a ship grounds" }
}

fn objection(call: Call, pair: (Int, Int), standing: Watch) -> Text? {
  (ahead, id) = (standing.outlook(), call.to.id)
  ship = ahead.contact(id) else return "she isn't on the chart"
  if not ahead.encounters.any(
    it => it.pair() == pair and it.involves(id) and it.pass.is_conflict()
  ) {
    return "she isn't in that conflict"
  }

  if standing.calls.any(made => made.to.id == id and not made.is_answered) {
    return "she hasn't answered"
  }

  advice = try call.advice
  turn = advice.course.map(course => (course - ship.course() + 180).floor_mod(360) - 180) else 0
  is_on_sliders = turn.abs() <= 90 and turn % 5 == 0 and 2 <= advice.knots <= call.to.kind.top_knots
  if not is_on_sliders or advice.minutes is not (4 | 7 | 10) { return "it isn't offered" }
  settings = Draft { turn, knots: advice.knots, minutes: advice.minutes }
  tried = settings.try_on(ship, standing.traffic(), strait.bottom)
  if tried?.advice == advice and tried?.verdict().label == "Clear" {
    none
  } else {
    "it isn't clear"
  }
}
