// What really comes of an advisory, found by following the real ships. The page never runs this.
// The tests and slow/ check the console by it, so it does its own sums, even where rules/ has some
// that look the same.
import ../rules/contact { Contact }
import ../rules/geometry { Point, miss_distance }
import ../rules/outlook { Outlook }
import ../rules/plot { Report }
import ../rules/voyage { Advice, Order, tick_seconds }
import ./script { Script }
import ./ship { Ship }
import ./watch { Watch }

// What these settings of the sliders should ask of her. With no turn, she follows her route.
pub fn advice_for(ship: Contact, turn: Int, knots: Int, minutes: Int) -> Advice {
  course = if turn == 0 { none } else { some((ship.course() + turn).floor_mod(360)) }
  Advice { course, knots, minutes }
}

// Nothing is promised of a ship that changes her plan unannounced.
pub fn keeps_her_plan(plan: Script, report: Report) -> Bool {
  detour = plan.detour else return true
  report.taken > detour.at
}

// Where she really is at each tick of the next 20 minutes, until she arrives.
pub fn real_path(take afloat: Ship, plan: Script, advice: Advice, sent: Int) -> List<Point> {
  afloat.voyage.orders.push(Order(advice, plan.kind, sent))
  var points: List<Point> = []
  while points.size <= 120 and not afloat.voyage.has_arrived() {
    points.push(afloat.voyage.position())
    afloat.sail(plan, sent + (points.size - 1) * tick_seconds)
  }

  points
}

// The same for each charted ship that keeps her plan, by her id, if no more calls are made.
pub fn real_paths(scripts: [Script], take standing: Watch) -> Map<Int, List<Point>> {
  var paths = Map<Int, List<Point>>()
  for report in standing.known.contacts() {
    if keeps_her_plan(scripts[report.vessel.id], report) { paths[report.vessel.id] = [] }
  }

  for _ in 0..=120 {
    for afloat in standing.ships {
      if edit paths.get(afloat.vessel.id) is some(path) { path.push(afloat.voyage.position()) }
    }

    standing.tick(scripts)
  }

  paths
}

// The other ships that one on this path really comes within 500 m of.
pub fn ships_met(ship: Int, hers: [Point], paths: Map<Int, List<Point>>) -> List<Int> {
  var met = List<Int>()
  for other, theirs in paths {
    if other != ship and come_close(hers, theirs) { met.push(other) }
  }

  met
}

// The pairs that really make a close pass, and aren't listed as a conflict.
pub fn unlisted_passes(ahead: Outlook, paths: Map<Int, List<Point>>) -> List<(Int, Int)> {
  var found = List<(Int, Int)>()
  for a, hers in paths {
    for b, theirs in paths {
      if a < b and come_close(hers, theirs) and not lists_conflict(ahead, a, b) {
        found.push((a, b))
      }
    }
  }

  found
}

pub fn lists_conflict(ahead: Outlook, a: Int, b: Int) -> Bool {
  ahead.encounters.any(it => it.involves(a) and it.involves(b) and it.pass.is_conflict())
}

fn come_close(a: [Point], b: [Point]) -> Bool {
  for leg in 0..min(a.size, b.size) - 1 {
    if miss_distance(a[leg].minus(b[leg]), a[leg + 1].minus(b[leg + 1])) < 500 { return true }
  }

  false
}
