// Deals the ships of a numbered watch at random. Most deals make a poor watch, and vetting.stet
// says which.
//
// Links to these watches are handed out, so any change to what's drawn here, or to the order of the
// draws, changes the watch behind every one of them.
import random { Rng }
import ../rules/geometry { Point }
import ../rules/vessel { Kind }
import ../rules/voyage { Voyage, tick_seconds }
import ./routes
import ./script { Detour, Script }
import ./watch { watch_seconds }

pub table Level | title: Str | hour: Int | ships: (Int, Int) | briefing: Str {
  light         | "Light"    | 11        | (7, 9)            | "A few ships, who all report and all answer."
  busy          | "Busy"     | 16        | (11, 14)          | "The lanes are full, and not every ship listens to her radio."
  murky         | "Murky"    | 5         | (8, 10)           | "Transponders drop out, and a silent ship may change her plan."
}

pub const last_number = 999
pub type Number = Int where 1 <= it <= last_number

// Any name can go to any ship, so none says how she'll behave.
const names: List<Text> = [
  "Alcyone", "Altair", "Anna Sofie", "Arcturus", "Ardent", "Avocet", "Bellatrix", "Belle Isle",
  "Boreas", "Calypso", "Canopus", "Capella", "Castor", "Clio", "Curlew", "Dauntless", "Deneb",
  "Dorado", "Eider", "Elsinore", "Endeavour", "Fair Isle", "Freyja", "Fulmar", "Gannet",
  "Good Hope", "Halcyon", "Harrier", "Hekla", "Ingrid", "Isolde", "Juno", "Kestrel", "Levante",
  "Lodestar", "Lyra", "Marigold", "Meridian", "Merlin", "Mirabel", "Nereid", "North Star", "Oberon",
  "Orion", "Osprey", "Pamir", "Pegasus", "Polaris", "Redshank", "Resolute", "Rigel", "Rosalind",
  "Sea Holly", "Sirocco", "Skua", "Solveig", "Talisman", "Tamarind", "Triton", "Ulysses", "Valiant",
  "Vega", "Wayfarer", "Zephyr",
]

// A kind is here as often as it should come up.
const kinds: List<Kind> = [
  :tanker, :tanker, :freighter, :freighter, :freighter, :ferry, :ferry, :ferry, :tow, :trawler,
]

// The least and the most. A draft is in decimeters.
table draft_range(kind: Kind) -> (Int, Int) {
  :tanker    => (128, 162)
  :freighter => (86, 114)
  :tow       => (48, 56)
  :ferry     => (40, 46)
  :trawler   => (34, 40)
}

table knots_range(kind: Kind) -> (Int, Int) {
  :tanker    => (10, 13)
  :freighter => (12, 17)
  :tow       => (5, 7)
  :ferry     => (12, 17)
  :trawler   => (4, 8)
}

// A number has many deals, of which scenarios.stet uses the first that was fit.
pub fn deal(level: Level, number: Number, attempt: Int) -> List<Script> {
  var dice = random.stream(Int(level) * 1000 + number, attempt)
  var scripts = List<Script>()
  for name in dice.sample(names, within(level.ships, edit dice)) {
    scripts.push(deal_ship(name, edit dice))
  }

  match level {
    :light => {}
    :busy => for id in troubled(scripts, 2, edit dice) { scripts[id].answers_radio = false }
    :murky => {
      silent = troubled(scripts, 3, edit dice)
      for id in silent { scripts[id].silence = deal_silence(scripts[id], edit dice) }
      for id in silent {
        scripts[id].detour = deal_detour(scripts[id], edit dice)
        if scripts[id].detour is not none { break }
      }
    }
  }

  scripts
}

// Unlike `between`, `below` gives the same numbers in every release of Stet.
fn within(range: (Int, Int), edit dice: Rng) -> Int { range.0 + dice.below(range.1 - range.0 + 1) }

fn time_within(from: Int, to: Int, edit dice: Rng) -> Int {
  within((from / tick_seconds, to / tick_seconds), edit dice) * tick_seconds
}

// She's in the strait for at least ten minutes of the watch.
fn deal_ship(name: Str, edit dice: Rng) -> Script {
  kind = kinds[dice.below(kinds.size)]
  route = deal_route(kind, edit dice)
  knots = within(knots_range(kind), edit dice)
  enters = time_within(600 - seconds_under_way(route, knots), watch_seconds / 2, edit dice)
  Script(name, kind, within(draft_range(kind), edit dice), route, knots, enters)
}

fn deal_route(kind: Kind, edit dice: Rng) -> List<Point> {
  choices = match kind {
    :tanker | :freighter => [routes.eastbound, routes.westbound].list()
    :tow => [routes.slow_eastbound, routes.slow_westbound].list()
    :ferry => [routes.to_kettle, routes.to_ansel, routes.to_dunlin, routes.to_marram].list()
    :trawler => routes.trawling
  }

  route = choices[dice.below(choices.size)]
  if kind is :ferry | :trawler { return route }

  // Each ship keeps her own line along a lane.
  south = within((-15, 15), edit dice) * 10
  route.map(point => Point { ..point, y: point.y + south })
}

fn seconds_under_way(route: [Point], knots: Int) -> Int {
  var meters = 0
  for leg in 1..route.size { meters += route[leg - 1].distance_to(route[leg]) }
  meters * 3600 / (knots * 1852)
}

// The ids of this many ships, or one more.
fn troubled(scripts: [Script], least: Size, edit dice: Rng) -> List<Int> {
  dice.sample(List.filled_by(scripts.size, id => id), least + dice.below(2))
}

// It begins once she's on the chart, and lasts from six minutes to twelve.
fn deal_silence(plan: Script, edit dice: Rng) -> (Int, Int) {
  from = max(plan.enters, 0) + time_within(60, 360, edit dice)
  (from, from + time_within(360, 720, edit dice))
}

// Early in her silence she changes speed, and sheers off to one side on her way to the same place.
// It's none if she's too near there.
fn deal_detour(plan: Script, edit dice: Rng) -> Detour? {
  at = (try plan.silence).0 + time_within(30, 120, edit dice)
  var sailing = Voyage(plan.route, plan.knots)
  for now in plan.enters..at by tick_seconds { sailing.sail(plan.kind, now) }
  (here, end) = (sailing.position(), try plan.route.last())
  (run, meters) = (end.minus(here), here.distance_to(end))
  if meters < 5000 { return none }

  aside = within((700, 1300), edit dice) * (dice.below(2) * 2 - 1)
  midway = here.halfway_to(end)
  via = Point { x: midway.x - run.y * aside / meters, y: midway.y + run.x * aside / meters }
  Detour { at, points: [via, end], knots: within(knots_range(plan.kind), edit dice) }
}
