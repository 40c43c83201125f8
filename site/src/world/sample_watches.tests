// The watches, ships and drawn settings that the tests of whole watches share.
import ../rules/contact { Contact }
import ../rules/geometry { Point }
import ./scenarios { Scenario }
import ./script { Script }
import ./watch { Watch }

// A tick in the first 20 minutes of a watch.
pub type Opening = Int where 0 <= it < 120

// A step of the Turn slider, which is five degrees.
pub type Turn = Int where -18 <= it <= 18

pub type Minutes = Int where it == 4 or it == 7 or it == 10

// Every moment of a watch in which no call is made.
pub fn left_alone(scripts: [Script]) -> List<Watch> { Watch(scripts).play_out(scripts) }

pub fn run_until(edit standing: Watch, scenario: Scenario, time: Int) {
  while standing.now() < time { standing.tick(scenario.scripts()) }
}

// The watch at this time, if no call has been made.
pub fn watch_at(scenario: Scenario, time: Int) -> Watch {
  var standing = Watch(scenario.scripts())
  run_until(edit standing, scenario, time)
  standing
}

pub fn ship_named(standing: Watch, name: Str) -> Contact {
  standing.outlook().contacts.first_where(ship => ship.report.vessel.name == name)
    else panic("{name} is on the chart")
}

// Any number, as a speed that the slider offers her.
pub fn speed_for(ship: Contact, pick: Int) -> Int {
  2 + pick % (ship.report.vessel.kind.top_knots - 1)
}

// The same, but from her top speed down. Drawn numbers are mostly small, and a fast ship goes
// farthest astray.
pub fn fast_speed_for(ship: Contact, pick: Int) -> Int {
  ship.report.vessel.kind.top_knots + 2 - speed_for(ship, pick)
}

// She makes 12 knots on one straight leg.
pub fn ferry(name: Str, from: (Int, Int), to: (Int, Int), enters: Int = -30) -> Script {
  Script(name, :ferry, 40, [Point { x: from.0, y: from.1 }, Point { x: to.0, y: to.1 }], 12, enters)
}

// These two close by 123.5 meters in a tick.
pub fn east() -> Script { ferry("East", (0, 5000), (18000, 5000)) }

pub fn west(x: Int, y: Int, enters: Int = -30) -> Script {
  ferry("West", (x, y), (0, y), enters: enters)
}
