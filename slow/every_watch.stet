// Vets every numbered watch: that it fits its level, and that its worked answer is clean and could
// have been given by a trainee. Run it after any change to the rules, the officer or the ships. It
// takes about two minutes:
//
//     stet build slow/every_watch.stet && tmp/every_watch
import parallel
import ../site/src/world/dealer { Level, last_number }
import ../site/src/world/scenarios { Scenario }
import ../site/src/world/vetting { flaw_in }

fn main() -> u8 {
  var has_failed = false
  for level in Level.all {
    flaws = parallel.filled_by(
      last_number,
      i => flaw_in(level, Scenario.numbered(level, i + 1).scripts()),
    )
    Console.print("{level.title}: {flaws.count(flaw => flaw is none)} of {last_number} are fit")
    for i, flaw in flaws {
      if flaw is some(why) {
        Console.print("  {level.title} {i + 1}: {why}")
        has_failed = true
      }
    }
  }

  if has_failed { 1 } else { 0 }
}
