// Finds the first fit deal of every level and number. It takes about five minutes:
//
//     stet build slow/choose_deals.stet && tmp/choose_deals > tmp/deals.txt
//
// That's how site/src/world/deals.txt was made. Links to the watches have been handed out since, so
// replace a number there only if every_watch.stet finds its watch unfit.
import parallel
import ../site/src/world/dealer { Level, Number, deal, last_number }
import ../site/src/world/vetting { flaw_in }

const numbers_a_line = 27

fn first_fit(level: Level, number: Number) -> Int {
  var attempt = 0
  while flaw_in(level, deal(level, number, attempt)) is not none { attempt += 1 }
  attempt
}

fn main() -> u8 {
  for level in Level.all {
    attempts = parallel.filled_by(last_number, i => first_fit(level, i + 1))
    for line in attempts.chunks(numbers_a_line) { Console.print(line.map(it => "{it}").join(" ")) }
  }

  0
}
