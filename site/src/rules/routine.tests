import ./plot { Report }
import ./samples { plot_of, sailing, sea_with_rock }
import ./voyage { Advice, Order }

const sea = sea_with_rock(4000, 7000)

fn kept(reports: [Report], now: Int = 0, attention: Attention = Attention {}) -> List<Int> {
  without_routine(Outlook(plot_of(reports, now: now), sea), attention, sea).map(ship => ship.id())
}

fn eastbound(id: Int) -> Report { sailing(id, :ferry, (1000, 5000), (17_000, 5000), 12) }
fn westbound(id: Int, y: Int) -> Report { sailing(id, :ferry, (7000, y), (0, y), 12) }

fn order(course: Int?, starts: Int, minutes: Int) -> Order {
  Order { advice: Advice { course, knots: 12, minutes }, starts }
}

test "a close or possible pass keeps both its ships, and a safe row keeps neither" {
  (apart, risk, ships) = each((100, "Close", 2), (600, "Possible", 2), (1000, "Safe", 0))
  reports = [eastbound(0), westbound(1, 5000 - apart), westbound(2, 1000)]
  expect Outlook(plot_of(reports), sea).encounters.map(it => it.risk.label) == [risk]
  expect kept(reports) == [0, 1][..ships]
}

test "the chosen ship and an awaited one are kept, and a trial keeps them all" {
  reports = [eastbound(0), westbound(1, 3000), westbound(2, 1000)]
  expect kept(reports) == [] and kept([]) == []
  expect kept(reports, attention: Attention { chosen: 2, awaited: [0] }) == [0, 2]
  expect kept(reports, attention: Attention { chosen: 9 }) == []
  expect kept(reports, attention: Attention { is_trying: true }) == [0, 1, 2]
}

test "a ship is kept once she has been silent for over two minutes" {
  expect kept([eastbound(0)], now: 120) == [] and kept([eastbound(0)], now: 130) == [0]
}

test "an advisory keeps her until it runs out, or until the one that replaced it does" {
  advised = eastbound(0).obeying([order(none, -180, 4)])
  expect kept([advised], now: 50) == [0] and kept([advised], now: 60) == []
  again = eastbound(0).obeying([order(none, -300, 10), order(none, -180, 4)])
  expect kept([again], now: 50) == [0] and kept([again], now: 60) == []
}

test "a ship that's aground is kept, and so is one that an old advisory has left short of water" {
  var aground = eastbound(0)
  aground.voyage.cruising_knots = 0
  expect kept([aground]) == [0]

  // Her advisory is over, and only the first of these routes crosses the rock.
  over = [order(none, -600, 4)]
  expect kept([sailing(0, :ferry, (1000, 7050), (17_000, 7050), 12).obeying(over)]) == [0]
  expect kept([eastbound(0).obeying(over)]) == []
}
