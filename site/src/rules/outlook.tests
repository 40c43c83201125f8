import ./plot { Report }
import ./samples { plot_of, sailing, sea_with_rock }
import ./voyage { Advice, Order }

// A ship that meets ship 0 on the opposite course. They close by 741 meters a minute.
fn meeting(id: Int, ahead: Int, aside: Int) -> Report {
  sailing(id, :tanker, (ahead, 5000 + aside), (-9000, 5000 + aside), 12)
}

fn outlook_of(others: [Report]) -> Outlook {
  Outlook(
    plot_of([sailing(0, :tanker, (0, 5000), (18000, 5000), 12)].list() + others.list()),
    sea_with_rock(0, 0),
  )
}

test "encounters are ranked by how close and how soon, with safe ones last" {
  ahead = outlook_of([
    meeting(1, 12000, 0), meeting(2, 1500, 1100), meeting(3, 3700, 300), meeting(4, 6000, 0),
    meeting(5, 9000, 650), meeting(6, 14000, 3000),
  ])

  expect ahead.encounters.map(it => (it.second.id, it.risk))
    == [(4, :close), (3, :close), (1, :close), (5, :possible), (2, :safe)]
  expect [0, 5, 2, 6].map(ship => ahead.risk_to(ship)) == [:close, :possible, :safe, :safe]
}

test "ships that are safely drawing apart aren't listed" {
  expect outlook_of([meeting(1, -200, 900)]).encounters.is_empty()
}

test "a report that hasn't come yet raises no warning" {
  ahead = outlook_of([Report { ..meeting(1, 3000, 0), received: 10 }])
  expect ahead.contacts.size == 1 and ahead.encounters.is_empty()
}

test "a pass at just the safe distance is possible, and a meter nearer is close" {
  expect outlook_of([meeting(1, 3000, 500)]).risk_to(1) == :possible
  expect outlook_of([meeting(1, 3000, 499)]).risk_to(1) == :close
}

expect Outlook(plot_of([]), sea_with_rock(0, 0)).encounters.is_empty()

// She draws 10 m, and crosses ship 0's line long before ship 0 gets there. The rock has 5 m over
// it.
test "a pass with a ship that may stop aground is possible however near, and isn't expected" {
  order = Order { advice: Advice { course: 180, knots: 12, minutes: 10 }, starts: 0 }
  crossing = sailing(1, :tanker, (5050, 4165), (5050, 11000), 12).obeying([order])
  known = plot_of([sailing(0, :tanker, (0, 5000), (18000, 5000), 12), crossing])
  expect Outlook(known, sea_with_rock(0, 0)).encounters.is_empty()
  ahead = Outlook(known, sea_with_rock(5050, 5400))
  expect ahead.encounters.map(it => (it.pass, it.is_conditional))
    is [(Pass { distance: 300..=400, leg: 81, .. }, true)]
  expect ahead.risk_to(0) == :possible
}
