import ./encounter { Risk }
import ./geometry { Point }
import ./samples { plot_of, sailing, sea_with_rock }
import ./traffic { Unanswered }

// Ships 1 and 2 will meet head on in ten minutes. Ship 3 comes the same way as 2, farther south.
fn ferry() -> Report { sailing(1, :ferry, (0, 5000), (18000, 5000), 12) }
fn oncoming() -> Report { sailing(2, :tanker, (7400, 5000), (-9000, 5000), 12) }
fn bystander(y: Int) -> Report { sailing(3, :ferry, (7400, y), (-9000, y), 12) }

fn steer(course: Int) -> Advice { Advice { course, knots: 12, minutes: 10 } }

fn attempt(
  course: Int,
  others: [Report],
  unanswered: [Unanswered] = [],
  rock: (Int, Int) = (0, 0),
) -> Trial {
  sea = sea_with_rock(rock.0, rock.1)
  traffic = Traffic(plot_of([ferry()].list() + others.list()), unanswered, sea)
  Trial(traffic, 1, steer(course), sea) else panic("she's on the chart")
}

fn Trial.ships(self) -> List<Int> { @conflicts.map(conflict => conflict.second.id) }

fn Trial.lines(self) -> List<(Int, Risk, Bool)> {
  @conflicts.map(conflict => (conflict.pass.distance, conflict.risk, conflict.is_conditional))
}

test "a bold turn is clear, and a timid one isn't" {
  expect attempt(120, [oncoming()]).is_clear()
  expect attempt(95, [oncoming()]).ships() == [2]
}

test "a turn that solves one conflict by making another isn't clear" {
  turn = attempt(120, [oncoming(), bystander(6700)])
  expect turn.ships() == [3] and not turn.is_clear()
}

test "a turn over a rock isn't clear, though it misses every ship" {
  turn = attempt(120, [oncoming()], rock: (1950, 6000))
  expect turn.ships().is_empty() and turn.passage.shoal is some(30..=35) and not turn.is_clear()
}

test "the way back to the route is checked too" {
  back = attempt(120, [oncoming()]).track.points[100]
  expect not attempt(120, [oncoming()], rock: (back.x, back.y)).is_clear()
}

test "a ship that hasn't answered counts both as turning and as standing on" {
  toward = Unanswered { ship: 3, order: Order(steer(300), :ferry, 0) }
  expect attempt(120, [oncoming(), bystander(8400)]).is_clear()
  expect attempt(120, [oncoming(), bystander(8400)], unanswered: [toward]).ships() == [3]
  away = Unanswered { ship: 3, order: Order(steer(240), :ferry, 0) }
  expect attempt(120, [oncoming(), bystander(6700)], unanswered: [away]).ships() == [3]
}

test "there's no trial for a ship whose first report hasn't come" {
  traffic =
    Traffic(plot_of([Report { ..ferry(), received: 10 }, oncoming()]), [], sea_with_rock(0, 0))
  expect Trial(traffic, 1, steer(120), sea_with_rock(0, 0)) is none
  expect Trial(traffic, 2, steer(270), sea_with_rock(0, 0))?.is_clear() == true
}

fn sent_to(ship: Int, course: Int, at: Int, minutes: Int) -> Unanswered {
  Unanswered { ship, order: Order(Advice { course, knots: 12, minutes }, :ferry, at) }
}

// The ferry has been silent for five minutes, and is told to go back to her route.
fn recall(others: [Report], unanswered: [Unanswered], rock: (Int, Int) = (0, 0)) -> Trial {
  sea = sea_with_rock(rock.0, rock.1)
  traffic = Traffic(plot_of([ferry()].list() + others.list(), now: 300), unanswered, sea)
  Trial(traffic, 1, Advice { course: none, knots: 12, minutes: 10 }, sea)
    else panic("she's on the chart")
}

fn at_anchor(x: Int, y: Int) -> Report {
  Report { ..sailing(4, :tanker, (x, y), (x, 0), 0), taken: 300, received: 300 }
}

// She'd have run 1,667 m since the turn began, and lost 72 m of southing in making it.
test "her own unanswered advisory counts both as taken and as not taken" {
  south = [sent_to(1, 180, 0, 10)]
  expect recall([at_anchor(1000, 7000)], []).is_clear()
  turned = recall([at_anchor(1000, 7000)], south)
  expect turned.ships() == [4] and turned.other_way?.points[0].y == 6595
  expect turned.taken == [south[0].order] and turned.other_way?.departure is none
  expect turned.track.points[0] == Point { x: 1852, y: 5000 }
  expect recall([at_anchor(2500, 4200)], south).ships() == [4]
  expect recall([at_anchor(2500, 4200)], south).other_way is none
}

test "a rock on the way back from her own unanswered advisory isn't clear" {
  expect recall([], [], rock: (1000, 6700)).is_clear()
  expect recall([], [sent_to(1, 180, 0, 10)]).is_clear()
  expect recall([], [sent_to(1, 180, 0, 10)], rock: (1000, 6700)).verdict() == :shoal
}

test "a ship that has answered neither of two advisories may have taken both" {
  (first, second) = (sent_to(1, 180, 0, 2), sent_to(1, 180, 150, 10))
  expect recall([], [first], rock: (600, 7000)).is_clear()
  expect recall([], [second], rock: (600, 7000)).is_clear()
  expect recall([], [first, second], rock: (600, 7000)).verdict() == :shoal
  expect recall([], [first, second], rock: (600, 7000)).taken == [first.order, second.order]
}

test "a ship that's in the way whether she turns or not is listed once, at her nearest" {
  slight = Unanswered { ship: 2, order: Order(steer(265), :tanker, 0) }
  turn = attempt(90, [oncoming()], unanswered: [slight])
  expect turn.conflicts.map(conflict => conflict.pass.distance) == [0]
}

// If ship 2 has taken the advisory, she crosses the ferry's bow.
test "a close pass with a ship's expected track comes before a nearer one that's unanswered" {
  abeam = sailing(2, :tanker, (7400, 5400), (-9000, 5400), 12)
  across = [Unanswered { ship: 2, order: Order(steer(278), :tanker, 0) }]
  expect attempt(90, [abeam], unanswered: across).lines() == [(400, :close, false)]
  wide = sailing(2, :tanker, (7400, 5500), (-9000, 5500), 12)
  expect attempt(90, [wide], unanswered: across).lines() is [(0..=200, :close, true)]
}

// She's due in harbor 260 seconds after her report. The ferry passes 600 m off it, at 800 seconds.
fn bound_for_harbor(taken: Int) -> Report {
  Report { ..sailing(5, :tow, (5000, 6400), (5000, 5300), 6), taken }
}

test "a silent ship may be at the end of her route for the whole 20 minutes" {
  tow = each(bound_for_harbor(-900), bound_for_harbor(-130))
  past = attempt(90, [tow])
  expect past.ships() == [5] and past.conflicts[0].pass.seconds() == 800
  expect attempt(30, [tow]).is_clear()
}

test "a ship that's still reporting is gone once she has surely arrived" {
  expect attempt(90, [bound_for_harbor(-120)]).is_clear()
}

test "a silent ship that's advised may herself be late in harbor" {
  traffic = Traffic(plot_of([ferry(), bound_for_harbor(-130)]), [], sea_with_rock(0, 0))
  tried = Trial(traffic, 5, Advice { course: none, knots: 6, minutes: 4 }, sea_with_rock(0, 0))
  expect tried?.ships() == [1] and tried?.other_way?.points.size == 121
  expect tried?.other_way?.departure == :lingers and tried?.taken.size == 0
}

// She draws 10 m, and crosses the ferry's line long before the ferry gets there. She's at y = 5400
// after 200 seconds.
fn crossing(taken: Int) -> Report {
  order = Order { advice: Advice { course: 180, knots: 12, minutes: 10 }, starts: taken }
  Report { ..sailing(6, :tanker, (5050, 4165), (5050, 11000), 12).obeying([order]), taken }
}

test "a ship that's bound for a rock, or may have hit one since she reported, may stop there" {
  tanker = each(crossing(0), crossing(-300))
  expect attempt(90, [tanker]).is_clear()
  past = attempt(90, [tanker], rock: (5050, 5400))
  expect past.ships() == [6] and past.verdict() == :close
  expect attempt(30, [tanker], rock: (5050, 5400)).is_clear()
}

test "a ship isn't taken to stop at a rock that she floats over" {
  var barge = crossing(0)
  barge.vessel.draft = 49
  expect attempt(90, [barge], rock: (5050, 5400)).is_clear()
  barge.vessel.draft = 50
  expect attempt(90, [barge], rock: (5050, 5400)).ships() == [6]
}

test "a silent ship isn't taken to stop at a rock that only her patch reaches" {
  expect attempt(90, [crossing(-300)], rock: (5350, 5400)).is_clear()
}
