// How a ship moves. The simulated ships and the console's predictions both sail by this.
import ./geometry { Point }
import ./seabed
import ./vessel { Kind }

// Times are in seconds since the watch began, and move on by a tick at a time.
pub const tick_seconds = 10

const meters_a_second_per_knot = 1852.0 / 3600.0

// A ship steers for a spot at least this far ahead on her route.
const look_ahead = 600.0
const arrival_radius = 300.0

// A ship is on her route when she's within this many meters of it, and this many degrees.
const on_route_meters = 50.0
const on_route_degrees = 10.0

// What the officer asks of a ship. With no course, she keeps to her route at the new speed.
pub data Advice { course: Int?, knots: Int, minutes: Int }

// Advice that a ship follows from the time `starts`. Afterward she goes back to her route.
pub data Order { advice: Advice, starts: Int }

pub fn Order.new(advice: Advice, kind: Kind, sent: Int) -> Order {
  Order { advice, starts: sent + kind.delay }
}

pub fn Order.ends(self) -> Int { @starts + @advice.minutes * 60 }

// Where a ship is, how she's moving and what she means to do.
pub data Voyage {
  x: F64,
  y: F64,
  course: F64,
  knots: F64,
  // She's on the leg between the first two points, and has arrived once there's no leg left.
  route: List<Point>,
  cruising_knots: Int,
  // These are in the order that they were given, and each replaces the last as it starts.
  orders: List<Order> = [],
}

// A ship at the start of a route, and already up to speed.
pub fn Voyage.new(take route: List<Point>, knots: Int) -> Voyage {
  (x, y) = (F64(route[0].x), F64(route[0].y))
  course = bearing(F64(route[1].x) - x, F64(route[1].y) - y)
  Voyage { x, y, course, knots: F64(knots), route, cruising_knots: knots }
}

pub fn Voyage.position(self) -> Point {
  Point { x: @x.round().to_int_clamped(), y: @y.round().to_int_clamped() }
}

pub fn Voyage.shift(edit self, toward: Point, meters: Int) {
  @x += F64(toward.x * meters)
  @y += F64(toward.y * meters)
}

pub fn Voyage.has_arrived(self) -> Bool { @route.size < 2 }
pub fn Voyage.is_aground(self) -> Bool { @cruising_knots == 0 }

// Sails for the one tick that begins at `now`. Whether a ship that only clips the end of her route
// arrives there is luck, and `is_unlucky` has her miss it.
pub fn Voyage.sail(edit self, kind: Kind, now: Int, is_unlucky: Bool = false) {
  // A ship that's aground or gone doesn't move, turn or get any farther along her route.
  claim if old @cruising_knots == 0 or old @route.size < 2 { identical(self, old self) }

  if @has_arrived() or @is_aground() { return }
  seconds = F64(tick_seconds)
  advice = @advice_at(now)
  wanted_course = if advice?.course is some(course) { F64(course) } else { @course_for_route() }
  wanted_knots = F64(advice?.knots else @cruising_knots)

  turn = limited(turn_between(@course, wanted_course), kind.turn_rate * seconds)
  @course = on_compass(@course + turn)
  @knots += limited(wanted_knots - @knots, kind.speed_rate * seconds / 60.0)
  @run_on()
  if @has_finished_leg() and not (is_unlucky and @only_clips_end()) { _ = @route.remove(0) }
}

fn Voyage.run_on(edit self) {
  run = @knots * meters_a_second_per_knot * F64(tick_seconds)
  @x += run * @course.to_radians().sin()
  @y -= run * @course.to_radians().cos()
}

// Another tick's run would take her out again, so a ship just astern of her could step over it.
fn Voyage.only_clips_end(self) -> Bool {
  var later = copy self
  later.run_on()
  @route.size == 2 and not later.has_finished_leg()
}

fn Voyage.advice_at(self, now: Int) -> Advice? {
  order = try @orders.last_where(given => given.starts <= now)
  if now < order.ends() { order.advice } else { none }
}

// Where a ship is on her leg: its direction, the meters left to go and the meters off to one side.
data Progress { east: F64, south: F64, to_go: F64, aside: F64 }

fn Voyage.progress(self) -> Progress {
  leg = @route[1].minus(@route[0])
  length = @leg_length(1)
  (east, south) = (F64(leg.x) / length, F64(leg.y) / length)
  (dx, dy) = (F64(@route[1].x) - @x, F64(@route[1].y) - @y)
  Progress { east, south, to_go: dx * east + dy * south, aside: (dx * south - dy * east).abs() }
}

// Whether she has done with her advisories, and is steady on her leg. Crossing it doesn't count.
pub fn Voyage.is_back_on_route(self, now: Int) -> Bool {
  require not @has_arrived()
  claim if result and @orders.last() is some(order) {
    now >= order.starts + order.advice.minutes * 60
  }

  if @orders.last() is some(order) and now < order.ends() { return false }
  leg = @progress()
  0.0 <= leg.to_go <= @leg_length(1)
    and leg.aside < on_route_meters
    and turn_between(@course, bearing(leg.east, leg.south)).abs() < on_route_degrees
}

fn Voyage.course_for_route(self) -> F64 {
  leg = @progress()

  // The farther off her route she is, the farther ahead she aims, so that she rejoins it gently.
  (x, y) = @past_leg_end(max(look_ahead, leg.aside * 2.0) - leg.to_go)
  direct = bearing(x - @x, y - @y)

  // With that spot astern, a few meters would decide which way she came round. So she first turns
  // toward her leg's direction, which doesn't depend on just where she is.
  is_astern = turn_between(@course, direct).abs() > 150.0
  if is_astern and leg.to_go > 0.0 { bearing(leg.east, leg.south) } else { direct }
}

// The spot on her route that's this far past the end of her leg, or short of it if that's negative.
// Aiming round a bend keeps her steering smooth, so that a small error in a report stays small.
fn Voyage.past_leg_end(self, meters: F64) -> (F64, F64) {
  var end = 1, beyond = meters
  while beyond > 0.0 and end + 1 < @route.size {
    end += 1
    beyond -= @leg_length(end)
  }

  (to, leg) = (@route[end], @route[end].minus(@route[end - 1]))

  // A harbor has to be steered for, but a ship can leave the strait anywhere along the chart's
  // side.
  is_exit = to.x <= 0 or to.x >= seabed.width
  part = (if is_exit { beyond } else { min(beyond, 0.0) }) / @leg_length(end)
  (F64(to.x) + F64(leg.x) * part, F64(to.y) + F64(leg.y) * part)
}

fn Voyage.leg_length(self, end: Int) -> F64 {
  leg = @route[end].minus(@route[end - 1])
  max(F64(leg.x * leg.x + leg.y * leg.y).sqrt(), 1.0)
}

fn Voyage.has_finished_leg(self) -> Bool {
  leg = @progress()
  if @route.size > 2 { return leg.to_go < look_ahead / 2.0 }
  is_off_chart = not (0.0 <= @x <= F64(seabed.width))
  leg.to_go < arrival_radius and (leg.aside < arrival_radius or is_off_chart)
}

// The compass course that goes this far east and south.
fn bearing(east: F64, south: F64) -> F64 { on_compass(east.atan2(-south).to_degrees()) }

// The shorter way round from one course to another, where starboard is positive.
fn turn_between(from: F64, to: F64) -> F64 { on_compass(to - from + 180.0) - 180.0 }

// Most angles are in range already, and dividing them would take a third of a trial's time.
fn on_compass(degrees: F64) -> F64 {
  if 0.0 <= degrees < 360.0 { degrees } else { degrees.floor_mod(360.0) }
}

fn limited(change: F64, most: F64) -> F64 { change.clamp(-most, most) }
