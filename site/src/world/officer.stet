// The officer of the worked answer. She's handed only what's on the console, and nothing here knows
// of the real ships or their scripts.
import ../rules/contact { Contact }
import ../rules/draft { Draft, durations, least_knots }
import ../rules/encounter { Encounter }
import ../rules/outlook { Outlook }
import ../rules/track { Track, closest_pass }
import ../rules/traffic { Traffic }
import ../rules/voyage { Advice, Order }
import ./call { Call }
import ./strait

// An advisory lasts ten minutes at most, so one that's sent much earlier only puts a pass off.
const close_notice = 12 * 60

// Most possible passes go away by themselves, as fresh reports come in.
const possible_notice = 6 * 60

// A pass this wide is a conflict only for the age of the reports, so it gets no advisory.
const comfortable_distance = 650

// A call to make, and the conflict that it's for.
pub data Decision { call: Call, conflict: Encounter }

pub fn has_work(ahead: Outlook, log: [Call]) -> Bool {
  ahead.encounters.any(encounter => is_pressing(encounter, log, ahead.now))
}

// The conflicts that she would search the sliders for.
pub fn count_to_advise(ahead: Outlook, log: [Call]) -> Int {
  ahead.encounters.count(
    it => is_pressing(it, log, ahead.now) and it.pass.distance < comfortable_distance
  )
}

// She deals with the first conflict on the list that she can do something about.
pub fn decide(ahead: Outlook, traffic: Traffic, log: [Call]) -> Decision? {
  claim if result is some(decision) { is_proper(decision, ahead, traffic, log) }

  (ships, now) = (ahead.contacts, ahead.now)
  for conflict in ahead.encounters {
    if not is_pressing(conflict, log, now) { continue }
    callable =
      [conflict.first.id, conflict.second.id].filter(id => not has_failed_to_answer(id, log, now))
    (i, advice) = remedy(conflict, ships, callable, traffic, now) else continue
    call = Call { to: ships[i].report.vessel, sent: now, advice }
    prove is_possible(call, ships[i], traffic)
    return Decision { call, conflict }
  }

  none
}

// The call is made now, to a ship in a listed conflict who has answered every call so far. If it's
// an advisory, a trainee could have set it, and it would have read "Clear".
pub spec fn is_proper(decision: Decision, ahead: Outlook, traffic: Traffic, log: [Call]) -> Bool {
  (call, conflict) = (decision.call, decision.conflict)
  call.sent == ahead.now
    and not call.is_answered
    and (any listed in ahead.encounters { identical(listed, conflict) })
    and conflict.pass.is_conflict()
    and (conflict.first.id == call.to.id or conflict.second.id == call.to.id)
    and (every made in log { made.to.id != call.to.id or made.is_answered })
    and any ship in ahead.contacts { is_possible(call, ship, traffic) }
}

spec fn is_possible(call: Call, ship: Contact, traffic: Traffic) -> Bool {
  ship.report.vessel == call.to
    and if call.advice is some(advice) { reads_clear(advice, ship, traffic) }
}

spec fn reads_clear(advice: Advice, ship: Contact, traffic: Traffic) -> Bool {
  any settings: Draft { gives_clear(settings, advice, ship, traffic) }
}

spec fn gives_clear(settings: Draft, advice: Advice, ship: Contact, traffic: Traffic) -> Bool {
  is_offered(settings, ship)
    and settings.try_on(ship, traffic, strait.bottom) is some(tried)
    and tried.advice == advice
    and tried.is_clear()
}

spec fn is_offered(settings: Draft, ship: Contact) -> Bool {
  ship.is_under_way()
    and -90 <= settings.turn <= 90
    and settings.turn % 5 == 0
    and 2 <= settings.knots <= ship.report.vessel.kind.top_knots
    and (settings.minutes == 4 or settings.minutes == 7 or settings.minutes == 10)
}

// It's time to act, and no answer is awaited from either ship.
fn is_pressing(encounter: Encounter, log: [Call], now: Int) -> Bool {
  notice = if encounter.risk == :close { close_notice } else { possible_notice }
  encounter.pass.is_conflict()
    and encounter.pass.seconds() <= notice
    and not log.any(made => encounter.involves(made.to.id) and made.status(now) == :waiting)
}

fn has_failed_to_answer(ship: Int, log: [Call], now: Int) -> Bool {
  log.any(made => made.to.id == ship and made.status(now) == :unanswered)
}

// Which of the ships to call, by her index, and with what advice. Her id is among the `callable`.
fn remedy(
  conflict: Encounter,
  ships: [Contact],
  callable: [Int],
  traffic: Traffic,
  now: Int,
) -> (Int, Advice?)? {
  claim if result is some((i, advice)) {
    0 <= i < ships.size
      and callable.has(ships[i].id())
      and if advice is some(given) { reads_clear(given, ships[i], traffic) }
  }

  // A fresh position may show that there's no need for an advisory, or leave room for one.
  silent = ships.find_where(ship => callable.has(ship.id()) and ship.report.is_stale(now))
  if silent is some(i) { return (i, none) }
  if conflict.pass.distance >= comfortable_distance { return none }
  (i, advice) = try gentlest_clear(ships, callable, traffic)
  (i, some(advice))
}

// A setting of the sliders, for the ship at this index.
data Option { ship: Int, settings: Draft }

fn gentlest_clear(ships: [Contact], callable: [Int], traffic: Traffic) -> (Int, Advice)? {
  claim if result is some((i, advice)) {
    0 <= i < ships.size and callable.has(ships[i].id()) and reads_clear(advice, ships[i], traffic)
  }

  var options = List<Option>()
  for i, ship in ships {
    invariant every it in options {
      0 <= it.ship < i
        and callable.has(ships[it.ship].id())
        and is_offered(it.settings, ships[it.ship])
    }

    if not callable.has(ship.id()) { continue }
    options.append(drafts_for(ship).map(settings => Option { ship: i, settings }))
  }

  options.sort_by(option => upset(option.settings, ships[option.ship]))
  for Option { ship, settings } in options {
    if is_hopeless(settings, ships[ship], ships, traffic.known.now) { continue }
    tried = settings.try_on(ships[ship], traffic, strait.bottom) else panic("she's on the chart")
    if tried.is_clear() {
      prove gives_clear(settings, tried.advice, ships[ship], traffic)
      return (ship, tried.advice)
    }
  }

  none
}

// Most settings leave a conflict between expected tracks, which is far quicker to find than a
// verdict.
fn is_hopeless(settings: Draft, ship: Contact, ships: [Contact], now: Int) -> Bool {
  order = Order(settings.advice_to(ship), ship.report.vessel.kind, now)
  path = Track(ship.report.obeying([order]), now)
  ships.any(other => other.id() != ship.id() and closest_pass(path, other.track).is_conflict())
}

// Trying every setting would take too long, so these are a spread of them.
fn drafts_for(ship: Contact) -> List<Draft> {
  claim every settings in result { is_offered(settings, ship) }

  if not ship.is_under_way() { return [] }
  (cruising, top) = (ship.report.voyage.cruising_knots, ship.report.vessel.kind.top_knots)
  var drafts = List<Draft>()
  for knots in least_knots..=top {
    if not [cruising / 3, cruising * 2 / 3, cruising, top].has(knots) { continue }
    for turn in [0, 15, -15, 30, -30, 45, -45, 60, -60, 90, -90] {
      for minutes in durations { drafts.push(Draft { turn, knots, minutes }) }
    }
  }

  drafts
}

// Halving a ship's speed puts her out as much as a turn of 60°. Other things being equal, the ship
// that responds sooner is the one to move.
fn upset(settings: Draft, ship: Contact) -> Int {
  cruising = ship.report.voyage.cruising_knots
  change = settings.turn.abs() + 120 * (settings.knots - cruising).abs() / cruising
  change * settings.minutes + ship.report.vessel.kind.delay
}
