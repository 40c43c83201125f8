// Looking back over a watch: when each of its close passes became foreseeable, and why.
import ../rules/contact { reckon }
import ../rules/encounter { Encounter, Risk }
import ../rules/outlook { row_for }
import ../rules/plot { Plot, Report }
import ../rules/track { Pass, horizon_ticks }
import ../rules/vessel { Vessel }
import ../rules/ways { Ways }
import ./incidents { ClosePass, close_passes }
import ./strait
import ./watch { Watch }

// What first let the console see a pass coming, unless an advisory made it close, then or later.
pub type Cause =
  | made_close(Vessel, time: Int)
  | handover
  | earlier_pass
  | first_report(Vessel)
  | new_report(Vessel, gap: Int)
  | advisory(Vessel)
  | horizon
  | uncertainty

// What the console said of a pair at one time. There's no pass if either ship wasn't on the chart.
pub data Forecast { time: Int, pass: Pass? = none, risk: Risk = :safe }

// The start of the warning that then stood, unbroken, until the ships were too close.
pub data Warning { time: Int, cause: Cause }

pub data Finding { pass: ClosePass, forecasts: List<Forecast>, warning: Warning? }

pub fn findings(moments: [Watch]) -> List<Finding> {
  claim result.map(finding => finding.pass) == close_passes(moments)
  claim every finding in result { has_own_warning(finding, close_passes(moments)) }

  passes = close_passes(moments)
  passes.map(pass => investigate(pass, passes, moments))
}

// Its warning came before it began, and after any earlier close pass of the same two ships.
spec fn has_own_warning(finding: Finding, passes: [ClosePass]) -> Bool {
  if finding.warning is some(warning) {
    warning.time <= finding.pass.began and every other in passes {
      other.pair() != finding.pass.pair()
        or other.ended > finding.pass.began
        or other.ended <= warning.time
    }
  }
}

// This goes by what the console knew at each moment, and never by hindsight.
fn investigate(pass: ClosePass, passes: [ClosePass], moments: [Watch]) -> Finding {
  claim result.pass == pass and has_own_warning(result, passes)

  // Until the same ships' last close pass was over, the console's warning was of that one.
  since = passes
    .filter(other => other.pair() == pass.pair() and other.ended <= pass.began)
    .map(other => other.ended)
    .max()
  before = moments.filter_map(moment => if (since else 0) <= moment.now() <= pass.began {
    moment.known
  } else {
    none
  })

  forecasts = before.map(known => forecast(known, pass))
  first = forecasts.find_last_where(it => it.risk == :safe).map(i => i + 1) else 0
  if first == forecasts.size { return Finding { pass, forecasts, warning: none } }
  time = before[first].now
  cause = if last_made_close(pass, time, moments) is some(made) {
    made
  } else if first > 0 {
    cause_of(before[first - 1], before[first], pass)
  } else if since is none {
    Cause.handover
  } else {
    Cause.earlier_pass
  }

  Finding { pass, forecasts, warning: Warning { time, cause } }
}

// The last time, during a warning that began at `from`, that an advisory turned the pair "Close".
fn last_made_close(pass: ClosePass, from: Int, moments: [Watch]) -> Cause? {
  for i in reverse 1..moments.size {
    (before, after) = (moments[i - 1].known, moments[i].known)
    if from <= after.now <= pass.began and made_close_by(before, after, pass) is some(vessel) {
      return :made_close(vessel, time: after.now)
    }
  }

  none
}

// The pair turned "Close" in this tick, and wouldn't have if this ship hadn't taken an advisory.
fn made_close_by(before: Plot, after: Plot, pass: ClosePass) -> Vessel? {
  (a, b) = (try after.contact(pass.first.id), try after.contact(pass.second.id))
  (plain_a, plain_b) = (without_new_advice(a, before), without_new_advice(b, before))
  if plain_a is none and plain_b is none { return none }
  if forecast(before, pass).risk == :close or not is_close(a, b, after.now) { return none }
  if plain_a is some(plain) and not is_close(plain, b, after.now) { return pass.first }
  if plain_b is some(plain) and not is_close(a, plain, after.now) { return pass.second }

  // If both answered at once, either advisory alone may have been enough.
  if is_close(try plain_a, try plain_b, after.now) { none } else { pass.first }
}

fn is_close(a: Report, b: Report, now: Int) -> Bool { row_of(a, b, now).risk == :close }

// Her report as it would be without the advisory that she has taken since `before`, if there is
// one.
fn without_new_advice(latest: Report, before: Plot) -> Report? {
  last = try before.contact(latest.vessel.id)
  if latest.voyage.orders.size <= last.voyage.orders.size { return none }
  var unadvised = latest
  unadvised.voyage.orders = last.voyage.orders
  unadvised
}

fn forecast(known: Plot, pass: ClosePass) -> Forecast {
  (some(a), some(b)) = (known.contact(pass.first.id), known.contact(pass.second.id))
    else return Forecast { time: known.now }
  row = row_of(a, b, known.now)
  Forecast { time: known.now, pass: row.pass, risk: row.risk }
}

// What the list of encounters makes of two reports.
fn row_of(a: Report, b: Report, now: Int) -> Encounter {
  row_for(Ways(reckon(a, now), now, strait.bottom), Ways(reckon(b, now), now, strait.bottom))
}

// Why `after` warns of the pass, when `before` didn't a tick earlier.
fn cause_of(before: Plot, after: Plot, pass: ClosePass) -> Cause {
  a = before.contact(pass.first.id) else return :first_report(pass.first)
  b = before.contact(pass.second.id) else return :first_report(pass.second)
  (new_a, new_b) = (after.contact(pass.first.id) else a, after.contact(pass.second.id) else b)
  if is_down_to_advice(before, new_a, new_b, after.now) { return :advisory(pass.first) }
  if is_down_to_advice(before, new_b, new_a, after.now) { return :advisory(pass.second) }

  without_news = row_of(a, b, after.now).pass
  if without_news.is_conflict() {
    // A silent ship's patch raises a warning at the horizon too, wherever the real pass will be.
    is_silent = a.is_stale(after.now) or b.is_stale(after.now)
    return if without_news.leg == horizon_ticks - 1 and not is_silent {
      :horizon
    } else {
      :uncertainty
    }
  }

  is_from_a = row_of(new_a, b, after.now).pass.is_conflict()
  (stale, fresh) = if is_from_a { (a, new_a) } else { (b, new_b) }
  :new_report(fresh.vessel, gap: fresh.taken - stale.taken)
}

// She has taken an advisory since `before`, and there would be no warning without it.
fn is_down_to_advice(before: Plot, latest: Report, other: Report, now: Int) -> Bool {
  unadvised = without_new_advice(latest, before) else return false
  not row_of(unadvised, other, now).pass.is_conflict()
}
