// Looking back over a watch: when each of its close passes became foreseeable, and why.
import ../rules/contact { reckon }
import ../rules/encounter { Encounter, Risk }
import ../rules/outlook { row_for }
import ../rules/plot { Plot, Report }
import ../rules/track { Pass, horizon_ticks }
import ../rules/vessel { Vessel }
import ../rules/ways { Ways }
import ./incidents { ClosePass, close_passes }
import ./strait
import ./watch { Watch }

// What began a warning.
pub type Cause =
  | handover
  | earlier_pass
  | first_report(Vessel)
  | new_report(Vessel, gap: Int)
  | raised_by_advisory(Vessel)
  | horizon
  | uncertainty

// What the console said of a pair at one time. There's no pass if either ship wasn't on the chart.
pub data Forecast { time: Int, pass: Pass? = none, risk: Risk = :safe }

// The start of the warning that then stood, unbroken, until the ships were too close.
pub data Warning {
  time: Int,
  cause: Cause,
  // The last advisory that turned the pair "Close", as the warning began or at any time after.
  made_close_by: TakenAdvisory? = none,
}

pub data TakenAdvisory { vessel: Vessel, time: Int }

pub data Finding { pass: ClosePass, forecasts: List<Forecast>, warning: Warning? }

pub fn findings(moments: [Watch]) -> List<Finding> {
  claim result.map(finding => finding.pass) == close_passes(moments)
  claim every finding in result { has_own_warning(finding, close_passes(moments)) }

  passes = close_passes(moments)
  passes.map(pass => investigate(pass, passes, moments))
}

// Its warning came before it began, and after any earlier close pass of the same two ships.
spec fn has_own_warning(finding: Finding, passes: [ClosePass]) -> Bool {
  if finding.warning is some(warning) {
    warning.time <= finding.pass.began and every other in passes {
      other.pair() != finding.pass.pair()
        or other.ended > finding.pass.began
        or other.ended <= warning.time
    }
  }
}

// This goes by what the console knew at each moment, and never by hindsight.
fn investigate(pass: ClosePass, passes: [ClosePass], moments: [Watch]) -> Finding {
  claim result.pass == pass and has_own_warning(result, passes)

  // Until the same ships' last close pass was over, the console's warning was of that one.
  since = passes
    .filter(other => other.pair() == pass.pair() and other.ended <= pass.began)
    .map(other => other.ended)
    .max()
  before = moments.filter_map(moment => if (since else 0) <= moment.now() <= pass.began {
    moment.known
  } else {
    none
  })

  forecasts = before.map(known => forecast(known, pass))
  first = forecasts.find_last_where(it => it.risk == :safe).map(i => i + 1) else 0
  if first == forecasts.size { return Finding { pass, forecasts, warning: none } }
  cause = if first > 0 {
    cause_of(before[first - 1], before[first], pass)
  } else if since is none {
    Cause.handover
  } else {
    Cause.earlier_pass
  }

  made_close_by = last_made_close(pass, forecasts[first..], moments)
  Finding { pass, forecasts, warning: Warning { time: before[first].now, cause, made_close_by } }
}

fn forecast(known: Plot, pass: ClosePass) -> Forecast {
  (some(a), some(b)) = (known.contact(pass.first.id), known.contact(pass.second.id))
    else return Forecast { time: known.now }
  row = row_of(a, b, known.now)
  Forecast { time: known.now, pass: row.pass, risk: row.risk }
}

// What the list of encounters makes of two reports.
fn row_of(a: Report, b: Report, now: Int) -> Encounter {
  row_for(Ways(reckon(a, now), now, strait.bottom), Ways(reckon(b, now), now, strait.bottom))
}

// Why `after` warns of the pass, when `before` didn't a tick earlier.
fn cause_of(before: Plot, after: Plot, pass: ClosePass) -> Cause {
  a = before.contact(pass.first.id) else return :first_report(pass.first)
  b = before.contact(pass.second.id) else return :first_report(pass.second)
  for vessel in [pass.first, pass.second] {
    if is_down_to_advice(:possible, [vessel], before, after, pass) {
      return :raised_by_advisory(vessel)
    }
  }

  without_news = row_of(a, b, after.now).pass
  if without_news.is_conflict() {
    // A silent ship's patch raises a warning at the horizon too, wherever the real pass will be.
    is_silent = a.is_stale(after.now) or b.is_stale(after.now)
    return if without_news.leg == horizon_ticks - 1 and not is_silent {
      :horizon
    } else {
      :uncertainty
    }
  }

  (new_a, new_b) = (after.contact(pass.first.id) else a, after.contact(pass.second.id) else b)
  is_from_a = row_of(new_a, b, after.now).pass.is_conflict()
  (stale, fresh) = if is_from_a { (a, new_a) } else { (b, new_b) }
  :new_report(fresh.vessel, gap: fresh.taken - stale.taken)
}

// The last advisory that turned the pair "Close", during the warning that has these forecasts.
fn last_made_close(pass: ClosePass, warned: [Forecast], moments: [Watch]) -> TakenAdvisory? {
  // If both ships answered at once, either advisory alone may have been enough, and only the last
  // of these finds that.
  suspects = [[pass.first].list(), [pass.second].list(), [pass.first, pass.second].list()]
  for i in reverse 1..moments.size {
    (before, after) = (moments[i - 1].known, moments[i].known)
    if not warned.any(it => it.time == after.now and it.risk == :close) { continue }
    takers =
      suspects.first_where(it => is_down_to_advice(:close, it, before, after, pass)) else continue
    if forecast(before, pass).risk != :close {
      return TakenAdvisory { vessel: takers[0], time: after.now }
    }
  }

  none
}

// Each of the `takers` took an advisory in this tick, and without those the pair's row would have
// been safer than `risk`. A ship still has the fresh position that she gave in her answer.
fn is_down_to_advice(
  risk: Risk,
  takers: [Vessel],
  before: Plot,
  after: Plot,
  pass: ClosePass,
) -> Bool {
  var reports = List<Report>()
  for vessel in [pass.first, pass.second] {
    var report = after.contact(vessel.id) else return false
    if takers.has(vessel) {
      last = before.contact(vessel.id) else return false
      if report.voyage.orders.size <= last.voyage.orders.size { return false }
      report.voyage.orders = last.voyage.orders
    }

    reports.push(report)
  }

  row_of(reports[0], reports[1], after.now).risk.is_safer_than(risk)
}
