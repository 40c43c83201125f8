// The worked answer: a whole watch, as the model officer stands it.
import ./officer { Decision }
import ./script { Script }
import ./watch { Watch }

// She looks at the console this often.
pub const look_seconds = 30

// `moments` has the watch at each tick, with the calls that were made at that tick.
pub data Answer { moments: List<Watch>, decisions: List<Decision> }

pub fn Answer.new(scripts: [Script]) -> Answer {
  claim never uses Watch.radio except [make_call]

  var standing = Watch(scripts), moments = List<Watch>(), decisions = List<Decision>()
  while not standing.is_over() {
    if standing.now() % look_seconds == 0 {
      while make_call(edit standing) is some(decision) { decisions.push(decision) }
    }

    moments.push(standing)
    standing.tick(scripts)
  }

  moments.push(standing)
  Answer { moments, decisions }
}

// The call is judged on the console as it stands, with any that she has only just made.
fn make_call(edit standing: Watch) -> Decision? {
  claim identical(result, next_call(old standing))
  claim if result is some(decision) {
    officer.is_proper(
      decision,
      (old standing).outlook(),
      (old standing).traffic(),
      old standing.calls,
    ) and standing.calls == old standing.calls + [decision.call]
  } else {
    identical(standing, old standing)
  }

  decision = try next_call(standing)
  standing.radio(decision.call.to, decision.call.advice)
  decision
}

fn next_call(standing: Watch) -> Decision? {
  ahead = standing.outlook()

  // The traffic takes as long again to work out, and most looks have no need of it.
  if not officer.has_work(ahead, standing.calls) { return none }
  officer.decide(ahead, standing.traffic(), standing.calls)
}

// Where the ships really are, and what reports are on their way, make no difference to her.
pub proof fn goes_by_the_console(one: Watch, other: Watch) {
  require identical(one.known, other.known) and identical(one.calls, other.calls)
  claim identical(next_call(one), next_call(other))
}
