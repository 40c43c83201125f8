// The list warns of the close passes that the real ships go on to make.
import ../rules/voyage { tick_seconds }
import ./hindsight { advice_for, real_paths, unlisted_passes }
import ./sample_watches { Minutes, Opening, fast_speed_for, run_until, watch_at }
import ./scenarios { Scenario }

test "once a ship has answered an advisory, every close pass that's coming is on the list" (
  scenario: Scenario,
  sent: Opening,
  pick: u8,
  speed: u8,
  minutes: Minutes,
) {
  set_time_limit(120s)
  start = watch_at(scenario, sent * tick_seconds)
  charted = start.outlook().contacts
  contact = charted[pick % charted.size]
  for turn in -90..=90 by 15 {
    var standing = copy start
    standing.radio(
      contact.report.vessel,
      advice_for(contact, turn, fast_speed_for(contact, speed), minutes),
    )
    run_until(edit standing, scenario, standing.now() + contact.report.vessel.kind.delay)
    paths = real_paths(scenario.scripts(), standing)
    expect (turn, unlisted_passes(standing.outlook(), paths)) is (_, [])
  }
}
