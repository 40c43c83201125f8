import ../rules/geometry { Point }

const tanker = Script {
  name: "Tanker",
  kind: :tanker,
  draft: 140,
  route: [Point { x: 0, y: 6000 }, Point { x: 18000, y: 6000 }],
  knots: 12,
  enters: -300,
}

const turn = Advice { course: 170, knots: 12, minutes: 20 }

// The watch at each tick, after a call at its very start.
fn after_call(plan: Script, advice: Advice?) -> List<Watch> {
  var watch = Watch([plan])
  watch.radio(copy watch.ships[0].vessel, advice)
  watch.play_out([plan])
}

fn Watch.report(self) -> Report { @known.contact(0) else panic("she's on the chart") }

test "reports come at uneven gaps, and some are late" {
  reports = Watch([tanker]).play_out([tanker]).map(watch => watch.report())
  expect Set.of(reports.chunks_by(report => report.taken).map(run => run.size)).size > 3
  expect reports.any(report => report.received > report.taken)
}

test "the console learns of an advisory only when the ship answers" {
  moments = after_call(tanker, turn)
  expect moments[11].report().voyage.orders.is_empty() and moments[11].unanswered().size == 1
  expect moments[12].report().voyage.orders.size == 1 and moments[12].unanswered().is_empty()
  expect moments[11].calls[0].status(110) == :waiting
    and moments[12].calls[0].status(120) == :answered
}

test "a ship that never answers stands on" {
  moments = after_call(Script { ..tanker, answers_radio: false }, turn)
  expect moments[60].calls[0].status(600) == :unanswered and moments[60].unanswered().is_empty()
  expect moments[60].ships[0].voyage.position().y == 6000
}

test "a ship with a dead transponder can give her position by radio" {
  moments = after_call(Script { ..tanker, silence: (-290, 9000) }, none)
  expect moments[2].report().taken == -300 and moments[3].report().taken == 30
}

test "a ship that leaves in silence stays on the chart" {
  end = after_call(Script { ..tanker, enters: -2000, silence: (0, 9000) }, none)[180]
  expect end.ships.is_empty() and end.known.contacts().size == 1
  expect after_call(Script { ..tanker, enters: -2000 }, none)[180].known.contacts().is_empty()
}

test "a ship that's sent ashore goes aground, and stays there" {
  moments = after_call(tanker, turn)
  expect moments[150].ships[0].voyage.is_aground()
  expect moments[150].ships[0].voyage == moments[180].report().voyage
}

test "a second call isn't made while the first is waiting" {
  var watch = copy after_call(tanker, turn)[1]
  watch.radio(watch.report().vessel, turn)
  expect watch.calls.size == 1
}
