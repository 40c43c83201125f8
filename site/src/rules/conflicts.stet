// The lines of a verdict: one for each ship that's in conflict with a way of the advised ship's.
import ./contact { Contact, reckon }
import ./encounter { Encounter, first_close_encounter, is_no_farther, nearest_conflict }
import ./plot { Plot }
import ./track { Track, come_close, is_first_close_pass, keep_clear, safe_distance }
import ./traffic { Plans, Traffic }

pub fn conflicts_with(ship: Contact, traffic: Traffic) -> List<Encounter> {
  proved require ship.track.uncertainty >= 0
  claim result.is_empty() == keeps_clear_of_all(ship.track, ship.id(), traffic)
  claim gives_sure_passes(result, ship.track, ship.id(), traffic.known)
  claim has_close(result) == comes_close_to_any(ship.track, ship.id(), traffic)
  claim names_each_once(result)

  var conflicts = List<Encounter>()
  for i, other in traffic.ships {
    // Each ship so far has her line, and there are no others.
    invariant every done in 0..i { has_line(ship, traffic.ships[done], conflicts) }
    invariant every line in conflicts {
      any done in 0..i { is_line(line, ship, traffic.ships[done]) }
    }

    invariant names_each_once(conflicts)

    if other.expected().id() == ship.id() { continue }
    if line_for(ship, other) is some(conflict) { conflicts.push(conflict) }
  }

  conflicts
}

// A close pass with the other ship's expected track needs no "if", so the first of those comes
// before any other conflict, however near. With none, it's the nearest on any of that ship's ways.
fn line_for(ship: Contact, other: Plans) -> Encounter? {
  proved require ship.track.uncertainty >= 0
  proved require other.expected().id() != ship.id()
  claim (result is none) == keeps_clear_of(ship.track, other)
  claim if result is some(line) { is_line(line, ship, other) }
  claim if result is some(line) and not come_close(ship.track, other.expected().track) {
    every ways in other.all { is_no_farther(line.pass, ship.track, ways) }
  }

  // The nearest is found first only for speed, since it rules out a close pass with most ships.
  nearest =
    try other.all.filter_map(ways => nearest_conflict(ship, ways)).min_by(it => it.pass.distance)
  if nearest.pass.distance < safe_distance
      and first_close_encounter(ship, other.expected()) is some(first) {
    return first
  }

  // Another of her ways needs no "if" at a place where it hasn't yet left her expected track.
  // Unlike a row, a line keeps its risk, since a verdict's heading goes by every way.
  expected_at = other.expected().track.points.get(nearest.pass.leg)
  Encounter { ..nearest, is_conditional: expected_at != nearest.second_at }
}

// She has a line, unless she's the advised ship or is in no conflict with her.
spec fn has_line(ship: Contact, other: Plans, lines: [Encounter]) -> Bool {
  other.expected().id() == ship.id()
    or keeps_clear_of(ship.track, other)
    or any line in lines { is_line(line, ship, other) }
}

// It's "Close" just if any of the other ship's ways is, and it's her first sure pass if she has
// one.
spec fn is_line(line: Encounter, ship: Contact, other: Plans) -> Bool {
  expected = other.expected()
  line.second.id == expected.id()
    and expected.id() != ship.id()
    and not keeps_clear_of(ship.track, other)
    and (line.risk == :close) == comes_close_to(ship.track, other)
    and if come_close(ship.track, expected.track) { is_sure_pass(line, ship.track, expected.track) }
}

pub spec fn keeps_clear_of_all(path: Track, ship: Int, traffic: Traffic) -> Bool {
  every other in traffic.ships { other.expected().id() == ship or keeps_clear_of(path, other) }
}

spec fn keeps_clear_of(path: Track, other: Plans) -> Bool {
  every ways in other.all {
    every way in ways.all { keep_clear(path, way.track) }
  }
}

pub spec fn comes_close_to_any(path: Track, ship: Int, traffic: Traffic) -> Bool {
  any other in traffic.ships {
    other.expected().id() != ship and comes_close_to(path, other)
  }
}

spec fn comes_close_to(path: Track, other: Plans) -> Bool {
  any ways in other.all {
    any way in ways.all { come_close(path, way.track) }
  }
}

// If `path` comes within 500 m of a ship's expected track, her conflict is the first such pass,
// with no "if".
pub spec fn gives_sure_passes(conflicts: [Encounter], path: Track, ship: Int, known: Plot) -> Bool {
  every id, report in known.latest {
    expected = reckon(report, known.now).track
    if id != ship and report.voyage.route.size >= 2 and come_close(path, expected) {
      (any conflict in conflicts { conflict.second.id == id }) and every conflict in conflicts {
        conflict.second.id != id or is_sure_pass(conflict, path, expected)
      }
    }
  }
}

spec fn is_sure_pass(conflict: Encounter, path: Track, expected: Track) -> Bool {
  is_first_close_pass(conflict.pass, path, expected)
    and not conflict.is_conditional
    and conflict.second_at == expected.points[conflict.pass.leg]
}

pub spec fn has_close(conflicts: [Encounter]) -> Bool {
  any conflict in conflicts { conflict.risk == :close }
}

spec fn names_each_once(conflicts: [Encounter]) -> Bool {
  every j in 0..conflicts.size {
    every i in 0..j { conflicts[i].second.id != conflicts[j].second.id }
  }
}
