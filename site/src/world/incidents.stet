// The close passes and groundings that really happened in a watch.
import ../rules/geometry { Point, miss_distance }
import ../rules/track { safe_distance }
import ../rules/vessel { Vessel }
import ./watch { Watch }

// The ships came within the safe distance in the tick after `began`, and were nearest in the tick
// after `time`.
pub data ClosePass {
  first: Vessel,
  second: Vessel,
  began: Int,
  ended: Int,
  time: Int,
  distance: Int,
  at: Point,
}

pub fn ClosePass.pair(self) -> (Int, Int) { (@first.id, @second.id) }

// `moments` has the watch at each tick, in order.
pub fn close_passes(moments: [Watch]) -> List<ClosePass> {
  var passes = List<ClosePass>()
  for i in 1..moments.size {
    for next in close_in_tick(moments[i - 1], moments[i]) {
      if edit passes.last_where(it => it.pair() == next.pair() and it.ended == next.began)
          is some(pass) {
        if next.distance < pass.distance { pass = ClosePass { ..next, began: pass.began } }
        pass.ended = next.ended
      } else {
        passes.push(next)
      }
    }
  }

  passes.sorted_by(pass => pass.time)
}

fn close_in_tick(before: Watch, after: Watch) -> List<ClosePass> {
  ends = Map.of(after.ships, ship => (ship.vessel.id, ship.voyage.position()))
  var found = List<ClosePass>()
  for j, b in before.ships {
    for a in before.ships[..j] {
      (some(end_a), some(end_b)) = (ends.get(a.vessel.id), ends.get(b.vessel.id)) else continue
      distance = miss_distance(a.voyage.position().minus(b.voyage.position()), end_a.minus(end_b))
      if distance >= safe_distance { continue }
      found.push(ClosePass {
        first: a.vessel,
        second: b.vessel,
        began: before.now(),
        ended: after.now(),
        time: before.now(),
        distance,
        at: end_a.halfway_to(end_b),
      })
    }
  }

  found
}

pub data Grounding { vessel: Vessel, time: Int }

pub fn groundings(moments: [Watch]) -> List<Grounding> {
  var found = List<Grounding>()
  for moment in moments {
    for ship in moment.ships {
      if ship.voyage.is_aground() and not found.any(known => known.vessel == ship.vessel) {
        found.push(Grounding { vessel: ship.vessel, time: moment.now() })
      }
    }
  }

  found
}
