// What a simulated ship will do if she's left alone. The console never sees this.
import ../rules/geometry { Point }
import ../rules/vessel { Kind }

// At the time `at`, she heads for new points without telling anyone first.
pub data Detour { at: Int, points: List<Point>, knots: Int }

pub data Script {
  name: Text,
  kind: Kind,
  draft: Int,
  route: List<Point>,
  knots: Int,
  // When she's at the start of her route, which may be before the watch begins.
  enters: Int,
  // Her transponder sends nothing between these times.
  silence: (Int, Int)? = none,
  answers_radio: Bool = true,
  detour: Detour? = none,
}

pub fn Script.new(
  name: Str,
  kind: Kind,
  draft: Int,
  route: [Point],
  knots: Int,
  enters: Int,
) -> Script {
  Script { name, kind, draft, route, knots, enters }
}

pub fn Script.is_silent(self, now: Int) -> Bool {
  @silence is some((from, until)) and from <= now < until
}
