// The kinds of ship, and how each one handles.

// - turn_rate is in degrees a second, and speed_rate in knots a minute.
// - delay is the seconds from an advisory being sent to her helm or engine answering it.
// - drift is the meters a minute by which her uncertainty grows while she doesn't report.
pub table Kind | label: Str | top_knots: Int | turn_rate: F64 | speed_rate: F64 | delay: Int
    | drift: u8 {
  tanker    | "Tanker"      | 15 | 0.2  | 0.8 | 120 | 55
  freighter | "Freighter"   | 20 | 0.35 | 1.5 | 80  | 65
  tow       | "Tug and tow" | 8  | 0.25 | 0.8 | 90  | 45
  ferry     | "Ferry"       | 20 | 2.0  | 8.0 | 30  | 90
  trawler   | "Trawler"     | 10 | 2.0  | 6.0 | 40  | 100
}

// Every ship wants this many decimeters under her keel.
const keel_clearance = 20

// The draft is in decimeters.
pub data Vessel { id: Int, name: Text, kind: Kind, draft: Int }

pub fn Vessel.depth_needed(self) -> Int {
  claim result == @draft + 20

  @draft + keel_clearance
}
