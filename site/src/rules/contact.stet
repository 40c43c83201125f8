// A ship on the chart: her last report, and a track that she may take from there.
import ./geometry { Point }
import ./plot { Report }
import ./track { Track, is_track_of }

pub data Contact { report: Report, track: Track }

pub fn Contact.id(self) -> Int { @report.vessel.id }
pub fn Contact.position(self) -> Point { @track.points[0] }
pub fn Contact.course(self) -> Int { @track.course.round().to_int_clamped() }
pub fn Contact.is_under_way(self) -> Bool { @track.points[0] != @track.points[1] }

// The ship on the track that's expected of her.
pub fn reckon(report: Report, now: Int) -> Contact {
  claim identical(result.report, report) and is_track_of(result.track, report, now)

  Contact { report, track: Track(report, now) }
}
