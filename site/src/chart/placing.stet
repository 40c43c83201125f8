// Finding room on the chart for the figures of passes.
import ../rules/geometry { Point }
import ../rules/seabed
import ./lettering { Footprint, gap, is_at_right }

pub data Label { at: Point, text: Text }

// Figures keep off the ships' `names` if they possibly can, and off the `others` if that's easy.
pub data Crowd { names: List<Footprint>, others: List<Footprint> }

// Figures that were more than this many pixels farther off wouldn't seem to belong to their pass.
const reach = 48

// Each pixel farther off is as bad as covering this many square pixels of the `others`.
const cost_of_straying = 4.0

// For each label, the meters from its pass to the middle of its baseline.
pub fn place(labels: [Label], crowd: Crowd, meters_a_pixel: F64) -> List<Point> {
  names = crowd.names.map(it => Area(it, meters_a_pixel))
  var others = crowd.others.map(it => Area(it, meters_a_pixel)), offsets = List<Point>()
  for label in labels {
    best = options_for(label, meters_a_pixel).min_by(option => {
      area = Area(figures_at(option.at, label.text), meters_a_pixel)
      (area.covered(names), area.covered(others) + F64(option.away) * cost_of_straying)
    }) else panic("there's always an option")

    others.push(Area(figures_at(best.at, label.text), meters_a_pixel))
    offsets.push(best.at.minus(label.at))
  }

  offsets
}

fn figures_at(at: Point, text: Str) -> Footprint {
  half = text.char_count() * 3 + 2
  Footprint { at, left: -half, right: half, top: -11, bottom: 4 }
}

data Option { at: Point, away: Int }

// These are all on the chart. The first is the usual one, above the pass and to one side.
fn options_for(label: Label, meters_a_pixel: F64) -> List<Option> {
  size = figures_at(label.at, label.text)
  (half, ascent, descent) = (
    meters(size.right, meters_a_pixel),
    meters(-size.top, meters_a_pixel),
    meters(size.bottom, meters_a_pixel),
  )
  side = if is_at_right(label.at) { -1 } else { 1 }
  var options = List<Option>()
  for away in 0..=reach by 3 {
    (near, far) = (gap + half, gap + meters(away, meters_a_pixel))
    for (across, down) in [
      (near, -far), (near, far + ascent), (-near, -far), (-near, far + ascent),
      (0, -far - descent), (0, far + ascent), (far + half, descent), (-far - half, descent),
    ] {
      x = (label.at.x + side * across).clamp(half, seabed.width - half)
      y = (label.at.y + down).clamp(ascent, seabed.height - descent)
      options.push(Option { at: Point { x, y }, away })
    }
  }

  options
}

fn meters(pixels: Int, meters_a_pixel: F64) -> Int {
  (F64(pixels) * meters_a_pixel).round().to_int_clamped()
}

// This is in pixels from the chart's corner.
data Area { left: F64, right: F64, top: F64, bottom: F64 }

fn Area.new(of: Footprint, meters_a_pixel: F64) -> Area {
  (x, y) = (F64(of.at.x) / meters_a_pixel, F64(of.at.y) / meters_a_pixel)
  Area {
    left: x + F64(of.left),
    right: x + F64(of.right),
    top: y + F64(of.top),
    bottom: y + F64(of.bottom),
  }
}

fn Area.covered(self, by_these: [Area]) -> F64 {
  by_these.sum(other => {
    width = min(@right, other.right) - max(@left, other.left)
    height = min(@bottom, other.bottom) - max(@top, other.top)
    max(width, 0.0) * max(height, 0.0)
  })
}
