// Finding room on the chart for the figures of passes, and for a caption.
import ../rules/geometry { Point }
import ../rules/seabed
import ./lettering { Anchor, Font, Footprint, Spot, name_footprints }

pub data Label { at: Point, text: Text }

// Lettering keeps off the `names` if it possibly can, and off the `others` if that's easy.
pub data Crowd { names: List<Footprint>, others: List<Footprint> }

// Lettering is at least this many meters from what it's about.
const gap = 240

// Figures that were more than this many pixels farther off wouldn't seem to belong to their pass.
const figures_reach = 48

// Each pixel farther off is as bad as covering this many square pixels of the `others`.
const cost_of_straying = 4.0

// For each label, the meters from its pass to the middle of its baseline.
pub fn place_figures(labels: [Label], crowd: Crowd, meters_a_pixel: F64) -> List<Point> {
  var room = Room(crowd, meters_a_pixel), offsets = List<Point>()
  for label in labels {
    best = room.find(
      label.text,
      :figures,
      figures_reach,
      3,
      away => figures_spots(label, away, meters_a_pixel),
    )
    room.others.push(Area(Font.figures.footprint(label.text, best), meters_a_pixel))
    offsets.push(best.at.minus(label.at))
  }

  offsets
}

// These are all on the chart. The first is the usual one, above the pass and to one side.
fn figures_spots(label: Label, away: Int, meters_a_pixel: F64) -> List<Spot> {
  size = Font.figures.footprint(label.text, Spot { at: label.at })
  (half, ascent, descent) = (
    meters(size.right, meters_a_pixel),
    meters(-size.top, meters_a_pixel),
    meters(size.bottom, meters_a_pixel),
  )
  (side, near, far) = (inward(label.at), gap + half, gap + meters(away, meters_a_pixel))
  [
    (near, -far), (near, far + ascent), (-near, -far), (-near, far + ascent),
    (0, -far - descent), (0, far + ascent), (far + half, descent), (-far - half, descent),
  ].map(((across, down)) => {
    x = (label.at.x + side * across).clamp(half, seabed.width - half)
    y = (label.at.y + down).clamp(ascent, seabed.height - descent)
    Spot { at: Point { x, y } }
  })
}

fn meters(pixels: Int, meters_a_pixel: F64) -> Int {
  (F64(pixels) * meters_a_pixel).round().to_int_clamped()
}

// A caption has the same spot in every window. So it's placed for lettering at its largest, which
// is given in meters, as if the chart were drawn at a meter a pixel.
const among_place_names =
  Room(Crowd { names: name_footprints(:largest_in_meters), others: [] }, 1.0)

// The nearest spot where the caption is on the chart, and off every place name.
pub fn place_caption(label: Label) -> Spot {
  among_place_names.find(
    label.text,
    :largest_in_meters,
    seabed.height,
    100,
    away => caption_spots(label, away),
  )
}

// These are all on the chart. The first is the usual one, above the mark and to one side.
fn caption_spots(label: Label, away: Int) -> List<Spot> {
  font = Font.largest_in_meters
  near = Point { x: label.at.x.clamp(0, seabed.width), y: label.at.y.clamp(0, seabed.height) }
  var spots = List<Spot>()
  for down in [-gap - away, gap + away + font.ascent / 2] {
    for side in [inward(near), -inward(near)] {
      anchor: Anchor = if side > 0 { :start } else { :end }
      spot = Spot { at: Point { x: near.x + side * gap, y: near.y + down }, anchor }
      if Area(font.footprint(label.text, spot), 1.0).is_inside(seabed.width, seabed.height) {
        spots.push(spot)
      }
    }
  }

  spots
}

// Lettering usually goes east, which is 1. Near the chart's east side it goes west, which is -1.
fn inward(at: Point) -> Int {
  if at.x > seabed.width - 2500 { -1 } else { 1 }
}

// A crowd, as it's drawn at one scale.
data Room { meters_a_pixel: F64, names: List<Area>, others: List<Area> }

fn Room.new(crowd: Crowd, meters_a_pixel: F64) -> Room {
  Room {
    meters_a_pixel,
    names: crowd.names.map(it => Area(it, meters_a_pixel)),
    others: crowd.others.map(it => Area(it, meters_a_pixel)),
  }
}

// The best of the spots that are up to `reach` pixels farther off than usual, or the first of the
// best if there's a tie.
fn Room.find(
  self,
  text: Str,
  font: Font,
  reach: Int,
  step: Int,
  spots_at: fn(Int) -> List<Spot>,
) -> Spot {
  var best: Spot? = none, least = (F64.infinity(), F64.infinity())
  for away in 0..=reach by step {
    straying = F64(away) * cost_of_straying
    for spot in spots_at(away) {
      area = Area(font.footprint(text, spot), @meters_a_pixel)
      cost = (area.covered(@names), area.covered(@others) + straying)
      if cost < least { (best, least) = (spot, cost) }
    }

    // Any spot that's farther off would cost more than this, for straying alone.
    if least <= (0.0, straying) { break }
  }

  best else panic("there's always a spot on the chart")
}

// This is in pixels from the chart's corner.
data Area { left: F64, right: F64, top: F64, bottom: F64 }

fn Area.new(of: Footprint, meters_a_pixel: F64) -> Area {
  (x, y) = (F64(of.at.x) / meters_a_pixel, F64(of.at.y) / meters_a_pixel)
  Area {
    left: x + F64(of.left),
    right: x + F64(of.right),
    top: y + F64(of.top),
    bottom: y + F64(of.bottom),
  }
}

fn Area.is_inside(self, width: Int, height: Int) -> Bool {
  0.0 <= @left and @right <= F64(width) and 0.0 <= @top and @bottom <= F64(height)
}

fn Area.covered(self, by_these: [Area]) -> F64 {
  by_these.sum(other => {
    width = min(@right, other.right) - max(@left, other.left)
    height = min(@bottom, other.bottom) - max(@top, other.top)
    max(width, 0.0) * max(height, 0.0)
  })
}
