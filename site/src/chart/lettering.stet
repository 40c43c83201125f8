// The chart's place names, and where a caption goes.
import ../rules/geometry { Point }
import ../rules/seabed

// The middle of its baseline is at (x, y).
pub data Name { key text: Text, x: Int, y: Int, is_water: Bool = false }

pub const names: List<Name> = [
  Name { text: "Port Ansel", x: 6250, y: 620 },
  Name { text: "Marram", x: 12300, y: 620 },
  Name { text: "Kettle Quay", x: 5000, y: 10680 },
  Name { text: "Dunlin", x: 15000, y: 10750 },
  Name { text: "Skerrow Head", x: 9800, y: 1800 },
  Name { text: "Long Ness", x: 8400, y: 9400 },
  Name { text: "The Calf", x: 15700, y: 2820 },
  Name { text: "Widow Bank", x: 3100, y: 3420, is_water: true },
  Name { text: "The Sisters", x: 12000, y: 7820, is_water: true },
  Name { text: "2\u{a0}km", x: 2950, y: 10680 },
]

// A caption's baseline starts at (x, y), or ends there if it runs west.
pub data Spot { x: Int, y: Int, runs_west: Bool }

pub const gap = 240

pub fn is_at_right(at: Point) -> Bool { at.x > seabed.width - 2500 }

fn spot_for(at: Point, runs_west: Bool, down: Int) -> Spot {
  Spot { x: at.x + if runs_west { -gap } else { gap }, y: at.y + down, runs_west }
}

// The nearest spot where the caption is on the chart, and off every name.
pub fn clear_of_names(at: Point, text: Str) -> Spot {
  near = Point { x: at.x.clamp(0, seabed.width), y: at.y.clamp(0, seabed.height) }
  for away in gap..seabed.height by 100 {
    for down in [-away, away + ascent / 2] {
      for runs_west in [is_at_right(near), not is_at_right(near)] {
        spot = spot_for(near, runs_west, down)
        area = spot.area(text)
        if area.is_on_chart() and not names.any(name => name.area().overlaps(area)) { return spot }
      }
    }
  }

  panic("the middle of the strait has no names")
}

// These are meters, for lettering at its largest, as on a phone (chart.css). Any smaller lettering
// lies inside the same area.
const letter_width = 260
const ascent = 400
const descent = 120

data Area { left: Int, right: Int, baseline: Int }

fn Name.area(self) -> Area {
  half = @text.char_count() * letter_width / 2
  Area { left: @x - half, right: @x + half, baseline: @y }
}

fn Spot.area(self, text: Str) -> Area {
  width = text.char_count() * letter_width
  left = if @runs_west { @x - width } else { @x }
  Area { left, right: left + width, baseline: @y }
}

fn Area.is_on_chart(self) -> Bool {
  0 <= @left and @right <= seabed.width and ascent <= @baseline <= seabed.height - descent
}

fn Area.overlaps(self, other: Area) -> Bool {
  @left < other.right
    and other.left < @right
    and (@baseline - other.baseline).abs() < ascent + descent
}

// The room that a symbol or some lettering takes up, in pixels from a place on the chart.
pub data Footprint { at: Point, left: Int, right: Int, top: Int, bottom: Int }

pub fn square(at: Point, half: Int) -> Footprint {
  Footprint { at, left: -half, right: half, top: -half, bottom: half }
}

pub fn Name.footprint(self) -> Footprint {
  half = @text.char_count() * 3
  Footprint { at: Point { x: @x, y: @y }, left: -half, right: half, top: -10, bottom: 3 }
}

pub fn Spot.footprint(self, text: Str) -> Footprint {
  width = text.char_count() * 6
  left = if @runs_west { -width } else { 0 }
  Footprint { at: Point { x: @x, y: @y }, left, right: left + width, top: -11, bottom: 4 }
}
