// The chart's place names, and the room that lettering takes up. placing.stet finds that room.
import ../rules/geometry { Point }

// The middle of its baseline is at (x, y).
pub data Name { key text: Text, x: Int, y: Int, is_water: Bool = false }

pub const names: List<Name> = [
  Name { text: "Port Ansel", x: 6250, y: 620 },
  Name { text: "Marram", x: 12300, y: 620 },
  Name { text: "Kettle Quay", x: 5000, y: 10680 },
  Name { text: "Dunlin", x: 15000, y: 10750 },
  Name { text: "Skerrow Head", x: 9800, y: 1800 },
  Name { text: "Long Ness", x: 8400, y: 9400 },
  Name { text: "The Calf", x: 15700, y: 2820 },
  Name { text: "Widow Bank", x: 3100, y: 3420, is_water: true },
  Name { text: "The Sisters", x: 12000, y: 7820, is_water: true },
  Name { text: "2\u{a0}km", x: 2950, y: 10680 },
]

// Symbols and lettering stay about the same size on screen, so a smaller window has more meters to
// each of their pixels. Only chart.css knows the window, so it's handed all three, and picks one.
pub table Scale | meters_a_pixel: F64 {
  small         | 15.0
  medium        | 21.0
  large         | 36.0
}

// The room that a symbol or some lettering takes up, in pixels from a place on the chart.
pub data Footprint { at: Point, left: Int, right: Int, top: Int, bottom: Int }

pub fn square(at: Point, half: Int) -> Footprint {
  Footprint { at, left: -half, right: half, top: -half, bottom: half }
}

// The cases are named as SVG's text-anchor has them.
pub type Anchor = start | middle | end

// Some lettering has the start, the middle or the end of its baseline at this place.
pub data Spot { at: Point, anchor: Anchor = :middle }

// The page can't measure its lettering, so these are guesses, in pixels. `padding` is kept free at
// each end. The last row is in meters, and covers a caption or a place name at the large Scale.
pub table Font      | letter_width: F64 | ascent: Int | descent: Int | padding: Int {
  place_name        | 6.0               | 10          | 3            | 0
  ship_name         | 7.5               | 13          | 4            | 3
  caption           | 6.0               | 11          | 4            | 0
  figures           | 6.0               | 11          | 4            | 2
  largest_in_meters | 260.0             | 400         | 120          | 0
}

pub fn Font.footprint(self, text: Str, spot: Spot, least_width: Int = 0) -> Footprint {
  width = max((F64(text.char_count()) * @letter_width).to_int_clamped(), least_width)
  left = match spot.anchor {
    :start => 0
    :middle => -width / 2
    :end => -width
  }

  Footprint {
    at: spot.at,
    left: left - @padding,
    right: left + width + @padding,
    top: -@ascent,
    bottom: @descent,
  }
}

pub fn name_footprints(font: Font) -> List<Footprint> {
  names.map(name => font.footprint(name.text, Spot { at: Point { x: name.x, y: name.y } }))
}
