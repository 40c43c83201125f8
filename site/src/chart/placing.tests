const pass = Label { at: Point { x: 9000, y: 5000 }, text: "680 m · 13:50" }
const nobody = Crowd { names: [], others: [] }

fn area_of(label: Label, offset: Point, meters_a_pixel: F64) -> Area {
  at = Point { x: label.at.x + offset.x, y: label.at.y + offset.y }
  Area(figures_at(at, label.text), meters_a_pixel)
}

// They're 82 pixels wide, so at 20 m a pixel their middle is 820 m past the gap.
test "figures with room go above their pass and east of it, or west near the chart's side" {
  expect place([pass], nobody, 20.0) == [Point { x: 1060, y: -240 }]
  expect place([Label { ..pass, at: Point { x: 16_000, y: 5000 } }], nobody, 20.0)
    == [Point { x: -1060, y: -240 }]
}

test "figures stay on the chart, even for a pass that's off it" {
  label = Label { ..pass, at: Point { x: each(-900, 100, 18_900), y: each(-900, 100, 11_900) } }
  area = area_of(label, place([label], nobody, 20.0)[0], 20.0)
  expect area.left >= 0.0 and area.right <= 900.0 and area.top >= 0.0 and area.bottom <= 550.0
}

test "two passes in one place have their figures apart" {
  areas = place([pass, pass], nobody, 20.0).map(offset => area_of(pass, offset, 20.0))
  expect areas[0].covered(areas[1..]) == 0.0
}

test "figures cover anything else before a name, and with no room they stay by their pass" {
  north = Footprint { at: pass.at, left: -300, right: 300, top: -300, bottom: 40 }
  south = Footprint { ..north, top: 40, bottom: 300 }
  offset = place([pass], Crowd { names: [north], others: [south] }, 20.0)[0]
  expect area_of(pass, offset, 20.0).covered([Area(north, 20.0)]) == 0.0
  everywhere = Footprint { ..north, bottom: 300 }
  expect place([pass], Crowd { ..nobody, names: [everywhere] }, 20.0) == place([pass], nobody, 20.0)
}
