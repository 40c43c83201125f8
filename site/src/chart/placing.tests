const pass = Label { at: Point { x: 9000, y: 5000 }, text: "680 m · 13:50" }
const nobody = Crowd { names: [], others: [] }

fn area_of(label: Label, offset: Point, meters_a_pixel: F64) -> Area {
  at = Point { x: label.at.x + offset.x, y: label.at.y + offset.y }
  Area(Font.figures.footprint(label.text, Spot { at }), meters_a_pixel)
}

// They're 82 pixels wide, so at 20 m a pixel their middle is 820 m past the gap.
test "figures with room go above their pass and east of it, or west near the chart's side" {
  expect place_figures([pass], nobody, 20.0) == [Point { x: 1060, y: -240 }]
  expect place_figures([Label { ..pass, at: Point { x: 16_000, y: 5000 } }], nobody, 20.0)
    == [Point { x: -1060, y: -240 }]
}

test "figures stay on the chart, even for a pass that's off it" {
  label = Label { ..pass, at: Point { x: each(-900, 100, 18_900), y: each(-900, 100, 11_900) } }
  area = area_of(label, place_figures([label], nobody, 20.0)[0], 20.0)
  expect area.left >= 0.0 and area.right <= 900.0 and area.top >= 0.0 and area.bottom <= 550.0
}

test "two passes in one place have their figures apart" {
  areas = place_figures([pass, pass], nobody, 20.0).map(offset => area_of(pass, offset, 20.0))
  expect areas[0].covered(areas[1..]) == 0.0
}

test "figures cover anything else before a name, and with no room they stay by their pass" {
  north = Footprint { at: pass.at, left: -300, right: 300, top: -300, bottom: 40 }
  south = Footprint { ..north, top: 40, bottom: 300 }
  offset = place_figures([pass], Crowd { names: [north], others: [south] }, 20.0)[0]
  expect area_of(pass, offset, 20.0).covered([Area(north, 20.0)]) == 0.0
  everywhere = Footprint { ..north, bottom: 300 }
  expect place_figures([pass], Crowd { ..nobody, names: [everywhere] }, 20.0)
    == place_figures([pass], nobody, 20.0)
}

fn caption_for(at: Point) -> Spot { place_caption(Label { at, text: "Too shallow" }) }

test "anywhere on the chart or just off it, a caption finds a spot near its mark" {
  for x in -200..=seabed.width + 200 by 100 {
    for y in -200..=seabed.height + 200 by 100 {
      expect (x, y, caption_for(Point { x, y }).at.distance_to(Point { x, y })) is (_, _, 0..=1600)
    }
  }
}

test "a caption moves only if it has to" {
  expect caption_for(Point { x: 9000, y: 5000 })
    == Spot { at: Point { x: 9240, y: 4760 }, anchor: :start }
  expect caption_for(Point { x: 11_000, y: 7900 }).at.y > 8300
}
