import ../code/symbols { place_count }

// A label at 3 pixels a module, whose bars go from (24, 12) to (393, 144).
fn upright() -> Region {
  var spots = List<Spot>()
  for place in 0..place_count {
    for y in 18..=138 by 12 {
      point = Vector { x: 24.0 + 3.0 * frame.modules_to(place), y: F64(y) }
      spots.push(Spot { place, point })
    }
  }

  Region.fit(spots, Vector { x: 0.3, y: 0.0 }, Vector { x: 0.0, y: 12.0 })
}

fn outline_in(width: Size, is_turned: Bool) -> Text {
  view = View { width, height: 200 }
  outline = upright().outline(view)
  "{if is_turned { view.turned(outline) } else { outline }}"
}

expect outline_in(500, false) == "(24, 12), (393, 12), (393, 144), (24, 144)"
expect outline_in(500, true) == "(476, 188), (107, 188), (107, 56), (476, 56)"
expect outline_in(301, false) == "(24, 12), (300, 12), (300, 144), (24, 144)"

expect upright().covers(Vector { x: 25.0, y: 143.0 })
expect not upright().covers(Vector { x: 23.0, y: 143.0 })
expect not upright().covers(Vector { x: 25.0, y: 145.0 })
