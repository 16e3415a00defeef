import ../code/number { Number }
import ../sample { Label, Scene }
import ./layer { Layer }
import ../reference/plain

const label = Label { number: Number(123_456_789), module_size: 2.0 }

fn areas_in(scene: Scene) -> List<Area> {
  picture = sample.draw(scene)
  found = find(tiles.measure(Layer.of(picture)).grid(false))
  expect found == plain.groups_in(picture)
  found.map(group => Area.of(group))
}

fn largest_area(seen: Label) -> Area {
  areas = areas_in(Scene { labels: [seen], width: 300, height: 300, light: 0.2, noise: 4.0 })
  areas.max_by(area => area.centers.size) else panic("no area was found")
}

test "a dim, noisy label is found, with its direction and its length" {
  turn = each(0.0, 20.0, 45.0, 90.0, 160.0)
  area = largest_area(Label { ..label, turn })
  true_along = Vector { x: -turn.to_radians().sin(), y: turn.to_radians().cos() }
  expect area.across.dot(true_along).abs() < 0.03
  (low, high) = area.extent(area.across)
  expect 230.0 < high - low < 290.0
  expect area.shear().abs() < 0.06
}

test "a slant on both axes shears the area" {
  // The long axis falls by 22 degrees, and the bars stay upright.
  expect largest_area(Label { ..label, yaw: 35.0, pitch: 35.0 }).shear().is_near(-0.4, 0.1)
}

test "noise and a shadow make no area" {
  expect areas_in(Scene { labels: [], width: 300, height: 300, noise: 12.0, shadow: 0.8 })
    .is_empty()
}

test "labels that face different ways are different areas" {
  labels = [Label { ..label, y: -100.0 }, Label { ..label, y: 60.0, turn: 60.0 }].list()
  areas = areas_in(Scene { labels, width: 300, height: 360 })
  expect areas.count(area => area.centers.size > 50) == 2
}
