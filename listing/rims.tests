// Returns where the rim is, at a label's middle, if its symbols' tracks end at these heights.
fn rim_at(heights: [F64]) -> F64? {
  ends = List.filled_by(heights.size, at => Vector { x: 11.0 * F64(at - 4), y: heights[at] })
  rim = try Rim.find(ends, Vector { x: 0.0, y: 1.0 })
  (-rim.excess(Vector { x: 0.0, y: 0.0 })).round()
}

test "a rim may slant, and a smudge may stop a track short of it" {
  expect rim_at([10.0, 15.0, 20.0, 3.0, 30.0, 35.0, 40.0, 45.0, 50.0]) == 30.0
}

test "the nearer rim is found if four shared symbols run on, and so does one that looks alike" {
  expect rim_at([40.0, 40.0, 40.0, 40.0, 40.0, 20.0, 20.0, 20.0, 20.0]) == 20.0
}

test "there's no rim if too few tracks end together" {
  expect rim_at([40.0, 40.0, 40.0, 40.0, 20.0]) is none
  expect rim_at([40.0, 40.0, 40.0, 40.0, 40.0, 20.0]) is none
  expect rim_at([]) is none
}
