// Asks for the pixels under scan lines before they're sampled. Memory delivers them faster row by
// row than as each line comes to them. Nothing here changes an answer, so it only has to be close.

import ./layer { Layer, Side }
import ./lines { Line }

const cache_line = 64

// How many pixels to each side a line takes in, with one to spare.
const reach = 3.0

// Takes lines that are next to each other in a sweep.
pub fn fetch_under(neighbors: [Line], picture: Layer) {
  first = neighbors.first() else return
  last = neighbors[neighbors.size - 1]
  ends = [first.start, first.end(), last.start, last.end()]
  (left, right) = span_of(ends.map(end => end.x), picture.width)
  (top, bottom) = span_of(ends.map(end => end.y), picture.height)

  // The lines cross each row this much further right than the row before.
  lean = first.step.x / if first.step.y.abs() < 1e-4 { 1e-4 } else { first.step.y }
  one = first.start.x + (F64(top) - first.start.y) * lean
  other = last.start.x + (F64(top) - last.start.y) * lean
  slack = reach * (1.0 + lean.abs())
  var from = min(one, other) - slack, to = max(one, other) + slack
  for row in top..bottom {
    fetch_run(picture, row, from.to_int_clamped(left, right), to.to_int_clamped(left, right))
    (from, to) = (from + lean, to + lean)
  }
}

fn span_of(places: [F64], size: Side) -> (Side, Side) {
  claim result.0 <= result.1

  low = ((places.min() else 0.0) - reach).to_int_clamped(0, size)
  (low, ((places.max() else 0.0) + reach).to_int_clamped(low, size))
}

inline fn fetch_run(picture: Layer, row: Int, from: Int, to: Int) {
  (y, x) = if picture.is_turned {
    (picture.height - 1 - row, picture.width - to)
  } else {
    (row, from)
  }

  start = picture.shrink() * (y * picture.stride + x)
  end = start + picture.shrink() * (to - from)

  // A halved layer's row is two of the photo's. Otherwise this asks for the same one twice.
  below = Int(picture.is_halved) * picture.stride
  for at in start..end by cache_line {
    picture.pixels.prefetch(at)
    picture.pixels.prefetch(at +% below)
  }

  picture.pixels.prefetch(end)
  picture.pixels.prefetch(end +% below)
}
