import random

fn edges_of(levels: [Level], filter: Filter) -> List<F64> {
  var finder = EdgeFinder()
  finder.run(List.filled_by(100, at => i16(at % 4 * 1000)), filter)  // This mustn't leave a trace.
  finder.run(levels, filter)
  finder.edges
}

fn plain_edges(levels: [Level], filter: Filter) -> List<F64> {
  var slopes = List<Int>()
  for at in 2..levels.size - 2 {
    var slope = 0
    for (offset, weight) in [(1, filter.near), (2, filter.far)] {
      slope += Int(weight) * (Int(levels[at + offset]) - Int(levels[at - offset]))
    }

    slopes.push(slope)
  }

  var kept = List<(F64, Int)>()
  for at, slope in slopes {
    nearby = slopes[max(at / 16 * 16 - 16, 0)..min(at / 16 * 16 + 32, slopes.size)]
    if slope.abs() < min_slope or nearby.any(other => slope.abs() < other.abs() / 6) { continue }

    rise = (slope - (slopes.get(at - 1) else 0)) * slope.sign()
    fall = (slope - (slopes.get(at + 1) else 0)) * slope.sign()
    if rise <= 0 or fall < 0 { continue }

    edge = (F64(at + 2) + 0.5 * F64(rise - fall) / F64(rise + fall), slope)
    match kept.last() {
      none => if slope < 0 { kept.push(edge) }
      some((_, last)) if last.sign() != slope.sign() => kept.push(edge)
      some((_, last)) => if slope.abs() > last.abs() { kept[kept.size - 1] = edge }
    }
  }

  kept[..kept.size / 2 * 2].map(edge => edge.0)
}

test "the vector filter agrees with a plain one" (
  size: u8,
  depth: Level,
  filter: Filter,
  seed: Int,
) {
  var rng = random.new(seed)
  levels: List<Level> =
    List.filled_by(size, at => i16(rng.below(1 + depth / (1 + at / 40 % 2 * 7))))
  expect edges_of(levels, filter) == plain_edges(levels, filter)
}

test "the steepest slopes that there can be don't overflow" {
  (filter, width) = (each(Filter.all), each(1..5))
  levels: List<Level> = List.filled_by(60, at => i16(at / width % 2 * 12 * 255))
  expect edges_of(levels, filter) == plain_edges(levels, filter)
}

test "a bar's edges are found between samples, in bright light and in dim" {
  (filter, white) = (each(Filter.all), each(3000, 200))
  darkness = List.filled(20, 0) + [1, 4, 4, 4, 4, 4, 4, 2] + List.filled(20, 0)
  levels: List<Level> = darkness.map(quarters => i16(white - white * quarters / 4))
  [start, end] = edges_of(levels, filter) else panic("there should be one bar")
  expect start.is_near(20.25, 0.1) and end.is_near(27.0, 0.1)
}
