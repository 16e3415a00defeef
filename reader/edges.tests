import random
import ../reference/plain

fn edges_of(levels: [Level], filter: Filter) -> List<F64> {
  var finder = EdgeFinder()
  finder.run(List.filled_by(300, at => i16(at % 4 * 1000)), filter)  // This mustn't leave a trace.
  finder.run(levels, filter)
  finder.edges().list()
}

test "the vector filter agrees with a plain one" (
  size: u8,
  depth: Level,
  filter: Filter,
  seed: Int,
) {
  var rng = random.new(seed)
  levels: List<Level> =
    List.filled_by(size, at => i16(rng.below(1 + depth / (1 + at / 40 % 2 * 7))))
  expect edges_of(levels, filter) == plain.edges_of(levels, filter)
}

test "the steepest slopes that there can be don't overflow" {
  (filter, width) = (each(Filter.all), each(1..5))
  levels: List<Level> = List.filled_by(60, at => i16(at / width % 2 * 12 * 255))
  expect edges_of(levels, filter) == plain.edges_of(levels, filter)
}

test "a bar's edges are found between samples, in bright light and in dim" {
  (filter, white) = (each(Filter.all), each(3000, 200))
  darkness = List.filled(20, 0) + [1, 4, 4, 4, 4, 4, 4, 2] + List.filled(20, 0)
  levels: List<Level> = darkness.map(quarters => i16(white - white * quarters / 4))
  [start, end] = edges_of(levels, filter) else panic("there should be one bar")
  expect start.is_near(20.25, 0.1) and end.is_near(27.0, 0.1)
}

// A staircase gives a run of summits that all go one way, and that's longer than a vector.
test "only the first of the steepest in a long run is an edge" (filter: Filter, seed: Int) {
  var rng = random.new(seed), levels = List<Level>(), level = 1500 + 1500 * rng.below(2)
  for _ in 0..5 {
    (sign, kinds) = (if level > 1500 { -1 } else { 1 }, 1 + rng.below(9))
    for _ in 0..rng.below(100) {
      level = (level + sign * (24 + rng.below(kinds))).clamp(0, 3060)
      levels.grow_by(5, i16(level))
    }
  }

  expect edges_of(levels, filter) == plain.edges_of(levels, filter)
}

test "a line that is crowded with summits may have any length" {
  for size in 0..200 {
    levels: List<Level> = List.filled_by(size, at => i16([0, 0, 900, 900, 0, 1800][at % 6]))
    expect edges_of(levels, :sharp) == plain.edges_of(levels, :sharp)
  }
}
