// What an area's stripes look like, whether or not they can be read. Advice is chosen from this.

import ./layer { Side }

import ./interpolate { Level, levels_per_gray }
import ./lines { Line }

// Measured on one scan line. Sizes are in pixels of the original photo.
pub data Look {
  stripe_count: Size,
  // Whether the stripes' widths vary as a label's do, and a fence's or a grille's don't.
  is_irregular: Bool,
  // The median width of a bar and the space after it. On a label that's about four modules.
  period: F64,
  // The gray level of the lightest space.
  lightest: F64,
  // The gray levels between the darkest bar and the lightest space.
  contrast: F64,
  // How far the steepest edge would take to go from the one to the other.
  edge_width: F64,
  // Whether the stripes go on to the rim of the photo.
  reaches_frame: Bool,
}

// `scale` is how many of the original's pixels one sample stands for.
pub fn measure(
  width: Side,
  height: Side,
  line: Line,
  levels: [Level],
  edges: [F64],
  scale: F64,
) -> Look {
  require edges.size >= 4

  periods = List.filled_by(edges.size - 2, at => edges[at + 2] - edges[at])
  period = periods.sorted()[periods.size / 2]
  typical = periods.count(other => other.is_near(period, 0.15 * period))

  (first, last) = (edges[0].floor(), edges[edges.size - 1])
  var darkest = levels_per_gray * 255, lightest = 0, steepest = 1
  for at in 1..levels.size - 1 {
    if not (first <= F64(at) <= last) { continue }
    (darkest, lightest) = (min(darkest, Int(levels[at])), max(lightest, Int(levels[at])))
    steepest = max(steepest, Int(levels[at + 1] - levels[at - 1]).abs())
  }

  Look {
    stripe_count: edges.size - 1,
    is_irregular: 2 * typical < periods.size,
    period: period * scale,
    lightest: F64(lightest) / F64(levels_per_gray),
    contrast: F64(lightest - darkest) / F64(levels_per_gray),
    edge_width: 2.0 * F64(lightest - darkest) / F64(steepest) * scale,
    reaches_frame: is_outside(width, height, line, edges[0] - 1.5 * period - 4.0)
      or is_outside(width, height, line, edges[edges.size - 1] + 1.5 * period + 4.0),
  }
}

fn is_outside(width: Side, height: Side, line: Line, position: F64) -> Bool {
  point = line.start.plus(line.step.times(position))
  not (0.0 < point.x < F64(width - 1) and 0.0 < point.y < F64(height - 1))
}
