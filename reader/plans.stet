// Chooses the slants at which to sweep each area.
//
// An area's shape gives its label's slant, but only if the label is all that's in it. A tape, a
// shadow's edge or a mat's stripes may run along the bars, and then they're in the area too.

import ./areas { Area }
import ./tiles { Grid }

// The lines move `shear` pixels along the bars for each pixel across them.
pub data Plan { area: Area, shear: F64 }

// A label's height is 0.36 of its length, and under this unless it's steeply slanted.
const max_label_shape = 0.5

// Lines whose shear is out by this much still get from each of a label's guards to its middle.
const max_shear_error = 0.4

// Other edges also turn an area's direction away from its label's, which uses up most of that.
const max_shear_error_among_edges = 0.1

// Each area is swept along its long axis. If that would miss a label that faces the camera, it's
// swept straight across too.
pub fn make(grid: Grid) -> List<Plan> {
  var plans = List<Plan>()
  for area in take areas.find(grid) {
    shear = area.shear()
    if could_miss_label(area, shear) { plans.push(Plan { area, shear: 0.0 }) }
    plans.push(Plan { area, shear })
  }

  plans
}

fn could_miss_label(area: Area, shear: F64) -> Bool {
  if not (shear.abs() > max_shear_error_among_edges and area.could_hold_label()) { return false }

  (top, bottom) = area.extent(area.across.quarter_turn().plus(area.across.times(-shear)))
  shear.abs() > max_shear_error or bottom - top > max_label_shape * area.length()
}
