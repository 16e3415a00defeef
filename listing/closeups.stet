// Plans a sweep of its own for a label that the survey only saw coarsely.
//
// A label that shares an area with a mat, a tape or other labels gets few lines, which may run
// askew. They're enough to find it, but not always to read it, or to place its corners.

import ../code/stripes { label_modules }
import ../reader/areas { Area }
import ../reader/plans { Plan }
import ../reader/sweep { Depth }
import ../reader/vector { Vector }
import ./entries { Entry }
import ./region { Region, bar_height }

pub fn plan_all(found: [Entry]) -> List<(Depth, Plan)> {
  found.filter_map(label => if label.face.is_coarse { plan(label.face.region) } else { none })
}

fn plan(bars: Region) -> (Depth, Plan) {
  depth = depth_for(bars.module_size())

  // The region may be only a band of the label.
  reach = max(bars.height(), bar_height) / 2.0 + 4.0
  (head, tail) = (bars.midline(0.0), bars.midline(F64(label_modules)))
  across = bars.across()
  down = across.quarter_turn().times(reach * bars.module_size())
  corners = [head.minus(down), head.plus(down), tail.minus(down), tail.plus(down)]

  // These are half a pixel from where `to_layer` would put them, which the reach has room for.
  area = Area { centers: corners.map(corner => corner.times(1.0 / F64(1 << depth))), across }
  (depth, Plan { area, shear: shear_of(tail.minus(head), across) })
}

fn shear_of(length: Vector, across: Vector) -> F64 {
  length.dot(across.quarter_turn()) / length.dot(across)
}

// Returns the smallest scale that leaves a module three pixels, or else the photo's own.
fn depth_for(module_size: F64) -> Depth { (module_size / 3.0).log2().to_int_clamped(0, 32) }

expect [1.5, 5.9, 6.0, 25.0].map(depth_for) == [0, 0, 1, 3]
