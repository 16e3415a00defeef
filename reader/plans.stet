// Chooses the slants at which to sweep each area.
//
// An area's shape gives its label's slant, but only if the label is all that's in it. A tape, a
// shadow's edge, a mat's stripes or another label's may run along the bars, and then they're in the
// area too.

import ./areas { Area }
import ./pieces
import ./tiles { Grid, Tile }

// The lines move `shear` pixels along the bars for each pixel across them.
pub data Plan { area: Area, shear: F64 }

// A label's height is 0.36 of its length. It's under the first of these unless it's steeply
// slanted, and under the second even then.
const max_label_shape = 0.5
const max_slanted_shape = 0.7

// Lines whose shear is out by this much still get from each of a label's guards to its middle.
const max_shear_error = 0.4

// Other edges also turn an area's direction away from its label's, which uses up most of that.
const max_shear_error_among_edges = 0.1

pub fn make(grid: Grid) -> List<Plan> { areas.find(grid).flat_map(plans_for) }

// An area is swept along its long axis. If that would miss a label that faces the camera, it's
// swept straight across too. Any piece of it that could be a label with another slant gets its own
// sweep.
fn plans_for(group: [Tile]) -> List<Plan> {
  var plans = List<Plan>()
  whole = Plan.along(Area.of(group))
  if could_miss_label(whole) { plans.push(Plan { ..whole, shear: 0.0 }) }
  plans.push(whole)

  var missed = pieces.of(group).map(piece => Plan.along(Area.of(piece)))
  missed.retain(piece => piece.is_label_shaped() and not plans.any(plan => plan.runs_along(piece)))
  plans.append(missed)
  plans
}

fn Plan.along(take area: Area) -> Plan { Plan { shear: area.shear(), area } }

fn could_miss_label(plan: Plan) -> Bool {
  plan.shear.abs() > max_shear_error_among_edges
    and plan.area.could_hold_label()
    and (plan.shear.abs() > max_shear_error or plan.height() > max_label_shape * plan.area.length())
}

fn Plan.is_label_shaped(self) -> Bool {
  @area.could_hold_label() and @height() < max_slanted_shape * @area.length()
}

// From its first line to its last, in pixels along the bars.
fn Plan.height(self) -> F64 {
  (top, bottom) = @area.extent(@area.across.quarter_turn().plus(@area.across.times(-@shear)))
  bottom - top
}

// Whether its lines go much the same way as the other's would.
fn Plan.runs_along(self, other: Plan) -> Bool {
  step = @area.across.plus(@area.across.quarter_turn().times(@shear))
  shear = step.dot(other.area.across.quarter_turn()) / step.dot(other.area.across)
  shear.is_near(other.shear, max_shear_error / 2.0)
}
