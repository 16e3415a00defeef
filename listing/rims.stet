// Finds where a label's bars end. In a poor photo, scan lines may only read a band of them.
//
// Each symbol's stripes are followed both ways. A smudge may stop some early, and those that the
// next label shares run on into it, but the rest end along a straight rim.

import ../code/stripes { symbol_modules }
import ../code/symbols { Place, min_symbols, place_count }
import ../reader/tracks { Course }
import ../reader/vector { Vector }
import ./frame { Spot }
import ./region { Region }

// These are in modules. A symbol's outermost spot may only graze its bars, so a track starts
// further in. It has stopped short or run on if it ends `tolerance` from the rim.
const stride = 2.0
const inset = 4.0
const tolerance = 4.0

table Way | sign: F64 {
  up      | -1.0
  down    | 1.0
}

// A symbol to follow, one way along its bars.
pub type Route { place: Place, way: Way, pub readonly course: Course }

pub fn plan(bars: Region) -> List<Route> {
  var routes = List<Route>()
  for place in 0..place_count {
    seen = bars.spots.filter_map(spot => if spot.place == place { spot.point } else { none })
    (lengthwise, down) = bars.axes_at(seen.get(seen.size / 2) else continue)
    for way in Way.all {
      outermost = seen.max_by(point => way.sign * point.dot(down)) else continue
      wanted = outermost.minus(down.times(way.sign * inset))
      course = Course {
        center: seen.min_by(point => point.minus(wanted).dot(down).abs()) else continue,
        span: lengthwise.times(F64(symbol_modules)),
        stride: down.times(way.sign * stride),
        is_loose: bars.is_rippled,
      }

      routes.push(Route { place, way, course })
    }
  }

  routes
}

// Returns the region as far as each rim that shows. It takes the points along each of its routes.
pub fn fit(bars: Region, routes: [Route], followed: [List<Vector>]) -> Region {
  require followed.size == routes.size

  var spots = copy bars.spots, has_rim = false, all_trails = List<Spot>()
  for way in Way.all {
    var trails = List<List<Spot>>()
    for at, route in routes {
      if route.way == way {
        trails.push(followed[at].map(point => Spot { place: route.place, point }))
      }
    }

    for trail in trails { all_trails.extend(trail) }
    outward = bars.across().quarter_turn().times(way.sign * bars.module_size())
    rim = Rim.find(trails.filter_map(trail => trail.last()?.point), outward) else continue
    for trail in trails { add_trail(trail, rim, edit spots) }
    has_rim = true
  }

  var fitted = if has_rim { bars.from_rim_to_rim(spots) } else { bars }
  fitted.trails = all_trails
  fitted.ends = followed.filter_map(points => points.last())
  fitted.is_rippled = followed.any(points => bends(points))
  fitted
}

// On a flat label, a track keeps within this share of a stride of a straight line.
const max_sway = 0.4

fn bends(points: [Vector]) -> Bool {
  [first, .., last] = points else return false
  chord = last.minus(first)
  sideways = chord.quarter_turn().times(F64(points.size - 1) / chord.dot(chord))
  points.any(point => point.minus(first).dot(sideways).abs() > max_sway)
}

fn add_trail(trail: [Spot], rim: Rim, edit spots: List<Spot>) {
  end = trail.last() else return
  if rim.excess(end.point) <= tolerance { return spots.extend(trail) }

  // Stripes that go on well past where they were read are the next label's. Lines that ran askew
  // may have read a little of those too.
  if F64(trail.size - 1) * stride > inset + tolerance {
    spots.retain(spot => spot.place != end.place or rim.excess(spot.point) <= 0.0)
  }

  spots.extend(trail.filter(spot => rim.excess(spot.point) <= 0.0))
}

type Rim { through: Vector, modules_per_pixel: Vector }

// Here and below, `outward` goes one module along the bars, and away from the label's middle.
fn Rim.between(one: Vector, other: Vector, outward: Vector) -> Rim {
  normal = other.minus(one).quarter_turn()
  Rim { through: one, modules_per_pixel: normal.times(1.0 / normal.dot(outward)) }
}

// How many modules the point is past the rim.
fn Rim.excess(self, point: Vector) -> F64 { point.minus(@through).dot(@modules_per_pixel) }

// Running on is commoner than stopping short, and so costs less.
fn Rim.cost(self, end: Vector) -> F64 {
  excess = @excess(end)
  min(excess.abs(), tolerance) * if excess < 0.0 { 3.0 } else { 1.0 }
}

// A line from one label's rim to the next one's may pass near three ends.
const min_ends = 4

// Returns the line through two of the ends that's nearest to the rest, if enough are on it. Five
// have to get that far, since no two labels share five symbols, and one more for each that doesn't.
fn Rim.find(ends: [Vector], outward: Vector) -> Rim? {
  var best: Rim? = none, least = F64.infinity()
  for at, one in ends {
    for other in ends[at + 1..] {
      line = Rim.between(one, other, outward)
      cost = ends.sum(end => line.cost(end))
      if cost < least { (best, least) = (line, cost) }
    }
  }

  rim = try best
  short_count = ends.count(end => rim.excess(end) <= -tolerance)
  is_shown = ends.count(end => rim.excess(end).abs() <= stride) >= min_ends
    and ends.size - short_count >= min_symbols + short_count
  if is_shown { rim } else { none }
}
