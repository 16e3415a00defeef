// Goes over a photo at every scale, and collects what the scan lines of each striped area saw.

part proofs/survey

import parallel
import ../code/number { Number }
import ./center { Stretch }
import ./layer { Layer, alike, max_side }
import ./leads { is_seen_whole }
import ./photo { Photo }
import ./plans { Plan }
import ./sweep { Depth, Profile, Sighting, Sweep }
import ./tensors { tile_size }
import ./tiles { Measured, can_measure }
import ./tracks { Course }
import ./vector { Vector }
import ./votes { is_crowded, supports }

// `quarters` has the photo at a quarter of its size, at a sixteenth, and so on. The scales between
// those are halved layers.
pub type Survey {
  pub readonly sweeps: List<Sweep>,
  quarters: List<Photo>,
  pub readonly is_turned: Bool,
}

// Whether two separate lines of one sweep saw each symbol of the number's label.
pub spec fn Survey.supports(self, number: Number) -> Bool {
  any one in @sweeps { supports(one.ballots, number) }
}

pub spec fn Survey.is_crowded(self) -> Bool {
  any one in @sweeps { is_crowded(one.ballots) }
}

// Whether the reader may not overlook this number. That's any that's supported, but in a crowded
// photo one line has to have seen all of it too.
pub spec fn Survey.must_count(self, number: Number) -> Bool {
  any one in @sweeps {
    supports(one.ballots, number) and (not @is_crowded() or is_seen_whole(one.ballots, number))
  }
}

// Whether each sweep is of this photo, at the sweep's own scale.
pub spec fn Survey.is_of(self, picture: Photo) -> Bool {
  every one in @sweeps {
    @at_depth(picture, one.depth) is some(scaled) and one.is_of(scaled)
  }
}

// Tiles and scan lines don't fall on the same pixels of a photo that's been turned, so a label
// that's barely legible could read one way up and not the other. Scanning the same twin either way
// rules that out.
pub fn survey(picture: Photo) -> Survey { survey_as(picture, photo.needs_turning(picture)) }

// While some cores sweep the photo and its halving, others go on to the smaller scales.
fn survey_as(picture: Photo, is_turned: Bool) -> Survey {
  claim result.is_of(picture) and result.is_turned == is_turned
  claim if has_room(picture.width, picture.height) {
    is_made_from(result, Layer.of(picture, is_turned))
  } else {
    result.sweeps.is_empty() and result.quarters.is_empty()
  }

  if not has_room(picture.width, picture.height) {
    return Survey { sweeps: [], quarters: [], is_turned }
  }

  // Room for the quarter is found before the small lists that would break it up. Otherwise the heap
  // grows by its size again and again.
  whole = Layer.of(picture, is_turned)
  var room = List<u8>()
  room.reserve_exact(whole.width / 4 * (whole.height / 4))
  measured = tiles.measure(whole)
  var (sweeps, rest) = parallel.both_complete(
    () => sweep_both(whole, measured, 0),
    () => survey_smaller(measured, room.take()),
  )

  sweeps.append(take rest.sweeps)
  Survey { sweeps, quarters: take rest.quarters, is_turned }
}

// Whether it joins the sweeps of this layer and its halving to those of the smaller scales.
spec fn is_made_from(seen: Survey, whole: Layer) -> Bool {
  can_measure(whole)
    and sweep_both(whole, tiles.measure(whole), 0) returns _
    and survey_smaller(tiles.measure(whole), []) returns _
    and identical(
      seen.sweeps,
      sweep_both(whole, tiles.measure(whole), 0) + survey_smaller(tiles.measure(whole), []).sweeps,
    )
    and seen.quarters == survey_smaller(tiles.measure(whole), []).quarters
}

// The sweeps of the scales from a quarter down, and their photos.
type Smaller { sweeps: List<Sweep>, quarters: List<Photo> }

spec fn is_sweep_of(one: Sweep, quarters: [Photo]) -> Bool {
  2 <= one.depth < 2 * quarters.size
    and max(quarters[one.depth / 2 - 1].width, quarters[one.depth / 2 - 1].height) <= max_side
    and is_sweep_at(one, Layer.of(quarters[one.depth / 2 - 1]), one.depth / 2 * 2)
}

// A photo of `max_side` has no room after it's been quartered this many times.
const max_quarters = 11

// Sweeps all the scales from a quarter down. The first quarter's pixels go in `room`.
fn survey_smaller(first: Measured, take room: List<u8>) -> Smaller {
  claim result.quarters.size > 0
    and every one in result.sweeps { is_sweep_of(one, result.quarters) }

  var quarters: List<Photo> = [first.quarter(room)], measures = List<Measured>()
  for at in 0..max_quarters {
    invariant every quarter in quarters { max(quarter.width, quarter.height) <= max_side }

    if not has_room(quarters[at].width, quarters[at].height) { break }
    measures.push(tiles.measure(Layer.of(quarters[at])))
    quarters.push(measures[at].quarter([]))
  }

  found = parallel.filled_by(measures.size, at => sweep_quarter(quarters, measures, at))
  Smaller { sweeps: found.flatten(), quarters }
}

fn sweep_quarter(quarters: [Photo], measures: [Measured], at: Size) -> List<Sweep> {
  require at < measures.size < quarters.size, at < max_quarters
  require max(quarters[at].width, quarters[at].height) <= max_side

  claim every one in result { is_sweep_of(one, quarters) }

  sweep_both(Layer.of(quarters[at]), measures[at], 2 * at + 2)
}

// Whether it's a sweep of this layer or of its halving.
spec fn is_sweep_at(one: Sweep, whole: Layer, depth: Int) -> Bool {
  not whole.is_halved
    and (one.depth == depth and one.is_of(whole)
      or one.depth == depth + 1 and one.is_of(whole.halved()))
}

// Sweeps the layer that was measured, and its halving.
fn sweep_both(whole: Layer, measured: Measured, depth: Depth) -> List<Sweep> {
  proved require not whole.is_halved, depth < 32

  claim every one in result { is_sweep_at(one, whole, depth) }

  // These name its parts, so that a proof can compare two calls.
  claim sweep_each(whole, plans.make(measured.grid(false)), depth) returns _
  claim sweep_each(whole.halved(), plans.make(measured.grid(true)), depth + 1) returns _
  claim identical(
    result,
    sweep_each(whole, plans.make(measured.grid(false)), depth)
      + sweep_each(whole.halved(), plans.make(measured.grid(true)), depth + 1),
  )

  var (large, small) = parallel.both_complete(
    () => sweep_each(whole, plans.make(measured.grid(false)), depth),
    () => sweep_each(whole.halved(), plans.make(measured.grid(true)), depth + 1),
  )

  large.append(small)
  large
}

fn sweep_each(picture: Layer, all: [Plan], depth: Depth) -> List<Sweep> {
  claim every one in result { one.depth == depth and one.is_of(picture) }

  present(try_each(picture, all, depth))
}

fn try_each(picture: Layer, all: [Plan], depth: Depth) -> List<Sweep?> {
  claim result.size == all.size
  claim every at, plan in all {
    Sweep.of(picture, depth, plan) returns _
      and identical(result[at], Sweep.of(picture, depth, plan))
  }

  parallel.map(all, plan => Sweep.of(picture, depth, plan))
}

// Whether it's a sweep of the surveyed photo at one of its scales, though maybe not the survey's
// own.
pub spec fn Survey.could_have(self, one: Sweep, picture: Photo) -> Bool {
  @at_depth(picture, one.depth) is some(scaled) and one.is_of(scaled)
}

pub spec fn Survey.has_scales_of(self, other: Survey) -> Bool {
  @quarters == other.quarters and @is_turned == other.is_turned
}

// Adds more sweeps of the photo that was surveyed, each at its own scale.
pub fn Survey.with_sweeps(take self, picture: Photo, all: [(Depth, Plan)]) -> Survey {
  proved require @is_of(picture)

  claim result.is_of(picture) and result.has_scales_of(old self)
  claim result.sweeps.size >= (old self).sweeps.size
  claim (old self).sweep_more(picture, all) returns _
  claim identical(result.sweeps, (old self).sweeps + (old self).sweep_more(picture, all))

  more = @sweep_more(picture, all)
  var seen = self
  seen.sweeps.append(more)
  seen
}

fn Survey.sweep_more(self, picture: Photo, all: [(Depth, Plan)]) -> List<Sweep> {
  claim every one in result { @could_have(one, picture) }

  present(@try_more(picture, all))
}

fn Survey.try_more(self, picture: Photo, all: [(Depth, Plan)]) -> List<Sweep?> {
  claim result.size == all.size
  claim every at, wanted in all {
    @try_one(picture, wanted.0, wanted.1) returns _
      and identical(result[at], @try_one(picture, wanted.0, wanted.1))
  }

  parallel.map(all, wanted => @try_one(picture, wanted.0, wanted.1))
}

fn Survey.try_one(self, picture: Photo, depth: Depth, plan: Plan) -> Sweep? {
  claim if result is some(one) { @could_have(one, picture) }

  Sweep.of(try @at_depth(picture, depth), depth, plan)
}

// Leaves out the nones.
fn present<T>(take all: List<T?>) -> List<T> {
  var found = List<T>()
  for maybe in take all {
    if take maybe is some(item) { found.push(item) }
  }

  found
}

// Returns the photo that was surveyed at one of its scales, or none if it didn't get that far.
pub fn Survey.at_depth(self, picture: Photo, depth: Int) -> Layer? {
  if not (0 <= depth < 2 * @quarters.size) { return none }

  source = if depth < 2 { picture } else { @quarters[depth / 2 - 1] }
  if max(source.width, source.height) > max_side { return none }

  whole = Layer.of(source, @is_turned and depth < 2)
  if depth % 2 == 1 { whole.halved() } else { whole }
}

// Whether a row of tiles fits, which is the least in which anything could be found, and positions
// in the photo fit the sampler.
fn has_room(width: Size, height: Size) -> Bool {
  tile_size + 2 <= min(width, height) and max(width, height) <= max_side
}

// `brightness` is the photo's mean gray level.
pub data Description { sightings: List<Sighting>, brightness: Int }

// Takes a closer look at the photo that was surveyed. Only one that gave no number needs it.
pub fn Survey.describe(self, picture: Photo) -> Description {
  proved require @is_of(picture)

  Description { sightings: present(@sightings(picture)), brightness: @brightness(picture) }
}

fn Survey.sightings(self, picture: Photo) -> List<Sighting?> {
  proved require @is_of(picture)

  claim result.size == @sweeps.size
  claim every at in 0..@sweeps.size {
    @sighting(picture, at) returns _ and identical(result[at], @sighting(picture, at))
  }

  parallel.filled_by(@sweeps.size, at => @sighting(picture, at))
}

fn Survey.sighting(self, picture: Photo, at: Size) -> Sighting? {
  proved require @is_of(picture), at < @sweeps.size

  @sweeps[at].sighting(@at_depth(picture, @sweeps[at].depth) else never)
}

// Samples one line of one of the sweeps again, or returns none if there's no such line.
pub fn Survey.profile(self, picture: Photo, at: Size, line: Int) -> Profile? {
  proved require @is_of(picture)

  swept = try @sweeps.get(at)
  swept.profile(@at_depth(picture, swept.depth) else never, line)
}

// Follows some of the photo's stripes. It finds none at a scale that the survey didn't reach.
pub fn Survey.follow(self, picture: Photo, course: Course) -> List<Vector> {
  tracks.follow(@at_depth(picture, course.depth()) else return [], course)
}

// Returns each row of stripes that the photo's center is in, at any of its scales.
pub fn Survey.center_stripes(self, picture: Photo) -> List<Stretch> {
  @stripes_by_depth(picture).flatten()
}

fn Survey.stripes_by_depth(self, picture: Photo) -> List<List<Stretch>> {
  claim result.size == 2 * max_quarters
  claim every depth in 0..2 * max_quarters {
    @stripes_at(picture, depth) returns _ and identical(result[depth], @stripes_at(picture, depth))
  }

  List.filled_by(2 * max_quarters, depth => @stripes_at(picture, depth))
}

fn Survey.stripes_at(self, picture: Photo, depth: Depth) -> List<Stretch> {
  center.stripes(@at_depth(picture, depth) else return [], center_of(picture), F64(1 << depth))
}

fn center_of(picture: Photo) -> Vector {
  Vector { x: F64(picture.width) / 2.0, y: F64(picture.height) / 2.0 }
}

// Measures the first scale that had no room.
fn Survey.brightness(self, picture: Photo) -> Int {
  if @at_depth(picture, 2 * @quarters.size - 1) is some(half)
      and not has_room(half.width, half.height) {
    return mean(half.render().pixels)
  }

  mean(if @quarters.last() is some(smallest) { smallest.pixels } else { picture.pixels })
}

fn mean(pixels: [u8]) -> Int { pixels.sum(gray => Int(gray)) / max(pixels.size, 1) }
