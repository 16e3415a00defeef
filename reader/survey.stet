// Goes over a photo at every scale, and collects what the scan lines of each striped area saw.

must not panic

import parallel
import ../code/number { Number }
import ./areas { Area }
import ./layer { Layer, alike, max_side }
import ./photo { Photo }
import ./sweep { Depth, Sighting, Sweep }
import ./tensors { tile_size }
import ./tiles { Measured, can_measure }
import ./votes { is_crowded, supports }

// `quarters` has the photo at a quarter of its size, at a sixteenth, and so on. The scales between
// those are halved layers.
pub type Survey { pub readonly sweeps: List<Sweep>, quarters: List<Photo>, is_turned: Bool }

// Whether two separate lines of one sweep saw each symbol of the number's label.
pub spec fn Survey.supports(self, number: Number) -> Bool {
  any one in @sweeps { supports(one.ballots, number) }
}

pub spec fn Survey.is_crowded(self) -> Bool {
  any one in @sweeps { is_crowded(one.ballots) }
}

// Whether each sweep is of this photo, at the sweep's own scale. The photo itself is at `depth`.
pub spec fn Survey.is_of(self, picture: Photo, depth: Int) -> Bool {
  every one in @sweeps {
    0 <= depth <= one.depth
      and @at_depth(picture, one.depth - depth) is some(scaled)
      and one.is_of(scaled)
  }
}

// Tiles and scan lines don't fall on the same pixels of a photo that's been turned, so a label
// that's barely legible could read one way up and not the other. Scanning the same twin either way
// rules that out.
pub fn survey(picture: Photo) -> Survey {
  claim result.is_of(picture, 0)

  survey_from(picture, photo.needs_turning(picture), 0)
}

// While some cores sweep this photo and its halving, others go on to its quarter.
fn survey_from(picture: Photo, is_turned: Bool, depth: Depth) -> Survey {
  proved require depth == 0 or picture.width <= max_side >> depth

  claim result.is_of(picture, depth) and result.is_turned == is_turned
  decreases 32 - depth

  if not has_room(picture.width, picture.height) {
    return Survey { sweeps: [], quarters: [], is_turned }
  }

  whole = Layer.of(picture, is_turned)
  prove depth <= 22 and picture.width / 4 <= max_side >> (depth + 2) by { cases depth }

  // Room for the quarter is found before the small lists that would break it up. Otherwise the heap
  // grows by its size again and again.
  var room = List<u8>()
  room.reserve_exact(whole.width / 4 * (whole.height / 4))
  measured = tiles.measure(whole)
  (found, (quarter, rest)) = parallel.both_complete(
    () => sweep_both(whole, measured, depth),
    () => {
      smaller = measured.quarter(room.take())
      below = survey_from(smaller, false, depth + 2)
      (smaller, below)
    },
  )

  join(found, is_turned, quarter, rest)
}

fn join(
  take found: List<Sweep>,
  is_turned: Bool,
  take quarter: Photo,
  take rest: Survey,
) -> Survey {
  var sweeps = found, quarters = take rest.quarters
  sweeps.append(take rest.sweeps)
  quarters.insert(0, quarter)
  Survey { sweeps, quarters, is_turned }
}

// Sweeps the layer that was measured, and its halving.
fn sweep_both(whole: Layer, measured: Measured, depth: Depth) -> List<Sweep> {
  proved require not whole.is_halved, depth < 32

  claim every one in result {
    one.depth == depth and one.is_of(whole) or one.depth == depth + 1 and one.is_of(whole.halved())
  }

  var (large, small) = parallel.both_complete(
    () => sweep_each(whole, areas.find(measured.grid(false)), depth),
    () => sweep_each(whole.halved(), areas.find(measured.grid(true)), depth + 1),
  )

  large.append(small)
  large
}

fn sweep_each(picture: Layer, all: [Area], depth: Depth) -> List<Sweep> {
  claim every one in result { one.depth == depth and one.is_of(picture) }

  present(try_each(picture, all, depth))
}

fn try_each(picture: Layer, all: [Area], depth: Depth) -> List<Sweep?> {
  parallel.map(all, area => Sweep.of(picture, depth, area))
}

fn present<T>(take all: List<T?>) -> List<T> {
  var found = List<T>()
  for maybe in take all {
    if take maybe is some(item) { found.push(item) }
  }

  found
}

// Returns the photo that was surveyed at one of its scales, or none if it didn't get that far.
pub fn Survey.at_depth(self, picture: Photo, depth: Int) -> Layer? {
  if not (0 <= depth < 2 * @quarters.size) { return none }

  source = if depth < 2 { picture } else { @quarters[depth / 2 - 1] }
  if max(source.width, source.height) > max_side { return none }

  whole = Layer.of(source, @is_turned and depth < 2)
  if depth % 2 == 1 { whole.halved() } else { whole }
}

// Whether a row of tiles fits, which is the least in which anything could be found, and positions
// in the photo fit the sampler.
fn has_room(width: Size, height: Size) -> Bool {
  tile_size + 2 <= min(width, height) and max(width, height) <= max_side
}

// `brightness` is the photo's mean gray level.
pub data Description { sightings: List<Sighting>, brightness: Int }

// Takes a closer look at the photo that was surveyed. Only one that gave no number needs it.
pub fn Survey.describe(self, picture: Photo) -> Description {
  proved require @is_of(picture, 0)

  Description { sightings: present(@sightings(picture)), brightness: @brightness(picture) }
}

fn Survey.sightings(self, picture: Photo) -> List<Sighting?> {
  proved require @is_of(picture, 0)

  parallel.filled_by(@sweeps.size, at => @sighting(picture, at))
}

fn Survey.sighting(self, picture: Photo, at: Size) -> Sighting? {
  proved require @is_of(picture, 0), at < @sweeps.size

  @sweeps[at].sighting(@at_depth(picture, @sweeps[at].depth) else never)
}

// Measures the first scale that had no room.
fn Survey.brightness(self, picture: Photo) -> Int {
  if @at_depth(picture, 2 * @quarters.size - 1) is some(half)
      and not has_room(half.width, half.height) {
    return mean(half.render().pixels)
  }

  mean(if @quarters.last() is some(smallest) { smallest.pixels } else { picture.pixels })
}

fn mean(pixels: [u8]) -> Int { pixels.sum(gray => Int(gray)) / max(pixels.size, 1) }
