// Goes over a photo at every scale, and collects what the scan lines of each striped area saw.

import parallel
import ../code/number { Number }
import ../code/stripes { label_modules }
import ./areas { Area }
import ./ballots { Ballot, Caster }
import ./edges { EdgeFinder, Filter }
import ./layer { Layer, max_side }
import ./interpolate { Level }
import ./levels
import ./lines { Line }
import ./look { Look }
import ./photo { Photo }
import ./prefetch
import ./tensors { tile_size }
import ./tiles
import ./votes { is_crowded, supports }

// The ballots of one set of parallel lines. Lines of different sweeps may cross the same pixels, so
// they're never pooled together.
pub type Sweep {
  pub readonly ballots: List<Ballot>,
  // None if the ballots are too crowded to pool.
  pub readonly numbers: List<Number>?,
  // How many times the photo had been halved.
  depth: Size,
  tile_count: Size,
  probes: List<Line>,
}
  claim (@numbers is none) == is_crowded(@ballots)
  claim if @numbers is some(numbers) {
    every number: Number { numbers.has(number) == supports(@ballots, number) }
  }

// `quarters` has the photo at a quarter of its size, at a sixteenth, and so on. The scales between
// those are halved layers.
pub type Survey { pub readonly sweeps: List<Sweep>, quarters: List<Photo>, is_turned: Bool }

// Whether two separate lines of one sweep saw each symbol of the number's label.
pub spec fn Survey.supports(self, number: Number) -> Bool {
  any sweep in @sweeps { supports(sweep.ballots, number) }
}

pub spec fn Survey.is_crowded(self) -> Bool {
  any sweep in @sweeps { is_crowded(sweep.ballots) }
}

// Labels with wider modules than this, in pixels, are also read from the next smaller photo.
const max_module_size = 4.0

// An area with fewer edges across it than this is a crease or a tape, and isn't worth a sweep.
const min_edges = 12

// A core takes this much of a sweep at a time. Neighboring lines share much of their memory.
const samples_per_job = 8000

// Tiles and scan lines don't fall on the same pixels of a photo that's been turned, so a label
// that's barely legible could read one way up and not the other. Scanning the same twin either way
// rules that out.
pub fn survey(picture: Photo) -> Survey { survey_from(picture, photo.needs_turning(picture), 0) }

// While some cores sweep this photo and its halving, others go on to its quarter.
fn survey_from(picture: Photo, is_turned: Bool, depth: Size) -> Survey {
  if not has_room(picture.width, picture.height) {
    return Survey { sweeps: [], quarters: [], is_turned }
  }

  whole = Layer.of(picture, is_turned)

  // Room for the quarter is found before the small lists that would break it up. Otherwise the heap
  // grows by its size again and again.
  (width, height) = (picture.width / 4, picture.height / 4)
  var pixels = List<u8>()
  pixels.reserve_exact(width * height)
  measured = tiles.measure(whole)
  (found, smaller) = parallel.both_complete(
    () => parallel.filled_by(2, halvings => {
      scaled = if halvings == 1 { whole.halved() } else { whole }
      parallel.map(
        areas.find(measured.grid(halvings == 1)),
        area => sweep_area(scaled, depth + halvings, area),
      )
    }),
    () => {
      quarter = measured.quarter(pixels.take())

      // allow(may-not-terminate): each call has a photo a quarter as wide, until none has room.
      var rest = survey_from(quarter, false, depth + 2)
      rest.quarters.insert(0, quarter)
      rest
    },
  )

  var sweeps = List<Sweep>()
  for at_one_scale in take found {
    for maybe in take at_one_scale {
      if take maybe is some(sweep) { sweeps.push(sweep) }
    }
  }

  sweeps.append(take smaller.sweeps)
  Survey { sweeps, quarters: take smaller.quarters, is_turned }
}

fn Survey.at_depth(self, picture: Photo, depth: Size) -> Layer {
  whole = if depth < 2 { Layer.of(picture, @is_turned) } else { Layer.of(@quarters[depth / 2 - 1]) }
  if depth % 2 == 1 { whole.halved() } else { whole }
}

// Whether a row of tiles fits, which is the least in which anything could be found, and positions
// in the photo fit the sampler.
fn has_room(width: Size, height: Size) -> Bool {
  tile_size + 2 <= min(width, height) and max(width, height) <= max_side
}

// Tries a few lines first, and returns none if they all have too few stripes for a label.
fn sweep_area(picture: Layer, depth: Size, area: Area) -> Sweep? {
  shear = area.shear()
  all = lines.sweep(picture.width, picture.height, area, shear, 24.0)
  var probes = List<Line>()
  for at in all.size / 8..all.size by 1 + all.size / 4 { probes.push(all[at]) }
  if not has_stripes(picture, probes) { return none }

  // A smudge may have cut the area off from the rest of its label.
  (first, last) = area.extent(area.across)
  margin = max(40.0, max_module_size * F64(label_modules) - (last - first))
  swept = lines.sweep(picture.width, picture.height, area, shear, margin)
  share = max(swept.size * samples_per_job / (swept.sum(line => line.count) + 1), 1)
  cast = parallel
    .filled_by(swept.size.ceil_div(share), job => {
      scan(picture, swept.chunk_up_to(job, share), job * share)
    })
    .flatten()

  Sweep { numbers: votes.pool(cast), ballots: cast, depth, tile_count: area.centers.size, probes }
}

fn has_stripes(picture: Layer, probes: [Line]) -> Bool {
  var grays = List<Level>(), finder = EdgeFinder()
  for line in probes {
    levels.sample(line, picture, edit grays)
    finder.run(grays, :smooth)
    if finder.edges().size >= min_edges { return true }
  }

  false
}

// `first` is the number of the first of these lines in its sweep.
fn scan(picture: Layer, some_lines: [Line], first: Int) -> List<Ballot> {
  var grays = List<Level>(), finder = EdgeFinder(), caster = Caster()
  prefetch.fetch_under(some_lines, picture)
  for at, line in some_lines {
    levels.sample(line, picture, edit grays)
    for filter in Filter.all {
      finder.run(grays, filter)
      caster.cast(first + at, finder.fenced())
    }
  }

  caster.ballots
}

// What advice needs to know of a sweep. `size` is how many of the original's pixels its area
// covers.
pub data Sighting { ballots: List<Ballot>, look: Look, size: F64 }

// `brightness` is the photo's mean gray level.
pub data Description { sightings: List<Sighting>, brightness: Int }

// Takes a closer look at the photo that was surveyed. Only one that gave no number needs it.
pub fn Survey.describe(self, picture: Photo) -> Description {
  sightings = parallel.map(@sweeps, sweep => sweep.sighting(@at_depth(picture, sweep.depth)))
  Description { sightings, brightness: @brightness(picture) }
}

// Measures the first scale that had no room.
fn Survey.brightness(self, picture: Photo) -> Int {
  smallest = @quarters.last() else return mean(picture.pixels)
  half = @at_depth(picture, 2 * @quarters.size - 1)
  if has_room(half.width, half.height) { mean(smallest.pixels) } else { mean(half.render().pixels) }
}

fn mean(pixels: [u8]) -> Int { pixels.sum(gray => Int(gray)) / max(pixels.size, 1) }

// Describes the probe with the most stripes.
fn Sweep.sighting(self, picture: Layer) -> Sighting {
  scale = F64(1 << @depth)
  var grays = List<Level>(), finder = EdgeFinder(), best: Look? = none, needed = min_edges
  for line in @probes {
    levels.sample(line, picture, edit grays)
    finder.run(grays, :smooth)
    if finder.edges().size >= needed {
      best = look.measure(picture.width, picture.height, line, grays, finder.edges(), scale)
      needed = finder.edges().size + 1
    }
  }

  Sighting {
    ballots: @ballots,
    look: best else panic("an area is only swept if a probe has enough edges"),
    size: F64(@tile_count) * (F64(tile_size) * scale).powi(2),
  }
}
