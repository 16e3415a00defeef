// Goes over a photo at every scale, and collects what the scan lines of each striped area saw.

import parallel
import ../code/number { Number }
import ../code/stripes { label_modules }
import ./areas { Area }
import ./ballots { Ballot, Caster }
import ./edges { EdgeFinder, Filter }
import ./levels { Level }
import ./lines { Line }
import ./look { Look }
import ./photo { Photo }
import ./tiles
import ./votes { supports }

// The ballots of one set of parallel lines. Lines of different sweeps may cross the same pixels, so
// they're never pooled together.
pub type Sweep {
  pub readonly ballots: List<Ballot>,
  pub readonly numbers: List<Number>,
  // How many times the photo had been halved.
  depth: Size,
  tile_count: Size,
  probes: List<Line>,
}
  claim every found in @numbers { supports(@ballots, found) }

// `halvings` has the photo at half its size, at a quarter, and so on.
pub type Survey { pub readonly sweeps: List<Sweep>, halvings: List<Photo>, is_turned: Bool }

// Labels with wider modules than this, in pixels, are also read from the next smaller photo.
const max_module_size = 4.0

// An area with fewer edges across it than this is a crease or a tape, and isn't worth a sweep.
const min_edges = 12

// A core takes this much of a sweep at a time. Neighboring lines share much of their memory.
const samples_per_job = 10000

// Tiles and scan lines don't fall on the same pixels of a photo that's been turned, so a label
// that's barely legible could read one way up and not the other. Scanning the same twin either way
// rules that out.
pub fn survey(picture: Photo) -> Survey { survey_from(picture, photo.needs_turning(picture), 0) }

// While some cores sweep this photo, others go on to the next smaller one.
fn survey_from(picture: Photo, is_turned: Bool, depth: Size) -> Survey {
  if not has_room(picture) { return Survey { sweeps: [], halvings: [], is_turned } }

  (grid, halved) = tiles.measure_and_halve(picture, is_turned)
  (found, smaller) = parallel.both_complete(
    () => parallel.map(areas.find(grid), area => sweep_area(picture, is_turned, depth, area)),
    () => survey_from(halved, is_turned, depth + 1),
  )

  var sweeps = List<Sweep>()
  for maybe in take found {
    if take maybe is some(sweep) { sweeps.push(sweep) }
  }

  var halvings = take smaller.halvings
  sweeps.append(take smaller.sweeps)
  halvings.insert(0, halved)
  Survey { sweeps, halvings, is_turned }
}

fn at_depth(picture: Photo, halvings: [Photo], depth: Size) -> read Photo {
  if depth == 0 { picture } else { halvings[depth - 1] }
}

// Whether a row of tiles fits. That's the least in which anything could be found.
fn has_room(picture: Photo) -> Bool { min(picture.width, picture.height) >= tiles.tile_size + 2 }

// Tries a few lines first, and returns none if they all have too few stripes for a label.
fn sweep_area(picture: Photo, is_turned: Bool, depth: Size, area: Area) -> Sweep? {
  shear = area.shear()
  all = lines.sweep(picture, area, shear, 24.0)
  var probes = List<Line>()
  for at in all.size / 8..all.size by 1 + all.size / 4 { probes.push(all[at]) }
  if not has_stripes(picture, is_turned, probes) { return none }

  // A smudge may have cut the area off from the rest of its label.
  (first, last) = area.extent(area.across)
  margin = max(40.0, max_module_size * F64(label_modules) - (last - first))
  swept = lines.sweep(picture, area, shear, margin)
  share = max(swept.size * samples_per_job / (swept.sum(line => line.count) + 1), 1)
  cast = parallel
    .filled_by(swept.size.ceil_div(share), job => {
      scan(picture, is_turned, swept.chunk_up_to(job, share), job * share)
    })
    .flatten()

  Sweep { numbers: votes.pool(cast), ballots: cast, depth, tile_count: area.centers.size, probes }
}

fn has_stripes(picture: Photo, is_turned: Bool, probes: [Line]) -> Bool {
  var grays = List<Level>(), finder = EdgeFinder()
  for line in probes {
    levels.sample(line, picture, is_turned, edit grays)
    finder.run(grays, :smooth)
    if finder.edges().size >= min_edges { return true }
  }

  false
}

// `first` is the number of the first of these lines in its sweep.
fn scan(picture: Photo, is_turned: Bool, some_lines: [Line], first: Int) -> List<Ballot> {
  var grays = List<Level>(), finder = EdgeFinder(), caster = Caster()
  levels.prefetch(some_lines, picture, is_turned)
  for at, line in some_lines {
    levels.sample(line, picture, is_turned, edit grays)
    for filter in Filter.all {
      finder.run(grays, filter)
      caster.cast(first + at, finder.fenced())
    }
  }

  caster.ballots
}

// What advice needs to know of a sweep. `size` is how many of the original's pixels its area
// covers.
pub data Sighting { ballots: List<Ballot>, look: Look, size: F64 }

// `brightness` is the photo's mean gray level.
pub data Description { sightings: List<Sighting>, brightness: Int }

// Takes a closer look at the photo that was surveyed. Only one that gave no number needs it.
pub fn Survey.describe(self, picture: Photo) -> Description {
  sightings = parallel.map(@sweeps, sweep => {
    sweep.sighting(at_depth(picture, @halvings, sweep.depth), @is_turned)
  })

  smallest = at_depth(picture, @halvings, @halvings.size).pixels[..]
  Description { sightings, brightness: smallest.sum(gray => Int(gray)) / max(smallest.size, 1) }
}

// Describes the probe with the most stripes.
fn Sweep.sighting(self, picture: Photo, is_turned: Bool) -> Sighting {
  scale = F64(1 << @depth)
  var grays = List<Level>(), finder = EdgeFinder(), best: Look? = none, needed = min_edges
  for line in @probes {
    levels.sample(line, picture, is_turned, edit grays)
    finder.run(grays, :smooth)
    if finder.edges().size >= needed {
      best = look.measure(picture, line, grays, finder.edges(), scale)
      needed = finder.edges().size + 1
    }
  }

  Sighting {
    ballots: @ballots,
    look: best else panic("an area is only swept if a probe has enough edges"),
    size: F64(@tile_count) * (F64(tiles.tile_size) * scale).powi(2),
  }
}
