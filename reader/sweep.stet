// Scans one striped area with a set of parallel lines.

part proofs/sweep

import parallel
import ../code/number { Number }
import ../code/stripes { label_modules }
import ../code/symbols { Place, Symbol }
import ./ballots { Ballot, Caster, adds_only }
import ./edges { EdgeFinder, Filter }
import ./interpolate { Level }
import ./layer { Layer, Side, alike }
import ./levels { level_at }
import ./lines { Line, are_apart, are_separate }
import ./look { Look }
import ./plans { Plan }
import ./prefetch
import ./tensors { tile_size }
import ./votes { is_crowded, supports }

// How many times a photo has been halved.
pub type Depth = Int where 0 <= it <= 32

// The ballots of one set of parallel lines. Lines of different sweeps may cross the same pixels, so
// they're never pooled together.
pub type Sweep {
  pub readonly lines: List<Line>,
  // Each has the place of its line in that list.
  pub readonly ballots: List<Ballot>,
  // None if the ballots are too crowded to pool.
  pub readonly numbers: List<Number>?,
  pub readonly depth: Depth,
  tile_count: Size,
  probes: List<Line>,
}
  claim are_separate(@lines)
  claim (@numbers is none) == is_crowded(@ballots)
  claim if @numbers is some(numbers) {
    every number: Number { numbers.has(number) == supports(@ballots, number) }
  }

// Whether it's a sweep of this layer, and each ballot is from the line whose number it has.
pub spec fn Sweep.is_of(self, picture: Layer) -> Bool {
  opaque

  are_inside(@probes, picture)
    and are_inside(@lines, picture)
    and are_cast_on(@ballots, picture, @lines)
}

// Whether two lines that are apart each gave this symbol, from the layer's pixels under that line.
pub spec fn Sweep.is_seen_apart(self, picture: Layer, place: Place, symbol: Symbol) -> Bool {
  opaque

  any one in @ballots {
    any other in @ballots {
      one.symbols[place] == symbol
        and other.symbols[place] == symbol
        and 0 <= one.line < other.line < @lines.size
        and are_apart(@lines[one.line], @lines[other.line])
        and is_cast_on(one, picture, @lines[one.line])
        and is_cast_on(other, picture, @lines[other.line])
    }
  }
}

spec fn are_inside(all: [Line], picture: Layer) -> Bool {
  every line in all { line.is_inside(picture.width, picture.height) }
}

pub spec fn are_cast_on(cast: [Ballot], picture: Layer, all: [Line]) -> Bool {
  every ballot in cast {
    0 <= ballot.line < all.size and is_cast_on(ballot, picture, all[ballot.line])
  }
}

// Whether a scanner adds this ballot when it's given the layer's true levels along this line.
pub spec fn is_cast_on(ballot: Ballot, picture: Layer, line: Line) -> Bool {
  opaque

  any grays: List<Level> {
    are_levels(grays, picture, line) and any before: Scanner { adds(before, grays, ballot) }
  }
}

spec fn are_levels(grays: [Level], picture: Layer, line: Line) -> Bool {
  grays.size == line.count
    and every at in 0..line.count { grays[at] == level_at(picture, line.x, line.y, at) }
}

spec fn adds(before: Scanner, grays: [Level], ballot: Ballot) -> Bool {
  opaque

  after_line(before, ballot.line, grays) is some(after)
    and any at in before.caster.ballots.size..after.caster.ballots.size {
      after.caster.ballots[at] == ballot
    }
}

// Labels with wider modules than this, in pixels, are also read from the next smaller photo.
const max_module_size = 4.0

// An area with fewer edges across it than this is a crease or a tape, and isn't worth a sweep.
const min_edges = 12

// A label that can be read is taller than this, in pixels, so it can't lie between two probes.
const max_probe_gap = 50.0

// A core takes this much of a sweep at a time. Neighboring lines share much of their memory.
const samples_per_job = 8000

// Tries a few lines first, and returns none if they all have too few stripes for a label.
pub fn Sweep.of(picture: Layer, depth: Depth, plan: Plan) -> Sweep? {
  claim if result is some(found) { found.depth == depth and found.is_of(picture) }

  Plan { area, shear } = plan
  short = lines.sweep(picture.width, picture.height, area, shear, 24.0)
  probes = some_of(short, area.could_hold_label())
  if not has_stripes(picture, probes) { return none }

  // A smudge may have cut the area off from the rest of its label.
  (first, last) = area.extent(area.across)
  margin = max(40.0, max_module_size * F64(label_modules) - (last - first))
  swept = lines.sweep(picture.width, picture.height, area, shear, margin)
  cast = scan_all(picture, swept)
  Sweep {
    lines: swept,
    numbers: votes.pool(cast),
    ballots: cast,
    depth,
    tile_count: area.centers.size,
    probes,
  }
}

// How many pixels apart the lines are, along the bars.
pub fn Sweep.spacing(self) -> F64 {
  [first, second, ..] = @lines else return 0.0
  (second.distance() - first.distance()) * first.step.length()
}

// Picks about four lines, spread over the sweep, or more if a label could lie between those.
fn some_of(all: [Line], could_hold_label: Bool) -> List<Line> {
  claim every line in result {
    any other in all { identical(line, other) }
  }

  var picked = List<Line>(), stride = 1 + all.size / 4
  if could_hold_label and all is [first, second, ..] {
    stride = (max_probe_gap / (second.distance() - first.distance())).to_int_clamped(1, stride)
  }

  for at in (stride - 1) / 2..all.size by stride { picked.push(all[at]) }
  picked
}

fn has_stripes(picture: Layer, probes: [Line]) -> Bool {
  proved require are_inside(probes, picture)

  var grays = List<Level>(), finder = EdgeFinder(), is_found = false
  for line in probes {
    // A proof can compare two runs of a loop that has no early exit.
    if is_found { continue }
    levels.sample(line, picture, edit grays)
    finder.run(grays, :smooth)
    is_found = finder.edges().size >= min_edges
  }

  is_found
}

// How many lines make a job.
fn share_of(all: [Line]) -> Size {
  proved require all.size <= 2 * layer.max_side

  claim 1 <= result <= 1 << 41

  var samples = 1
  for line in all { samples += line.count }

  max(all.size * samples_per_job / samples, 1)
}

fn scan_all(picture: Layer, all: [Line]) -> List<Ballot> {
  proved require are_inside(all, picture), all.size <= 2 * layer.max_side

  claim are_cast_on(result, picture, all)

  scan_jobs(picture, all, share_of(all)).flatten()
}

fn scan_jobs(picture: Layer, all: [Line], share: Size) -> List<List<Ballot>> {
  proved require are_inside(all, picture), share >= 1

  claim result.size == all.size.ceil_div(share)
  claim every job, cast in result {
    scan(picture, all, job, share) returns _ and cast == scan(picture, all, job, share)
  }

  claim every cast in result { are_cast_on(cast, picture, all) }

  parallel.filled_by(all.size.ceil_div(share), job => scan(picture, all, job, share))
}

// Scans one job's share of the lines.
fn scan(picture: Layer, all: [Line], job: Size, share: Size) -> List<Ballot> {
  require job * share <= all.size
  proved require are_inside(all, picture)

  claim are_cast_on(result, picture, all)

  (from, to) = (job * share, min(job * share + share, all.size))
  var grays = List<Level>(), scanner = Scanner {}
  prefetch.fetch_under(all[from..to], picture)
  for number in from..to {
    levels.sample(all[number], picture, edit grays)
    spec before = scanner
    scanner.read_line(number, grays)
    proof one_more_line(before, scanner, grays, picture, all, number)
  }

  scanner.caster.ballots
}

// Keeps its buffers from one line to the next.
type Scanner { finder: EdgeFinder = EdgeFinder(), caster: Caster = Caster() }

fn Scanner.read_line(edit self, number: Int, grays: [Level]) {
  require grays.size <= 1 << 30

  claim adds_only(old @caster.ballots, @caster.ballots, number)

  for filter in Filter.all {
    @finder.run(grays, filter)
    @caster.cast(number, @finder.fenced())
  }
}

// What advice needs to know of a sweep. `size` is how many of the original's pixels its area
// covers.
pub data Sighting { ballots: List<Ballot>, look: Look, size: F64 }

// Describes the probe with the most stripes. It's the same test that chose to sweep the area, so
// one of them has enough.
pub fn Sweep.sighting(self, picture: Layer) -> Sighting? {
  proved require @is_of(picture)

  scale = F64(1 << @depth)
  Sighting {
    ballots: @ballots,
    look: try best_look(picture, @probes, scale),
    size: F64(@tile_count) * (F64(tile_size) * scale).powi(2),
  }
}

fn best_look(picture: Layer, probes: [Line], scale: F64) -> Look? {
  proved require are_inside(probes, picture)

  var grays = List<Level>(), finder = EdgeFinder(), best: Look? = none, needed = min_edges
  for line in probes {
    levels.sample(line, picture, edit grays)
    finder.run(grays, :smooth)
    if finder.edges().size >= needed {
      best = look.measure(picture.width, picture.height, line, grays, finder.edges(), scale)
      needed = finder.edges().size + 1
    }
  }

  best
}

// The levels along a line, in a layer of this width and height. `scale` is how many of the
// original's pixels one of the layer's stands for.
pub data Profile { line: Line, levels: List<Level>, width: Side, height: Side, scale: F64 }
  where levels.size == line.count

// Samples one of its lines again, or returns none if it has no such line.
pub fn Sweep.profile(self, picture: Layer, number: Int) -> Profile? {
  proved require @is_of(picture)

  line = try @lines.get(number)
  Profile {
    line,
    levels: grays_along(line, picture),
    width: picture.width,
    height: picture.height,
    scale: F64(1 << @depth),
  }
}

fn grays_along(line: Line, picture: Layer) -> List<Level> {
  proved require line.is_inside(picture.width, picture.height)

  claim are_levels(result, picture, line)

  var grays = List<Level>()
  levels.sample(line, picture, edit grays)
  grays
}
