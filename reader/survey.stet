// Goes over a photo at every scale, and collects what the scan lines of each striped area saw.

import ../code/stripes { label_modules }
import ./areas { Area }
import ./ballots { Ballot, Caster }
import ./edges { EdgeFinder, Filter }
import ./levels { Level }
import ./lines
import ./look { Look }
import ./photo { Photo }
import ./tiles

// The ballots of one set of parallel lines. Lines of different sweeps may cross the same pixels, so
// they're never pooled together.
pub data Sweep {
  ballots: List<Ballot>,
  look: Look,
  // How many of the original's pixels its area covers.
  size: F64,
}

// `brightness` is the photo's mean gray level.
pub data Survey { sweeps: List<Sweep>, brightness: Int }

// Labels with wider modules than this, in pixels, are also read from the next smaller photo.
const max_module_size = 4.0

// An area with fewer edges across it than this is a crease or a tape, and isn't worth a sweep.
const min_edges = 12

type Scanner {
  is_turned: Bool,
  levels: List<Level> = [],
  finder: EdgeFinder = EdgeFinder(),
  sweeps: List<Sweep> = [],
}

// Tiles and scan lines don't fall on the same pixels of a photo that's been turned, so a label
// that's barely legible could read one way up and not the other. Scanning the same twin either way
// rules that out.
pub fn survey(picture: Photo) -> Survey {
  if not has_room(picture) {
    return Survey { sweeps: [], brightness: brightness(picture) }
  }

  is_turned = photo.needs_turning(picture)
  var scanner = Scanner { is_turned }
  var smaller = scanner.scan_photo(picture, 1.0), scale = 2.0
  while has_room(smaller) {
    (smaller, scale) = (scanner.scan_photo(smaller, scale), 2.0 * scale)
  }

  Survey { sweeps: scanner.sweeps, brightness: brightness(smaller) }
}

// Whether a row of tiles fits. That's the least in which anything could be found.
fn has_room(picture: Photo) -> Bool { min(picture.width, picture.height) >= tiles.tile_size + 2 }

fn brightness(picture: Photo) -> Int {
  picture.pixels.sum(pixel => Int(pixel)) / max(picture.pixels.size, 1)
}

// Returns the photo at half its size, to scan next.
fn Scanner.scan_photo(edit self, picture: Photo, scale: F64) -> Photo {
  (grid, halved) = tiles.measure_and_halve(picture, @is_turned)
  for area in areas.find(grid) {
    glimpse = @probe(picture, area, scale) else continue
    found = @scan_area(picture, area)
    size = F64(area.centers.size) * (F64(tiles.tile_size) * scale).powi(2)
    @sweeps.push(Sweep { ballots: found, look: glimpse, size })
  }

  halved
}

// Tries a few lines, and describes the one with the most stripes. Returns none if they all have too
// few for a label.
fn Scanner.probe(edit self, picture: Photo, area: Area, scale: F64) -> Look? {
  all = lines.sweep(picture, area, area.shear(), 24.0)
  var best: Look? = none, needed = min_edges
  for at in all.size / 8..all.size by 1 + all.size / 4 {
    levels.sample(all[at], picture, @is_turned, edit @levels)
    @finder.run(@levels, :smooth)
    if @finder.edges().size >= needed {
      best = look.measure(picture, all[at], @levels, @finder.edges(), scale)
      needed = @finder.edges().size + 1
    }
  }

  best
}

fn Scanner.scan_area(edit self, picture: Photo, area: Area) -> List<Ballot> {
  // A smudge may have cut the area off from the rest of its label.
  (first, last) = area.extent(area.across)
  margin = max(40.0, max_module_size * F64(label_modules) - (last - first))

  var caster = Caster()
  for index, line in lines.sweep(picture, area, area.shear(), margin) {
    levels.sample(line, picture, @is_turned, edit @levels)
    for filter in Filter.all {
      @finder.run(@levels, filter)
      caster.cast(index, @finder.fenced())
    }
  }

  caster.ballots
}
