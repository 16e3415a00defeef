// Goes over a photo at every scale, and collects what the scan lines of each striped area saw.

import ../code/number { Number }
import ../code/stripes { label_modules }
import ./areas { Area }
import ./ballots { Ballot }
import ./edges { EdgeFinder, Filter }
import ./lines { Level }
import ./photo { Photo }
import ./tiles
import ./votes

// The ballots of one set of parallel lines. Lines of different sweeps may cross the same pixels, so
// they're never pooled together.
pub data Sweep { ballots: List<Ballot> }

// Labels with wider modules than this, in pixels, are also read from the next smaller photo.
const max_module_size = 4.0

// An area with fewer edges across it than this is a crease or a tape, and isn't worth a sweep.
const min_edges = 12

type Scanner {
  levels: List<Level> = [],
  finder: EdgeFinder = EdgeFinder(),
  sweeps: List<Sweep> = [],
}

pub fn survey(picture: Photo) -> List<Sweep> {
  var scanner = Scanner {}
  scanner.scan_photo(picture)
  var smaller = tiles.halve(picture)
  while max(smaller.width, smaller.height) >= label_modules {
    scanner.scan_photo(smaller)
    smaller = tiles.halve(smaller)
  }

  scanner.sweeps
}

fn Scanner.scan_photo(edit self, picture: Photo) {
  for area in areas.find(tiles.measure(picture)) {
    if @is_striped(picture, area) { @scan_area(picture, area) }
  }
}

// Tries a few lines, to save sweeping an area that can't be a label.
fn Scanner.is_striped(edit self, picture: Photo, area: Area) -> Bool {
  all = lines.sweep(picture, area, 0.0, 8.0)
  for at in all.size / 8..all.size by 1 + all.size / 4 {
    all[at].sample(picture, edit @levels)
    @finder.run(@levels, :sharp)
    if @finder.edges.size >= min_edges { return true }
  }

  false
}

fn Scanner.scan_area(edit self, picture: Photo, area: Area) {
  // A smudge may have cut the area off from the rest of its label.
  (first, last) = area.extent(area.across)
  margin = max(40.0, max_module_size * F64(label_modules) - (last - first))

  var found = List<Ballot>()
  for index, line in lines.sweep(picture, area, area.shear(), margin) {
    line.sample(picture, edit @levels)
    for filter in Filter.all {
      @finder.run(@levels, filter)
      var crossed = copy @finder.edges
      ballots.cast(index, edit crossed, edit found)
    }
  }

  @sweeps.push(Sweep { ballots: found })
}
