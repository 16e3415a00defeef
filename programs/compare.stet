// Compares the built reader with the plain one, on hard and awkward photos, both ways up. Tests
// have neither vectors nor threads, so test/any_machine.sh runs this with each kind of both.

import parallel
import random { Rng }
import ../code/number { Number }
import ../drawing/backdrops { Backdrop }
import ../drawing/chance { between }
import ../drawing/trials { Kind }
import ../reader/photo { Photo }
import ../reader/survey
import ../reference/plain
import ../sample { Label, Scene, Smudge }
import ../smudge

// It may be too small to read, or so large that it runs out of the photo.
fn any_label(edit rng: Rng, width: Size, height: Size) -> Label {
  Label {
    number: Number(rng.below(1_000_000_000)),
    x: between(edit rng, -0.2, 0.2) * F64(width),
    y: between(edit rng, -0.3, 0.3) * F64(height),
    module_size: between(edit rng, 1.3, F64(width) / 130.0),
    turn: between(edit rng, 0.0, 360.0),
    yaw: between(edit rng, -55.0, 55.0),
    pitch: between(edit rng, -55.0, 55.0),
    smudges: List.filled_by(rng.below(3), _ => Smudge { length: 90.0, turn: 180.0 * rng.float() }),
  }
}

// Its sides may be odd or even, at every scale.
fn doorway(edit rng: Rng, size: Size) -> Photo {
  (width, height) = (size + rng.below(64), size * 3 / 4 + rng.below(64))
  sample.draw(Scene {
    labels: List.filled_by(1 + rng.below(2), _ => any_label(edit rng, width, height)),
    width,
    height,
    clutter: rng.below(15),
    light: between(edit rng, 0.1, 0.6),
    blur: between(edit rng, 0.0, 1.2),
    noise: between(edit rng, 0.0, 5.0),
    seed: rng.below(1000),
  })
}

// One or two labels on a soft bag, which often leave a sweep too crowded to pool.
fn bag(edit rng: Rng) -> Photo {
  labels = List.filled_by(1 + rng.below(2), at => Label {
    number: Number(rng.below(1_000_000_000)),
    y: 200.0 * F64(at) - 100.0,
    turn: between(edit rng, -8.0, 8.0),
    ripple: between(edit rng, 2.0, 4.0),
  })

  sample.draw(Scene { labels, noise: 2.0, seed: rng.below(1000) })
}

// Random stripes from rim to rim, in squares of `patch` pixels that each face their own way.
fn stripes(edit rng: Rng, width: Size, height: Size, patch: Size) -> Photo {
  (shades, ways) = (rng.bytes(997), rng.bytes(997))
  photo.of(width, height, List.filled_by(width * height, at => {
    (x, y) = (at % width, at / width)
    way = Int(ways[(y / patch * 31 + x / patch) % 997])
    shades[((x * (way % 16 - 8) + y * (way / 16 - 8)) / 20).floor_mod(997)]
  }))
}

fn photos() -> List<Photo> {
  var rng = random.new(1), all = List<Photo>()
  for at in 0..40 { all.push(doorway(edit rng, 300 + 10 * at)) }
  all.push(doorway(edit rng, 1900))
  for (width, height) in [(18, 18), (19, 403), (3001, 35), (67, 130), (131, 67), (513, 387)] {
    for patch in [48, 4000] { all.push(stripes(edit rng, width, height, patch)) }
  }

  for _ in 0..20 { all.push(bag(edit rng)) }
  for backdrop in Backdrop.all {
    label = backdrops.any_label(edit rng, 30.0)
    all.push(backdrops.draw(edit rng, label, backdrop, 25.0))
  }

  for seed in 4..8 {
    for kind in [Kind.mixed, Kind.askew] { all.push(trials.draw(kind, seed).picture) }
  }

  all
}

fn main() -> u8 {
  all = photos()
  expected = parallel.map(all, picture => (plain.describe(picture), plain.read(picture)))

  // These are read one at a time, so that each has all the cores.
  for at, picture in all {
    for twin in [picture, picture.upside_down()] {
      if (survey.survey(twin).describe(twin), smudge.read(twin)) != expected[at] {
        Log.line(
          "photo {at}, of {twin.width} by {twin.height}, isn't seen as the plain reader's is"
        )
        return 1
      }
    }
  }

  numbers = expected.count(((_, reading)) => reading is :number(_))
  several = expected.count(((_, reading)) => reading == :retake(:several_labels))
  if numbers < 10 or several == 0 or numbers + several > all.size - 10 {
    Log.line("the photos should be a mixture, but {numbers} have one number and {several} have two")
    return 1
  }

  crowded =
    expected.filter(((seen, _)) => seen.sightings.any(one => plain.pool(one.ballots) is none))
  if crowded.count(((_, reading)) => reading is :number(_)) < 3 {
    Log.line("some of the photos should be crowded, and still have a number")
    return 1
  }

  0
}
