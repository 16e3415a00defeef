// The scenes of a driver's day. All are dim, noisy and a little blurred, on a cluttered box.

import random { Rng }
import smudge { Number }
import ../drawing/chance { between }
import ../drawing/marks { streak }
import ../sample { Label, Scene, Smudge }

pub table Camera | width: Size | height: Size | min_module: F64 | max_module: F64 {
  still          | 4000        | 3000         | 6.0             | 20.0
  preview        | 1920        | 1080         | 2.5             | 7.0
}

// Of 20 scenes, 14 have one legible label, 2 have two labels, 2 have one that can't be read, and 2
// have none.
pub fn scenes(camera: Camera) -> List<Scene> { List.filled_by(20, at => scene(camera, at)) }

fn scene(camera: Camera, at: Int) -> Scene {
  seed = camera.width + at
  var rng = random.new(seed)
  var first = label(edit rng, camera), blur = between(edit rng, 0.8, 1.4)
  var others = List<Label>()
  match at {
    7..=13 => first.smudges = [streak(edit rng)]
    14 | 15 => {
      // They're side by side, and small enough that both fit.
      var second = label(edit rng, camera)
      (first.x, second.x) = (-F64(camera.width) / 4.0, F64(camera.width) / 4.0)
      largest = F64(camera.width) / 300.0
      first.module_size = min(first.module_size, largest)
      second.module_size = min(second.module_size, largest)
      others.push(second)
    }
    16 => first.smudges = [Smudge { length: 120.0, width: 20.0, turn: 90.0 }]
    17 => blur = 1.1 * first.module_size
    else => {}
  }

  Scene {
    labels: if at < 18 { [first].list() + others } else { [] },
    width: camera.width,
    height: camera.height,
    clutter: 20,
    light: between(edit rng, 0.2, 0.35),
    shadow: between(edit rng, 0.1, 0.4),
    blur,
    noise: between(edit rng, 3.0, 5.0),
    seed,
  }
}

fn label(edit rng: Rng, camera: Camera) -> Label {
  Label {
    number: Number(rng.below(1_000_000_000)),
    x: between(edit rng, -0.1, 0.1) * F64(camera.width),
    y: between(edit rng, -0.04, 0.04) * F64(camera.height),
    module_size: between(edit rng, camera.min_module, camera.max_module),
    turn: between(edit rng, 0.0, 360.0),
    yaw: between(edit rng, -40.0, 40.0),
    pitch: between(edit rng, -40.0, 40.0),
  }
}
