// Prints how often the reader succeeds on made-up photos of several kinds, and what it says when it
// doesn't. It fails if any photo gives a wrong number.

import random
import smudge { Number, Reading }
import ../drawing/chance { between }
import ../drawing/marks { streak }
import ../sample { Label, Scene, Smudge }

const photos_per_kind = 200

// The first eight should be read. The rest mostly can't be, and show whether the advice is apt.
type Kind =
  | sharp
  | small
  | slanted
  | dim
  | soft
  | smudged
  | doorway
  | wavy
  | empty
  | black
  | distant
  | cropped
  | shaken
  | blotted

fn scene_of(kind: Kind, seed: Int) -> Scene {
  var rng = random.new(seed)
  var label = Label {
    number: Number(rng.below(1_000_000_000)),
    x: between(edit rng, -40.0, 40.0),
    y: between(edit rng, -20.0, 20.0),
    module_size: between(edit rng, 3.0, 5.0),
    turn: between(edit rng, 0.0, 360.0),
  }

  var scene = Scene {
    labels: [],
    width: 960,
    height: 800,
    clutter: 20,
    blur: 0.6,
    noise: 2.0,
    seed,
  }

  match kind {
    :sharp => {}
    :small => label.module_size = between(edit rng, 1.5, 2.0)
    :slanted =>
      (label.yaw, label.pitch) = (between(edit rng, -50.0, 50.0), between(edit rng, -50.0, 50.0))
    :dim => (scene.light, scene.shadow, scene.noise) = (0.12, 0.4, 5.0)
    :soft => scene.blur = label.module_size * between(edit rng, 0.4, 0.7)
    :smudged => label.smudges = List.filled_by(3, _ => streak(edit rng))
    :doorway => {
      (label.yaw, label.pitch) = (between(edit rng, -40.0, 40.0), between(edit rng, -40.0, 40.0))
      label.smudges = [streak(edit rng)]
      (scene.light, scene.shadow, scene.noise, scene.blur) = (0.25, 0.4, 4.0, 1.2)
    }
    :wavy => {
      (label.yaw, label.pitch) = (between(edit rng, -30.0, 30.0), between(edit rng, -30.0, 30.0))
      label.ripple = between(edit rng, 1.0, 2.5)
    }
    :empty => return scene
    :black => (scene.light, scene.noise) = (between(edit rng, 0.01, 0.04), 5.0)
    :distant => label.module_size = between(edit rng, 0.8, 1.3)
    :cropped =>
      (label.x, label.turn) = (between(edit rng, 380.0, 480.0), between(edit rng, -40.0, 40.0))
    :shaken => scene.blur = label.module_size * between(edit rng, 0.8, 1.3)
    :blotted => label.smudges = [
      Smudge { ..streak(edit rng), length: 120.0, width: between(edit rng, 6.0, 30.0), turn: 90.0 },
    ]
  }

  scene.labels = [label]
  scene
}

fn outcome(scene: Scene) -> Text {
  match smudge.read(sample.draw(scene)) {
    :number(number) => if scene.labels.any(label => label.number == number) {
      "read"
    } else {
      panic("seed {scene.seed} gave a wrong number")
    }
    :retake(advice) => advice.name
  }
}

fn main() {
  for kind in Kind.all {
    var outcomes = List.filled(photos_per_kind, Text()), counts = Map<Text, Int>()
    outcomes.parallel_each((seed, edit result) => { result = outcome(scene_of(kind, seed)) })
    for name in outcomes.sorted() { counts.increment(name) }
    Console.print(
      "{kind.name.pad_end(8)} {counts.map((name, count) => "{name} {count}").join(", ")}"
    )
  }
}
