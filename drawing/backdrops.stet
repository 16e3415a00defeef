// Draws labels among long edges that run along their bars, or nearly so. The reader can't tell
// those from the bars by the way that they face.

import random { Rng }
import ../code/number { Number }
import ../reader/photo { Photo }
import ../sample { Label, Scene, Smudge }
import ./chance { between }

pub type Backdrop = box_edge | tape | shadow | slats | ribbed_box | striped_mat

// A sharp label at any angle, which is slanted by up to `slant` degrees on both axes.
pub fn any_label(edit rng: Rng, slant: F64) -> Label {
  Label {
    number: Number(rng.below(1_000_000_000)),
    x: between(edit rng, -150.0, 150.0),
    y: between(edit rng, -150.0, 150.0),
    module_size: between(edit rng, 2.5, 3.2),
    turn: between(edit rng, 0.0, 360.0),
    yaw: between(edit rng, -slant, slant),
    pitch: between(edit rng, -slant, slant),
  }
}

// The backdrop's edges are up to `askew` degrees off the label's bars.
pub fn draw(edit rng: Rng, label: Label, backdrop: Backdrop, askew: F64) -> Photo {
  scene = Scene { labels: [label], width: 800, height: 800 }
  on_box = sample.draw(scene)
  blackout = Smudge { length: 1000.0, width: 1000.0, shade: 0.0 }
  outline = sample.draw(Scene { ..scene, labels: [Label { ..label, smudges: [blackout] }] })

  turn = (label.turn + between(edit rng, -askew, askew)).to_radians()
  (cos, sin) = (turn.cos() / label.module_size, turn.sin() / label.module_size)
  (share, lean, shades) = (rng.float(), between(edit rng, -2.0, 2.0), rng.bytes(200))
  photo.of(scene.width, scene.height, List.filled_by(on_box.pixels.size, at => {
    // These are in modules from the label's center, across the edges and along them.
    x = F64(at % scene.width - scene.width / 2) - label.x
    y = F64(at / scene.width - scene.height / 2) - label.y
    (u, v) = (x * cos + y * sin, y * cos - x * sin)

    is_in_patch = u.abs() < 100.0 and (v - lean * u).abs() < 90.0
    drawn = F64(on_box.pixels[at])
    gray = match backdrop {
      :shadow => drawn * (0.7 + 0.3 * ((u + 50.0 - 100.0 * share) / 4.0).clamp(-1.0, 1.0))
      _ if outline.pixels[at] == 0 => drawn
      :box_edge if u > 60.0 + 15.0 * share => 50.0
      :tape if (u - 60.0 * share).abs() < 25.0 => 80.0
      :slats if u.floor_mod(20.0 + 60.0 * share) < 3.0 => 60.0
      :ribbed_box if is_in_patch => drawn + 12.0 * (u * (0.4 + share)).sin()
      :striped_mat if is_in_patch =>
        F64(shades[((u + 100.0) / (1.0 + 3.0 * share)).to_int_clamped(0, 199)])
      else => drawn
    }

    u8((gray + between(edit rng, -2.5, 3.5)).to_int_clamped(0, 255))
  }))
}
