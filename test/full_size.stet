// Reads 12-megapixel photos, as a phone takes them: one with a label that fills the view, and one
// with a label that's a speck in it. Tests have neither vectors nor threads, and this has both.

import smudge { Number }
import ../sample { Label, Scene }

fn main() -> u8 {
  number = Number(987_654_321)
  for module_size in [24.0, 2.5] {
    labels = [Label { number, module_size, x: 150.0, turn: 200.0, yaw: 25.0, pitch: 20.0 }].list()
    scene = Scene { labels, width: 4000, height: 3000, clutter: 8, light: 0.25, noise: 4.0 }
    picture = sample.draw(scene)
    both = [picture, picture.upside_down()]
    for reading in both.map(smudge.read) + both.map(smudge.read_aimed) {
      if reading != :number(number) {
        Log.line("a label with modules of {module_size} pixels gave {reading}")
        return 1
      }
    }
  }

  0
}
