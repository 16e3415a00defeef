// A program that uses the package. With no arguments, it draws some poor photos and reads them.
// `save FOLDER` writes those photos as files, and `read FILE.pgm` reads one of your own.
// `list FILE.pgm` lists all of a photo's labels, and `aim FILE.pgm` reads the one at its center.

import io
import smudge { Number, Reading }
import ../sample { Label, Scene, Smudge }
import ./pgm

fn report(name: Str, reading: Reading) {
  match reading {
    :number(number) => Console.print("{name}: {number}")
    :retake(advice) => Console.print("{name}: {advice}")
  }
}

fn scenes() -> List<(Text, Scene)> {
  label = Label { number: Number(123_456_789), turn: 25.0, yaw: 35.0, pitch: 30.0 }
  doorway = Scene { labels: [label], clutter: 12, light: 0.3, shadow: 0.5, blur: 0.8, noise: 3.0 }
  streak = Smudge { length: 100.0, width: 10.0, turn: 35.0 }
  glare = Smudge { length: 90.0, width: 30.0, turn: 90.0, shade: 1.0 }
  other = Label { number: Number(123_456_790), y: 150.0, turn: 185.0 }
  [
    ("doorway", doorway),
    ("streaked", Scene { ..doorway, labels: [Label { ..label, smudges: [streak] }] }),
    ("glare", Scene { ..doorway, labels: [Label { ..label, smudges: [glare] }] }),
    ("shaken", Scene { ..doorway, blur: 2.6 }),
    ("two", Scene { ..doorway, labels: [Label { ..label, y: -90.0 }, other] }),
  ]
}

fn main() -> u8 {
  match Env.args() {
    [] => for (name, scene) in scenes() { report(name, smudge.read(sample.draw(scene))) }
    ["save", folder] => {
      io.make_folders("{folder}")
      io.save("{folder}/clean.pgm", pgm.encode(sample.clean(Number(123_456_789))))
      for (name, scene) in scenes() {
        io.save("{folder}/{name}.pgm", pgm.encode(sample.draw(scene)))
      }
    }
    ["read", file] => report("{file}", smudge.read(pgm.decode(io.read("{file}"))))
    ["aim", file] => report("{file}", smudge.read_aimed(pgm.decode(io.read("{file}"))))
    ["list", file] => Console.print("{smudge.list(pgm.decode(io.read("{file}")))}")
    else => {
      Log.line("usage: demo [save FOLDER | read FILE.pgm | aim FILE.pgm | list FILE.pgm]")
      return 2
    }
  }

  0
}
