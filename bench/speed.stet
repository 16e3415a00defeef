// Times each call on tiny and 12-megapixel photos, and pictures that are made to be slow.

import random
import smudge { Number, Photo }
import ../drawing/retouch { cropped, strapped }
import ../drawing/sheets
import ../drawing/trials
import ../sample { Label, Scene }

const width = 4000
const height = 3000

// Returns the least and the greatest time of several calls, with the photo both ways up.
fn range_of(picture: Photo, call: fn(Photo)) -> Text {
  var times = List<Duration>()
  call(picture)
  turned = picture.upside_down()
  for round in 0..8 {
    start = Clock.monotonic()
    if round % 2 == 0 { call(picture) } else { call(turned) }
    times.push(Clock.monotonic() - start)
  }

  times.sort()
  "{times[0].micros()} to {times[7].micros()} us"
}

fn time(name: Str, picture: Photo) {
  var reading = smudge.read(picture), listing = smudge.list(picture), aimed = reading
  read_times = range_of(picture, shot => { reading = smudge.read(shot) })
  list_times = range_of(picture, shot => { listing = smudge.list(shot) })
  aim_times = range_of(picture, shot => { aimed = smudge.read_aimed(shot) })
  counts = if listing is :labels(numbered, unread) { (numbered.size, unread.size) } else { (0, 0) }
  Console.print("{name.pad_end(16)} {read_times}  {reading}")
  Console.print("{"".pad_end(16)} {list_times}  lists {counts.0} numbers and {counts.1} unread")
  Console.print("{"".pad_end(16)} {aim_times}  aimed: {aimed}")
}

fn doorway(columns: Size, rows: Size) -> Photo {
  label = Label {
    number: Number(123_456_789),
    module_size: F64(columns) / 280.0,
    turn: 20.0,
    yaw: 30.0,
    pitch: 25.0,
  }

  sample.draw(Scene {
    labels: [label],
    width: columns,
    height: rows,
    clutter: 20,
    light: 0.25,
    blur: 1.5,
    noise: 4.0,
  })
}

fn main() {
  var rng = random.new(1)
  time("18 by 18", Photo(18, 18, rng.bytes(18 * 18)))
  time("a clean label", sample.clean(Number(123_456_789), 2))
  time("a strapped label", strapped(sample.clean(Number(123_456_789)), 260, 20))
  time("1280 by 960", doorway(1280, 960))
  time("4000 by 3000", doorway(width, height))
  time("blank", Photo(width, height, List.filled(width * height, u8(128))))
  time("static", Photo(width, height, rng.bytes(width * height)))
  time("random stripes", Photo(width, height, rng.bytes(width).repeat(height)))
  time("18 rows", Photo(100_000, 18, rng.bytes(100_000).repeat(18)))
  patches = rng.bytes(84 * 63)
  time("striped patches", Photo(width, height, List.filled_by(width * height, at => {
    (x, y) = (at % width, at / width)
    u8([x, y, x + y, x + height - y][patches[y / 48 * 84 + x / 48] % 4] / 3 % 2 * 255)
  })))

  sheet = sheets.sheet(List.filled_by(15 * 29, at => Number(at * 2_000_003)), 15, module_size: 2)
  time("435 labels", cropped(sheet, width, height))
  wide = Scene { labels: [], width, height }
  time("40 labels", sample.draw(Scene {
    ..wide,
    labels: trials.scatter(edit rng, 40, wide, 180.0),
  }))

  column = sheets.column(List.filled_by(480, at => Number(123_456_000 + at)))
  time("480 in a column", column)
  time("480 strapped", strapped(column, 260, 20))
}
