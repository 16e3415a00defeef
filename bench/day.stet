// Times the reader on a day's photos from delivery drivers: 500 reads of 12-megapixel photos and
// 2,000 of preview frames. It prints what each scene read as, so that two builds can be compared.

import smudge { Photo, Reading }
import ../sample
import ./doorways { Camera }

fn time(camera: Camera, photos: [Photo], read_count: Int) {
  var readings = List<Reading>()
  start = Clock.monotonic()
  for at in 0..read_count {
    reading = smudge.read(photos[at % photos.size])
    if at < photos.size { readings.push(reading) }
  }

  taken = Clock.monotonic() - start
  Log.line("{read_count} reads of {camera.width} by {camera.height} took {taken.ms()} ms")
  for at, reading in readings { Console.print("{camera.name} {at}: {reading}") }
}

fn main() {
  stills = doorways.scenes(:still).map(sample.draw)
  previews = doorways.scenes(:preview).map(sample.draw)
  time(:still, stills, 500)
  time(:preview, previews, 2000)
}
