// Binary PGM, the simplest file for a gray picture. Most image tools can convert to it and from it.

import smudge { Photo }

pub type NotPgm {}

pub NotPgm is Shown {
  fn text(self) -> Text { "this isn't an 8-bit binary PGM file" }
}

pub fn encode(picture: Photo) -> List<u8> {
  concat(["P5\n{picture.width} {picture.height}\n255\n", picture.pixels])
}

pub fn decode(file: [u8]) -> Photo {
  var rest = file.strip_prefix("P5") else fail NotPgm {}
  var header = List<Int>()
  while header.size < 3 {
    rest = rest.trim_start()
    if rest.starts_with("#") {
      rest = rest[(rest.find_where(byte => byte is '\n' | '\r') else fail NotPgm {})..]
    } else {
      end = rest.find_where(byte => byte.is_space() or byte == '#') else fail NotPgm {}
      header.push(rest[..end].to_int() else fail NotPgm {})
      rest = rest[end..]
    }
  }

  // Just one space ends the header, since a pixel may look like another.
  (white, grays) = (header[2], rest[1..])
  if not (rest[0].is_space() and 1 <= white <= 255) { fail NotPgm {} }
  if grays.any(gray => gray > white) { fail NotPgm {} }
  Photo(header[0], header[1], grays.map(gray => u8(Int(gray) * 255 / white)))
}
