// Binary PGM, the simplest file for a gray picture. Most image tools can convert to it and from it.

import smudge { Photo }

pub type NotPgm {}

pub NotPgm is Shown {
  fn text(self) -> Text { "this isn't a binary PGM file with 256 gray levels" }
}

pub fn encode(picture: Photo) -> List<u8> {
  concat(["P5\n{picture.width} {picture.height}\n255\n", picture.pixels])
}

pub fn decode(file: [u8]) -> Photo {
  var rest = file.strip_prefix("P5") else fail NotPgm {}
  var header = List<Int>()
  while header.size < 3 {
    rest = rest.trim_start()
    if rest.starts_with("#") {
      rest = rest[rest.find_or_end('\n')..]
    } else {
      end = rest.find_where(byte => byte.is_space()) else fail NotPgm {}
      header.push(rest[..end].to_int() else fail NotPgm {})
      rest = rest[end + 1..]
    }
  }

  if header[2] != 255 { fail NotPgm {} }
  Photo(header[0], header[1], copy rest)
}
