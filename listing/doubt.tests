import ../code/partial
import ../drawing/mixable { mix, parts }
import ../drawing/sheets
import ../reader/areas { Area }
import ../reader/layer { Layer }
import ../reader/photo { Photo }
import ../reader/plans { Plan }
import ../sample { Label, Scene }

fn swept_at(picture: Photo, shear: F64) -> Sweep {
  (right, bottom) = (F64(picture.width), F64(picture.height))
  centers =
    [(0.0, 0.0), (right, 0.0), (0.0, bottom), (right, bottom)].map(((x, y)) => Vector { x, y })
  area = Area { centers, across: Vector { x: 1.0, y: 0.0 } }
  Sweep.of(Layer.of(picture), 0, Plan { area, shear }) else panic("it has stripes")
}

fn settled(sweeps: [Sweep]) -> Set<Text> {
  all = patches.find(sweeps, [])
  Set.of(all.filter_map(patch => settle(patch, all, sweeps)).map(number => "{number}"))
}

test "a mix is left out even if lines that run askew see most of it" {
  picture = sheets.column(parts)
  askew = swept_at(picture, each(0.3, 0.4, 0.5))
  expect askew.ballots.any(ballot => compare(ballot.symbols, partial.spelling(mix)).same >= 5)
  expect settled([askew, swept_at(picture, 0.0)]) == Set.of(parts.map(number => "{number}"))
}

test "a mix is left out even if its parts can't be read" {
  var picture = sheets.column(parts)
  for row, left in [260, 60, 60] { picture = sheets.strap_row(picture, row, left, 25) }

  askew = swept_at(picture, each(0.1, 0.2, 0.3, 0.4, 0.5))
  expect askew.numbers == [mix].list()
  expect settled([askew, swept_at(picture, 0.0)]).is_empty()
}

test "a mix is left out if every line runs askew, with or without other labels in the column" {
  others = List.filled_by(each(0, 2, 8), at => Number(111_111_111 * at + 1_234_567))
  picture = sheets.column(others[..others.size / 2] + parts + others[others.size / 2..])
  shear = F64(each(-20..=20)) / 20.0
  found = settled([swept_at(picture, shear)])
  expect not found.has("{mix}")
  if shear.abs() <= 0.2 { expect found.size == parts.size + others.size }
}

// Each of these has four of the mix's symbols.
const close_parts = ["1234567863", "0152567897", "9525811965"].map(text => Number.parse(text))

test "a mix is left out if ripples garble its parts, so that none of them is made out" {
  set_time_limit(120s)
  (ripple, way) = (each(2.7, 3.0, 3.3, 3.6), each(-1.0, 1.0))
  column =
    List.filled_by(3, at => Label { number: close_parts[at], y: 156.0 * way * F64(at - 1), ripple })
  picture = sample.draw(Scene { labels: column, width: 440, height: 480 })
  straight = swept_at(picture, 0.0)
  for tenths in 3..=16 {
    expect not settled([straight, swept_at(picture, way * F64(tenths) / 10.0)]).has("{mix}")
  }
}
