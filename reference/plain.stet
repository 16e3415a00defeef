// The whole reader, written plainly. The real one has to give exactly its answers, at every stage.

import ../code/number { Number }
import ../code/stripes { head_guard, tail_guard }
import ../code/symbols { Symbol, Symbols, place_count, symbol_count }
import ../listing/listing
import ../smudge { Reading }
import ../reader/advice
import ../reader/areas { Area }
import ../reader/ballots { Ballot }
import ../reader/edges { Filter }
import ../reader/layer { Layer }
import ../reader/interpolate { Level }
import ../reader/lines { Line }
import ../reader/look { Look }
import ../reader/mixes { Lineup }
import ../reader/photo { Photo }
import ../reader/pieces
import ../reader/survey { Description }
import ../reader/sweep { Sighting }
import ../reader/tiles { Tile }
import ../reader/vector { Vector }

pub fn read(picture: Photo) -> Reading {
  seen = describe(picture)
  var numbers = seen.sightings.filter_map(sweep => pool(sweep.ballots))
  is_crowded = numbers.size < seen.sightings.size
  if is_crowded {
    numbers = seen.sightings.map(sweep => follow_leads(sweep.ballots))
  }

  match without_mixes(Set.of(numbers.flatten()).keys(), picture) {
    [] => :retake(advice.explain(seen))
    [only] => :number(only)
    else => :retake(:several_labels)
  }
}

// The list has no plain version, so this asks the real one, and on the same photos.
fn without_mixes(numbers: [Number], picture: Photo) -> List<Number> {
  seen = survey.survey(picture)
  if not mixes.raise_doubt(numbers, seen.sweeps) { return numbers }

  lineup = listing.lineup(seen, picture, numbers)
  var kept = numbers.filter(number => lineup.numbers.has(number) or borrowed(number, lineup) < 5)
  if kept.size == numbers.size { return kept }

  for number in lineup.numbers {
    if seen.sweeps.any(one => is_supported(number, one.ballots)) { kept.push_unique(number) }
  }

  kept
}

// How many of the number's symbols are on labels other than its own.
fn borrowed(number: Number, lineup: Lineup) -> Int {
  var found = Set<Int>()
  for label in lineup.labels {
    same = all_places().filter(place => label[place] == symbols.encode(number)[place])
    if same.size < 5 { found.extend(same) }
  }

  found.size
}

fn is_supported(number: Number, all: [Ballot]) -> Bool {
  all_places().all(place => agreed_in(all, place).has(symbols.encode(number)[place]))
}

fn all_places() -> List<Int> { List.filled_by(place_count, place => place) }

pub fn describe(original: Photo) -> Description {
  turned = original.upside_down()
  var picture = if turned.pixels < original.pixels { turned } else { original }
  var sightings = List<Sighting>(), scale = 1.0
  while min(picture.width, picture.height) >= 18 {
    for group in groups_in(picture) {
      for (area, shear) in plans_for(group) {
        glimpse = probe(picture, area, shear, scale) else continue
        size = F64(area.centers.size) * (16.0 * scale).powi(2)
        sightings.push(Sighting { ballots: scan(picture, area, shear), look: glimpse, size })
      }
    }

    (picture, scale) = (halve(picture), 2.0 * scale)
  }

  Description {
    sightings,
    brightness: picture.pixels.sum(gray => Int(gray)) / max(picture.pixels.size, 1),
  }
}

fn plans_for(group: [Tile]) -> List<(Area, F64)> {
  whole = Area.of(group)
  var found = shears_of(whole).map(shear => (whole, shear))
  steps = shears_of(whole).map(shear => whole.across.plus(whole.across.quarter_turn().times(shear)))
  for piece in pieces.of(group) {
    area = Area.of(piece)
    shears = steps.map(step => step.dot(area.across.quarter_turn()) / step.dot(area.across))
    is_swept = shears.any(shear => shear.is_near(area.shear(), 0.2))
    if area.length() > 150.0 and height_of(area) < 0.7 * area.length() and not is_swept {
      found.push((area, area.shear()))
    }
  }

  found
}

fn height_of(area: Area) -> F64 {
  (top, bottom) = area.extent(area.across.quarter_turn().plus(area.across.times(-area.shear())))
  bottom - top
}

fn shears_of(area: Area) -> List<F64> {
  shear = area.shear()
  limit = if height_of(area) > 0.5 * area.length() { 0.1 } else { 0.4 }
  if area.length() > 150.0 and shear.abs() > limit { [0.0, shear] } else { [shear] }
}

fn probe(picture: Photo, area: Area, shear: F64, scale: F64) -> Look? {
  all = lines.sweep(picture.width, picture.height, area, shear, 24.0)
  var stride = 1 + all.size / 4
  if area.length() > 150.0 and all.size >= 2 {
    stride = (50.0 / (all[1].distance() - all[0].distance())).to_int_clamped(1, stride)
  }

  var best: Look? = none, needed = 12
  for at in (stride - 1) / 2..all.size by stride {
    levels = sample(all[at], picture)
    crossed = edges_of(levels, :smooth)
    if crossed.size >= needed {
      (best, needed) = (
        look.measure(picture.width, picture.height, all[at], levels, crossed, scale),
        crossed.size + 1,
      )
    }
  }

  best
}

fn scan(picture: Photo, area: Area, shear: F64) -> List<Ballot> {
  (first, last) = area.extent(area.across)
  var found = List<Ballot>()
  for index, line in lines.sweep(
    picture.width,
    picture.height,
    area,
    shear,
    max(40.0, 492.0 - (last - first)),
  ) {
    levels = sample(line, picture)
    for filter in Filter.all { found += cast(index, edges_of(levels, filter)) }
  }

  found
}

fn pixel(picture: Photo, x: Int, y: Int) -> Int { Int(picture.pixels[y * picture.width + x]) }

pub fn halve(picture: Photo) -> Photo {
  var pixels = List<u8>()
  for y in 0..picture.height - 1 by 2 {
    for x in 0..picture.width - 1 by 2 {
      upper = pixel(picture, x, y) + pixel(picture, x + 1, y)
      pixels.push(u8((upper + pixel(picture, x, y + 1) + pixel(picture, x + 1, y + 1) + 2) / 4))
    }
  }

  photo.of(picture.width / 2, picture.height / 2, pixels)
}

pub data Tensor { xx: i32, yy: i32, xy: i32 }

fn tensor_at(picture: Photo, left: Int, top: Int) -> Tensor {
  var xx = 0, yy = 0, xy = 0
  for y in top..top + 16 by 2 {
    for x in left..left + 16 {
      var dx = 0, dy = 0
      for (offset, weight) in [(-1, 3), (0, 10), (1, 3)] {
        dx += weight * (pixel(picture, x + 1, y + offset) - pixel(picture, x - 1, y + offset))
        dy += weight * (pixel(picture, x + offset, y + 1) - pixel(picture, x + offset, y - 1))
      }

      (xx, yy, xy) = (xx + dx * dx, yy + dy * dy, xy + dx * dy)
    }
  }

  Tensor { xx: i32(xx), yy: i32(yy), xy: i32(xy) }
}

pub fn tensors_of(picture: Photo) -> List<Tensor> {
  var found = List<Tensor>()
  for top in 1..picture.height - 16 by 16 {
    for left in 1..picture.width - 16 by 16 { found.push(tensor_at(picture, left, top)) }
  }

  found
}

pub fn facing(tile: Tensor) -> Vector? {
  doubled = Vector { x: F64(tile.xx) - F64(tile.yy), y: 2.0 * F64(tile.xy) }
  needed = max(130_000.0, 0.45 * (F64(tile.xx) + F64(tile.yy)))
  if doubled.dot(doubled) < needed * needed { return none }
  doubled.times(1.0 / doubled.length())
}

pub fn groups_in(picture: Photo) -> List<List<Tile>> {
  (columns, rows) = ((picture.width - 2) / 16, (picture.height - 2) / 16)
  facings = tensors_of(picture).map(facing)
  var unclaimed = copy facings, found = List<List<Tile>>()
  for seed in 0..unclaimed.size {
    var total = unclaimed[seed].take() else continue
    var members: List<(Int, Int)> = [(seed % columns, seed / columns)], next = 0
    while members.get(next) is some((column, row)) {
      var joined = Vector { x: 0.0, y: 0.0 }
      for y in max(row - 2, 0)..min(row + 3, rows) {
        for x in max(column - 2, 0)..min(column + 3, columns) {
          direction = unclaimed[y * columns + x] else continue
          if direction.dot(total) >= 0.72 * total.length() {
            joined = joined.plus(direction)
            unclaimed[y * columns + x] = none
            members.push((x, y))
          }
        }
      }

      (total, next) = (total.plus(joined), next + 1)
    }

    if members.size >= 6 {
      found.push(members.filter_map(((x, y)) => {
        Tile { column: u32(x), row: u32(y), facing: try facings[y * columns + x] }
      }))
    }
  }

  found
}

fn fixed(position: F64) -> Int {
  (position * F64(1 << 30)).round().to_int() else panic("too far")
}

pub fn sample(line: Line, picture: Photo) -> List<Level> {
  (start_x, step_x, side_x) = (fixed(line.start.x), fixed(line.step.x), fixed(line.side.x))
  (start_y, step_y, side_y) = (fixed(line.start.y), fixed(line.step.y), fixed(line.side.y))
  List.filled_by(line.count, at => {
    var total = 0
    for tap in -1..=1 {
      x = (start_x + at * step_x + tap * side_x) >> 22
      y = (start_y + at * step_y + tap * side_y) >> 22
      for (column, column_weight) in [(x / 256, 256 - x % 256), (x / 256 + 1, x % 256)] {
        for (row, row_weight) in [(y / 256, 256 - y % 256), (y / 256 + 1, y % 256)] {
          total += column_weight * row_weight * pixel(picture, column, row)
        }
      }
    }

    i16(total * 4 / 65_536)
  })
}

pub fn edges_of(levels: [Level], filter: Filter) -> List<F64> {
  var slopes = List<Int>()
  for at in 2..levels.size - 2 {
    var slope = 0
    for (offset, weight) in [(1, filter.near), (2, filter.far)] {
      slope += Int(weight) * (Int(levels[at + offset]) - Int(levels[at - offset]))
    }

    slopes.push(slope)
  }

  var kept = List<(F64, Int)>()
  for at, slope in slopes {
    rise = (slope - (slopes.get(at - 1) else 0)) * slope.sign()
    fall = (slope - (slopes.get(at + 1) else 0)) * slope.sign()
    if rise <= 0 or fall < 0 { continue }

    nearby = slopes[max(at / 16 * 16 - 16, 0)..min(at / 16 * 16 + 32, slopes.size)]
    if slope.abs() < 160 or nearby.any(other => slope.abs() < other.abs() / 6) { continue }

    edge = (F64(at + 2) + 0.5 * F64(rise - fall) / F64(rise + fall), slope)
    match kept.last() {
      none => if slope < 0 { kept.push(edge) }
      some((_, last)) if last.sign() != slope.sign() => kept.push(edge)
      some((_, last)) => if slope.abs() > last.abs() { kept[kept.size - 1] = edge }
    }
  }

  kept[..kept.size / 2 * 2].map(edge => edge.0)
}

pub fn cast(line: Int, crossed: [F64]) -> List<Ballot> {
  var found = List<Ballot>()
  for way in [crossed.list(), crossed.reversed().map(edge => -edge)] {
    for first in 0..way.size - 5 by 2 {
      for (guard, is_forward) in [(head_guard.list(), true), (tail_guard.list(), false)] {
        size = guard_size(way, first, guard) else continue
        ballot = walk(line, way, first + guard.size, size, is_forward)
        if ballot.symbols.count(symbol => symbol is not none) >= 2 { found.push(ballot) }
        break
      }
    }
  }

  found
}

fn guard_size(way: [F64], first: Int, guard: [Int]) -> F64? {
  module_size = (way[first + 4] - way[first]) / 11.0
  if first > 0 and way[first] - way[first - 1] < 5.5 * module_size { return none }
  for at in 0..guard.size - 1 {
    error = way[first + at + 2] - way[first + at] - F64(guard[at] + guard[at + 1]) * module_size
    if error.abs() > 0.7 * module_size { return none }
  }

  11.0 * module_size
}

fn walk(line: Int, way: [F64], start: Int, first_width: F64, is_forward: Bool) -> Ballot {
  var seen = Ballot { line, symbols: [none; place_count] }
  var at = start, expected = way[start], width = first_width, missed = 0
  for step in 0..place_count {
    while at + 2 < way.size and way[at + 2] - expected < expected - way[at] { at += 2 }
    if at + 6 >= way.size or missed > 3 { break }

    is_in_step = (way[at] - expected).abs() < width * (0.12 + 0.08 * F64(missed))
    measured = way[at + 6] - way[at]
    fits = (measured - width).abs() < width * (0.16 + 0.03 * F64(missed))
    head_first = if is_forward { way[at..at + 7].list() } else { way[at..at + 7].reversed() }
    if is_in_step and fits and match_symbol(head_first) is some(symbol) {
      place = if is_forward { step } else { place_count - 1 - step }
      middle = (way[at] + measured / 2.0).abs().round().to_int() else panic("too far")
      (seen.symbols[place], seen.samples[place]) = (symbol, u32(middle))
      at += 6
      (expected, width, missed) = (way[at], measured, 0)
    } else {
      (expected, missed) = (expected + width, missed + 1)
    }
  }

  seen
}

pub fn match_symbol(seven: [F64]) -> Symbol? {
  scale = 352.0 / (seven[6] - seven[0])
  var measured = List<Int>()
  for edge in seven[1..6] {
    measured.push(try ((edge - seven[0]) * scale + 0.5).to_int(0, 352))
  }

  var best: Symbol? = none, least = 3 * 32 * 32 + 1
  for symbol in 0..symbol_count {
    var offset = 0, squares = 0, spread = 0
    for at, edge in measured {
      offset += 32 * stripes.patterns[symbol][at]
      squares += (edge - offset).pow(2)
      if at % 2 == 0 { spread += edge - offset }
    }

    misfit = 5 * squares - spread * spread
    if misfit < least { (best, least) = (symbol, misfit) }
  }

  best
}

pub fn pool(all: [Ballot]) -> List<Number>? {
  agreed = List.filled_by(place_count, place => agreed_in(all, place))
  var choices = 1
  for seen in agreed { choices *= seen.size }
  if choices > 100_000 { return none }

  var numbers = List<Number>()
  for choice in 0..choices {
    var chosen: Symbols = [0; place_count], rest = choice
    for place, seen in reverse agreed {
      (chosen[place], rest) = (seen[rest % seen.size], rest / seen.size)
    }

    if symbols.decode(chosen) is some(found) { numbers.push(found) }
  }

  numbers
}

pub fn follow_leads(cast: [Ballot]) -> List<Number> {
  var all = copy cast, numbers = List<Number>()
  for place in 0..place_count {
    agreed = agreed_in(cast, place)
    for edit ballot in all {
      if ballot.symbols[place] is some(symbol) and not agreed.has(symbol) {
        ballot.symbols[place] = none
      }
    }
  }

  for lead in all {
    if lead.symbols.count(symbol => symbol is not none) < 5 { continue }
    if complete(lead, all) is some(found) { numbers.push(found) }
  }

  numbers
}

fn complete(lead: Ballot, all: [Ballot]) -> Number? {
  allies = all.filter(other => are_allies(lead, other))
  var chosen: Symbols = [0; place_count]
  for place in 0..place_count {
    seen = allies.filter_map(ally => ally.symbols[place])
    so_far = List.filled_by(seen.size, at => seen[..at].count(other => other == seen[at]))
    chosen[place] = lead.symbols[place] else seen[try so_far.find(try so_far.max())]
  }

  symbols.decode(chosen)
}

fn are_allies(one: Ballot, other: Ballot) -> Bool {
  var same = 0, different = 0
  for place in 0..place_count {
    if one.symbols[place] is none or other.symbols[place] is none { continue }
    if one.symbols[place] == other.symbols[place] { same += 1 } else { different += 1 }
  }

  same >= 3 * different
}

fn agreed_in(all: [Ballot], place: Int) -> List<Symbol> {
  var agreed = List<Symbol>()
  for symbol in 0..symbol_count {
    voters = all.filter(ballot => ballot.symbols[place] == symbol).map(ballot => ballot.line)
    if Set.of(voters).size >= 2 { agreed.push(symbol) }
  }

  agreed
}
