// Divides a sweep's stacks into patches, each of which is one label or a band of one.

import parallel
import ../code/number { Number }
import ../code/partial { Comparison, Partial, compare, known_count, number_of, rules_out, spelling }
import ../code/symbols { Place, Symbol, min_symbols, place_count, symbol_count }
import ../reader/lines { Line }
import ../reader/sweep { Sweep }
import ./face { Face, Tally, max_garbled }
import ./frame { Spot }
import ./region { Region }
import ./rows
import ./stacks { Crossing, max_gap }

// Neighboring lines of one sweep that saw the same label.
pub data Patch {
  // The number that its symbols seem to spell. doubt.stet decides whether that may be listed.
  guess: Number?,
  face: Face,
  // Whether each of that number's symbols fails to lie beside the one before.
  steps: [Bool; place_count],
  // Which of the photo's sweeps it's in, and which of that sweep's lines it starts and ends at.
  sweep: Size,
  first_line: Int,
  last_line: Int,
  // A typical crossing, along which to take a closer look at its stripes.
  witness: Crossing,
}

// Returns the patches of the sweeps from `first` on. `singles` are the numbers that the single read
// found, which stand in for a sweep's own if it was too crowded to pool.
pub fn find(sweeps: [Sweep], singles: [Number], first: Size = 0) -> List<Patch> {
  require first <= sweeps.size

  parallel
    .filled_by(sweeps.size - first, at => find_in(sweeps[first + at], first + at, singles))
    .flatten()
}

fn find_in(swept: Sweep, index: Size, singles: [Number]) -> List<Patch> {
  likely = if swept.numbers is some(pooled) { pooled[..] } else { singles }
  var all = List<Patch>()
  for stack in stacks.find(swept) {
    // A ripple's misread symbols can pass for rows, so the stack is taken both ways.
    all.append(divide(stack, stack, swept, index, likely))
    if rows.straighten(stack, swept.spacing()) is some(straight) {
      all.append(divide(straight, stack, swept, index, likely))
    }
  }

  all
}

// Each patch grows from the fullest crossing that's left. Those with a number go first, so that a
// misread crossing can't take their lines.
fn divide(
  stack: [Crossing],
  scanned: [Crossing],
  swept: Sweep,
  index: Size,
  likely: [Number],
) -> List<Patch> {
  var seeds = List.filled_by(stack.size, at => at)
  seeds.sort_by_int(at => -known_count(stack[at].ballot.symbols))

  var known = likely.map(spelling), is_taken = List.filled(stack.size, false), all = List<Patch>()
  var guesses = List<Partial?>.filled(stack.size, none)
  for needs_number in [true, false] {
    var failed: Partial = [none; place_count]
    for seed in seeds {
      seen = stack[seed].ballot.symbols
      if is_taken[seed] { continue }
      if needs_number and (known_count(seen) < min_symbols or seen == failed) { continue }

      match_found = known.first_where(label => compare(label, seen).same >= min_symbols)
      symbols = match_found else guesses[seed] else complete(stack[seed], stack)
      guesses[seed] = symbols
      if number_of(symbols) is not none {
        known.push_unique(symbols)
      } else if needs_number {
        failed = seen
        continue
      }

      members = grow(stack, seed, symbols, swept.lines, edit is_taken)
      for (band, guess) in parted(members, symbols) {
        if Patch.of(band, guess, scanned, swept, index) is some(patch) { all.push(patch) }
      }
    }
  }

  all
}

// Whether the two could be one label, with a misread symbol or two if enough of the rest match.
fn agree(one: Partial, other: Partial) -> Bool {
  Comparison { same, different } = compare(one, other)
  different == 0 or same >= min_symbols
}

// Makes one guess at a crossing's label, from those near it that agree with it. The seal plays no
// part in that, so the guess has one chance in a billion of being a false number.
fn complete(seed: Crossing, stack: [Crossing]) -> Partial {
  commonest_where(stack, other => {
    seed.gap_to(other) <= max_gap and agree(seed.ballot.symbols, other.ballot.symbols)
  })
}

fn commonest(crossings: [Crossing]) -> Partial { commonest_where(crossings, _ => true) }

// Returns the symbol that most of the chosen lines saw in each place, if two did. The crossings are
// in the order of their lines.
fn commonest_where(crossings: [Crossing], is_chosen: fn(Crossing) -> Bool) -> Partial {
  var symbols: Partial = [none; place_count], most = [F32(1.0); place_count]
  var counts = [[F32(0.0); symbol_count]; place_count]

  // There's a bit for each symbol that this line has been counted for.
  var line: Int? = none, counted = [[u64(0); 2]; place_count]
  for crossing in crossings {
    if not is_chosen(crossing) { continue }
    if line != crossing.ballot.line {
      (line, counted) = (crossing.ballot.line, [[0; 2]; place_count])
    }

    for place in 0..place_count {
      symbol = crossing.ballot.symbols[place] else continue
      (word, bit) = (symbol / 64, u64(1) << (symbol % 64))
      if counted[place][word] & bit != 0 { continue }
      counted[place][word] |= bit
      counts[place][symbol] += 1.0
      if counts[place][symbol] > most[place] {
        (symbols[place], most[place]) = (symbol, counts[place][symbol])
      }
    }
  }

  symbols
}

// A patch ends at a gap of this many modules. The margins of two labels that touch are wider.
const max_band_gap = 5.0

// Takes the crossings to each side of the seed that have these symbols, as far as the first gap.
fn grow(
  stack: [Crossing],
  seed: Size,
  symbols: Partial,
  lines: [Line],
  edit is_taken: [Bool],
) -> List<Crossing> {
  require seed < stack.size, is_taken.size == stack.size

  var members: List<Crossing> = [stack[seed]]
  is_taken[seed] = true
  for is_upward in [true, false] {
    var last = stack[seed]
    for distance in 1..if is_upward { seed + 1 } else { stack.size - seed } {
      at = if is_upward { seed - distance } else { seed + distance }
      next = stack[at]
      is_next_line = (i128(next.ballot.line) - i128(last.ballot.line)).abs() <= 1
      if not is_next_line and last.gap_to(next) > max_band_gap { break }

      // A line that runs from one label into the next can be in both patches.
      Comparison { same, different } = compare(symbols, next.ballot.symbols)
      is_part = same > 0 and different == 0 and not is_taken[at]
      if same >= min_symbols or is_part and last.is_in_step_with(next, lines) {
        members.push(next)
        is_taken[at] = true
        last = next
      }
    }

    if is_upward { members.reverse() }
  }

  members
}

// A strapped neighbor may seem to have five of a number's symbols. This parts any band that rules
// the number out from what's above and below it, and returns each with the guess at its symbols.
fn parted(members: [Crossing], guess: Partial) -> List<([Crossing], Partial)> {
  if number_of(guess) is none { return [(members, guess)] }

  for place in 0..place_count {
    (from, to) = rival_run(members, place, guess[place]) else continue
    seen = commonest(members[from..to])
    if rules_out(seen, guess) {
      return [(members[..from], guess), (members[from..to], seen), (members[to..], guess)]
    }
  }

  [(members, guess)]
}

// Returns the first range in which one symbol takes the place of `own`, for too far to be garbled.
fn rival_run(members: [Crossing], place: Place, own: Symbol?) -> (Size, Size)? {
  claim if result is some((from, to)) { from <= to <= members.size }

  var found: (Size, Size)? = none, start = 0
  for at, member in members {
    symbol = member.ballot.symbols[place] else continue
    if symbol != members[start].ballot.symbols[place] {
      if found is not none { break }
      start = at
    }

    if symbol != own and members[start].gap_to(member) > max_garbled { found = (start, at + 1) }
  }

  found
}

// Returns none unless two lines agree on two of the symbols. `scanned` is the members' stack as it
// was before any regrouping.
fn Patch.of(
  members: [Crossing],
  guess: Partial,
  scanned: [Crossing],
  swept: Sweep,
  index: Size,
) -> Patch? {
  if members.size < 2 { return none }

  (number, seen) = (number_of(guess), commonest(members))
  if compare(seen, guess).same < 2 { return none }

  symbols = if number is none { seen } else { guess }
  Spotted { spots, tally, first_line, last_line } = try spot_all(members, symbols, swept)
  typical = try typical_of(members, scanned, symbols, last_line)
  line = try swept.lines.first()
  region = region_of(spots, typical, line, swept)

  nearby = scanned.filter(other => number is not none and typical.gap_to(other) <= max_gap)
  along = region.across().quarter_turn().times(F64(1 << swept.depth) / region.module_size())
  may_go_on = (first_line == 0 or last_line == swept.lines.size - 1) and region.is_short()
  is_coarse = may_go_on or region.is_coarse(line.step)
  Patch {
    guess: number,
    face: Face.of(symbols, region, tally, is_coarse),
    steps: stacks.steps_in(nearby, symbols, swept.lines, along),
    sweep: index,
    first_line,
    last_line,
    witness: typical,
  }
}

// Where a patch's symbols were seen, how often, and from which of the sweep's lines to which.
type Spotted { spots: List<Spot>, tally: Tally, first_line: Int, last_line: Int }

// Returns none if a regrouped crossing has drifted off the sweep's lines.
fn spot_all(members: [Crossing], symbols: Partial, swept: Sweep) -> Spotted? {
  var spots = List<Spot>(), tally = Tally {}, first_line = swept.lines.size, last_line = 0
  for place in 0..place_count {
    (top, bottom) = own_span(members, place, symbols[place] else continue)
    var counted: Int? = none
    for member in members {
      if member.ballot.symbols[place] is none { continue }
      if member.ballot.symbols[place] != symbols[place] {
        tally.misfits[place] += 1.0
      } else if top <= member.y <= bottom and counted != member.ballot.line {
        counted = member.ballot.line
        line = stacks.drifted(member.ballot.line, place, member.drift)
        (first_line, last_line) = (min(first_line, line), max(last_line, line))
        point =
          stacks.point_at(try swept.lines.get(line), swept.depth, member.ballot.samples[place])
        spots.push(Spot { place, point })
        tally.fits[place] += 1.0
      }
    }
  }

  Spotted { spots, tally, first_line, last_line }
}

// Returns the crossing that saw most of the symbols, in the patch's second half. Its first lines
// may only graze the bars.
fn typical_of(
  members: [Crossing],
  scanned: [Crossing],
  symbols: Partial,
  last_line: Int,
) -> Crossing? {
  middle_line = min((try members.get(members.size / 2)).ballot.line, last_line)
  from = scanned[scanned.partition_point(crossing => crossing.ballot.line < middle_line)..]
  later = from[..from.partition_point(crossing => crossing.ballot.line <= last_line)]
  later.max_by(crossing => compare(crossing.ballot.symbols, symbols).same)
}

// `line` is any of the sweep's, since they're parallel.
fn region_of(take spots: List<Spot>, typical: Crossing, line: Line, swept: Sweep) -> Region {
  scale = F64(1 << swept.depth)
  across = line.step.times(1.0 / (line.step.dot(line.step) * typical.module_size * scale))
  Region.fit(spots, across, line.side.times(swept.spacing() * scale))
}

// A symbol that's seen without a gap for this many modules takes up most of its label's height.
const min_span = 26.0

// Returns the range of y in which the symbol is this label's own. Labels with close serials share
// their first symbols, so what's past the end of a long run may be the next label's.
fn own_span(members: [Crossing], place: Place, symbol: Symbol) -> (F64, F64) {
  var top = -F64.infinity(), bottom = -F64.infinity(), is_long = false
  for member in members {
    if member.ballot.symbols[place] != symbol { continue }
    if member.y - bottom > max_band_gap * member.module_size.abs() {
      if is_long { break }
      top = member.y
    }

    bottom = member.y
    is_long = bottom - top >= min_span * member.module_size.abs()
  }

  if is_long { (top, bottom) } else { (-F64.infinity(), F64.infinity()) }
}
