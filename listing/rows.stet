// Lines that run askew over a column of labels pass from one label into the next, so each sees a
// mix. This finds the way that the labels' borders run, and regroups the symbols along it.

import ../code/stripes { symbol_modules }
import ../code/symbols { Place, place_count }
import ../reader/ballots { Ballot }
import ./stacks { Crossing, fullest_of }

// Where one label's symbol gives way to another's. `y` is in modules, across the sweep's lines.
type Border { place: Place, y: F64 }

// A symbol that's seen for fewer modules than this may just be misread.
const min_run = 8.0

// Two labels differ in five places, though some of those may be hidden.
const min_borders = 3

// Returns the stack with each crossing along one label, or none if that would change nothing.
// `spacing` is the pixels between its lines.
pub fn straighten(stack: [Crossing], spacing: F64) -> List<Crossing>? {
  fullest = stack.chunks_by(crossing => crossing.ballot.line).filter_map(fullest_of)
  typical = try fullest_of(fullest)
  modules_per_line = spacing / typical.module_size.abs()

  var borders = List<Border>()
  for place in 0..place_count { add_borders(fullest, place, modules_per_line, edit borders) }
  if borders.size < min_borders { return none }

  shear = shear_of(borders.sorted_by(border => border.y), modules_per_line + 2.0)
  if shear == 0.0 { return none }
  regroup(fullest, shear * F64(symbol_modules) / modules_per_line, spacing)
}

// The lines from `first` to `last` saw this symbol, and no other in its place.
type Run { symbol: Int, first: F64, last: F64 }

fn add_borders(stack: [Crossing], place: Place, modules_per_line: F64, edit borders: List<Border>) {
  var runs = List<Run>()
  for crossing in stack {
    symbol = crossing.ballot.symbols[place] else continue
    y = F64(crossing.ballot.line) * modules_per_line
    if edit runs.last() is some(run) and run.symbol == symbol {
      run.last = y
    } else {
      runs.push(Run { symbol, first: y, last: y })
    }
  }

  runs.retain(run => run.last > run.first and run.last - run.first + modules_per_line >= min_run)
  for at in 1..runs.size {
    (above, below) = (runs[at - 1], runs[at])
    if above.symbol != below.symbol {
      borders.push(Border { place, y: (above.last + below.first) / 2.0 })
    }
  }
}

// Shears are tried in steps, as far as 0.8 each way. Much further, and the borders of one row of
// labels would line up with the next row's.
const shear_step = 0.04
const max_steps = 20

// Returns the shear that best lines the borders up. Each may be out by `tolerance` modules.
fn shear_of(borders: [Border], tolerance: F64) -> F64 {
  reach = shear_step * F64(max_steps * place_count * symbol_modules)
  var scores = [0.0; 2 * max_steps + 1]
  for at, upper in borders {
    for lower in borders[at + 1..] {
      if lower.y - upper.y > reach { break }
      apart = F64((lower.place - upper.place) * symbol_modules)
      for index in 0..scores.size {
        error = lower.y - upper.y - shear_step * F64(index - max_steps) * apart
        scores[index] += max(tolerance - error.abs(), 0.0)
      }
    }
  }

  var best = max_steps
  for index in 0..scores.size {
    if scores[index] > scores[best] { best = index }
  }

  shear_step * F64(best - max_steps)
}

fn regroup(stack: [Crossing], drift: F64, spacing: F64) -> List<Crossing> {
  var rows = Map<Int, Crossing>()
  for crossing in stack {
    for place, symbol in crossing.ballot.symbols {
      if symbol is none { continue }
      line = stacks.drifted(crossing.ballot.line, place, -drift)
      edit row = rows.get_or_insert(line, Crossing {
        ..crossing,
        ballot: Ballot { line, symbols: [none; place_count] },
        y: crossing.y + (F64(line) - F64(crossing.ballot.line)) * spacing,
        drift,
      })

      row.ballot.symbols[place] = symbol
      row.ballot.samples[place] = crossing.ballot.samples[place]
    }
  }

  rows.values().sorted_by(row => row.ballot.line)
}
