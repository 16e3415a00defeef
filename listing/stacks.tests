import ../code/number { Number }
import ../drawing/retouch { strapped }
import ../drawing/sheets
import ../reader/photo { Photo }
import ../reader/survey

const numbers = List.filled_by(6, at => Number(123_456_789 + at))

// At half size, one sweep crosses all of each photo here.
fn stacks_in(picture: Photo) -> List<List<Crossing>> {
  seen = survey.survey(picture)
  find(seen.sweeps.first_where(swept => swept.depth == 1) else panic("it wasn't swept"))
}

test "each column of a sheet is a stack" {
  columns = each(1, 2, 3)
  found = stacks_in(sheets.sheet(numbers, columns))
  expect found.size == columns
  for at, stack in found.sorted_by(stack => stack[0].x) {
    // False guards add strays.
    whole = stack.filter(crossing => known_count(crossing.ballot.symbols) == 9)
    expect whole.size > 10
    expect whole.all(crossing => crossing.x.is_near(1.5 * (69.0 + 139.0 * F64(at)), 5.0))
  }
}

test "a line's two walks are joined across a strap that neither can step over" {
  found = stacks_in(strapped(sheets.sheet(numbers[..1], 1), 160, 123))
  expect found.size == 1 and found[0].all(crossing => known_count(crossing.ballot.symbols) == 5)
}
