import ../drawing/retouch { strapped }
import ../drawing/sheets
import ../reader/photo { Photo }
import ../reader/survey

// These share their first four symbols.
const numbers = List.filled_by(6, at => Number(123_456_780 + at))

// Leaves out the scraps that false guards give.
fn patches_in(picture: Photo) -> List<Patch> {
  find(survey.survey(picture).sweeps[..1], []).filter(patch => known_count(patch.face.symbols) >= 5)
}

test "each label of a column is one patch, as tall as its bars" {
  found = patches_in(sheets.column(numbers))
  expect found.size == numbers.size
  expect numbers.all(number => found.any(patch => patch.guess == number))
  expect found.all(patch => patch.face.region.height().is_near(20.0, 5.0))
}

test "each label of a strapped column is one patch, with no number" {
  found = patches_in(strapped(sheets.column(numbers), 260, 20))
  expect found.size == numbers.size and found.all(patch => patch.guess is none)
  for number in numbers {
    expect found.any(
      patch => compare(patch.face.symbols, spelling(number)) == Comparison { same: 8, different: 0 }
    )
  }
}
