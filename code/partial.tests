// A label's symbols, with a # for each that's seen, an x for another in its place, or a gap.
fn shown_as(marks: Str) -> Partial {
  var seen: Partial = [none; place_count]
  for place in 0..place_count {
    if marks[place] != '.' {
      seen[place] = if marks[place] == '#' { place } else { 50 }
    }
  }

  seen
}

test "a different symbol rules a number out, unless it's beside a gap and six others match" {
  whole = shown_as("#########")
  expect rules_out(shown_as(each("####xx..#", "####x...#", "##x###.##", "########x")), whole)
  expect not rules_out(shown_as(each("#####....", "####x.###", "##x.x####", ".x#######")), whole)
}
