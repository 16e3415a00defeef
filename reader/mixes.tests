import ../drawing/mixable { mix, parts }
import ./made_up { ballot }
import ./leads

fn unread(numbers: [Number]) -> Lineup {
  Lineup { labels: numbers.map(number => ballot(0, number).symbols) }
}

test "a number is a mix if other labels have five of its symbols, and the list leaves it out" {
  expect unread(parts).is_mix(mix) and unread(parts[1..]).is_mix(mix)
  expect not Lineup { ..unread(parts), numbers: [mix] }.is_mix(mix)
}

test "a number's own label doesn't make it a mix, and nor do the four symbols of a run of serials" {
  expect not unread([mix, Number(123_456_780), Number(123_456_781)]).is_mix(mix)
}

test "a lead to a mix is passed over, so that it hides no second label" {
  cast = List.filled_by(6, line => ballot(line, [mix, parts[0], parts[1]][line / 2]))
  var numbers = List<Number>()
  leads.follow(cast, edit numbers, unread(parts))
  expect numbers == parts[..2]
}
