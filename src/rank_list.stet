// Writes ascending ranks as batch schedulers do, as in "0-3,7", so that hundreds fit on a line.
pub fn text(ranks: [Int]) -> Text {
  var parts = List<Text>(), first_at = 0
  for at, rank in ranks {
    if ranks.get(at + 1) == some(rank + 1) { continue }
    parts.push(if at == first_at { "{rank}" } else { "{ranks[first_at]}-{rank}" })
    first_at = at + 1
  }

  parts.join(",")
}

expect text([]) == ""
expect text([0, 1, 2, 3, 7, 9, 10]) == "0-3,7,9-10"

test "the text names every rank, and no other" (is_listed: List<Bool>) {
  var ranks = List<Int>(), named = List<Int>()
  for rank, listed in is_listed {
    if listed { ranks.push(rank) }
  }

  for part in text(ranks).split(',').filter(part => not part.is_empty()) {
    (first, last) = part.cut('-')
    from = first.to_int() else panic("it's a number")
    through = (last else first).to_int() else panic("it's a number")
    for rank in from..=through { named.push(rank) }
  }

  expect named == ranks
}
