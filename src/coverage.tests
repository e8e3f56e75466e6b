test "a slab is complete once its last gap is filled" {
  var coverage = Coverage(10)
  expect coverage.fill(Span { start: 4, end: 6 })
  expect coverage.gaps == [Span { start: 0, end: 4 }, Span { start: 6, end: 10 }]
  expect coverage.fill(Span { start: 6, end: 10 }) and not coverage.is_complete()
  expect coverage.fill(Span { start: 0, end: 4 }) and coverage.is_complete()
}

test "an empty slab is complete from the start" { expect Coverage(0).is_complete() }

type Small = Int where 0 <= it <= 12

test "it agrees with a flag for each byte" (size: Small, chunks: List<(Small, Small)>) {
  var coverage = Coverage(size), has_arrived = List.filled(size, false)
  for (start, extra) in chunks {
    end = start + 1 + extra / 3
    fits = end <= size and not has_arrived[start..end].has(true)
    expect coverage.fill(Span { start, end }) == fits
    if fits {
      for byte in start..end { has_arrived[byte] = true }
    }

    expect coverage.is_complete() == not has_arrived.has(false)
  }
}
