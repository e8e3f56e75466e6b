test "a slab that an earlier release saved counts the bytes outside its gaps" (
  has_arrived: List<Bool>,
) {
  var spans = List<Span>()
  for start, arrived in has_arrived {
    if arrived { spans.push(Span { start, end: start + 1 }) }
  }

  size = has_arrived.size
  saved = CoverageV1 { size, gaps: gaps_between(spans, size) }
  expect Coverage.upgrade(saved) == Coverage { size, received: spans.size }
}
