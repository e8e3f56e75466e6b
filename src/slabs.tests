const slab = ("cmip", 0, 0)

// The slabs on either side have chunks, which mustn't count as this one's.
fn declared(size: SlabSize) -> State {
  var state = State {}
  for key in [("cmi", 0, 0), ("cmip", 0, 1)] {
    _ = declare(edit state, key, 2, 12, Moment.epoch(), key.0)
    _ = add_chunk(edit state, (key.0, key.1, key.2, 0), Upload { offset: 0, size: 12, sha256: "" })
  }

  _ = declare(edit state, slab, 2, size, Moment.epoch(), "cmip")
  state
}

// Sends a new chunk, and returns whether it was accepted.
fn fill(edit state: State, start: Int, end: Int) -> Bool {
  upload = Upload { offset: start, size: end - start, sha256: "" }
  receipt = add_chunk(edit state, ("cmip", 0, 0, state.chunks.size()), upload) catch _ {
    return false
  }

  receipt is :recorded
}

fn is_complete(state: State) -> Bool { state.slabs.get(slab)?.is_complete() == true }

test "a slab is complete once its last gap is filled" {
  var state = declared(10)
  expect fill(edit state, 4, 6)
  expect gaps(state, slab, 10) == [Span { start: 0, end: 4 }, Span { start: 6, end: 10 }]
  expect fill(edit state, 6, 10) and not is_complete(state)
  expect fill(edit state, 0, 4) and is_complete(state)
}

test "an empty slab is complete from the start" { expect is_complete(declared(0)) }

type Small = Int where 0 <= it <= 12

test "it agrees with a flag for each byte" (size: Small, chunks: List<(Small, Small)>) {
  var state = declared(size), has_arrived = List.filled(size, false)
  for (start, extra) in chunks {
    end = start + 1 + extra / 3
    fits = end <= size and not has_arrived[start..end].has(true)
    expect fill(edit state, start, end) == fits
    if fits {
      for byte in start..end { has_arrived[byte] = true }
    }

    expect is_complete(state) == not has_arrived.has(false)
    missing = gaps(state, slab, size)
    for byte, arrived in has_arrived { expect missing.any(gap => gap.has(byte)) == not arrived }
  }
}
