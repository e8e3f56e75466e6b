// Finds a slab's chunks by where they are in it. These proofs can't follow keys.stet, so the keys
// are written out. One that ends in `number` is a ChunkKey, and any other is a ChunkStart.
import server/store
import ./coverage { Span }
import ./state { ChunkStart, Chunks, SlabKey }

pub spec fn span_of(chunks: Chunks, slab: SlabKey, number: Int) -> Span? {
  chunks.row((slab.0, slab.1, slab.2, number))?.span
}

// Of the slab's chunks that start before `end`, returns the span of the last.
pub fn last_before(chunks: Chunks, slab: SlabKey, end: Size) -> Span? {
  claim if result is some(span) {
    span.start < end and any number: Int { span_of(chunks, slab, number) == span }
  }

  claim every number: Int {
    if span_of(chunks, slab, number) is some(other) and other.start < end {
      result is some(span) and other.start <= span.start
    }
  }

  bound: store.Prefix<ChunkStart> = (slab.0, slab.1, slab.2, end)
  earlier = chunks.all_by(it => it.start).under(slab).before(copy bound)

  // The prover can only compare one key at a time with the bound, so this names the one that
  // matters.
  spec latest = last_start(chunks, slab, end)
  spec rows = earlier.plan.rows
  prove if latest is some(start) { bound.follows((slab.0, slab.1, slab.2, start)) }
  prove every number: Int {
    if latest is some(start) and span_of(chunks, slab, number)?.start == start {
      rows.get((slab.0, slab.1, slab.2, number)) is not none
    }
  }

  keys = earlier.reversed().limit(1).keys()
  prove if latest is not none { keys.size > 0 }
  key = try keys.first()
  span = chunks.get(key)?.span else panic("an index has only stored rows")
  is_in_range = key.0 == slab.0 and key.1 == slab.1 and key.2 == slab.2 and span.start < end
  if not is_in_range { panic("a walk stays in its range") }
  prove every number: Int {
    if rows.get((slab.0, slab.1, slab.2, number)) is not none
        and span_of(chunks, slab, number) is some(other) {
      other.start <= span.start
    }
  }

  prove if latest is some(start) { start <= span.start }
  span
}

spec fn last_start(chunks: Chunks, slab: SlabKey, end: Size) -> Size? {
  claim if result is some(start) {
    start < end and any number: Int { span_of(chunks, slab, number)?.start == start }
  }

  claim every number: Int {
    if span_of(chunks, slab, number) is some(other) and other.start < end {
      result is some(start) and other.start <= start
    }
  }

  decreases end

  if end == 0 { return none }
  if any number: Int { span_of(chunks, slab, number)?.start == end - 1 } { return end - 1 }
  last_start(chunks, slab, end - 1)
}

// Returns the spans of the slab's chunks, from its start to its end.
pub fn in_order(chunks: Chunks, slab: SlabKey) -> List<Span> {
  claim every span in result {
    any number: Int { span_of(chunks, slab, number) == span }
  }

  claim every number: Int {
    if span_of(chunks, slab, number) is some(span) { result.has(span) }
  }

  claim every i in 1..result.size { result[i - 1].start <= result[i].start }

  keys = chunks.all_by(it => it.start).under(slab).keys()
  prove every key in keys { key.0 == slab.0 and key.1 == slab.1 and key.2 == slab.2 }
  prove every i in 1..keys.size {
    chunks.row(keys[i - 1]) is some(first)
      and chunks.row(keys[i]) is some(second)
      and first.span.start <= second.span.start
  }

  keys.map(key => chunks.get(key)?.span else panic("an index has only stored rows"))
}
