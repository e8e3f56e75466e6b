// How much of a slab has arrived.
import json { Json }
import server/store

// The bytes from `start` up to `end`, but not the one at `end`.
pub data Span is Json { start: Size, end: Size } where start < end

pub fn Span.has(self, byte: Int) -> Bool { @start <= byte < @end }

// Each chunk rewrites this row, so nothing in it may grow with the chunks. They never overlap, so
// a count is enough to tell when they cover the slab, as tiling.stet proves.
pub data Coverage { size: Size, received: Size = 0 }

pub Coverage is store.Row {
  version = 2
  fn upgrade(take old: CoverageV1) -> Coverage {
    claim never panics

    var received = old.size
    for at, gap in old.gaps {
      invariant received >= old.size - (if at == 0 { 0 } else { old.gaps[at - 1].end })

      received -= gap.end - gap.start
    }

    Coverage { size: old.size, received }
  }
}

// Earlier releases saved the bytes that had yet to arrive.
type CoverageV1 { size: Size, gaps: List<Span> }
  claim every gap in @gaps { gap.end <= @size }
  claim every i in 1..@gaps.size { @gaps[i - 1].end < @gaps[i].start }

pub CoverageV1 is store.Row

pub fn Coverage.is_complete(self) -> Bool { @received == @size }

pub spec fn is_in_any(spans: [Span], byte: Int) -> Bool {
  any span in spans { span.has(byte) }
}

// Returns the parts of a slab that aren't in these spans, which are in order and inside it.
pub fn gaps_between(spans: [Span], size: Size) -> List<Span> {
  spec is_sorted = every i in 1..spans.size { spans[i - 1].start <= spans[i].start }
  claim if is_sorted and every span in spans { span.end <= size } {
    every byte: Int {
      is_in_any(result, byte) == (0 <= byte < size and not is_in_any(spans, byte))
    }
  }

  var gaps = List<Span>(), start = 0
  for at, span in spans {
    invariant start >= 0 and every i in 0..at { spans[i].end <= start }
    invariant if is_sorted {
      every byte: Int {
        is_in_any(gaps, byte) == (0 <= byte < start and not is_in_any(spans, byte))
      }
    }

    if start < span.start { gaps.push(Span { start, end: span.start }) }
    start = max(start, span.end)
  }

  if start < size { gaps.push(Span { start, end: size }) }
  gaps
}
