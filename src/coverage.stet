// Which bytes of a slab have yet to arrive.
import json { Json }
import server/store

// The bytes from `start` up to `end`, but not the one at `end`.
pub data Span is Json { start: Size, end: Size } where start < end

pub fn Span.has(self, byte: Int) -> Bool { @start <= byte < @end }

// It keeps the gaps and not the chunks, so it stays small however many chunks arrive in order.
pub type Coverage { pub readonly size: Size, pub readonly gaps: List<Span> }
  claim every gap in @gaps { gap.end <= @size }
  claim every i in 1..@gaps.size { @gaps[i - 1].end < @gaps[i].start }

pub Coverage is store.Row

pub spec fn Coverage.is_missing(self, byte: Int) -> Bool {
  any gap in @gaps { gap.has(byte) }
}

pub fn Coverage.new(size: Size) -> Coverage {
  claim result.size == size
  claim every byte: Int { result.is_missing(byte) == (0 <= byte < size) }

  Coverage { size, gaps: if size == 0 { [] } else { [Span { start: 0, end: size }] } }
}

pub fn Coverage.is_complete(self) -> Bool {
  claim result == every byte: Int { not @is_missing(byte) }

  prove if @gaps.size > 0 { @is_missing(@gaps[0].start) }
  @gaps.is_empty()
}

// Records that these bytes have arrived. Returns false, and changes nothing, if any of them had
// already arrived or is outside the slab.
pub fn Coverage.fill(edit self, span: Span) -> Bool {
  claim result == every byte in span.start..span.end { (old self).is_missing(byte) }
  claim if not result { self == old self }
  claim @size == old @size
  claim if result {
    every byte: Int {
      @is_missing(byte) == ((old self).is_missing(byte) and not span.has(byte))
    }
  }

  at = @gaps.find_where(gap => gap.has(span.start)) else return false
  gap = @gaps[at]
  if span.end > gap.end { return false }

  var rest = List<Span>()
  if gap.start < span.start { rest.push(Span { start: gap.start, end: span.start }) }
  if span.end < gap.end { rest.push(Span { start: span.end, end: gap.end }) }
  @gaps = @gaps[..at] + rest + @gaps[at + 1..]
  true
}
