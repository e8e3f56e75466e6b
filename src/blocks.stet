// Splits a chunk's part of an assembled file into blocks, each of which can be checked in memory.
// Many downloads can't each hold a whole chunk, so a large one is read twice. The first read checks
// the chunk's hash, and notes the hash so far at the end of each block. The second checks those.
import codec
import io
import sha256 { Sha256 }
import ./coverage { Span }
import ./pieces { Piece }

const block_bytes = 64 << 10

// `earlier` has hashed its chunk up to this block, and comes to `sha256` once it's given this too.
pub data Block { span: Span, earlier: Sha256, sha256: Text }

fn hex(seen: Sha256) -> Text { codec.hex(seen.digest()) }

// Each block begins where the one before it ends, in the file and in the hash.
spec fn are_chained(blocks: [Block], start: Int) -> Bool {
  every at in 0..blocks.size {
    if at == 0 {
      blocks[at].span.start == start and hex(blocks[at].earlier) == hex(Sha256.new())
    } else {
      blocks[at].span.start == blocks[at - 1].span.end
        and hex(blocks[at].earlier) == blocks[at - 1].sha256
    }
  }
}

// Returns none if the piece is found to be damaged.
pub fn of(piece: Piece, read: fn(Span) -> List<u8>? fails io.Error) -> List<Block>? {
  // The blocks lead from the piece's start to its end, and to the hash that was acknowledged.
  claim if succeeds and result is some(blocks) {
    are_chained(blocks, piece.span.start)
      and blocks.last()?.span.end == piece.span.end
      and blocks.last()?.sha256 == piece.sha256
  }

  if piece.span.end - piece.span.start <= block_bytes {
    return [Block { span: piece.span, earlier: Sha256.new(), sha256: piece.sha256 }]
  }

  var blocks = List<Block>(), seen = Sha256.new(), start = piece.span.start
  while start < piece.span.end {
    // The blocks so far are a chain, which ends at `start` in the file and at `seen` in the hash.
    invariant are_chained(blocks, piece.span.start) and start <= piece.span.end
    invariant start == (blocks.last()?.span.end else piece.span.start)
    invariant hex(seen) == (blocks.last()?.sha256 else hex(Sha256.new()))

    span = Span { start, end: min(start + block_bytes, piece.span.end) }
    earlier = copy seen
    seen.add(try read(span))
    blocks.push(Block { span, earlier, sha256: hex(seen) })
    start = span.end
  }

  if hex(seen) == piece.sha256 { blocks } else { none }
}

pub fn Block.matches(self, bytes: [u8]) -> Bool {
  codec.hex(@earlier.digest_with(bytes)) == @sha256
}
