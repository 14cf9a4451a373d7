// What a load reads and what a store leaves, byte by byte. Only proofs use it.

import ../span { Span }

pub spec fn loaded(memory: [u8], span: Span) -> u64 {
  opaque

  require span.start + span.width <= memory.size

  u64.of(little_endian(memory[span.start..span.start + span.width])) else 0
}

pub spec fn stored(memory: [u8], span: Span, number: u64) -> List<u8> {
  opaque

  require span.start + span.width <= memory.size
  claim result.size == memory.size

  memory[..span.start] + number.le_bytes()[..span.width] + memory[span.start + span.width..]
}

pub proof fn other_bytes_stay(memory: [u8], written: Span, number: u64, span: Span) {
  require written.start + written.width <= memory.size, span.start + span.width <= memory.size
  require not span.overlaps(written)
  claim loaded(stored(memory, written, number), span) == loaded(memory, span)
}
