// The bytes of memory that one load or store touches.

must not panic

import ./plain/memory { loaded, stored }

pub const max_width = 8

pub type Width = Int where 1 <= it <= max_width and it is 1 | 2 | 4 | 8

// The start is an offset into memory, and not an address. It needn't be aligned.
pub data Span { start: Size, width: Width }

// Finds an access in a memory that's mapped at `base`, unless any of its bytes is outside.
pub inline fn Span.locate(address: u64, width: Width, base: u64, memory_size: Size) -> Span? {
  start = address -% base
  size = u64(memory_size)
  if start < size and start + u64(width) <= size { Span { start: Int(start), width } } else { none }
}

pub fn Span.end(self) -> Int { @start + @width }

pub fn Span.overlaps(self, other: Span) -> Bool {
  claim result == any offset: Int { @covers(offset) and other.covers(offset) }

  spec later_start = max(@start, other.start)
  prove (@covers(later_start) and other.covers(later_start))
    == (later_start < min(@end(), other.end()))
  @start < other.end() and other.start < @end()
}

spec fn Span.covers(self, offset: Int) -> Bool { @start <= offset < @start + @width }

// Reads a little-endian number, and extends it with zeros.
pub inline fn Span.load(self, memory: [u8]) -> u64 {
  require @end() <= memory.size
  claim result == loaded(memory, self)

  match @width {
    1 => u64(memory[@start])
    2 => u64(memory.load_le16(@start))
    4 => u64(memory.load_le32(@start))
    else => memory.load_le64(@start)
  }
}

// Writes as many of the number's low bytes as fit.
pub inline fn Span.store(self, edit memory: [u8], number: u64) {
  require @end() <= memory.size
  claim memory == stored(old memory, self, number)

  proof unfold stored(memory, self, number)
  match @width {
    1 => memory[@start] = u8.wrap(number)
    2 => memory.store_le16(@start, u16.wrap(number))
    4 => memory.store_le32(@start, u32.wrap(number))
    else => memory.store_le64(@start, number)
  }
}
