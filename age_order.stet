// Keeps registers in the order that they were loaded, in a doubly linked ring. r0 is never loaded,
// so it serves as the ring's anchor, between the newest register and the oldest.
//
// Freeing an entry doesn't touch the ring. Its register stays until an eviction passes over it.

must not panic

import ./instruction { Register, register_count }
import ./register_set { RegisterSet, has }

const anchor: Register = 0

// A register that isn't in the ring is linked to itself, so removing it again does nothing.
const unlinked = each_register()

fn each_register() -> [Register; register_count] {
  var registers: [Register; register_count] = [anchor; register_count]
  for index in 0..register_count { registers[index] = u8(index) }
  registers
}

pub type AgeOrder {
  newer: [Register; register_count] = unlinked,
  older: [Register; register_count] = unlinked,
}

pub fn AgeOrder.new() -> AgeOrder { AgeOrder {} }

pub inline fn AgeOrder.make_newest(edit self, register: Register) {
  @link(@older[register], @newer[register])
  @link(@older[anchor], register)
  @link(register, anchor)
}

// Removes the oldest of some registers, and all that are older. Returns r0 if it has none of them.
pub inline fn AgeOrder.take_oldest(edit self, among: RegisterSet) -> Register {
  loop {
    oldest = @newer[anchor]
    @link(anchor, @newer[oldest])
    @link(oldest, oldest)
    if has(among, oldest) or oldest == anchor { return oldest }
  }
}

// Lists some registers from the oldest to the newest, and then r0s.
pub fn AgeOrder.list(self, among: RegisterSet) -> [Register; register_count] {
  var listed: [Register; register_count] = [anchor; register_count]
  var count = 0, next = @newer[anchor]
  for _ in 0..register_count {
    if next == anchor { break }
    if has(among, next) {
      listed[count] = next
      count += 1
    }

    next = @newer[next]
  }

  listed
}

inline fn AgeOrder.link(edit self, older: Register, newer: Register) {
  @newer[older] = newer
  @older[newer] = older
}
