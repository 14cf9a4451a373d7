// Keeps registers in the order that they were added, in a doubly linked ring. r0 is never loaded,
// so it serves as the ring's anchor, between the newest register and the oldest.

must not panic

import ./instruction { Register, register_count }

const anchor: Register = 0

pub type AgeOrder {
  newer: [Register; register_count] = [anchor; register_count],
  older: [Register; register_count] = [anchor; register_count],
}

pub fn AgeOrder.new() -> AgeOrder { AgeOrder {} }

// Returns r0 if the ring is empty.
pub fn AgeOrder.oldest(self) -> Register { @newer[anchor] }

// The register mustn't be in the ring already.
pub fn AgeOrder.add(edit self, register: Register) {
  @link(@older[anchor], register)
  @link(register, anchor)
}

// The register has to be in the ring.
pub fn AgeOrder.remove(edit self, register: Register) { @link(@older[register], @newer[register]) }

fn AgeOrder.link(edit self, older: Register, newer: Register) {
  @newer[older] = newer
  @older[newer] = older
}
