// Keeps registers in the order that they were loaded, in a doubly linked ring. r0 is never loaded,
// so it serves as the ring's anchor, between the newest register and the oldest.
//
// Freeing an entry doesn't touch the ring. Its register stays until an eviction passes over it.

must not panic

import ./instruction { Register, register_count }
import ./register_set { RegisterSet, adding_counts, has, only, same_members }

const anchor: Register = 0

// A register that isn't in the ring is linked to itself, so removing it again does nothing.
const unlinked = each_register()

fn each_register() -> [Register; register_count] {
  var registers: [Register; register_count] = [anchor; register_count]
  for index in 0..register_count { registers[index] = u8(index) }
  registers
}

type Ring {
  newer: [Register; register_count] = unlinked,
  older: [Register; register_count] = unlinked,
}

// Proofs number the loads, and keep the number of each register's latest one.
spec data Loads { latest: List<Int>, next: Int } where latest.size == register_count

pub type AgeOrder { ring: Ring, loads: ProofOnly<Loads> }
  // No two registers have the same number, and the anchor's is the lowest.
  claim every a: Register {
    0 <= @loaded_at(a) < @next_load() and (@loaded_at(a) == 0) == (a == anchor)
  }
  claim every a: Register {
    every b: Register { a == b or @loaded_at(a) != @loaded_at(b) }
  }
  // Each link leads to the member with the next number, and has a link back.
  claim every a: Register {
    @ring.older[@ring.newer[a]] == a and @ring.newer[@ring.older[a]] == a
  }
  claim every a: Register {
    if @holds(a) and @ring.newer[a] != anchor { @loaded_at(a) < @loaded_at(@ring.newer[a]) }
  }
  claim every a: Register {
    every b: Register {
      if (a == anchor or @holds(a)) and @holds(b) and @loaded_at(a) < @loaded_at(b) {
        @ring.newer[a] != anchor and @loaded_at(@ring.newer[a]) <= @loaded_at(b)
      }
    }
  }

pub spec fn AgeOrder.loaded_at(self, register: Register) -> Int { @loads.latest[register] }
pub spec fn AgeOrder.next_load(self) -> Int { @loads.next }

pub spec fn AgeOrder.holds(self, register: Register) -> Bool {
  register != anchor and @ring.newer[register] != register
}

pub fn AgeOrder.new() -> AgeOrder {
  claim result.next_load() == register_count
  claim every each: Register { result.loaded_at(each) == each and not result.holds(each) }

  AgeOrder {
    ring: Ring {},
    loads: proof_only(Loads { latest: range_list(0, register_count), next: register_count }),
  }
}

pub inline fn AgeOrder.make_newest(edit self, register: Register) {
  proved require register != anchor
  spec before = old self
  claim @next_load() == before.next_load() + 1
  claim @holds(register) and @loaded_at(register) == before.next_load()
  claim every other: Register {
    other == register
      or (@holds(other) == before.holds(other) and @loaded_at(other) == before.loaded_at(other))
  }

  @ring.link(@ring.older[register], @ring.newer[register])
  @ring.link(@ring.older[anchor], register)
  @ring.link(register, anchor)
  @loads = proof_only(
    Loads { latest: @loads.latest.with_item_at(register, @loads.next), next: @loads.next + 1 }
  )
}

// Removes the oldest of some registers, and all that are older.
pub inline fn AgeOrder.take_oldest(edit self, among: RegisterSet) -> Register {
  spec before = old self
  proved require among != 0
  proved require every each: Register { not has(among, each) or before.holds(each) }
  claim has(among, result) and @next_load() == before.next_load()
  claim every each: Register { @loaded_at(each) == before.loaded_at(each) }
  claim every other: Register {
    if has(among, other) and other != result {
      @holds(other) and @loaded_at(result) < @loaded_at(other)
    }
  }

  spec some_member = u8(among.trailing_zeros())
  prove has(among, some_member)
  loop {
    invariant every each: Register { not has(among, each) or @holds(each) }
    decreases @next_load() - @loaded_at(@ring.newer[anchor])

    oldest = @remove_oldest()
    if has(among, oldest) or oldest == anchor { return oldest }
  }
}

// Returns r0 if the ring is empty.
inline fn AgeOrder.remove_oldest(edit self) -> Register {
  spec before = old self
  claim @loads == before.loads and result == before.ring.newer[anchor]
  claim @ring.newer[anchor] == before.ring.newer[result]
  claim every other: Register {
    if before.holds(other) and other != result {
      result != anchor and @holds(other) and @loaded_at(result) < @loaded_at(other)
    }
  }

  oldest = @ring.newer[anchor]
  @ring.link(anchor, @ring.newer[oldest])
  @ring.link(oldest, oldest)
  oldest
}

// Lists some registers from the oldest to the newest, and then r0s.
pub fn AgeOrder.list(self, among: RegisterSet) -> [Register; register_count] {
  proved require every each: Register { not has(among, each) or @holds(each) }
  claim @is_list(result, among.count_ones(), among)

  var listed: [Register; register_count] = [anchor; register_count]
  var count = 0, next = @ring.newer[anchor]
  spec var passed: RegisterSet = 0, found: RegisterSet = 0
  for _step in 0..register_count {
    invariant passed.count_ones() == _step and found.count_ones() == count
    invariant next == anchor or @holds(next)
    invariant every each: Register {
      has(passed, each)
        == (@holds(each) and (next == anchor or @loaded_at(each) < @loaded_at(next)))
    }

    invariant every each: Register { has(found, each) == (has(passed, each) and has(among, each)) }
    invariant @is_list(listed, count, found)

    if next == anchor { break }
    proof adding_counts(passed, next)
    spec passed |= only(next)
    if has(among, next) {
      proof adding_counts(found, next)
      spec found |= only(next)
      listed[count] = next
      count += 1
    }

    next = @ring.newer[next]
  }

  proof adding_counts(passed, anchor)
  proof same_members(found, among)
  listed
}

pub spec fn AgeOrder.is_list(self, listed: [Register], count: Int, among: RegisterSet) -> Bool {
  0 <= count <= listed.size
    and (every i in 0..count { has(among, listed[i]) })
    and (every j in 0..count {
      every i in 0..j { @loaded_at(listed[i]) < @loaded_at(listed[j]) }
    })
    and every each: Register {
      not has(among, each) or any i in 0..count { listed[i] == each }
    }
}

inline fn Ring.link(edit self, older: Register, newer: Register) {
  @newer[older] = newer
  @older[newer] = older
}
