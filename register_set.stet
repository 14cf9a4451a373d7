// Sets of registers, with a bit for each.

must not panic

import ./instruction { Register }

pub type RegisterSet = u32

pub fn only(register: Register) -> RegisterSet { u32(1) << register }
pub fn has(set: RegisterSet, register: Register) -> Bool { (set & only(register)) != 0 }

pub fn lowest(set: RegisterSet) -> Register {
  require set != 0

  u8(set.trailing_zeros())
}

pub proof fn adding_counts(set: RegisterSet, register: Register) {
  require not has(set, register)
  claim (set | only(register)).count_ones() == set.count_ones() + 1
}

pub proof fn same_members(a: RegisterSet, b: RegisterSet) {
  require every register: Register { has(a, register) == has(b, register) }
  claim a == b
}
