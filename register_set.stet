// Sets of registers, with a bit for each.

must not panic

import ./instruction { Register }

pub type RegisterSet = u32

pub fn only(register: Register) -> RegisterSet { u32(1) << register }
pub fn has(set: RegisterSet, register: Register) -> Bool { (set & only(register)) != 0 }

pub fn lowest(set: RegisterSet) -> Register {
  require set != 0

  u8(set.trailing_zeros())
}
