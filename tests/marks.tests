// Deferred faults: where a mark comes from, what carries it, and what refuses it.

import ../earlyload { Fault, run }
import ../instruction { Op }
import ./helpers { code_of, counting_memory, outcome_of }

const bad_load = "lde8 r2, [16]"
const fault = Fault { at: 0, address: 16 }

test "an early load from a good address reads what an ordinary one does" {
  width = each(1, 2, 4, 8)
  outcome = outcome_of("lde{width} r1, [0x1005] / ld{width} r2, [0x1005] / halt")
  expect outcome.registers[1] == outcome.registers[2]
}

test "an early load from a bad address leaves a mark, and doesn't trap" {
  width = each(1, 2, 4, 8)
  address: u64 = each(0, 0xfff, u64(0x1041 - width), u64.max_value())
  outcome = outcome_of("nop / lde{width} r2, [r1] / halt", [address])
  expect outcome.ending == :halted
  expect outcome.registers[2] == :marked(Fault { at: 1, address })
}

test "a mark follows the value through all arithmetic, even a product with 0" {
  operands = each("r2, r0", "r0, r2", "r2, r2", "r2, -1")
  for op in Op.all.filter(op => op.form == :arithmetic) {
    outcome = outcome_of("{bad_load} / {op.mnemonic} r3, {operands} / halt")
    expect outcome.ending == :halted
    expect outcome.registers[3] == :marked(fault)
  }
}

test "an early load through a marked pointer keeps the first fault" {
  outcome = outcome_of("{bad_load} / lde8 r3, [r2+0x1000] / halt")
  expect outcome.ending == :halted
  expect outcome.registers[3] == :marked(fault)
}

test "of two marks, the left one is kept" {
  outcome = outcome_of("{bad_load} / lde8 r3, [24] / add r4, r3, r2 / halt")
  expect outcome.registers[4] == :marked(Fault { at: 1, address: 24 })
}

test "using a marked value traps, names the load that failed, and stores nothing" {
  use = each(
    "st1 [0x1000], r3",
    "st2 [0x1000], r3",
    "st4 [0x1000], r3",
    "st8 [0x1000], r3",
    "st8 [0], r3",
    "st8 [r3+0x1000], r0",
    "ld8 r4, [r3+0x1000]",
    "beq r3, r3, end",
    "bltu r0, r3, end",
  )

  var memory = counting_memory()
  outcome = run(code_of("{bad_load} / add r3, r2, 1 / {use} / end: halt"), edit memory)
  expect outcome.ending == :trapped(:used_mark(fault))
  expect outcome.at == 2 and memory == counting_memory()
}

test "writing a register replaces its mark" {
  write = each("add r2, r0, 5", "ld1 r2, [0x1005]", "lde1 r2, [0x1005]")
  expect outcome_of("{bad_load} / {write} / halt").registers[2] == :number(5)
}
