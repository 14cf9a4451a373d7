// The instructions that any processor has.

import ../earlyload { BadProgram, Options, run, run_profiled }
import ../instruction { Instruction, encode }
import ./helpers { code_of, counting_memory, outcome_of }

const all_ones = u64.max_value()

fn computes(mnemonic: Str, left: u64, right: u64, expected: u64) -> Bool {
  outcome_of("{mnemonic} r3, r1, r2 / halt", [left, right]).registers[3] == :number(expected)
}

test "arithmetic wraps, and a shift uses the low six bits of its count" {
  expect computes("add", all_ones, 3, 2)
  expect computes("sub", 2, 3, all_ones)
  expect computes("mul", all_ones, 2, all_ones - 1)
  expect computes("and", 12, 10, 8)
  expect computes("or", 12, 10, 14)
  expect computes("xor", 12, 10, 6)
  expect computes("shl", all_ones, 65, all_ones - 1)
  expect computes("shr", all_ones, 126, 3)
  expect computes("sar", all_ones - 7, 66, all_ones - 1)
}

fn is_taken(mnemonic: Str, left: u64, right: u64) -> Bool {
  outcome_of("{mnemonic} r1, r2, taken / halt / taken: halt", [left, right]).at == 2
}

test is_taken {
  "beq", 4, 4         => true
  "beq", 4, 5         => false
  "bne", 4, 4         => false
  "bne", 4, 5         => true
  "blt", all_ones, 0  => true
  "blt", 4, 4         => false
  "bltu", all_ones, 0 => false
  "bltu", 4, 4        => false
  "bltu", 4, 5        => true
}

test "loads and stores are little-endian, and needn't be aligned" {
  width = each(1, 2, 4, 8)
  var memory = counting_memory(), expected = counting_memory()
  for index in 0..width { expected[3 + index] = u8(33 + index) }

  code = code_of("ld{width} r2, [r1+1] / st{width} [r1-29], r2 / halt")
  outcome = run(code, edit memory, [0x1020])
  expect outcome.registers[2] == :number(0x2827_2625_2423_2221 & (all_ones >> (64 - 8 * width)))
  expect outcome.ending == :halted and memory == expected
}

test "an access traps if any of its bytes is outside memory, and changes nothing" {
  address: u64 = each(0, 0xfff, 0x1039, 0x1040, all_ones)
  expect outcome_of("ld8 r2, [r1]", [address]).ending == :trapped(:bad_load(address))

  var memory = counting_memory()
  outcome = run(code_of("nop / st8 [r1], r1"), edit memory, [address])
  expect outcome.ending == :trapped(:bad_store(address))
  expect outcome.at == 1 and memory == counting_memory()
}

test "memory can be mapped anywhere, up to its last byte" {
  base: u64 = each(0, 0x7fff_0000_0001, all_ones - 63)
  outcome = outcome_of("ld1 r2, [r1+63] / halt", [base], Options { memory_base: base })
  expect outcome.registers[2] == :number(63)
}

test "a program that doesn't halt runs off its end, or out of steps" {
  expect outcome_of("").ending == :trapped(:ran_off_end)
  expect outcome_of("nop").ending == :trapped(:ran_off_end)

  outcome = outcome_of("again: add r1, r1, 1 / jmp again")
  expect outcome.ending == :out_of_steps
  expect outcome.registers[1] == :number(500)
}

test "a flawed program is refused before any of it runs" {
  var memory = counting_memory()
  code = code_of("st8 [0x1000], r0 / halt") + [0x01]
  expect run(code, edit memory) fails BadProgram { at: 2, flaw: :truncated }
  expect memory == counting_memory()
}

fn expect_refusal(code: [u8], refusal: BadProgram) {
  var memory = counting_memory(16)
  expect run(code, edit memory) fails found and found == refusal
  expect run_profiled(code, edit memory) fails found and found == refusal
}

test "bytes that are cut short are refused for that, before any earlier flaw" {
  code = List.filled(8, u8(0xff)) + code_of("nop") + [0, 0, 0]
  expect_refusal(code, BadProgram { at: 2, flaw: :truncated })
}

test "of two flawed instructions, the first is reported" {
  flawed = [Instruction { op: :jump, constant: 11 }, Instruction { op: :add, dest: 0 }]
  code = code_of("nop / ".repeat(9)) + encode(flawed)
  expect_refusal(code, BadProgram { at: 9, flaw: :bad_target })
}

test "with no memory, every address is bad" {
  var memory = List<u8>()
  outcome = run(code_of("lde1 r1, [0x1000] / ld1 r2, [0x1000]"), edit memory)
  expect outcome.ending == :trapped(:bad_load(0x1000)) and outcome.at == 1
}

test "the arguments can fill every register but r0" {
  outcome = outcome_of("halt", List.filled(31, all_ones))
  expect outcome.registers[0] == :number(0) and outcome.registers[31] == :number(all_ones)
}
