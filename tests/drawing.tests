// What the tests share for drawing programs at random.

import random { Rng }
import ../assembler { assemble }
import ../earlyload { Options }
import ../instruction { Instruction, Op, Register, encode }
import ./cases { Case }

pub fn pick<T: Copy>(edit rng: Rng, choices: [T]) -> T { choices[rng.below(choices.size)] }

// Of every eight ops, two are early loads, one is a store and `checks` are checks. The rest come
// from `others`.
pub fn random_op(edit rng: Rng, checks: Int, others: [Op]) -> Op {
  match rng.below(8) {
    0 | 1 => pick(edit rng, [Op.early1, :early2, :early4, :early8])
    2 => pick(edit rng, [Op.store1, :store2, :store4, :store8])
    drawn if drawn < 3 + checks => pick(edit rng, [Op.check, :check_and_clear])
    else => pick(edit rng, others)
  }
}

// What an instruction's fields are drawn from.
pub data Operands {
  registers: List<Register>,  // For dest and left.
  right_registers: List<Register>,
  constant: i32,

  // Other targets are just ahead, so that a run isn't caught in its first loop.
  far_target_chance: F64,
}

// Draws the instruction with the index `at`, in a program that has `count` of them.
pub fn random_instruction(
  edit rng: Rng,
  op: Op,
  operands: Operands,
  at: Int,
  count: Int,
) -> Instruction {
  var made = Instruction { op }
  if op.form.has_dest { made.dest = pick(edit rng, operands.registers) }
  if op.form.has_left { made.left = pick(edit rng, operands.registers) }
  if op.form.has_right { made.right = pick(edit rng, operands.right_registers) }
  if op.form != :bare { made.constant = operands.constant }
  if op.form == :arithmetic and rng.chance(0.3) { made = likely_clear(edit rng, made) }
  if op.form.has_target {
    reach = if rng.chance(operands.far_target_chance) { count } else { 3 }
    made.constant = i32((at + 1 + rng.below(reach)) % count)
  }

  made
}

// Turns arithmetic into a clear, or sometimes into what only its constant keeps from being one.
fn likely_clear(edit rng: Rng, arithmetic: Instruction) -> Instruction {
  Instruction {
    ..arithmetic,
    op: if rng.chance(0.5) { :bit_xor } else { :subtract },
    right: arithmetic.left,
    constant: if rng.chance(0.8) { 0 } else { i32.wrap(1 << rng.below(32)) },
  }
}

// Each pass of a random loop puts a new number in r2, and new pointers in r3 and r4. r5 is a
// pointer that's often bad.
const loop_head = """
  mul r2, r2, 1664525
  add r2, r2, 1013904223
  shr r3, r2, 60
  add r3, r3, r1
  shr r4, r2, 40
  and r5, r4, 63
  add r5, r5, r1
  and r4, r4, 31
  add r4, r4, r1
  """

const loop_memory_size = 48

// Marks go mostly to r16 and above, and only checks and arithmetic read those, so that most loops
// last for many passes.
fn loop_instruction(edit rng: Rng, at: Int, count: Int) -> Instruction {
  op = random_op(edit rng, checks: 1, others: Op.all[1..])
  takes_marks = op.form is :arithmetic | :check or op.is_early_load()
  may_mark = rng.chance(if takes_marks { 0.4 } else { 0.02 })
  registers: List<Register> = if may_mark { [16, 17, 31] } else { [6, 7, 8] }
  pointers: List<Register> = if may_mark { [5, 5, 16] } else { [1, 3, 4] }
  operands = Operands {
    registers,
    right_registers: if op.form is :load | :store { pointers } else { registers[..2] + [2, 6] },
    constant: i32(rng.below(10)),
    far_target_chance: 0.1,
  }

  random_instruction(edit rng, op, operands, at, count)
}

pub fn random_loop(edit rng: Rng) -> Case {
  var code = assemble(loop_head)
  count = code.size / 8 + 2 + rng.below(30)
  for at in code.size / 8..count - 1 { code += encode([loop_instruction(edit rng, at, count)]) }

  // A branch here may fall off the end, after many passes.
  code += assemble(pick(edit rng, ["top: jmp top", "top: bne r4, r0, top", "top: bne r3, r5, top"]))
  options = Options {
    memory_base: pick(edit rng, [u64(0), 0x1000, u64.max_value() - 20]),
    table_entries: pick(edit rng, [1, 2, 3, 5, 31]),
    load_delay: pick(edit rng, [u16(0), 1, 4, 9, 65535]),
    recovery_penalty: pick(edit rng, [u16(0), 2, 10, 65535]),
  }

  Case { code, memory: rng.bytes(loop_memory_size), options, max_steps: rng.below(3000) }
}
