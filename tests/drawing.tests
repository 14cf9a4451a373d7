// What the tests share for drawing programs at random.

import random { Rng }
import ../instruction { Instruction, Op, Register }

pub fn pick<T: Copy>(edit rng: Rng, choices: [T]) -> T { choices[rng.below(choices.size)] }

// Of every eight ops, two are early loads, one is a store and `checks` are checks. The rest come
// from `others`.
pub fn random_op(edit rng: Rng, checks: Int, others: [Op]) -> Op {
  match rng.below(8) {
    0 | 1 => pick(edit rng, [Op.early1, :early2, :early4, :early8])
    2 => pick(edit rng, [Op.store1, :store2, :store4, :store8])
    drawn if drawn < 3 + checks => pick(edit rng, [Op.check, :check_and_clear])
    else => pick(edit rng, others)
  }
}

// What an instruction's fields are drawn from.
pub data Operands {
  registers: List<Register>,  // For dest and left.
  right_registers: List<Register>,
  constant: i32,

  // Other targets are just ahead, so that a run isn't caught in its first loop.
  far_target_chance: F64,
}

// Draws the instruction with the index `at`, in a program that has `count` of them.
pub fn random_instruction(
  edit rng: Rng,
  op: Op,
  operands: Operands,
  at: Int,
  count: Int,
) -> Instruction {
  var made = Instruction { op }
  if op.form.has_dest { made.dest = pick(edit rng, operands.registers) }
  if op.form.has_left { made.left = pick(edit rng, operands.registers) }
  if op.form.has_right { made.right = pick(edit rng, operands.right_registers) }
  if op.form != :bare { made.constant = operands.constant }
  if op.form == :arithmetic and rng.chance(0.3) { made = likely_clear(edit rng, made) }
  if op.form.has_target {
    reach = if rng.chance(operands.far_target_chance) { count } else { 3 }
    made.constant = i32((at + 1 + rng.below(reach)) % count)
  }

  made
}

// Turns arithmetic into a clear, or sometimes into what only its constant keeps from being one.
fn likely_clear(edit rng: Rng, arithmetic: Instruction) -> Instruction {
  Instruction {
    ..arithmetic,
    op: if rng.chance(0.5) { :bit_xor } else { :subtract },
    right: arithmetic.left,
    constant: if rng.chance(0.8) { 0 } else { i32.wrap(1 << rng.below(32)) },
  }
}
