// Compares the processor with the model, on random programs.

import random { Rng }
import ../core { Core }
import ../earlyload { Capacity, Options }
import ../instruction { Instruction, Op, Register, encode }
import ../liveness { Survey }
import ../program { Program }
import ./cases { Case }
import ./drawing { Operands, pick, random_instruction, random_op }
import ./model { run_model }

// r1 starts as a pointer to memory. There are few others, so that instructions often share them.
const pointer: Register = 1
const scratch: List<Register> = [2, 3, 4, 16, 31]

// Accesses go to two small areas, so that they often overlap. The second ends memory.
const far_area = 2048
const area_size = 24

fn program_instruction(edit rng: Rng, at: Int, count: Int) -> Instruction {
  op = random_op(edit rng, checks: 2, others: Op.all)
  var operands = Operands {
    registers: scratch,
    right_registers: scratch,
    constant: if op.form == :arithmetic { i32.wrap(rng.next()) } else { 0 },
    far_target_chance: 0.05,
  }

  // Most addresses are good, and the bad ones are mostly given to early loads.
  if op.form is :load | :store and rng.chance(if op.is_early_load() { 0.95 } else { 0.99 }) {
    operands.right_registers = [pointer]
    operands.constant = i32(pick(edit rng, [0, far_area]) + rng.below(area_size - 6))
  }

  random_instruction(edit rng, op, operands, at, count)
}

fn random_code(edit rng: Rng) -> List<u8> {
  count = 1 + rng.below(60)
  var program = List<Instruction>()
  for at in 0..count { program.push(program_instruction(edit rng, at, count)) }
  encode(program)
}

// Loads every register but the pointer early, in any order and some twice, and then checks each. A
// few stores and checks come between the loads, and free some entries.
fn crowded_code(edit rng: Rng) -> List<u8> {
  var registers = List.filled_by(30, index => Register(index + 2))
  rng.shuffle(edit registers)

  var program = List<Instruction>()
  for dest in registers {
    constant = i32(pick(edit rng, [0, far_area]) + rng.below(area_size - 1))
    other = pick(edit rng, registers)
    program.push(Instruction { op: :early2, dest, right: pointer, constant })
    program.push(match rng.below(12) {
      0 => Instruction { op: :store1, right: pointer, constant }
      1 => Instruction { op: :check_and_clear, left: other, constant: i32(program.size + 1) }
      2 => Instruction { op: :early1, dest: other, right: pointer, constant }
      else => Instruction { op: :nop }
    })
  }

  for left in registers {
    program.push(Instruction { op: :check, left, constant: i32(program.size + 2) })
    program.push(Instruction { op: :add, dest: pointer, left: pointer, right: left })
  }

  encode(program + [Instruction { op: :halt }])
}

fn random_case(edit rng: Rng, code: [u8], options: Options) -> Case {
  more_arguments = [rng.next(), rng.next()]
  Case { code, memory: rng.bytes(far_area + area_size), options, max_steps: 150, more_arguments }
}

test "the processor agrees with the model" (seed: u64, memory_base: u64) {
  var rng = random.new(seed)
  for table_entries in [1, 2, 3, 4, 31] {
    options = Options {
      memory_base,
      table_entries,
      load_delay: u16(rng.below(9)),
      recovery_penalty: u16(rng.below(5)),
    }

    for _ in 0..3 {
      code = random_code(edit rng)
      _ = random_case(edit rng, code, options).expect_agreement()
    }
  }
}

test "programs that fill the table agree with the model" (seed: u64, size: Capacity) {
  var rng = random.new(seed)
  code = crowded_code(edit rng)
  expect random_case(edit rng, code, Options {}).expect_agreement().costs.recoveries.evicted > 0
  _ = random_case(edit rng, code, Options { table_entries: size }).expect_agreement()
}

test "a processor that keeps only its shape after each step has the same costs" (seed: u64) {
  var rng = random.new(seed)
  options = Options { table_entries: 1 + rng.below(6), load_delay: u16(rng.below(9)) }
  code = random_code(edit rng)
  var memory = rng.bytes(far_area + area_size)
  var model_memory = copy memory
  expected = run_model(code, edit model_memory, [options.memory_base], options, 150)

  program = Program(code)
  survey = Survey(program)
  var processor = Core([options.memory_base], options)
  for _ in 0..150 {
    if processor.run_for(program, edit memory, 1) is not none { break }
    if processor.progress.at == program.size { break }
    processor.reshape(processor.shape(survey))
  }

  expect processor.costs() == expected.costs and memory == model_memory
}
