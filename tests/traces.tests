// Compares runs that use traces with runs that only interpret, and with the plain model.

import random { Rng }
import ../assembler { assemble }
import ../bench/kernels { Job, Kernel, Recipe, Style }
import ../bench/overlapping { pointer_histogram, scattered_loads }
import ../core { Core }
import ../earlyload { Options, Outcome, Value, run, run_profiled }
import ../instruction { Instruction, Op, Register, encode }
import ../program { Program }
import ../tracer { Policy, run_traced }
import ./drawing { Operands, pick, random_instruction, random_op }
import ./helpers { code_of }
import ./model { profile_model, run_model }

const never_trace = Policy { warm_up: 1 << 50 }
const eager = Policy { warm_up: 0, warm_up_passes: 0, price: 0, cached_size: 0 }

data Case { code: List<u8>, memory: List<u8>, options: Options = Options {}, max_steps: Size }

fn Case.run_with(self, policy: Policy) -> (Outcome, List<u8>) {
  var memory = @memory, processor = Core([@options.memory_base], @options)
  (ending, costs) = run_traced(edit processor, Program(@code), edit memory, @max_steps, policy)

  var registers = [Value.number(0); 32]
  for index in 0..32 { registers[index] = processor.registers.value(u8(index)) }
  (Outcome { ending, at: processor.progress.at, registers, costs }, memory)
}

fn Case.run_on_model(self) -> (Outcome, List<u8>) {
  var memory = @memory
  outcome = run_model(@code, edit memory, [@options.memory_base], @options, @max_steps)
  (outcome, memory)
}

// Each pass of a random loop puts a new number in r2, and new pointers in r3 and r4. r5 is a
// pointer that's often bad.
const loop_head = """
  mul r2, r2, 1664525
  add r2, r2, 1013904223
  shr r3, r2, 60
  add r3, r3, r1
  shr r4, r2, 40
  and r5, r4, 63
  add r5, r5, r1
  and r4, r4, 31
  add r4, r4, r1
  """

const loop_memory_size = 48

// Marks go mostly to r16 and above, and only checks and arithmetic read those, so that most loops
// last for many passes.
fn loop_instruction(edit rng: Rng, at: Int, count: Int) -> Instruction {
  op = random_op(edit rng, checks: 1, others: Op.all[1..])
  takes_marks = op.form is :arithmetic | :check or op.is_early_load()
  may_mark = rng.chance(if takes_marks { 0.4 } else { 0.02 })
  registers: List<Register> = if may_mark { [16, 17, 31] } else { [6, 7, 8] }
  pointers: List<Register> = if may_mark { [5, 5, 16] } else { [1, 3, 4] }
  operands = Operands {
    registers,
    right_registers: if op.form is :load | :store { pointers } else { registers[..2] + [2, 6] },
    constant: i32(rng.below(10)),
    far_target_chance: 0.1,
  }

  random_instruction(edit rng, op, operands, at, count)
}

fn random_loop(edit rng: Rng) -> Case {
  var code = assemble(loop_head)
  count = code.size / 8 + 2 + rng.below(30)
  for at in code.size / 8..count - 1 { code += encode([loop_instruction(edit rng, at, count)]) }

  // A branch here may fall off the end, after many passes.
  code += assemble(pick(edit rng, ["top: jmp top", "top: bne r4, r0, top", "top: bne r3, r5, top"]))
  options = Options {
    memory_base: pick(edit rng, [u64(0), 0x1000, u64.max_value() - 20]),
    table_entries: pick(edit rng, [1, 2, 3, 5, 31]),
    load_delay: pick(edit rng, [u16(0), 1, 4, 9, 65535]),
    recovery_penalty: pick(edit rng, [u16(0), 2, 10, 65535]),
  }

  Case { code, memory: rng.bytes(loop_memory_size), options, max_steps: rng.below(3000) }
}

test "traces change nothing about a random loop, however they're cut or dropped" (seed: u64) {
  var rng = random.new(seed)
  case = random_loop(edit rng)
  cramped = Policy {
    ..eager,
    price: rng.below(4),
    max_points: 2 + rng.below(100),
    max_actions: 2 + rng.below(200),
    patience: rng.below(1000),
    max_trace_length: 1 + rng.below(40),
  }

  expected = case.run_with(never_trace)
  expect case.run_with(eager) == expected
  expect case.run_with(cramped) == expected
}

test "the benchmark's kernels agree with the plain model" {
  var rng = random.new(1)
  (scale, table_entries) = each((0, 31), (1, 2), (2, 8))
  recipe = Recipe {
    kernel: each(Kernel.all),
    style: each(Style.all),
    scale,
    memory_size: 2048,
    overlap: 0.2,
  }

  job = recipe.job(edit rng)
  case = Case {
    code: assemble(job.source),
    memory: job.memory + List.filled(1024, u8(0)),
    options: Options { table_entries },
    max_steps: 2000,
  }

  expect case.run_with(eager) == case.run_on_model()
}

test "traces change nothing about a loop whose stores hit many sets of entries" (seed: u64) {
  var rng = random.new(seed)
  (loads, bits) = (rng.between(1, 14), rng.between(1, 3))
  job = if rng.chance(0.5) {
    scattered_loads(loads, bits, stores: rng.between(1, 2))
  } else {
    pointer_histogram(loads, 1 << bits, edit rng, passes: 50)
  }

  case = Case {
    code: assemble(job.source),
    memory: job.memory,
    options: Options { table_entries: pick(edit rng, [3, 8, 31]) },
    max_steps: rng.below(10_000),
  }

  expected = case.run_with(never_trace)
  expect case.run_with(eager) == expected
  expect case.run_with(Policy { ..eager, max_trace_length: 1 + rng.below(40) }) == expected
}

// The core counts only the instructions that weren't replayed.
fn count_interpreted(job: Job, max_steps: Size) -> Int {
  var memory = job.memory, processor = Core([], Options {})
  _ = run_traced(edit processor, Program(assemble(job.source)), edit memory, max_steps, eager)
  processor.progress.instructions
}

test "once each set of entries that a store hits has a trace, the loop is only replayed" {
  job = scattered_loads(each(1..=6))

  // Six loads' sets are all met within a million steps. A run also interprets its last few passes.
  expect count_interpreted(job, 1_500_000) < count_interpreted(job, 1_000_000) + 500
}

test "a traced store that has hit many sets of entries still traps on a bad address" {
  source =
    scattered_loads(4).source.replace("st8 [4096]", "add r3, r3, 1\nshr r4, r3, 7\nst8 [r4+4096]")
  case = Case { code: assemble(source), memory: List.filled(16, u8(0)), max_steps: 100_000 }
  expected = case.run_on_model()
  expect expected.0.ending == :trapped(:bad_store(0x1009)) and case.run_with(eager) == expected
}

test "a traced run stops at exactly its limit, with the marks that nothing would have read" {
  code = assemble("""
    top:  add r2, r2, 8
          and r2, r2, 31
          lde8 r3, [r2+0x1000]
          add r4, r3, 1
          lde8 r5, [r1]
          st1 [r2+0x1000], r2
          chk r5, fix
          jmp top
    fix:  resume top
    """)

  case = Case { code, memory: List.filled(28, u8(1)), max_steps: each(300..340) }
  expect case.run_with(eager) == case.run_on_model()
}

test "a traced clear carries a mark on just the passes whose load failed" {
  code = assemble("""
    top:  add r2, r2, 8
          and r2, r2, 31
          lde8 r3, [r2+0x1000]
          st1 [r1], r2
          {each("xor r3, r3, r3", "sub r4, r3, r3")}
          jmp top
    """)

  case = Case { code, memory: List.filled(28, u8(1)), max_steps: each(300..324) }
  expect case.run_with(eager) == case.run_on_model()
}

test "a long loop ends as the plain model's does" {
  last = each(
    "ld8 r3, [r1] / jmp top",
    "st2 [r1], r1 / jmp top",
    "lde4 r3, [r1] / st4 [0x1000], r3 / jmp top",
    "bltu r1, r2, top",
    "bltu r1, r2, top / halt",
  )

  code = code_of("top: add r1, r1, 1 / {"nop / ".repeat(50)} {last}")
  arguments = [u64(0x1000), 0x1400]
  var memory = List.filled(1024, u8(7)), model_memory = List.filled(1024, u8(7))
  expected = run_model(code, edit model_memory, arguments, Options {}, 1 << 20)
  expect expected.costs.instructions > Policy {}.warm_up + 1000
  expect run(code, edit memory, arguments) == expected and memory == model_memory
}

// Ten loads are in flight, so the default table evicts. The first load's address is bad in one pass
// of 16, and the store walks over the words of the others.
fn checked_loop() -> Text {
  var loads = "", checks = "", repairs = ""
  for index in 0..10 {
    (register, address) = ("r{index + 10}", if index == 0 { "[r3]" } else { "[r1+{8 * index}]" })
    check = ["chk", "chk.clr", "bmark"][index % 3]
    loads.add("lde8 {register}, {address}\n")
    checks.add("{check} {register}, fix{index}\nback{index}: add r4, r4, {register}\n")
    repairs.add("fix{index}: ld8 {register}, [r1+{8 * index}]\nresume back{index}\n")
  }

  """
    top: add r2, r2, 8
    and r2, r2, 127
    add r3, r1, r2+4
    {loads}st1 [r3], r4
    {checks}chk r14, top
    halt
    {repairs}
    """
}

test "a long run's checks recover for every cause, as the plain model's do" {
  set_time_limit(120s)
  (code, arguments, max_steps) = (assemble(checked_loop()), [u64(0x1000)], 70_000)
  var memory = List.filled_by(128, offset => u8(offset))
  var model_memory = copy memory, profiled_memory = copy memory
  (expected, profile) = profile_model(code, edit model_memory, arguments, Options {}, max_steps)
  expect run(code, edit memory, arguments, max_steps: max_steps) == expected
  expect run_profiled(code, edit profiled_memory, arguments, max_steps: max_steps)
    == (expected, profile)
  expect memory == model_memory and profiled_memory == model_memory

  causes = expected.costs.recoveries
  expect expected.ending == :out_of_steps and max_steps > Policy {}.warm_up + 15_000
  expect [causes.marked, causes.overwritten, causes.evicted, causes.unwatched].all(n => n > 100)
}

test "a profiled random loop has a traced run's outcome, and the model's profile" (seed: u64) {
  var rng = random.new(seed)
  case = random_loop(edit rng)
  var memory = copy case.memory
  arguments = [case.options.memory_base]
  (outcome, _) = run_profiled(case.code, edit memory, arguments, case.options, case.max_steps)
  expect (outcome, memory) == case.run_with(eager)

  // The model ticks through every cycle, so it gets short delays.
  options = Options {
    ..case.options,
    load_delay: u16(rng.below(9)),
    recovery_penalty: u16(rng.below(3)),
  }

  var model_memory = copy memory
  expect run_profiled(case.code, edit memory, arguments, options, case.max_steps)
    == profile_model(case.code, edit model_memory, arguments, options, case.max_steps)
}
