// Compares runs that use traces with runs that only interpret, and with the model.

import random
import ../assembler { assemble }
import ../bench/support/frequent_hits { pointer_histogram, scattered_loads }
import ../bench/support/kernels { Kernel, Recipe, Style }
import ../bench/support/writer { Job }
import ../core { Core }
import ../earlyload { Options, run }
import ../program { Program }
import ../tracer { Policy, run_traced }
import ./cases { Case, eager, never_trace }
import ./drawing { pick, random_loop }
import ./helpers { code_of }
import ./model { run_model }

test "traces change nothing about a random loop, however they're cut or dropped" (seed: u64) {
  var rng = random.new(seed)
  case = random_loop(edit rng)
  cramped = Policy {
    ..eager,
    price: rng.below(4),
    max_points: 2 + rng.below(100),
    max_actions: 2 + rng.below(200),
    patience: rng.below(1000),
    max_trace_length: 1 + rng.below(40),
  }

  expected = case.run_with(never_trace)
  expect case.run_with(eager) == expected
  expect case.run_with(cramped) == expected
}

test "the benchmark's kernels agree with the model" {
  var rng = random.new(1)
  (scale, table_entries) = each((0, 31), (1, 2), (2, 8))
  recipe = Recipe {
    kernel: each(Kernel.all),
    style: each(Style.all),
    scale,
    memory_size: 2048,
    overlap: 0.2,
  }

  job = recipe.job(edit rng)
  case = Case {
    code: assemble(job.source),
    memory: job.memory + List.filled(1024, u8(0)),
    options: Options { table_entries },
    max_steps: 2000,
  }

  expect case.run_with(eager) == case.run_on_model()
}

test "traces change nothing about a loop whose stores hit many sets of entries" (seed: u64) {
  var rng = random.new(seed)
  (loads, bits) = (rng.between(1, 14), rng.between(1, 3))
  job = if rng.chance(0.5) {
    scattered_loads(loads, bits, stores: rng.between(1, 2))
  } else {
    pointer_histogram(loads, 1 << bits, edit rng, passes: 50)
  }

  case = Case {
    code: assemble(job.source),
    memory: job.memory,
    options: Options { table_entries: pick(edit rng, [3, 8, 31]) },
    max_steps: rng.below(10_000),
  }

  expected = case.run_with(never_trace)
  expect case.run_with(eager) == expected
  expect case.run_with(Policy { ..eager, max_trace_length: 1 + rng.below(40) }) == expected
}

// The core counts only the instructions that weren't replayed.
fn count_interpreted(job: Job, max_steps: Size) -> Int {
  var memory = job.memory, processor = Core([], Options {})
  _ = run_traced(edit processor, Program(assemble(job.source)), edit memory, max_steps, eager)
  processor.progress.instructions
}

test "once each set of entries that a store hits has a trace, the loop is only replayed" {
  job = scattered_loads(each(1..=6))

  // Six loads' sets are all met within a million steps. A run also interprets its last few passes.
  expect count_interpreted(job, 1_500_000) < count_interpreted(job, 1_000_000) + 500
}

test "a traced store that has hit many sets of entries still traps on a bad address" {
  source =
    scattered_loads(4).source.replace("st8 [4096]", "add r3, r3, 1\nshr r4, r3, 7\nst8 [r4+4096]")
  case = Case { code: assemble(source), memory: List.filled(16, u8(0)), max_steps: 100_000 }
  expected = case.run_on_model()
  expect expected.0.ending == :trapped(:bad_store(0x1009)) and case.run_with(eager) == expected
}

test "a traced run stops at exactly its limit, with the marks that nothing would have read" {
  code = assemble("""
    top:  add r2, r2, 8
          and r2, r2, 31
          lde8 r3, [r2+0x1000]
          add r4, r3, 1
          lde8 r5, [r1]
          st1 [r2+0x1000], r2
          chk r5, fix
          jmp top
    fix:  resume top
    """)

  case = Case { code, memory: List.filled(28, u8(1)), max_steps: each(300..340) }
  expect case.run_with(eager) == case.run_on_model()
}

test "a traced clear carries a mark on just the passes whose load failed" {
  code = assemble("""
    top:  add r2, r2, 8
          and r2, r2, 31
          lde8 r3, [r2+0x1000]
          st1 [r1], r2
          {each("xor r3, r3, r3", "sub r4, r3, r3")}
          jmp top
    """)

  case = Case { code, memory: List.filled(28, u8(1)), max_steps: each(300..324) }
  expect case.run_with(eager) == case.run_on_model()
}

test "a long loop ends as the model's does" {
  last = each(
    "ld8 r3, [r1] / jmp top",
    "st2 [r1], r1 / jmp top",
    "lde4 r3, [r1] / st4 [0x1000], r3 / jmp top",
    "bltu r1, r2, top",
    "bltu r1, r2, top / halt",
  )

  code = code_of("top: add r1, r1, 1 / {"nop / ".repeat(50)} {last}")
  arguments = [u64(0x1000), 0x1400]
  var memory = List.filled(1024, u8(7)), model_memory = List.filled(1024, u8(7))
  expected = run_model(code, edit model_memory, arguments, Options {}, 1 << 20)
  expect expected.costs.instructions > Policy {}.warm_up + 1000
  expect run(code, edit memory, arguments) == expected and memory == model_memory
}
