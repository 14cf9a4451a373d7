// Compares the profiles of loops with the model's, and their outcomes with those of traced runs.

import random
import ../assembler { assemble }
import ../bench/support/writer { Writer }
import ../tracer { Policy }
import ./cases { Case, eager }
import ./drawing { random_loop }
import ./helpers { counting_memory }

// Ten loads are in flight, so the default table evicts. The first load's address is bad in one pass
// of 16, and the store walks over the words of the others.
fn checked_loop() -> Text {
  var out = Writer {}
  out.add(["top: add r2, r2, 8", "and r2, r2, 127", "add r3, r1, r2+4", "lde8 r10, [r3]"])
  for index in 1..10 { out.add(["lde8 r{10 + index}, [r1+{8 * index}]"]) }
  out.add(["st1 [r3], r4"])
  for index in 0..10 {
    mnemonic = ["chk", "chk.clr", "bmark"][index % 3]
    out.check(10 + index, "ld8 r{10 + index}, [r1+{8 * index}]", mnemonic)
    out.add(["add r4, r4, r{10 + index}"])
  }

  out.add(["chk r14, top", "halt"])
  out.source()
}

test "a long run's checks recover for every cause, as the model's do" {
  set_time_limit(120s)
  case = Case { code: assemble(checked_loop()), memory: counting_memory(128), max_steps: 70_000 }
  outcome = case.expect_agreement()
  causes = outcome.costs.recoveries
  expect outcome.ending == :out_of_steps and case.max_steps > Policy {}.warm_up + 15_000
  expect [causes.marked, causes.overwritten, causes.evicted, causes.unwatched].all(n => n > 100)
}

test "a profiled random loop has a traced run's outcome, and the model's profile" (seed: u64) {
  var rng = random.new(seed)
  var case = random_loop(edit rng)
  (outcome, memory, _) = case.profile()
  expect (outcome, memory) == case.run_with(eager)

  // The model ticks through every cycle, so it gets short delays.
  case.options.load_delay = u16(rng.below(9))
  case.options.recovery_penalty = u16(rng.below(3))
  case.memory = memory
  expect case.profile() == case.profile_on_model()
}
