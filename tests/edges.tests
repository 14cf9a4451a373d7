// Runs at the edges of the rules, each of which has to end alike with and without a profile.

import ../earlyload { Blame, Costs, Fault, Options, Outcome, Profile, Recoveries, RecoveryRow }
import ./helpers { counting_memory, run_both }

fn run_on_16_bytes(
  source: Str,
  arguments: [u64] = [],
  options: Options = Options {},
  max_steps: Size = 2_000_000,
) -> (Outcome, Profile) {
  run_both(source, arguments, options, max_steps, counting_memory(16))
}

test "a halt needs a step of its own" {
  (enough, _) = run_on_16_bytes("nop / halt", max_steps: 2)
  expect enough.ending == :halted and enough.at == 1

  (too_few, _) = run_on_16_bytes("nop / halt", max_steps: 1)
  expect too_few.ending == :out_of_steps and too_few.at == 1
}

test "running off the end needs a step too, which isn't counted" {
  (too_few, _) = run_on_16_bytes("nop", max_steps: 1)
  expect too_few.ending == :out_of_steps and too_few.at == 1

  (enough, _) = run_on_16_bytes("nop", max_steps: 2)
  expect enough.ending == :trapped(:ran_off_end) and enough.at == 1
  expect enough.costs == Costs { cycles: 1, instructions: 1 }
}

test "a chk.clr that jumps doesn't forget why" {
  (outcome, profile) = run_on_16_bytes(
    "lde8 r1, [0x1000] / st1 [0x1007], r0 / chk.clr r1, a / a: chk.clr r1, b / b: halt"
  )

  expect outcome.ending == :halted
  expect outcome.costs.cycles == 28 and outcome.costs.recovery_cycles == 22
  expect profile.recoveries == [2, 3].map(check => RecoveryRow {
    blame: Blame { check, cause: :overwritten, load: 0, culprit: 1 },
    count: 1,
    cycles: 11,
  })
}

test "memory can straddle 2^64" {
  base = u64.max_value() - 3
  source = "lde8 r2, [r1] / st1 [2], r0 / chk r2, f / f: ld8 r3, [r1] / lde2 r4, [11] / halt"
  (outcome, _) = run_on_16_bytes(source, [base], Options { memory_base: base })
  expect outcome.ending == :halted and outcome.costs.cycles == 19
  expect outcome.costs.recoveries == Recoveries { overwritten: 1 }
  expect outcome.registers[2] == :number(0x0706_0504_0302_0100)
  expect outcome.registers[3] == :number(0x0700_0504_0302_0100)
  expect outcome.registers[4] == :marked(Fault { at: 4, address: 11 })
}

test "an early load that fails frees its register's old entry" {
  source = """
    lde8 r1, [0x1000] / lde8 r2, [0x1008] / lde8 r2, [0] / lde8 r3, [0x1008] / chk r1, f / f: halt
    """

  (outcome, _) = run_on_16_bytes(source, [], Options { table_entries: 2 })
  expect outcome.ending == :halted
  expect outcome.costs
    == Costs { cycles: 7, instructions: 6, stall_cycles: 1, hidden_cycles: 3, passed_checks: 1 }
}

test "with no delay and no penalty, recovery costs only its instructions" {
  source = """
    lde8 r1, [0x1000] / chk r1, a / a: st8 [0x1000], r0 / chk r1, f / b: halt
    f: ld8 r1, [0x1000] / resume b
    """

  (outcome, _) = run_on_16_bytes(source, [], Options { load_delay: 0, recovery_penalty: 0 })
  expect outcome.ending == :halted
  expect outcome.costs == Costs {
    cycles: 7,
    instructions: 7,
    recovery_cycles: 2,
    passed_checks: 1,
    recoveries: Recoveries { overwritten: 1 },
  }
}

test "a store that has hit each set of two entries traps when it walks out of memory" {
  set_time_limit(120s)
  (outcome, _) = run_on_16_bytes("""
    t: add r1, r1, 1 / and r2, r1, 8 / lde8 r3, [r2+0x1000]
    and r4, r1, 4 / shl r4, r4, 1 / lde8 r5, [r4+0x1000]
    shr r6, r1, 14 / st8 [r6+0x1000], r1 / chk r3, a / a: chk r5, b / b: resume t
    """)

  expect outcome.ending == :trapped(:bad_store(0x1009)) and outcome.at == 7
  expect outcome.registers[1] == :number(147_456)
  expect outcome.costs.instructions == 1_622_013 and outcome.costs.cycles == 4_259_817
  expect outcome.costs.passed_checks == 32_768
  expect outcome.costs.recoveries == Recoveries { overwritten: 262_142 }
}
