// Clears: an xor or a sub of a register with itself, which doesn't wait for that register.

import ../earlyload { Blame, CheckRow, Costs, Fault, LoadRow, RecoveryRow }
import ./helpers { run_both }

const first_load = LoadRow { at: 0, is_early: true, runs: 1 }

test "a clear doesn't wait for a load, and an early one goes unread" {
  op = each("xor", "sub")
  (load, is_early) = each(("lde8", true), ("ld8", false))
  (outcome, profile) = run_both("{load} r3, [0x1000] / {op} r3, r3, r3 / add r4, r3, 1 / halt")
  expect outcome.ending == :halted and outcome.costs == Costs { cycles: 4, instructions: 4 }
  expect outcome.registers[3] == :number(0) and outcome.registers[4] == :number(1)
  expect profile.loads == [LoadRow { ..first_load, is_early, unread: Int(is_early) }]
}

test "a clear into another register leaves its source's value, entry and delay" {
  (outcome, profile) =
    run_both("lde8 r3, [0x1000] / sub r4, r3, r3 / chk r3, f / add r5, r3, 1 / f: halt")
  expect outcome.ending == :halted and outcome.costs.cycles == 8
  expect outcome.registers[3..6] == [:number(41), :number(0), :number(42)]
  expect profile.checks == [CheckRow { at: 2, passed: 1 }]
  expect profile.loads == [LoadRow { ..first_load, stall_cycles: 3, hidden_cycles: 1 }]
}

test "a clear hides no delay, even once the value has arrived" {
  (outcome, profile) = run_both("lde8 r3, [0x1000] / nop / nop / nop / nop / xor r4, r3, r3 / halt")
  expect outcome.ending == :halted and outcome.costs == Costs { cycles: 7, instructions: 7 }
  expect profile.loads == [LoadRow { ..first_load, unread: 1 }]
}

test "a clear frees its destination's entry" {
  (outcome, profile) =
    run_both("lde8 r3, [0x1000] / xor r3, r3, r3 / chk r3, f / b: halt / f: resume b")
  expect outcome.ending == :halted and outcome.costs.cycles == 15
  expect profile.loads == [LoadRow { ..first_load, unread: 1 }]
  expect profile.recoveries
    == [RecoveryRow { blame: Blame { check: 2, cause: :unwatched }, count: 1, cycles: 11 }]
}

test "nothing else is a clear, even if its answer is 0" {
  (line, answer) = each(
    ("xor r4, r3, r3+1", 3),
    ("and r4, r3, 0", 0),
    ("sub r4, r3, r1", 0),
    ("mul r4, r3, 0", 0),
    ("shr r4, r3, r3", 0),
  )

  (outcome, profile) = run_both("lde8 r3, [0x1000] / {line} / halt", [41])
  expect outcome.ending == :halted and outcome.costs.cycles == 7
  expect outcome.registers[4] == :number(u64(answer))
  expect profile.loads == [LoadRow { ..first_load, stall_cycles: 4 }]
}

test "a loop that clears every other load shows half of them as unread" {
  set_time_limit(120s)
  source = """
    t: lde8 r3, [0x1000] / and r2, r1, 1 / bne r2, r0, k / xor r3, r3, r3
    k: add r5, r5, r3 / sub r1, r1, 1 / bne r1, r0, t / halt
    """

  (outcome, profile) = run_both(source, [200_000])
  expect outcome.ending == :halted and outcome.registers[5] == :number(4_100_000)
  expect outcome.costs.instructions == 1_300_001 and outcome.costs.cycles == 1_500_001
  expect profile.loads == [
    LoadRow {
      ..first_load,
      runs: 200_000,
      unread: 100_000,
      stall_cycles: 200_000,
      hidden_cycles: 200_000,
    },
  ]
}

test "a clear in recovery code costs the recovery one cycle" {
  (outcome, profile) =
    run_both("chk r3, f / b: halt / f: ld8 r3, [0x1000] / xor r3, r3, r3 / resume b")
  expect outcome.costs.recovery_cycles == 13 and profile.recoveries.map(row => row.cycles) == [13]
}

test "a clear carries its source's mark, which still can't be stored" {
  (op, dest) = (each("xor", "sub"), each("r3", "r4"))
  (outcome, profile) = run_both("lde8 r3, [0] / {op} {dest}, r3, r3 / st8 [0x1000], {dest} / halt")
  expect outcome.ending == :trapped(:used_mark(Fault { at: 0, address: 0 }))
  expect outcome.costs == Costs { cycles: 3, instructions: 3 }
  expect profile.loads == [LoadRow { ..first_load, failed: 1 }]
}

test "a clear from r0 replaces its destination's mark" {
  expect run_both("lde8 r3, [0] / xor r3, r0, r0 / halt").0.registers[3] == :number(0)
}

test "a null pointer's path has to zero its early load from r0, and not from itself" {
  source = "lde8 r3, [r1] / bne r1, r0, k / xor r3, r3, r3 / k: st8 [0x1008], r3 / halt"
  (kept, _) = run_both(source, [0])
  expect kept.ending == :trapped(:used_mark(Fault { at: 0, address: 0 })) and kept.at == 3

  (zeroed, _) = run_both(source.replace("r3, r3, r3", "r3, r0, r0"), [0])
  expect zeroed.ending == :halted and zeroed.costs.cycles == 5
}
