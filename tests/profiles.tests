// Profiles of small programs, whose rows were worked out by hand.

import ../earlyload {
  BadProgram, Blame, CheckRow, LoadRow, Options, Profile, RecoveryRow, run_profiled,
}
import ./helpers { code_of, run_both }

fn early(at: Size) -> LoadRow { LoadRow { at, is_early: true, runs: 1 } }
fn ordinary(at: Size) -> LoadRow { LoadRow { at, is_early: false, runs: 1 } }

fn marked(check: Size, load: Int) -> Blame { Blame { check, cause: :marked, load } }
fn unwatched(check: Size) -> Blame { Blame { check, cause: :unwatched } }

fn overwritten(check: Size, load: Int, culprit: Int) -> Blame {
  Blame { check, cause: :overwritten, load, culprit }
}

fn evicted(check: Size, load: Int, culprit: Int) -> Blame {
  Blame { check, cause: :evicted, load, culprit }
}

fn once(blame: Blame, cycles: Int) -> RecoveryRow { RecoveryRow { blame, count: 1, cycles } }

const reload = """
  lde8 r3, [r1] / st8 [r2], r0 / chk r3, f / b: add r4, r3, 1 / halt
  f: ld8 r3, [r1] / resume b
  """

test "a load that's overwritten, and loaded again by its recovery" {
  (outcome, profile) = run_both(reload, [0x1000, 0x1000])
  expect outcome.ending == :halted and outcome.costs.cycles == 23
  expect profile.loads == [
    LoadRow { ..early(0), stall_cycles: 3, hidden_cycles: 1, recovery_cycles: 12 },
    LoadRow { ..ordinary(5), stall_cycles: 3 },
  ]

  expect profile.checks == [CheckRow { at: 2, jumped: 1 }]
  expect profile.recoveries == [once(overwritten(check: 2, load: 0, culprit: 1), 12)]
}

test "a run of no steps has no rows" {
  expect run_both(reload, [0x1000, 0x1000], max_steps: 0).1 == Profile {}
}

test "a load is unread if the run stops before its check" {
  (_, profile) = run_both(reload, [0x1000, 0x1000], max_steps: 2)
  expect profile == Profile { loads: [LoadRow { ..early(0), unread: 1 }] }
}

test "a run that stops just after a jump has paid its penalty" {
  expect run_both(reload, [0x1000, 0x1000], max_steps: 3).1 == Profile {
    loads: [LoadRow { ..early(0), stall_cycles: 3, hidden_cycles: 1, recovery_cycles: 10 }],
    checks: [CheckRow { at: 2, jumped: 1 }],
    recoveries: [once(overwritten(check: 2, load: 0, culprit: 1), 10)],
  }
}

test "a load that traps has run" {
  (outcome, profile) = run_both(reload, [0, 0x1000])
  expect outcome.ending == :trapped(:bad_load(0)) and outcome.at == 5
  expect profile.loads == [LoadRow { ..early(0), failed: 1, recovery_cycles: 11 }, ordinary(5)]
  expect profile.recoveries == [once(marked(check: 2, load: 0), 11)]
}

test "a load fails on a marked address too, and the mark still names the first load" {
  (outcome, profile) = run_both("""
    lde8 r1, [0] / lde8 r2, [r1] / lde8 r3, [8] / add r4, r2, r3 / add r1, r0, 0
    bmark r4, f / halt / f: nop / halt
    """)

  expect outcome.ending == :halted and outcome.costs.cycles == 18
  expect profile.loads == [
    LoadRow { ..early(0), failed: 1, recovery_cycles: 12 },
    LoadRow { ..early(1), failed: 1 },
    LoadRow { ..early(2), failed: 1 },
  ]

  expect profile.checks == [CheckRow { at: 5, jumped: 1 }]
  expect profile.recoveries == [once(marked(check: 5, load: 0), 12)]
}

test "a stall goes to the load that arrives last, and a value that's replaced or left is unread" {
  (outcome, profile) = run_both("""
    lde8 r1, [0x1000] / lde8 r1, [0x1008] / ld8 r2, [0x1010] / add r3, {each("r1, r2", "r2, r1")}
    lde8 r4, [0x1000] / halt
    """)

  expect outcome.ending == :halted and outcome.costs.cycles == 10
  expect profile == Profile {
    loads: [
      LoadRow { ..early(0), unread: 1 },
      LoadRow { ..early(1), hidden_cycles: 1 },
      LoadRow { ..ordinary(2), stall_cycles: 4 },
      LoadRow { ..early(4), unread: 1 },
    ],
  }
}

test "a value is read once by an instruction that names it twice, replaces it or traps" {
  reader = each("add r2, r1, r1", "add r1, r1, 1", "lde8 r1, [r1]", "ld8 r1, [r1]", "st8 [r1], r1")
  (_, profile) = run_both("lde8 r1, [0x1000] / nop / {reader} / halt")
  expect profile.loads[0] == LoadRow { ..early(0), stall_cycles: 3, hidden_cycles: 1 }
}

test "a value stays unread if a load into its register traps" {
  (_, profile) = run_both("lde8 r1, [0x1000] / ld8 r1, [0]")
  expect profile.loads == [LoadRow { ..early(0), unread: 1 }, ordinary(1)]
}

test "each kind of check is counted, even if it jumps to the next line for free" {
  source = """
    lde8 r1, [0x1000] / chk r1, a / a: chk.clr r1, b / b: bmark r1, c / c: chk.clr r1, d
    d: halt / chk r1, d
    """

  expect run_both(source, [], Options { recovery_penalty: 0 }).1.checks == [
    CheckRow { at: 1, passed: 1 },
    CheckRow { at: 2, passed: 1 },
    CheckRow { at: 3, passed: 1 },
    CheckRow { at: 4, jumped: 1 },
  ]
}

test "whatever removed an entry stays the culprit" {
  source = """
    lde8 r1, [0x1000] / lde8 r2, [0x1008] / st1 [0x100f], r0 / st8 [0x1004], r0
    chk r2, f / b: chk r1, g / c: halt / f: resume b / g: nop / resume c
    """

  (outcome, profile) = run_both(source, [], Options { table_entries: 1 })
  expect outcome.ending == :halted and outcome.costs.cycles == 32
  expect profile.loads == [
    LoadRow { ..early(0), hidden_cycles: 4, recovery_cycles: 12 },
    LoadRow { ..early(1), stall_cycles: 2, hidden_cycles: 2, recovery_cycles: 11 },
  ]

  expect profile.recoveries == [
    once(evicted(check: 5, load: 0, culprit: 1), 12),
    once(overwritten(check: 4, load: 1, culprit: 2), 11),
  ]
}

test "a check that jumps during a recovery takes over from its penalty on" {
  (outcome, profile) = run_both("""
    lde8 r1, [0x1000] / lde8 r2, [0x1008] / chk.clr r1, f / st8 [0x1008], r0 / chk r1, f
    b: halt / f: nop / chk r2, g / g: nop / resume b
    """)

  expect outcome.ending == :halted and outcome.costs.cycles == 33
  expect profile == Profile {
    loads: [
      LoadRow { ..early(0), stall_cycles: 3, hidden_cycles: 1 },
      LoadRow { ..early(1), hidden_cycles: 4, recovery_cycles: 12 },
    ],
    checks: [
      CheckRow { at: 2, passed: 1 },
      CheckRow { at: 4, jumped: 1 },
      CheckRow { at: 7, jumped: 1 },
    ],
    recoveries: [
      once(unwatched(check: 4), 12),
      once(overwritten(check: 7, load: 1, culprit: 3), 12),
    ],
  }
}

test "two loads that share a register and a check are told apart in a long run" {
  source = """
    t: and r2, r1, 1 / beq r2, r0, e / lde8 r3, [0x1000] / jmp s / e: lde8 r3, [0x1008]
    s: st8 [0x1000], r0 / st8 [0x1008], r0 / chk r3, f / b: sub r1, r1, 1 / bne r1, r0, t / halt
    f: resume b
    """

  (outcome, profile) = run_both(source, [200_001], max_steps: none)
  expect outcome.ending == :halted and outcome.costs.cycles == 4_200_022
  expect profile.loads == [
    LoadRow {
      ..early(2),
      runs: 100_001,
      stall_cycles: 100_001,
      hidden_cycles: 300_003,
      recovery_cycles: 1_100_011,
    },
    LoadRow {
      ..early(4),
      runs: 100_000,
      stall_cycles: 200_000,
      hidden_cycles: 200_000,
      recovery_cycles: 1_100_000,
    },
  ]

  expect profile.checks == [CheckRow { at: 7, jumped: 200_001 }]
  expect profile.recoveries == [
    RecoveryRow { blame: overwritten(7, load: 2, culprit: 5), count: 100_001, cycles: 1_100_011 },
    RecoveryRow { blame: overwritten(7, load: 4, culprit: 6), count: 100_000, cycles: 1_100_000 },
  ]
}

test "one check's ties go by cause, load and culprit, whichever happened first" {
  // r1 counts down from 6, and chooses which loads and stores come before the check at 15.
  source = """
    t: add r2, r0, 6 / beq r1, r2, c / add r2, r0, 2 / blt r2, r1, late
    sub r2, r1, 2 / lde8 r3, [r2+0x1000] / jmp s
    late: lde8 r3, [0x1000] / add r2, r0, 4 / blt r1, r2, first / beq r1, r2, s / lde8 r4, [0x1008]
    first: st8 [0x1000], r0 / s: st8 [0x1000], r0 / nop
    c: chk r3, f / b: sub r1, r1, 1 / bne r1, r0, t / halt / f: resume b
    """

  expect run_both(source, [6], Options { table_entries: 1 }).1.recoveries == [
    once(marked(check: 15, load: 5), 11),
    once(overwritten(check: 15, load: 5, culprit: 13), 11),
    once(overwritten(check: 15, load: 7, culprit: 12), 11),
    once(overwritten(check: 15, load: 7, culprit: 13), 11),
    once(evicted(check: 15, load: 7, culprit: 11), 11),
    once(unwatched(check: 15), 11),
  ]
}

test "a run that falls off the end has a profile" {
  expect run_both("").1 == Profile {}
  (outcome, profile) = run_both("ld1 r1, [0x1000]")
  expect outcome.ending == :trapped(:ran_off_end) and profile == Profile { loads: [ordinary(0)] }
}

test "a check that jumps to itself forever is stopped by the limit, with each jump counted" {
  (outcome, profile) = run_both("d: chk r1, d", max_steps: 1000)
  expect outcome.ending == :out_of_steps
  expect profile.recoveries == [RecoveryRow { blame: unwatched(0), count: 1000, cycles: 10_999 }]
}

test "flawed bytes are refused before anything runs" {
  var memory = List.filled(8, u8(7))
  code = code_of("st8 [0x1000], r0") + List.filled(8, u8(0xff))
  expect run_profiled(code, edit memory) fails BadProgram { at: 1, flaw: :unknown_opcode }
  expect memory == List.filled(8, u8(7))
}

test "a profile prints as three tables" {
  profile = Profile {
    loads: [
      LoadRow {
        ..early(2),
        runs: Int.max_value(),
        stall_cycles: 3,
        failed: 4,
        unread: 5,
        hidden_cycles: 6,
        recovery_cycles: 7,
      },
      LoadRow { ..ordinary(100), stall_cycles: 8 },
    ],
    checks: [CheckRow { at: 9, passed: 10, jumped: 11 }],
    recoveries: [once(overwritten(9, 2, 3), 14), once(marked(9, 2), 13), once(unwatched(9), 12)],
  }

  expect "{profile}" == """
    Loads
     at      kind                 runs  stall  failed  unread  hidden  recovery
      2     early  9223372036854775807      3       4       5       6         7
    100  ordinary                    1      8       -       -       -         -

    Checks
    at  passed  jumped
     9      10      11

    Recoveries
    check        cause  load  culprit  count  cycles
        9  overwritten     2        3      1      14
        9       marked     2        -      1      13
        9    unwatched     -        -      1      12
    """

  expect "{Profile {}}" == "Loads: none\n\nChecks: none\n\nRecoveries: none"
}
