// Profiles of small programs, whose rows were worked out by hand.

import ../assembler { assemble }
import ../earlyload { BadProgram, CheckRow, LoadRow, Options, Outcome, Profile, run, run_profiled }

// Profiles a program on 32 zero bytes, and checks that an ordinary run ends the same way. A slash
// separates its lines.
fn profile_of(
  source: Str,
  arguments: [u64] = [],
  options: Options = Options {},
  max_steps: Size? = none,
) -> (Outcome, Profile) {
  code = assemble(source.replace("/", "\n"))
  var memory = List.filled(32, u8(0)), ordinary_memory = List.filled(32, u8(0))
  (outcome, profile) = run_profiled(code, edit memory, arguments, options, max_steps)
  expect outcome == run(code, edit ordinary_memory, arguments, options, max_steps)
  expect memory == ordinary_memory
  (outcome, profile)
}

fn early(at: Size) -> LoadRow { LoadRow { at, is_early: true, runs: 1 } }
fn ordinary(at: Size) -> LoadRow { LoadRow { at, is_early: false, runs: 1 } }

const reload = """
  lde8 r3, [r1] / st8 [r2], r0 / chk r3, f / b: add r4, r3, 1 / halt
  f: ld8 r3, [r1] / resume b
  """

test "a load that's overwritten, and loaded again by its recovery" {
  (outcome, profile) = profile_of(reload, [0x1000, 0x1000])
  expect outcome.ending == :halted and outcome.costs.cycles == 23
  expect profile.loads == [
    LoadRow { ..early(0), stall_cycles: 3, hidden_cycles: 1 },
    LoadRow { ..ordinary(5), stall_cycles: 3 },
  ]

  expect profile.checks == [CheckRow { at: 2, jumped: 1 }]
}

test "a run of no steps has no rows" {
  expect profile_of(reload, [0x1000, 0x1000], max_steps: 0).1 == Profile {}
}

test "a load is unread if the run stops before its check" {
  (_, profile) = profile_of(reload, [0x1000, 0x1000], max_steps: 2)
  expect profile == Profile { loads: [LoadRow { ..early(0), unread: 1 }] }
}

test "a load that traps has run" {
  (outcome, profile) = profile_of(reload, [0, 0x1000])
  expect outcome.ending == :trapped(:bad_load(0)) and outcome.at == 5
  expect profile.loads == [LoadRow { ..early(0), failed: 1 }, ordinary(5)]
}

test "a load fails on a marked address too, and the mark still names the first load" {
  (outcome, profile) = profile_of("""
    lde8 r1, [0] / lde8 r2, [r1] / lde8 r3, [8] / add r4, r2, r3 / add r1, r0, 0
    bmark r4, f / halt / f: nop / halt
    """)

  expect outcome.ending == :halted and outcome.costs.cycles == 18
  expect profile.loads == [
    LoadRow { ..early(0), failed: 1 },
    LoadRow { ..early(1), failed: 1 },
    LoadRow { ..early(2), failed: 1 },
  ]

  expect profile.checks == [CheckRow { at: 5, jumped: 1 }]
}

test "a stall goes to the load that arrives last, and a value that's replaced or left is unread" {
  (outcome, profile) = profile_of("""
    lde8 r1, [0x1000] / lde8 r1, [0x1008] / ld8 r2, [0x1010] / add r3, {each("r1, r2", "r2, r1")}
    lde8 r4, [0x1000] / halt
    """)

  expect outcome.ending == :halted and outcome.costs.cycles == 10
  expect profile == Profile {
    loads: [
      LoadRow { ..early(0), unread: 1 },
      LoadRow { ..early(1), hidden_cycles: 1 },
      LoadRow { ..ordinary(2), stall_cycles: 4 },
      LoadRow { ..early(4), unread: 1 },
    ],
  }
}

test "a value is read once by an instruction that names it twice, replaces it or traps" {
  reader = each("add r2, r1, r1", "add r1, r1, 1", "lde8 r1, [r1]", "ld8 r1, [r1]", "st8 [r1], r1")
  (_, profile) = profile_of("lde8 r1, [0x1000] / nop / {reader} / halt")
  expect profile.loads[0] == LoadRow { ..early(0), stall_cycles: 3, hidden_cycles: 1 }
}

test "a value stays unread if a load into its register traps" {
  (_, profile) = profile_of("lde8 r1, [0x1000] / ld8 r1, [0]")
  expect profile.loads == [LoadRow { ..early(0), unread: 1 }, ordinary(1)]
}

test "each kind of check is counted, even if it jumps to the next line for free" {
  source = """
    lde8 r1, [0x1000] / chk r1, a / a: chk.clr r1, b / b: bmark r1, c / c: chk.clr r1, d
    d: halt / chk r1, d
    """

  expect profile_of(source, [], Options { recovery_penalty: 0 }).1.checks == [
    CheckRow { at: 1, passed: 1 },
    CheckRow { at: 2, passed: 1 },
    CheckRow { at: 3, passed: 1 },
    CheckRow { at: 4, jumped: 1 },
  ]
}

test "a run that falls off the end has a profile" {
  expect profile_of("").1 == Profile {}
  (outcome, profile) = profile_of("ld1 r1, [0x1000]")
  expect outcome.ending == :trapped(:ran_off_end) and profile == Profile { loads: [ordinary(0)] }
}

test "flawed bytes are refused before anything runs" {
  var memory = List.filled(8, u8(7))
  code = assemble("st8 [0x1000], r0") + List.filled(8, u8(0xff))
  expect run_profiled(code, edit memory) fails BadProgram { at: 1, flaw: :unknown_opcode }
  expect memory == List.filled(8, u8(7))
}
