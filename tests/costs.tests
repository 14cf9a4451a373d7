// Cycle counts that were worked out by hand, for a delay of 4 and a penalty of 10.

import ../earlyload { Costs, Options, Recoveries }
import ./helpers { outcome_of }

fn costs(source: Str) -> Costs { outcome_of(source).costs }

test "a load's delay is stalled for, less the work between it and its use" {
  gap = each(0..7)
  work = "nop / ".repeat(gap)
  stall = [4, 3, 2, 1, 0, 0, 0][gap]
  expected = Costs { cycles: gap + 3 + stall, instructions: gap + 3, stall_cycles: stall }
  expect costs("ld8 r1, [0x1000] / {work} add r2, r1, r1 / halt") == expected

  early = costs("lde8 r1, [0x1000] / {work} add r2, r1, r1 / halt")
  expect early == Costs { ..expected, hidden_cycles: 4 - stall }
}

test "an early load hides its delay once, and hides none if it fails or goes unread" {
  wait = "nop / ".repeat(5)
  expect costs("lde8 r1, [0x1000] / {wait} add r2, r1, 0 / add r2, r1, 0").hidden_cycles == 4
  expect costs("lde8 r1, [0x1000] / {wait} halt").hidden_cycles == 0
  expect costs("lde8 r1, [0x1000] / {wait} add r1, r0, 1 / add r2, r1, 0").hidden_cycles == 0
  expect costs("lde8 r1, [0] / {wait} add r2, r1, 0").hidden_cycles == 0
}

test "two loads are waited for together" {
  counted = costs("lde8 r1, [0x1000] / lde8 r2, [0x1008] / add r3, {each("r1, r2", "r2, r1")}")
  expect counted.stall_cycles == 4 and counted.hidden_cycles == 1
}

test "a stall for one load hides another's delay, and those cycles are saved" {
  (options, first, second) = (Options { load_delay: 100 }, "add r3, r1, 0", "add r4, r2, 0 / halt")
  moved =
    outcome_of("lde8 r1, [0x1000] / lde8 r2, [0x1008] / {first} / {second}", [], options).costs
  unmoved =
    outcome_of("ld8 r1, [0x1000] / {first} / ld8 r2, [0x1008] / {second}", [], options).costs
  expect (unmoved.cycles, moved.cycles, moved.hidden_cycles) == (205, 104, 101)
}

test "nothing waits for a load whose register was written since" {
  expect costs("ld8 r1, [0x1000] / add r1, r0, 1 / add r2, r1, 0").stall_cycles == 0
}

test "recovery costs the penalty and all that runs until the resume" {
  counted = costs("""
    lde8 r1, [0x1000] / st1 [0x1003], r0 / chk r1, reload / back: halt
    reload: ld8 r1, [0x1000] / add r2, r1, 1 / resume back
    """)

  expect counted == Costs {
    cycles: 24,
    instructions: 7,
    stall_cycles: 3 + 4,
    penalty_cycles: 10,
    hidden_cycles: 1,
    recovery_cycles: 10 + 3 + 4,
    recoveries: Recoveries { overwritten: 1 },
  }
}

test "a check that fails during recovery isn't charged twice, and a halt ends recovery" {
  counted = costs("chk r1, first / first: chk r1, second / second: halt")
  expect counted.cycles == 23 and counted.recovery_cycles == 22
}

test "a bmark with no resume charges the rest of the run to recovery" {
  counted = costs("lde8 r1, [0] / bmark r1, rest / rest: {"nop / ".repeat(100)} halt")
  expect counted.cycles == 113 and counted.recovery_cycles == 111
}

test "outside recovery, a resume is just a jump" {
  expect costs("resume end / nop / end: halt") == Costs { cycles: 2, instructions: 2 }
}

test "each recovery is counted under its cause" {
  source = """
    lde8 r1, [0x1000] / lde8 r2, [0x1000] / chk r2, a / a: st8 [0x1000], r0 / lde8 r3, [0]
    chk r1, b / b: chk r2, c / c: chk r3, d / d: bmark r3, e / e: chk r4, f / f: halt
    """

  counted = outcome_of(source, options: Options { table_entries: 1 }).costs
  expect counted.recoveries == Recoveries { marked: 2, overwritten: 1, evicted: 1, unwatched: 1 }
  expect counted.recoveries.total() == 5 and counted.passed_checks == 1
}

test "the longest delay and penalty are counted in full" {
  options = Options { load_delay: 65535, recovery_penalty: 65535 }
  counted = outcome_of("ld8 r1, [0x1000] / chk r1, end / end: halt", options: options).costs
  expect counted.cycles == 3 + 2 * 65535
}
