// When a check passes, and when it jumps to recovery code.

import ../earlyload { Options, run }
import ./helpers { code_of, outcome_of }

// Runs the setup, with a table of two entries, and then checks r1.
fn recovers(setup: Str, check: Str) -> Bool {
  source = "{setup} / {check} r1, recover / halt / recover: halt"
  outcome = outcome_of(source, options: Options { table_entries: 2 })
  expect outcome.ending == :halted
  outcome.at == source.count("/")
}

const load = "lde4 r1, [0x1008]"

test "a check passes if nothing has touched the loaded bytes" {
  check = each("chk", "chk.clr")
  expect not recovers(load, check)
  expect not recovers("{load} / st8 [0x1000], r0 / st8 [0x100c], r0", check)
  expect not recovers("{load} / add r2, r1, 1 / ld4 r3, [0x1008]", check)
}

test "a check recovers after an overlapping store, even of the same value" {
  store = each("st8 [0x1001], r0", "st1 [0x100b], r0", "st2 [0x1009], r0", "st4 [0x1008], r1")
  expect recovers("{load} / {store}", each("chk", "chk.clr"))
}

test "a check recovers once its entry is evicted, and not before" {
  check = each("chk", "chk.clr")
  expect not recovers("{load} / lde1 r2, [0x1020]", check)
  expect recovers("{load} / lde1 r2, [0x1020] / lde1 r3, [0x1020]", check)
}

test "an early load that fails takes no room in the table" {
  expect not recovers("{load} / lde1 r2, [0] / lde1 r3, [0]", "chk")
}

test "a check recovers from a mark, even if the register had an entry before" {
  expect recovers("{load} / lde4 r1, [0]", each("chk", "chk.clr", "bmark"))
}

test "a check recovers if the register doesn't hold an early load's value" {
  expect recovers("nop", "chk")
  expect recovers("{load} / add r1, r1, 0", "chk")
  expect recovers("{load} / ld4 r1, [0x1008]", "chk")
}

test "chk keeps the entry for another check, and chk.clr frees it" {
  expect not recovers("{load} / chk r1, recover", "chk")
  expect recovers("{load} / chk r1, recover / st1 [0x1008], r0", "chk")
  expect recovers("{load} / chk.clr r1, recover", "chk")
  expect not recovers("{load} / lde1 r2, [0x1020] / chk.clr r2, recover / lde1 r3, [0x1020]", "chk")
}

test "loading early again watches the new bytes, and only those" {
  expect not recovers("{load} / st1 [0x1008], r0 / {load}", "chk")
  expect not recovers("{load} / lde4 r1, [0x1020] / st1 [0x1008], r0", "chk")
  expect recovers("{load} / lde4 r1, [0x1020] / st1 [0x1020], r0", "chk")
}

test "another register's load of the same bytes doesn't revive an entry" {
  expect recovers("{load} / st1 [0x1008], r0 / lde4 r2, [0x1008]", "chk")
}

test "bmark looks only at the mark, so it suits a computed value" {
  expect recovers("lde1 r2, [0] / add r1, r2, 1", "bmark")
  expect not recovers("lde1 r2, [0x1000] / add r1, r2, 1", "bmark")
  expect not recovers("{load} / st1 [0x1008], r0", "bmark")
}

test "bmark lets an overwritten value be stored, and chk doesn't" {
  (check, cycles, jumps, stored) = each(("bmark", 8, 0, 41), ("chk", 17, 1, 0))
  code =
    code_of("lde8 r3, [0x1000] / st8 [0x1000], r0 / {check} r3, k / st8 [0x1008], r3 / k: halt")

  var memory = [u8(41)] + List.filled(15, u8(0))
  outcome = run(code, edit memory, max_steps: 1000)
  expect outcome.ending == :halted and outcome.costs.cycles == cycles
  expect outcome.costs.passed_checks == 1 - jumps and outcome.costs.recoveries.total() == jumps
  expect memory.load_le64(8) == u64(stored)
}

test "a check passes on a load through a stale pointer, and only the pointer's own recovers" {
  chain = "st8 [r1], r2 / lde8 r3, [r1] / lde8 r4, [r3] / st8 [r1], r0"
  (register, jumps) = each(("r4", 0), ("r3", 1))
  outcome = outcome_of("{chain} / chk {register}, end / end: halt", [0x1000, 0x1008])
  expect outcome.ending == :halted and outcome.costs.recoveries.total() == jumps
}
