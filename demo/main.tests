import system { FakeLog, FakeStdout }

// A pointer is null, is bad, or refers to bytes in or just after the word that's stored to.
type Offset = u8 where it <= 9
type Pointer = null | bad | near_store(Offset)

fn address_of(pointer: Pointer) -> u64 {
  match pointer {
    :null => 0
    :bad => 0xbad
    :near_store(offset) => stored_word + offset
  }
}

test "moving the load changes neither the total nor how the loop ends" (pointers: List<Pointer>) {
  addresses = pointers.map(address_of)
  ordinary = run_loop(ordinary_source, addresses)
  early = run_loop(early_source, addresses)
  expect early.ending == ordinary.ending
  expect early.registers[total_register] == ordinary.registers[total_register]
}

test "the cycles saved are the hidden delay, less the extra instructions and the recovery" {
  pointers = make_pointers(each(0, 15, 90))
  ordinary = run_loop(ordinary_source, pointers).costs
  early = run_loop(early_source, pointers).costs
  checks = early.passed_checks + early.recoveries.total()
  wasted_loads = pointers.count(pointer => pointer == 0)

  // The recovery code has its own add, and skips the loop's.
  skipped_adds = early.recoveries.total()
  overhead = checks + wasted_loads + early.recovery_cycles - skipped_adds
  expect ordinary.cycles - early.cycles == early.hidden_cycles - overhead
}

test "the demo prints a row for each mix of pointers, and then a profile" {
  var stdout = FakeStdout.new()
  code = with Console = edit stdout, Log = FakeLog.new() { main() }
  printed = stdout.out.utf8_lossy()
  expect code == 0 and printed.count("true\n") == 6
  expect printed.ends_with("\n{profile_loop(early_source, make_pointers(15))}\n")
  expect printed.ends_with("\n   10  overwritten     5        8    150    2550\n")
}

test "a loop that never ends is stopped" {
  stuck = each(ordinary_source, early_source).replace("add  r1, r1, 8", "add  r1, r1, 0")
  expect run_loop(stuck, make_pointers(15)).ending == :out_of_steps
}
