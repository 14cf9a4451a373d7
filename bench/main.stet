// Times the processor on loops that stress each of its parts.

import ../assembler { assemble }
import ../earlyload { Capacity, Options, run }
import ./support/frequent_hits { key_period }
import ./support/stopwatch { Stopwatch }

const steps = 100_000_000

// Has each of the first `count` registers watch a word, `stride` bytes after the one before.
fn early_loads(count: Size, stride: Int) -> Text {
  List.filled_by(count, index => "lde8 r{index + 1}, [{(index + 1) * stride}]\n").join("")
}

fn time_loop(title: Str, setup: Str, body: Str, table_entries: Capacity = 31) {
  code = assemble("{setup}\nagain:\n{body}\njmp again")
  var memory = List.filled(1 << 21, u8(0))
  options = Options { memory_base: 0, table_entries }

  var stopwatch = Stopwatch {}
  outcome = stopwatch.time(() => run(code, edit memory, [], options, max_steps: steps))
  nanoseconds = stopwatch.nanoseconds_each(outcome.costs.instructions)
  Console.print("{title.pad_end(44)}{nanoseconds.to_fixed(1).pad_start(6)} ns an instruction")
}

fn main() {
  stores = "st8 [0], r0\n".repeat(32)
  time_loop("arithmetic", "", "add r1, r1, 3\nxor r2, r2, r1\nmul r3, r2, r1\n".repeat(10))
  time_loop("early load, store, check", "", "lde8 r1, [8]\nst8 [0], r0\nchk.clr r1, again")
  time_loop("stores, with no entries", "", stores)

  // These tables are one short, or a trace would see that their entries can't matter.
  time_loop("stores, with 30 entries", early_loads(31, 8), stores, 30)
  time_loop("stores, with 30 entries with close keys", early_loads(31, key_period), stores, 30)
  time_loop("early loads that each evict one of 8", "", early_loads(31, 8), 8)
  time_loop("early loads that each evict one of 30", "", early_loads(31, 8), 30)
}
