// When does an early load pay? This runs a loop with and without one, as more and more of its
// pointers refer to the word that it stores to.

import ../assembler { assemble }
import ../earlyload { Outcome, Profile, run, run_profiled }

const ordinary_source: Str = embed "ordinary.asm"
const early_source: Str = embed "early.asm"

// Memory has the word that's stored to, a word that never changes, and then the pointers.
const stored_word: u64 = 0x1000
const quiet_word: u64 = 0x1008
const first_pointer: u64 = 0x1010

const seed: u64 = 2027
const total_register = 5

// The loops need under 20 steps for each of their 1,000 pointers, so this only stops a runaway.
const max_steps = 1_000_000

fn run_loop(source: Str, pointers: [u64]) -> Outcome {
  var memory = make_memory(pointers)
  run(assemble(source), edit memory, make_arguments(pointers), max_steps: max_steps)
}

fn profile_loop(source: Str, pointers: [u64]) -> Profile {
  var memory = make_memory(pointers)
  run_profiled(assemble(source), edit memory, make_arguments(pointers), max_steps: max_steps).1
}

fn make_memory(pointers: [u64]) -> List<u8> {
  var memory = List<u8>()
  memory.put_le64(0)
  memory.put_le64(7)
  for pointer in pointers { memory.put_le64(pointer) }
  memory
}

fn make_arguments(pointers: [u64]) -> [u64; 4] {
  [first_pointer, first_pointer + u64(8 * pointers.size), stored_word, seed]
}

// Makes 1,000 pointers, a tenth of which are null.
fn make_pointers(percent_aliased: Int) -> List<u64> {
  List.filled_by(1000, index => {
    if index % 100 >= 90 { return 0 }
    if index % 100 < percent_aliased { stored_word } else { quiet_word }
  })
}

fn main() {
  Console.print("  aliased ordinary    early   hidden recovery    saved  same total")
  for percent in [0, 5, 10, 15, 20, 50] {
    pointers = make_pointers(percent)
    ordinary = run_loop(ordinary_source, pointers)
    early = run_loop(early_source, pointers)
    if ordinary.ending != :halted or early.ending != :halted {
      panic("the loops should halt, but ended as {ordinary.ending} and {early.ending}")
    }

    cycles = [
      ordinary.costs.cycles,
      early.costs.cycles,
      early.costs.hidden_cycles,
      early.costs.recovery_cycles,
      ordinary.costs.cycles - early.costs.cycles,
    ]

    columns = cycles.map(count => "{count}".pad_start(9)).join("")
    is_same = early.registers[total_register] == ordinary.registers[total_register]
    Console.print("{"{percent}%".pad_start(9)}{columns}  {is_same}")
  }

  Console.print("\nThe profile of early.asm, with 15% aliased\n")
  Console.print("{profile_loop(early_source, make_pointers(15))}")
}
