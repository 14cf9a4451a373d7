// Finds the registers that a program may still read, so that traces needn't depend on the others.

import ./instruction { Instruction }
import ./program { Program }
import ./register_set { RegisterSet, only }

// Each pass settles about one level of nested loops. Tangled code could need a pass for each jump,
// so after this many, every register is taken to be live, which only costs speed.
const max_passes = 12

// For each instruction, the registers that may be read from there on before they're written.
pub fn live_registers(program: Program) -> List<RegisterSet> {
  var live = List.filled(program.size, RegisterSet(0))
  for _ in 0..max_passes {
    var has_grown = false, below: RegisterSet = 0
    for at in reverse 0..program.size {
      below = live_before(program.instruction(at), below, live)
      if below != live[at] { (live[at], has_grown) = (below, true) }
    }

    if not has_grown { return live }
  }

  live.fill(u32.max_value())
  live
}

// The registers that any of the program's early loads write.
pub fn registers_loaded_early(program: Program) -> RegisterSet {
  var loaded: RegisterSet = 0
  for at in 0..program.size {
    instruction = program.instruction(at)
    if instruction.op.is_early_load() { loaded |= only(instruction.dest) }
  }

  loaded
}

fn live_before(instruction: Instruction, below: RegisterSet, live: [RegisterSet]) -> RegisterSet {
  form = instruction.op.form
  var after = if form == :jump or instruction.op == :halt { 0 } else { below }
  if form.has_target { after |= live[instruction.constant] }
  (after & ~only(instruction.dest)) | only(instruction.left) | only(instruction.right)
}
