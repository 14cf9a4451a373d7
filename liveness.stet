// Finds the registers that a program may still read, so that traces needn't depend on the others.
// A clear's source counts here, since a trace depends on whether it's marked.

must not panic

import ./instruction { Instruction, Register }
import ./plain/table { Focus }
import ./program { Program }
import ./register_set { RegisterSet, has, only }

// A program, and what traces need to know about its registers.
pub type Survey {
  pub readonly program: Program,
  pub readonly live: List<RegisterSet>,
  pub readonly loaded_early: RegisterSet,
} where live.size == program.size
  claim every at in 0..@program.size { misses_no_read(@program, @live, at) }
  claim every at in 0..@program.size { misses_no_load(@program, @loaded_early, at) }

pub fn Survey.new(program: Program) -> Survey {
  claim result.program == program

  Survey { program, live: live_registers(program), loaded_early: registers_loaded_early(program) }
}

pub spec fn Survey.focus(self, at: Int) -> Focus {
  Focus { live: live_at(@live, at), loaded_early: @loaded_early }
}

// Nothing is read past the end of a program.
pub spec fn live_at(live: [RegisterSet], at: Int) -> RegisterSet { live.get(at) else 0 }

// Whether an instruction's live registers are its operands, and all that are live wherever it may
// lead, apart from the one that it writes.
pub spec fn misses_no_read(program: Program, live: [RegisterSet], at: Int) -> Bool {
  opaque

  require 0 <= at < program.size

  covers(live_at(live, at), program.instruction(at), live_at(live, at + 1), live)
}

pub spec fn covers(
  set: RegisterSet,
  next: Instruction,
  below: RegisterSet,
  live: [RegisterSet],
) -> Bool {
  goes_on = next.op.form != :jump and next.op != :halt
  target = if next.op.form.has_target { live_at(live, next.constant) } else { 0 }
  has(set, next.left) and has(set, next.right) and every register: Register {
    if (goes_on and has(below, register)) or has(target, register) {
      register == next.dest or has(set, register)
    }
  }
}

pub spec fn misses_no_load(program: Program, loaded_early: RegisterSet, at: Int) -> Bool {
  opaque

  require 0 <= at < program.size

  next = program.instruction(at)
  not next.op.is_early_load() or has(loaded_early, next.dest)
}

// Each pass settles about one level of nested loops. Tangled code could need a pass for each jump,
// so after this many, every register is taken to be live, which only costs speed.
const max_passes = 12

// For each instruction, the registers that may be read from there on before they're written.
fn live_registers(program: Program) -> List<RegisterSet> {
  claim result.size == program.size
  claim every at in 0..program.size { misses_no_read(program, result, at) }

  var live = List.filled(program.size, RegisterSet(0))
  for _ in 0..max_passes {
    var has_grown = false, below: RegisterSet = 0
    for at in reverse 0..program.size {
      invariant below == live_at(live, at)
      invariant has_grown
        or every later in at..program.size { misses_no_read(program, live, later) }

      below = live_before(program.instruction(at), below, live)
      if below != live[at] { (live[at], has_grown) = (below, true) }
    }

    if not has_grown { return live }
  }

  live.fill(u32.max_value())

  live
}

// The registers that any of the program's early loads write.
fn registers_loaded_early(program: Program) -> RegisterSet {
  claim every at in 0..program.size { misses_no_load(program, result, at) }

  var loaded: RegisterSet = 0
  for at in 0..program.size {
    invariant every earlier in 0..at { misses_no_load(program, loaded, earlier) }

    instruction = program.instruction(at)
    if instruction.op.is_early_load() { loaded |= only(instruction.dest) }
  }

  loaded
}

fn live_before(instruction: Instruction, below: RegisterSet, live: [RegisterSet]) -> RegisterSet {
  require instruction.flaw(live.size) is none
  claim covers(result, instruction, below, live)

  form = instruction.op.form
  var after = if form == :jump or instruction.op == :halt { 0 } else { below }
  if form.has_target { after |= live[instruction.constant] }
  (after & ~only(instruction.dest)) | only(instruction.left) | only(instruction.right)
}
