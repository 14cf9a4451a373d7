// The rules in NOTES.md, as claims about one step of the interpreter from any state. This file is
// only here for its proofs, and the package's users can't import it.

import ./core { Core, Ending }
import ./instruction { Instruction, Op, Register }
import ./pipeline { Progress }
import ./program { Program }
import ./span { Span }

// Only an early load makes an entry, and a store to any of its bytes removes it. So an entry that's
// been overwritten or evicted stays gone until its register is loaded early again.
pub fn entries(
  edit core: Core,
  edit now: Progress,
  program: Program,
  edit memory: [u8],
  register: Register,
) -> Ending? {
  require now.at < program.size
  spec before = old core
  spec next = program.instruction(old now.at)
  spec is_loaded = next.op.is_early_load() and next.dest == register

  claim if not is_loaded and core.entry(register) is some(span) { before.entry(register) == span }
  claim if is_loaded and core.entry(register) is some(span) {
    offset(before, next) == span.start and width(next.op) == span.width
  }

  claim if next.op.form == :store and result is none and core.entry(register) is some(span) {
    offset(before, next) is some(start)
      and (start + width(next.op) <= span.start or span.start + span.width <= start)
  }

  core.execute(edit now, program, edit memory)
}

// A check recovers from a mark or a missing entry. Otherwise it passes, and the value is current.
pub fn checks(edit core: Core, edit now: Progress, program: Program, edit memory: [u8]) -> Ending? {
  require now.at < program.size
  spec before = old core
  spec next = program.instruction(old now.at)

  claim if next.op is :check | :check_and_clear and before.is_current(old memory) {
    result is none
      and if not reads_mark(before, next) and before.entry(next.left) is some(span) {
        now.at == old now.at + 1 and core.registers.value(next.left) == :number(span.load(memory))
      } else {
        now.at == target(next)
      }
  }

  claim if next.op == :if_marked {
    result is none
      and now.at == if reads_mark(before, next) { target(next) } else { old now.at + 1 }
  }

  core.execute(edit now, program, edit memory)
}

// A mark follows the value, and never reaches memory.
pub fn marks(edit core: Core, edit now: Progress, program: Program, edit memory: [u8]) -> Ending? {
  require now.at < program.size
  spec before = old core
  spec next = program.instruction(old now.at)

  claim if reads_mark(before, next) or next.op.form != :store { memory == old memory }
  claim if reads_mark(before, next) and next.op.form == :store {
    result is some(:trapped(:used_mark(_)))
  }

  claim if next.op.form == :arithmetic {
    result is none and (core.registers.value(next.dest) is :marked(_)) == reads_mark(before, next)
  }

  claim every other: Register {
    other == next.dest or core.registers.value(other) == before.registers.value(other)
  }

  core.execute(edit now, program, edit memory)
}

// An early load never traps, and its fault can only stop an instruction that reads the mark.
pub fn deferral(
  edit core: Core,
  edit now: Progress,
  program: Program,
  edit memory: [u8],
) -> Ending? {
  require now.at < program.size
  spec before = old core
  spec next = program.instruction(old now.at)
  spec can_load = not reads_mark(before, next)
    and offset(before, next) is some(start)
    and start + width(next.op) <= memory.size

  claim if next.op.is_early_load() {
    result is none
      and if can_load {
        core.entry(next.dest) is not none
      } else {
        core.registers.value(next.dest) is :marked(_)
      }
  }

  claim if result is some(:trapped(trap)) {
    if trap is :used_mark(_) {
      reads_mark(before, next)
    } else {
      next.op.form is :load | :store and not can_load
    }
  }

  core.execute(edit now, program, edit memory)
}

spec fn reads_mark(core: Core, next: Instruction) -> Bool {
  (next.op.form.has_left and core.registers.value(next.left) is :marked(_))
    or (next.op.form.has_right and core.registers.value(next.right) is :marked(_))
}

// A Program has no negative target, so this is just the constant.
spec fn target(next: Instruction) -> Int { u32.wrap(next.constant) }

// How far into memory an instruction's address is, unless the address is marked.
spec fn offset(core: Core, next: Instruction) -> Int? {
  :number(pointer) = core.registers.value(next.right) else return none
  Int(pointer +% u64.wrap(next.constant) -% core.memory_base)
}

spec fn width(op: Op) -> Int {
  match op {
    :load1 | :early1 | :store1 => 1
    :load2 | :early2 | :store2 => 2
    :load4 | :early4 | :store4 => 4
    else => 8
  }
}
