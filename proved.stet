// The rules in NOTES.md, as claims about the plain machine. `run` claims to give that machine's
// answers, so they hold for the whole of every run. The package's users can't import this file.

part proofs/proved

import ./core { Options }
import ./earlyload { BadProgram, Outcome, run, run_profiled }
import ./instruction { Instruction, Register, is_program, register_count }
import ./plain/machine { Machine, step_basics, width_of }
import ./plain/memory { loaded, other_bytes_stay, stored }
import ./plain/table { Table, differ_at, fewer_entries, forgetting_frees }
import ./plain/timeline { Timeline }
import ./profile { Blame }
import ./program { Program }
import ./span { Span }

// What a caller sees of the rules in any run's outcome.
pub fn whole_run(
  code: [u8],
  edit memory: [u8],
  arguments: [u64],
  options: Options,
  max_steps: Size,
) -> Outcome fails BadProgram {
  require arguments.size < register_count
  claim if succeeds { result.registers[0] == :number(0) }
  claim if succeeds {
    result.costs.instructions <= max_steps
      and (result.ending != :out_of_steps or result.costs.instructions == max_steps)
  }

  claim if succeeds {
    costs = result.costs
    costs.cycles == costs.instructions + costs.stall_cycles + costs.penalty_cycles
      and costs.stall_cycles >= 0
      and costs.hidden_cycles >= 0
      and 0 <= costs.penalty_cycles <= costs.recovery_cycles <= costs.cycles
  }

  _program = Program(code)
  proof always(_program, memory, arguments, options, max_steps)
  run(code, edit memory, arguments, options, max_steps)
}

// Profiling never changes a run.
pub fn profiling_changes_nothing(
  code: [u8],
  memory: [u8],
  arguments: [u64],
  options: Options,
  max_steps: Size?,
) -> Bool fails BadProgram {
  require arguments.size < register_count
  claim if is_program(code) { succeeds and result }

  var ordinary_memory = copy memory, profiled_memory = copy memory
  ordinary = run(code, edit ordinary_memory, arguments, options, max_steps)
  (profiled, _) = run_profiled(code, edit profiled_memory, arguments, options, max_steps)
  profiled == ordinary and profiled_memory == ordinary_memory
}

// What holds before and after each instruction of every run.
pub proof fn always(
  program: Program,
  memory: [u8],
  arguments: [u64],
  options: Options,
  steps: Int,
) {
  spec now = Machine.new(memory, arguments, options).after(program, steps)
  claim is_sound(now)
  claim now.memory.size == memory.size and now.cpu.options == options
  claim now.cpu.table.capacity == options.table_entries
  claim now.cpu.costs.instructions <= max(steps, 0) and now.ending != :out_of_steps
  claim if now.ending is none { now.cpu.costs.instructions == max(steps, 0) }

  decreases steps

  if steps > 0 {
    always(program, memory, arguments, options, steps - 1)
    before = Machine.new(memory, arguments, options).after(program, steps - 1)
    stays_sound(before, program)
    step_basics(before, program)
  }
}

spec fn is_sound(machine: Machine) -> Bool {
  machine.cpu.has_zero()
    and is_current(machine)
    and fits(machine.cpu.table)
    and costs_add_up(machine)
}

// Each register that has an entry holds what a load of those bytes would read now.
spec fn is_current(machine: Machine) -> Bool {
  every register: Register {
    if entry(machine, register) is some(span) {
      span.start + span.width <= machine.memory.size
        and machine.cpu.value(register) == :number(loaded(machine.memory, span))
    }
  }
}

// The table is within its size, and no two entries have the same age.
spec fn fits(table: Table) -> Bool {
  1 <= table.capacity and table.used() <= table.capacity and has_distinct_ages(table)
}

spec fn costs_add_up(machine: Machine) -> Bool {
  (cpu, costs) = (machine.cpu, machine.cpu.costs)
  recoveries = costs.marked + costs.overwritten + costs.evicted + costs.unwatched
  costs.cycles == costs.instructions + costs.stall_cycles + costs.penalty_cycles
    and costs.stall_cycles >= 0
    and costs.hidden_cycles >= 0
    and min(min(costs.marked, costs.overwritten), min(costs.evicted, costs.unwatched)) >= 0
    and 0 <= costs.passed_checks <= costs.instructions - recoveries
    and costs.penalty_cycles == recoveries * cpu.options.recovery_penalty
    and 0 <= costs.penalty_cycles <= costs.recovery_cycles <= costs.cycles
    and every register: Register { cpu.wait(register) <= cpu.options.load_delay }
}

// Only an early load makes an entry, and a store to any of its bytes removes it.
pub proof fn entries(before: Machine, program: Program, next: Instruction, register: Register) {
  require runs(before, program, next)

  spec after = before.step(program)
  spec is_loaded = next.op.is_early_load() and next.dest == register
  claim if not is_loaded and entry(after, register) is some(span) {
    entry(before, register) == span
  }

  claim if is_loaded and entry(after, register) is some(span) {
    offset(before, next) == span.start and width_of(next.op) == span.width
  }

  claim if after.ending is none and entry(after, register) is some(span) {
    not stores_over(before, next, span)
  }

  look_inside(before, program, next)
}

// An entry that's been overwritten or evicted stays gone until its register is loaded early again.
pub proof fn lost_entries(start: Machine, program: Program, register: Register, steps: Int) {
  require is_sound(start), entry(start, register) is none
  require every step in 0..steps {
    not (start.after(program, step).next(program) is some(next)
      and next.op.is_early_load()
      and next.dest == register)
  }

  claim is_sound(start.after(program, steps))
    and entry(start.after(program, steps), register) is none
  decreases steps

  if steps > 0 {
    lost_entries(start, program, register, steps - 1)
    before = start.after(program, steps - 1)
    stays_sound(before, program)
    if before.ending is none and before.next(program) is some(next) {
      entries(before, program, next, register)
    }
  }
}

// A check recovers from a mark or a missing entry. Otherwise it passes, and the value is current.
pub proof fn checks(before: Machine, program: Program, next: Instruction) {
  require runs(before, program, next)

  spec after = before.step(program)
  spec passes = after.cpu.at == before.cpu.at + 1
    and after.cpu.costs.passed_checks == before.cpu.costs.passed_checks + 1
  spec recovers = after.cpu.at == next.constant and after.cpu.is_recovering

  claim if next.op is :check | :check_and_clear {
    after.ending is none
      and if entry(before, next.left) is some(span) {
        passes and after.cpu.value(next.left) == :number(loaded(before.memory, span))
      } else {
        recovers
      }
  }

  claim if next.op.form == :check and reads_mark(before, next) { after.ending is none and recovers }
  claim if next.op == :if_marked and not reads_mark(before, next) {
    after.ending is none and passes
  }

  look_inside(before, program, next)
}

// A mark follows the value, and never reaches memory, an address or a branch.
pub proof fn marks(before: Machine, program: Program, next: Instruction) {
  require runs(before, program, next)

  spec after = before.step(program)
  claim if reads_mark(before, next) or next.op.form != :store { after.memory == before.memory }
  claim if reads_mark(before, next)
      and (next.op.form is :store | :branch or next.op.is_ordinary_load()) {
    after.ending is some(:trapped(:used_mark(_)))
  }

  claim if next.op.form == :arithmetic {
    after.ending is none and after.cpu.is_marked(next.dest) == reads_mark(before, next)
  }

  claim every other: Register {
    if other != next.dest or other == 0 or after.ending is not none {
      after.cpu.value(other) == before.cpu.value(other)
    }
  }

  claim if after.ending is not none {
    after.memory == before.memory and after.cpu.at == before.cpu.at
  }

  look_inside(before, program, next)
}

// An early load never traps, and its fault can only stop an instruction that reads the mark.
pub proof fn deferral(before: Machine, program: Program, next: Instruction) {
  require runs(before, program, next)
  require before.memory.size <= 1 << 56  // No program can pass in more.

  spec after = before.step(program)
  spec can_load = not reads_mark(before, next)
    and offset(before, next) is some(start)
    and start + width_of(next.op) <= before.memory.size

  claim if next.op.is_early_load() {
    after.ending is none
      and if can_load {
        entry(after, next.dest) is not none
      } else {
        after.cpu.is_marked(next.dest)
      }
  }

  claim if after.ending is some(:trapped(trap)) {
    if trap is :used_mark(_) {
      reads_mark(before, next)
    } else {
      next.op.form is :load | :store and not can_load
    }
  }

  look_inside(before, program, next)
}

// An entry is only lost for a cause. Eviction takes the oldest entry, from a table that's full.
pub proof fn survival(before: Machine, program: Program, next: Instruction, register: Register) {
  require runs(before, program, next), entry(before, register) is not none

  spec (after, table) = (before.step(program), before.cpu.table)
  claim entry(after, register) == entry(before, register)
    or next.dest == register
    or (next.op == :check_and_clear and next.left == register)
    or stores_over(before, next, table.entries[register].span)
    or (next.op.is_early_load()
      and not table.is_watched(next.dest)
      and table.used() == table.capacity
      and every other: Register {
        other == register or not table.is_watched(other) or table.is_older(register, other)
      })

  look_inside(before, program, next)
  forgetting_frees(table, next.dest)
  unfold before.execute(next)
  if next.op.form == :store
      and before.locate(before.cpu.operand(next), width_of(next.op)) is some(span) {
    prove reads_mark(before, next)
      or table.is_hit(register, span) == stores_over(before, next, table.entries[register].span)
  }
}

// An entry's age follows the order of the early loads, so the oldest is the one loaded first.
pub proof fn ages(before: Machine, program: Program, next: Instruction, a: Register, b: Register) {
  require runs(before, program, next), a != b

  spec after = before.step(program)

  require entry(after, a) is not none, entry(after, b) is not none

  claim after.cpu.table.is_older(a, b)
    == if next.op.is_early_load() and (next.dest == a or next.dest == b) {
      next.dest == b
    } else {
      before.cpu.table.is_older(a, b)
    }

  look_inside(before, program, next)
}

// An instruction hides the delay of the early loads that it's the first to read, and no other.
// A clear reads only r0, as a nop does.
pub proof fn hiding(before: Machine, program: Program, next: Instruction) {
  require runs(before, program, next)

  spec (cpu, after) = (before.cpu, before.step(program).cpu)
  spec spent = after.costs.minus(cpu.costs)
  spec left = if is_clear(next) { Register(0) } else { next.left }
  spec right = if is_clear(next) { Register(0) } else { next.right }
  claim spent.hidden_cycles == cpu.hidden(left) + if right == left { 0 } else { cpu.hidden(right) }

  claim every operand in [left, right] {
    spent.stall_cycles >= cpu.wait(operand) and (operand == next.dest or after.hidden(operand) == 0)
  }

  // What a load hides and what was waited for it never come to more than its delay.
  claim every operand in [left, right] {
    cpu.hidden(operand) + cpu.wait(operand) <= cpu.options.load_delay
  }

  claim every register: Register {
    if after.slots[register].is_unread and not (next.op.is_early_load() and next.dest == register) {
      cpu.slots[register].is_unread and register != left and register != right
    }
  }

  look_inside(before, program, next)
}

// A clear takes one cycle, and writes 0 unless it has a mark to carry. It touches nothing else.
pub proof fn clears(before: Machine, program: Program, next: Instruction) {
  require runs(before, program, next), is_clear(next)

  spec after = before.step(program)
  spec spent = after.cpu.costs.minus(before.cpu.costs)
  claim spent.cycles == 1 and spent.stall_cycles == 0 and spent.hidden_cycles == 0
  claim after.cpu.value(next.dest)
    == if reads_mark(before, next) { before.cpu.value(next.left) } else { :number(0) }

  // Nor does a later read of its answer wait, or hide delay.
  claim entry(after, next.dest) is none
    and after.cpu.wait(next.dest) == 0
    and not after.cpu.slots[next.dest].is_unread

  claim every other: Register {
    if other != next.dest {
      after.cpu.slots[other] == before.cpu.slots[other]
        and entry(after, other) == entry(before, other)
    }
  }

  look_inside(before, program, next)
  unfold before.execute(next)
  unfold before.cpu.execute(next)
}

// What an early load hides is at most the cycles that were spent between it and its first read.
pub proof fn hidden_time(start: Machine, program: Program, load: Instruction, steps: Int) {
  require runs(start, program, load), load.op.is_early_load(), steps >= 0

  spec loaded_at = start.step(program)
  spec now = loaded_at.after(program, steps)

  require every step in 0..steps {
    not (loaded_at.after(program, step).next(program) is some(next) and next.dest == load.dest)
  }

  claim now.cpu.hidden(load.dest) <= now.cpu.costs.cycles - loaded_at.cpu.costs.cycles

  look_inside(start, program, load)
  keeps_arrival(loaded_at, program, load.dest, steps)
}

// Nothing is blamed wrongly. In any run, a jump's load wrote the checked register, and its entry
// lasted until the culprit ran, which was before the check.
pub proof fn culprits(
  program: Program,
  memory: [u8],
  arguments: [u64],
  options: Options,
  checked: Int,
  check: Instruction,
  blame: Blame,
) {
  spec timeline = Timeline { start: Machine.new(memory, arguments, options), program }

  require checked >= 0, timeline.ran(checked) == check, timeline.jumps_for(checked, blame)
  require blame.culprit is not none

  spec made = timeline.last_write(check.left, checked)
  spec removed = timeline.last_removal(check.left, checked)
  spec span = timeline.before(checked).cpu.table.entries[check.left].span
  claim 0 <= made < removed < checked
  claim blame.check == timeline.at(checked)
  claim blame.load is some(load) and load == timeline.at(made)
  claim blame.culprit is some(culprit) and culprit == timeline.at(removed)
  claim loads_early_at(timeline, made, check.left, span)
  claim is_watched_between(timeline, check.left, made, removed)
  claim if blame.cause == :overwritten {
    overwrites_at(timeline, removed, span)
  } else {
    blame.cause == :evicted and evicts_at(timeline, removed, check.left)
  }

  always(program, memory, arguments, options, 0)
  entry_has_history(timeline, check.left, checked)
}

spec fn loads_early_at(timeline: Timeline, step: Int, register: Register, span: Span) -> Bool {
  timeline.ran(step) is some(load)
    and load.op.is_early_load()
    and load.dest == register
    and offset(timeline.before(step), load) == span.start
    and width_of(load.op) == span.width
}

spec fn is_watched_between(timeline: Timeline, register: Register, first: Int, last: Int) -> Bool {
  every step in first + 1..last + 1 { timeline.before(step).cpu.table.is_watched(register) }
}

// Whether a step is a store that overlaps these bytes, and doesn't trap.
spec fn overwrites_at(timeline: Timeline, step: Int, span: Span) -> Bool {
  timeline.ran(step) is some(store)
    and stores_over(timeline.before(step), store, span)
    and timeline.before(step + 1).ending is none
}

// Whether a step is an early load that takes a new entry in a full table, whose oldest is this one.
spec fn evicts_at(timeline: Timeline, step: Int, register: Register) -> Bool {
  table = timeline.before(step).cpu.table
  timeline.ran(step) is some(load)
    and load.op.is_early_load()
    and not table.is_watched(load.dest)
    and timeline.before(step + 1).cpu.table.is_watched(load.dest)
    and table.used() == table.capacity
    and table.is_oldest(register)
}

// Whether this is a state of a run, and the instruction that it runs next.
spec fn runs(machine: Machine, program: Program, next: Instruction) -> Bool {
  is_sound(machine) and machine.ending is none and machine.next(program) == next
}

// The bytes that the table is watching for a register.
spec fn entry(machine: Machine, register: Register) -> Span? {
  if machine.cpu.table.is_watched(register) {
    machine.cpu.table.entries[register].span
  } else {
    none
  }
}

spec fn is_clear(next: Instruction) -> Bool {
  next.op is :bit_xor | :subtract and next.left == next.right and next.constant == 0
}

spec fn reads_mark(machine: Machine, next: Instruction) -> Bool {
  (next.op.form.has_left and machine.cpu.value(next.left) is :marked(_))
    or (next.op.form.has_right and machine.cpu.value(next.right) is :marked(_))
}

// How far into memory an instruction's address is, unless the address is marked.
spec fn offset(machine: Machine, next: Instruction) -> Int? {
  :number(pointer) = machine.cpu.value(next.right) else return none
  Int(pointer +% u64.wrap(next.constant) -% machine.cpu.options.memory_base)
}

spec fn stores_over(machine: Machine, next: Instruction, span: Span) -> Bool {
  next.op.form == :store
    and offset(machine, next) is some(start)
    and start < span.start + span.width
    and span.start < start + width_of(next.op)
}
