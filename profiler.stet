// Runs a program one instruction at a time, and charges each cost to the instructions behind it.
// The profiler only looks at the core, so it can't change a run, or slow one that isn't profiled.

must only panic explicitly

part proofs/profiler

import ./core { Core, Ending, Options }
import ./counting { plus }
import ./instruction { Instruction, Register, register_count }
import ./ledger { Ledger, is_within }
import ./plain/counts { Counts }
import ./plain/cpu { Cpu }
import ./plain/machine { Machine, stays_ended, step_basics }
import ./plain/sums { adds_up, itemized }
import ./plain/timeline { Timeline, is_blame_for, no_jumps_once_ended, statuses_move_on }
import ./profile { Blame, Profile }
import ./program { Program }
import ./register_set { RegisterSet, has, lowest }

type Profiler {
  options: Options,
  ledger: Ledger,

  // For each register, the latest load into it, and the latest instruction to remove its entry.
  loaded_by: [Size; register_count] = [0; register_count],
  removed_by: [Size; register_count] = [0; register_count],
}

// Runs a new core that was made with these options.
pub fn profile_run(
  edit core: Core,
  program: Program,
  edit memory: [u8],
  options: Options,
  max_steps: Int,
) -> (Ending?, Profile) {
  spec start = (old core).machine(old core.progress, old memory, none)
  spec timeline = Timeline { start, program }
  proved require is_unused(start.cpu) and start.cpu.options == options
  claim core.machine(core.progress, memory, result.0) == start.after(program, max_steps)
  claim adds_up(result.1, start.after(program, max_steps).cpu.costs)
  claim timeline.bears_out(result.1, max_steps)

  var profiler = Profiler { options, ledger: Ledger(program) }
  for _done in 0..max_steps {
    invariant core.machine(core.progress, memory, none) == start.after(program, _done)

    // The rows add up to the costs so far, and the jumps are blamed as the timeline blames them.
    invariant profiler.follows(core.cpu(core.progress), program)
    invariant profiler.remembers(timeline, _done)

    spec earlier = profiler
    ending = profiler.step(edit core, program, edit memory)
    proof keeps_remembering(earlier, profiler, timeline, _done)
    if ending is not none {
      proof no_jumps_once_ended(timeline, _done + 1, max_steps)
      proof stays_ended(start, program, _done + 1, max_steps)
      return (ending, profiler.ledger.finish())
    }
  }

  (none, profiler.ledger.finish())
}

fn Profiler.step(edit self, edit core: Core, program: Program, edit memory: [u8]) -> Ending? {
  spec before = (old core).machine(old core.progress, old memory, none)
  proved require @follows(before.cpu, program)
  claim core.machine(core.progress, memory, result) == before.step(program)
  claim @follows(before.step(program).cpu, program)
  claim @has_noted_step(old self, before, program)

  proof step_basics(before, program)
  proof faults_stay_within(before, program)
  at = core.progress.at
  if at >= program.size { return core.run_for(program, edit memory, 1) }
  next = program.instruction(at)
  proof only_checks_add_costs(before, program, next)
  proof only_loads_load(before, program, next)
  @note_issue(core, next)
  if next.op.form == :check { @note_check(core, at, next) }
  if next.op == :resume { @ledger.end_recovery() }

  watched = core.aliases.watched()
  prove every each: Register { has(watched, each) == before.cpu.table.is_watched(each) }
  ending = core.run_for(program, edit memory, 1)
  prove core.cpu(core.progress) == before.step(program).cpu
  prove every each: Register {
    has(core.aliases.watched(), each) == before.step(program).cpu.table.is_watched(each)
  }

  @note_removals(at, watched & ~core.aliases.watched())
  if next.op.form == :load {
    @loaded_by[next.dest] = at
    @ledger.add_load(at, core.registers.is_marked(next.dest))
  }

  ending
}

// Charges the cycles that an instruction is about to spend or hide, even if it will then trap.
// This repeats the core's rule for which operands are read and waited for. To share it, the core
// would have to report on each operand, which would slow every run. The claim keeps the two alike.
fn Profiler.note_issue(edit self, core: Core, next: Instruction) {
  spec cpu = core.cpu(core.progress)
  proved require cpu.has_zero() and @knows_loads(cpu) and @has_costs_of(cpu)
  claim @has_costs_of(cpu.start(next))
  claim @ledger.keeps_loads(old @ledger) and @ledger.keeps_jumps(old @ledger)

  // Most instructions have nothing to charge to a load, so for speed that's tested first.
  is_settled = core.registers.routine_arrival(next.left, next.right) is some(arrival)
    and arrival <= core.progress.cycles

  if is_settled or next.is_clear() {
    @ledger.spend(1)
    return
  }

  last = if core.wait(next.left) >= core.wait(next.right) { next.left } else { next.right }
  stall = core.wait(last)
  if stall > 0 { @ledger.add_stall(@loaded_by[last], stall) }
  @ledger.spend(plus(stall, 1))
  @note_read(core, next.left)
  if next.right != next.left { @note_read(core, next.right) }
}

fn Profiler.note_read(edit self, core: Core, register: Register) {
  proved require @knows_loads(core.cpu(core.progress))

  if core.registers.is_unread(register) {
    @ledger.add_first_read(@loaded_by[register], core.hidden_delay(register))
  }
}

// Counts a check that's about to run. Its own stall and cycle have gone to any earlier recovery.
fn Profiler.note_check(edit self, core: Core, at: Size, next: Instruction) {
  spec cpu = core.cpu(core.progress)
  spec issued = cpu.issue(next.left, next.right)
  proved require next.op.form == :check and at == cpu.at and at < @ledger.size()
  proved require has_faults_within(cpu, @ledger.size())
    and @knows_loads(cpu)
    and @has_costs_of(issued)
  claim @has_costs_of(issued.check(next)) and @has_noted_jump(old self, cpu, next)

  if @blame(core, at, next) is some(blame) {
    @ledger.add_jump(blame)
    @ledger.spend(@options.recovery_penalty)
  } else {
    @ledger.add_pass(at)
  }
}

// Returns none if the check will pass. Where it goes doesn't say, as it may jump to the next line.
fn Profiler.blame(self, core: Core, check: Size, next: Instruction) -> Blame? {
  spec cpu = core.cpu(core.progress)
  proved require next.op.form == :check and check == cpu.at
  claim every each: Blame {
    (result == each) == is_blame_for(each, cpu, next, @loaded_by[next.left], @removed_by[next.left])
  }

  checked = next.left
  is_marked = core.registers.is_marked(checked)
  cause = try core.recovery_cause(next.op, checked, is_marked)
  if cause == :marked {
    return Blame { check, cause, load: core.registers.fault(checked).at }
  }

  if cause == :unwatched { return Blame { check, cause } }
  Blame { check, cause, load: @loaded_by[checked], culprit: @removed_by[checked] }
}

fn Profiler.note_removals(edit self, at: Size, removed: RegisterSet) {
  claim every each: Register {
    @removed_by[each] == if has(removed, each) { at } else { (old @removed_by)[each] }
  }

  var rest = removed
  while rest != 0 {
    invariant every each: Register {
      if has(rest, each) {
        has(removed, each)
      } else {
        @removed_by[each] == if has(removed, each) { at } else { (old @removed_by)[each] }
      }
    }

    @removed_by[lowest(rest)] = at
    rest &= rest - 1
  }
}
