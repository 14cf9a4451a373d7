// Runs a program one instruction at a time, and charges each cost to the instructions behind it.
// The profiler only looks at the core, so it can't change a run, or slow one that isn't profiled.

must only panic explicitly

import ./core { Core, Ending, Options }
import ./counting { minus, plus }
import ./instruction { Instruction, Register, register_count }
import ./profile { Blame, CheckRow, LoadRow, Profile, RecoveryRow }
import ./program { Program }
import ./register_set { RegisterSet, lowest }

type Profiler {
  options: Options,

  // Each has a row for every instruction, so that finding one takes no search.
  loads: List<LoadRow>,
  checks: List<CheckRow>,

  recoveries: Map<Blame, RecoveryRow> = Map(),
  recovering: Int? = none,  // The position of the latest jump's row, until a resume.

  // For each register, the latest load into it, and the latest instruction to remove its entry.
  loaded_by: [Size; register_count] = [0; register_count],
  removed_by: [Size; register_count] = [0; register_count],
}

// Runs a new core that was made with these options.
pub fn profile_run(
  edit core: Core,
  program: Program,
  edit memory: [u8],
  options: Options,
  max_steps: Int,
) -> (Ending, Profile) {
  var profiler = Profiler(program, options)
  for _ in 0..max_steps {
    ending = profiler.step(edit core, program, edit memory)
    if ending != :out_of_steps { return (ending, profiler.finish()) }
  }

  (:out_of_steps, profiler.finish())
}

fn Profiler.new(program: Program, options: Options) -> Profiler {
  loads = List.filled_by(program.size, at => {
    LoadRow { at, is_early: program.instruction(at).op.is_early_load() }
  })

  Profiler { options, loads, checks: List.filled_by(program.size, at => CheckRow { at }) }
}

fn Profiler.step(edit self, edit core: Core, program: Program, edit memory: [u8]) -> Ending {
  at = core.progress.at
  if at >= program.size { return core.run_for(program, edit memory, 1) }
  next = program.instruction(at)
  @note_issue(core, next)
  if next.op.form == :check { @note_check(core, at, next) }
  if next.op == :resume { @recovering = none }

  watched = core.aliases.watched()
  ending = core.run_for(program, edit memory, 1)
  @note_removals(at, watched & ~core.aliases.watched())
  if next.op.form == :load { @note_load(core, at, next) }
  ending
}

// Charges the cycles that an instruction is about to spend or hide, even if it will then trap.
fn Profiler.note_issue(edit self, core: Core, next: Instruction) {
  last = if wait(core, next.left) >= wait(core, next.right) { next.left } else { next.right }
  stall = wait(core, last)
  if stall > 0 {
    edit load = @loads[@loaded_by[last]]
    load.stall_cycles = plus(load.stall_cycles, stall)
  }

  if @recovering is some(position) {
    edit recovery = @recoveries.value_at(position)
    recovery.cycles = plus(recovery.cycles, plus(stall, 1))
  }

  @note_read(core, next.left)
  if next.right != next.left { @note_read(core, next.right) }
}

fn Profiler.note_read(edit self, core: Core, register: Register) {
  if not core.registers.is_unread(register) { return }
  edit load = @loads[@loaded_by[register]]
  load.unread = minus(load.unread, 1)
  load.hidden_cycles = plus(load.hidden_cycles, @options.load_delay - wait(core, register))
}

// Counts a check that's about to run. Its own stall and cycle have gone to any earlier recovery.
fn Profiler.note_check(edit self, core: Core, at: Size, next: Instruction) {
  blame = @blame(core, at, next) else {
    @checks[at].passed = plus(@checks[at].passed, 1)
    return
  }

  @checks[at].jumped = plus(@checks[at].jumped, 1)
  position = @recoveries.position_or_insert(blame, RecoveryRow { blame })
  edit recovery = @recoveries.value_at(position)
  recovery.count = plus(recovery.count, 1)
  recovery.cycles = plus(recovery.cycles, @options.recovery_penalty)
  @recovering = position
}

// Returns none if the check will pass. Where it goes doesn't say, as it may jump to the next line.
fn Profiler.blame(self, core: Core, check: Size, next: Instruction) -> Blame? {
  if core.registers.value(next.left) is :marked(fault) {
    return Blame { check, cause: :marked, load: fault.at }
  }

  if next.op == :if_marked { return none }
  (load, culprit) = (@loaded_by[next.left], @removed_by[next.left])
  match core.aliases.status(next.left) {
    :overwritten => Blame { check, cause: :overwritten, load, culprit }
    :evicted => Blame { check, cause: :evicted, load, culprit }
    :unwatched => Blame { check, cause: :unwatched }
    :watched => none
  }
}

fn Profiler.note_removals(edit self, at: Size, removed: RegisterSet) {
  var rest = removed
  while rest != 0 {
    @removed_by[lowest(rest)] = at
    rest &= rest - 1
  }
}

// Counts a load that has just run. An early load's value counts as unread until something reads it,
// so there's nothing to do when its register is written again or the run ends.
fn Profiler.note_load(edit self, core: Core, at: Size, next: Instruction) {
  @loaded_by[next.dest] = at
  edit load = @loads[at]
  load.runs = plus(load.runs, 1)
  if not load.is_early { return }
  if core.registers.is_marked(next.dest) {
    load.failed = plus(load.failed, 1)
  } else {
    load.unread = plus(load.unread, 1)
  }
}

// How many cycles a register's number is still away.
fn wait(core: Core, register: Register) -> Int {
  max(core.registers.arrival(register) - core.progress.cycles, 0)
}

fn Profiler.finish(take self) -> Profile {
  var loads = take @loads
  for blame, recovery in @recoveries {
    if blame.load is some(at) {
      loads[at].recovery_cycles = plus(loads[at].recovery_cycles, recovery.cycles)
    }
  }

  Profile {
    loads: loads.filter(load => load.runs > 0),
    checks: @checks.filter(check => check.passed > 0 or check.jumped > 0),
    recoveries: @recoveries.values().sorted_by(row => rank(row)),
  }
}

// Rows with the same cause all have a load or all lack one, and likewise a culprit.
fn rank(row: RecoveryRow) -> (Int, Int, Int, Int, Int) {
  blame = row.blame
  (minus(0, row.cycles), blame.check, Int(blame.cause), blame.load else 0, blame.culprit else 0)
}
