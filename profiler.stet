// Runs a program one instruction at a time, and charges each cost to the instructions behind it.
// The profiler only looks at the core, so it can't change a run, or slow one that isn't profiled.

must only panic explicitly

import ./core { Core, Ending, Options }
import ./counting { minus, plus }
import ./instruction { Instruction, Register, register_count }
import ./pipeline { Cause }
import ./profile { CheckRow, LoadRow, Profile }
import ./program { Program }

type Profiler {
  options: Options,

  // Each has a row for every instruction, so that finding one takes no search.
  loads: List<LoadRow>,
  checks: List<CheckRow>,

  // For each register, the latest load into it.
  loaded_by: [Size; register_count] = [0; register_count],
}

// Runs a new core that was made with these options.
pub fn profile_run(
  edit core: Core,
  program: Program,
  edit memory: [u8],
  options: Options,
  max_steps: Int,
) -> (Ending, Profile) {
  var profiler = Profiler(program, options)
  for _ in 0..max_steps {
    ending = profiler.step(edit core, program, edit memory)
    if ending != :out_of_steps { return (ending, profiler.profile()) }
  }

  (:out_of_steps, profiler.profile())
}

fn Profiler.new(program: Program, options: Options) -> Profiler {
  loads = List.filled_by(program.size, at => {
    LoadRow { at, is_early: program.instruction(at).op.is_early_load() }
  })

  Profiler { options, loads, checks: List.filled_by(program.size, at => CheckRow { at }) }
}

fn Profiler.step(edit self, edit core: Core, program: Program, edit memory: [u8]) -> Ending {
  at = core.progress.at
  if at >= program.size { return core.run_for(program, edit memory, 1) }
  next = program.instruction(at)
  @note_issue(core, next)
  if next.op.form == :check { @note_check(core, at, next) }
  ending = core.run_for(program, edit memory, 1)
  if next.op.form == :load { @note_load(core, at, next) }
  ending
}

// Charges the delay that an instruction is about to wait for or hide, even if it will then trap.
fn Profiler.note_issue(edit self, core: Core, next: Instruction) {
  last = if wait(core, next.left) >= wait(core, next.right) { next.left } else { next.right }
  stall = wait(core, last)
  if stall > 0 {
    edit load = @loads[@loaded_by[last]]
    load.stall_cycles = plus(load.stall_cycles, stall)
  }

  @note_read(core, next.left)
  if next.right != next.left { @note_read(core, next.right) }
}

fn Profiler.note_read(edit self, core: Core, register: Register) {
  if not core.registers.is_unread(register) { return }
  edit load = @loads[@loaded_by[register]]
  load.unread = minus(load.unread, 1)
  load.hidden_cycles = plus(load.hidden_cycles, @options.load_delay - wait(core, register))
}

// Counts a check that's about to run.
fn Profiler.note_check(edit self, core: Core, at: Size, next: Instruction) {
  edit check = @checks[at]
  if cause_to_jump(core, next) is none {
    check.passed = plus(check.passed, 1)
  } else {
    check.jumped = plus(check.jumped, 1)
  }
}

// Returns none if the check will pass. Where it goes doesn't say, as it may jump to the next line.
fn cause_to_jump(core: Core, check: Instruction) -> Cause? {
  if core.registers.is_marked(check.left) { return :marked }
  if check.op == :if_marked { return none }
  match core.aliases.status(check.left) {
    :overwritten => :overwritten
    :evicted => :evicted
    :unwatched => :unwatched
    :watched => none
  }
}

// Counts a load that has just run. An early load's value counts as unread until something reads it,
// so there's nothing to do when its register is written again or the run ends.
fn Profiler.note_load(edit self, core: Core, at: Size, next: Instruction) {
  @loaded_by[next.dest] = at
  edit load = @loads[at]
  load.runs = plus(load.runs, 1)
  if not load.is_early { return }
  if core.registers.is_marked(next.dest) {
    load.failed = plus(load.failed, 1)
  } else {
    load.unread = plus(load.unread, 1)
  }
}

// How many cycles a register's number is still away.
fn wait(core: Core, register: Register) -> Int {
  max(core.registers.arrival(register) - core.progress.cycles, 0)
}

fn Profiler.profile(self) -> Profile {
  Profile {
    loads: @loads.filter(load => load.runs > 0),
    checks: @checks.filter(check => check.passed > 0 or check.jumped > 0),
  }
}
