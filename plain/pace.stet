// How a traced run keeps pace with the plain machine, as it interprets and replays in turn.

import ../instruction { Register }
import ../liveness { Survey }
import ../program { Program }
import ./counts { Counts }
import ./likeness {
  are_twins, has_same_data, is_like, likeness_is_mutual, likeness_passes_on, stay_twins,
}
import ./machine { Machine, stays_ended, step_basics, steps_add }

pub spec data Run { start: Machine, survey: Survey, max_steps: Int }

pub spec fn Run.after(self, steps: Int) -> Machine { @start.after(@survey.program, steps) }

// Whether a machine is the twin of the plain run's, and has paid the same but for what was
// replayed.
pub spec fn Run.is_kept_by(self, machine: Machine, replayed: Counts) -> Bool {
  opaque

  claim if result {
    is_like(machine.cpu, machine.cpu, @survey)
      and machine.cpu.has_zero()
      and machine.cpu.options == @start.cpu.options
      and replayed.instructions >= 0
      and (machine.ending is not none
        or (machine.cpu.costs.instructions >= 0 and steps_taken(machine, replayed) <= @max_steps))
  }

  plain = @after(if machine.ending is none { steps_taken(machine, replayed) } else { @max_steps })
  if not are_twins(machine, plain, @survey) { return false }
  proof likeness_is_mutual(machine.cpu, plain.cpu, @survey)
  proof likeness_passes_on(machine.cpu, plain.cpu, machine.cpu, @survey)
  plain.cpu.costs == machine.cpu.costs.plus(replayed)
    and machine.cpu.options == @start.cpu.options
    and replayed.instructions >= 0
    and (machine.ending is not none
      or (machine.cpu.costs.instructions >= 0 and steps_taken(machine, replayed) <= @max_steps))
}

pub spec fn steps_taken(machine: Machine, replayed: Counts) -> Int {
  machine.cpu.costs.instructions + replayed.instructions
}

// Whether a machine has the answers of another, apart from its costs.
pub spec fn has_results_of(machine: Machine, plain: Machine) -> Bool {
  (machine.ending, machine.cpu.at) == (plain.ending, plain.cpu.at) and has_same_data(machine, plain)
}

pub proof fn keeps_pace_at_first(run: Run) {
  require run.max_steps >= 0, is_new(run.start)
  claim run.is_kept_by(run.start, Counts {})
}

pub spec fn is_new(machine: Machine) -> Bool {
  cpu = machine.cpu
  machine.ending is none
    and cpu.has_zero()
    and cpu.costs == Counts {}
    and every each: Register { cpu.wait(each) == 0 and not cpu.table.is_watched(each) }
}

pub proof fn counts_steps(start: Machine, program: Program, steps: Int) {
  require start.cpu.has_zero(), steps >= 0

  spec now = start.after(program, steps)
  claim now.cpu.has_zero() and now.cpu.options == start.cpu.options
  claim if now.ending is none {
    now.cpu.costs.instructions == start.cpu.costs.instructions + steps
      and (steps == 0 or start.cpu.at < program.size)
  }

  decreases steps

  if steps > 0 {
    counts_steps(start, program, steps - 1)
    step_basics(start.after(program, steps - 1), program)
  }
}

pub proof fn keeps_pace_for(run: Run, machine: Machine, replayed: Counts, steps: Int) {
  require run.is_kept_by(machine, replayed), machine.ending is none
  require 0 <= steps <= run.max_steps - steps_taken(machine, replayed)
  claim run.is_kept_by(machine.after(run.survey.program, steps), replayed)

  (program, taken) = (run.survey.program, steps_taken(machine, replayed))
  later = machine.after(program, steps)
  stay_twins(machine, run.after(taken), run.survey, steps)
  steps_add(run.start, program, taken, steps)
  counts_steps(machine, program, steps)
  if later.ending is not none {
    stays_ended(run.start, program, taken + steps, run.max_steps)
  }
}

// A machine's twin can take its place, if what it hasn't paid is counted as replayed.
pub proof fn twin_keeps_pace(run: Run, machine: Machine, replayed: Counts, twin: Machine) {
  require run.is_kept_by(machine, replayed), machine.ending is none
  require are_twins(twin, machine, run.survey)
  require 0 <= twin.cpu.costs.instructions <= machine.cpu.costs.instructions

  spec more = replayed.plus(machine.cpu.costs).minus(twin.cpu.costs)
  claim run.is_kept_by(twin, more)

  likeness_passes_on(
    twin.cpu,
    machine.cpu,
    run.after(steps_taken(machine, replayed)).cpu,
    run.survey,
  )
}

pub proof fn ends_alike(run: Run, machine: Machine, replayed: Counts) {
  require run.is_kept_by(machine, replayed)
  require machine.ending is not none or steps_taken(machine, replayed) >= run.max_steps

  spec plain = run.after(run.max_steps)
  claim has_results_of(machine, plain) and plain.cpu.costs == machine.cpu.costs.plus(replayed)
}
