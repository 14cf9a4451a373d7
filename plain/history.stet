// What proofs remember of a recording: the plain machine as it was at each action and point.

import ../core { Options, Shape }
import ../instruction { Instruction, Register }
import ../liveness { Survey }
import ../program { Program }
import ../recorder { Turn, kind_of, needs_action }
import ../register_set { RegisterSet, has }
import ../traces { Action }
import ./counts { Counts }
import ./likeness { branches, target }
import ./machine { Machine, step_basics }
import ./shapes { describes }

// A trace's costs are counted from `origin`.
pub spec data Place { machine: Machine, origin: Counts }

pub spec fn Place.costs(self) -> Counts { @machine.cpu.costs.minus(@origin) }

pub spec fn Place.step(self, program: Program) -> Place {
  Place { ..self, machine: @machine.step(program) }
}

// What stays the same throughout a run.
pub spec data Setting { survey: Survey, options: Options }

pub spec data History {
  setting: Setting,
  actions: List<Place>,
  points: List<Place>,
  // For each action, where its guard failed if it has a detour.
  detours: List<Place>,
  end: Place,              // Where the next action would go.
  may_link: Bool = false,  // Whether every way to the end runs an instruction.
}

pub spec fn History.new(setting: Setting) -> History {
  end = Place { machine: Machine.new([], [], setting.options), origin: Counts {} }
  History { setting, actions: [], points: [], detours: [], end }
}

// Notes that an action was added at the end, and that the trace goes on from a new end.
pub spec fn History.with_action(self, end: Place, may_link: Bool) -> History {
  History { ..self, actions: @actions + [@end], detours: @detours + [@end], end, may_link }
}

pub spec fn History.place(self, action: Int) -> Place { @actions.get(action) else @end }

pub spec fn Setting.has_shape(self, machine: Machine, shape: Shape) -> Bool {
  machine.ending is none
    and shape.at < @survey.program.size
    and machine.cpu.options == @options
    and describes(shape, machine.cpu, @survey)
}

// Whether the next instruction needs no action, and doesn't end the run.
pub spec fn is_silent(machine: Machine, program: Program) -> Bool {
  opaque
  machine.next(program) is some(next)
    and not needs_action(next, Size(machine.cpu.at))
    and machine.step(program).ending is none
}

pub spec fn steps_between(from: Machine, to: Machine) -> Int {
  to.cpu.costs.instructions - from.cpu.costs.instructions
}

// Whether only silent instructions lie between two places.
pub spec fn coasts(from: Place, to: Place, program: Program) -> Bool {
  opaque
  steps = steps_between(from.machine, to.machine)
  from.origin == to.origin
    and steps >= 0
    and to.machine == from.machine.after(program, steps)
    and every step in 0..steps { is_silent(from.machine.after(program, step), program) }
}

pub proof fn coasts_nowhere(place: Place, program: Program) { claim coasts(place, place, program) }

pub proof fn coasts_on(from: Place, to: Place, program: Program) {
  require is_silent(to.machine, program), to.machine.cpu.has_zero()
  claim if coasts(from, to, program) {
    coasts(from, to.step(program), program)
      and steps_between(from.machine, to.step(program).machine) >= 1
  }

  step_basics(to.machine, program)
}

// How the next instruction goes on a machine. A store's sets are given, since its guard has them.
pub spec fn turn_of(
  machine: Machine,
  next: Instruction,
  watched: RegisterSet,
  overlapped: RegisterSet,
) -> Turn {
  Turn {
    is_taken: next.op.form == :branch and branches(machine.cpu, next),
    has_failed: next.op.form == :load and target(machine, next) is none,
    watched,
    overlapped,
  }
}

// Whether the next instruction goes this way on a machine.
pub spec fn takes_turn(machine: Machine, next: Instruction, turn: Turn) -> Bool {
  if machine.cpu.fault(next.left, next.right) is not none { return true }
  if next.op.form == :branch { return branches(machine.cpu, next) == turn.is_taken }
  if next.op.form == :load { return (target(machine, next) is none) == turn.has_failed }
  if next.op.form != :store { return true }
  target(machine, next) is some(span) and every each: Register {
    if machine.cpu.table.is_watched(each) and has(turn.watched, each) {
      machine.cpu.table.is_hit(each, span) == has(turn.overlapped, each)
    }
  }
}

// The action for an instruction that goes this way, unless it would trap or need none.
pub spec fn action_for(machine: Machine, next: Instruction, turn: Turn) -> Action? {
  if next.op.form is :bare | :jump | :check { return none }
  if next.op.is_ordinary_load() and turn.has_failed { return none }
  if machine.cpu.fault(next.left, next.right) is none {
    (dest, left, right) = (next.dest, next.left, next.right)
    return Action { kind: kind_of(next.op, turn), dest, left, right, constant: next.constant }
  }

  if next.op.form != :arithmetic and not next.op.is_early_load() { return none }
  left = if machine.cpu.is_marked(next.left) { next.left } else { next.right }
  Action { kind: :copy_mark, dest: next.dest, left }
}

// Whether an action and its guard's sets are right for what a machine did next.
pub spec fn records(
  action: Action,
  watched: RegisterSet,
  overlapped: RegisterSet,
  machine: Machine,
  survey: Survey,
) -> Bool {
  opaque
  next = machine.next(survey.program) else return false
  turn = turn_of(machine, next, watched, overlapped)
  machine.ending is none
    and action_for(machine, next, turn) == action
    and takes_turn(machine, next, turn)
    and (next.op.form != :store or every each: Register {
      if machine.cpu.table.matters(each, survey.focus(machine.cpu.at)) {
        has(watched, each) or not machine.cpu.table.is_watched(each)
      }
    })
}

// Whether two machines are at the same branch, and go different ways.
pub spec fn part_ways(a: Machine, b: Machine, program: Program) -> Bool {
  opaque
  a.next(program) is some(next) and branches(a.cpu, next) != branches(b.cpu, next)
}
