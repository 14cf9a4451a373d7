// Why a trace that one run recorded is right for another.
//
// Two processors are *alike* if they agree on all that a shape has: where they are, and the marks,
// timing and entries of the registers that matter. If an instruction's branch, fault and overlaps
// go the same way on both, they stay alike and pay the same, whatever their numbers are.

part proofs/likeness

import ../instruction { Instruction, Register }
import ../liveness { Survey, covers, misses_no_read }
import ../register_set { has }
import ../span { Span }
import ./counts { Counts }
import ./cpu { Cpu, Slot, takes_branch }
import ./machine { Machine, leaves_memory, width_of }
import ./memory { loaded }
import ./table { Focus, Table, fewer_entries, within_set }

pub spec fn is_like(a: Cpu, b: Cpu, survey: Survey) -> Bool {
  opaque
  a.at == b.at and agree(a, b, survey.focus(a.at))
}

pub spec fn agree(a: Cpu, b: Cpu, focus: Focus) -> Bool {
  a.options == b.options
    and a.is_recovering == b.is_recovering
    and a.has_zero()
    and b.has_zero()
    and a.table.is_like(b.table, focus)
    and every register: Register { not has(focus.live, register) or times_agree(a, b, register) }
}

pub spec fn times_agree(a: Cpu, b: Cpu, register: Register) -> Bool {
  a.is_marked(register) == b.is_marked(register)
    and a.wait(register) == b.wait(register) <= a.options.load_delay
    and a.slots[register].is_unread == b.slots[register].is_unread
}

// The rest of a machine, apart from its costs and its ending.
pub spec fn has_same_data(a: Machine, b: Machine) -> Bool {
  a.memory == b.memory and every register: Register {
    a.cpu.value(register) == b.cpu.value(register)
      and a.cpu.table.entries[register].span == b.cpu.table.entries[register].span
  }
}

// Twins go on to do and pay just the same.
pub spec fn are_twins(a: Machine, b: Machine, survey: Survey) -> Bool {
  is_like(a.cpu, b.cpu, survey) and has_same_data(a, b) and a.ending == b.ending
}

// The bytes that a load or a store is about to touch, unless its address is bad.
pub spec fn target(machine: Machine, next: Instruction) -> Span? {
  machine.locate(machine.cpu.operand(next), width_of(next.op))
}

// Whether an instruction's branch, fault and overlaps go the same way on two machines.
pub spec fn turn_alike(a: Machine, b: Machine, next: Instruction, focus: Focus) -> Bool {
  if a.cpu.fault(next.left, next.right) is not none { return true }
  match next.op.form {
    :branch => next.constant == a.cpu.at + 1 or branches(a.cpu, next) == branches(b.cpu, next)
    :load | :store => match (target(a, next), target(b, next)) {
      (none, none) => true
      (some(x), some(y)) =>
        next.op.form == :load or hit_alike(a.cpu.table, x, b.cpu.table, y, focus)
      else => false
    }
    else => true
  }
}

pub spec fn branches(cpu: Cpu, next: Instruction) -> Bool {
  takes_branch(next.op, cpu.number(next.left), cpu.number(next.right))
}

pub spec fn hit_alike(a: Table, x: Span, b: Table, y: Span, focus: Focus) -> Bool {
  every register: Register {
    not a.matters(register, focus) or a.is_hit(register, x) == b.is_hit(register, y)
  }
}

// What the second machine has paid beyond the first.
pub spec fn spent(before: Machine, after: Machine) -> Counts {
  after.cpu.costs.minus(before.cpu.costs)
}

pub proof fn stay_alike(a: Machine, b: Machine, survey: Survey, next: Instruction) {
  require is_like(a.cpu, b.cpu, survey), a.ending is none, b.ending is none
  require a.next(survey.program) == next, turn_alike(a, b, next, survey.focus(a.cpu.at))

  spec (a_after, b_after) = (a.step(survey.program), b.step(survey.program))
  claim is_like(a_after.cpu, b_after.cpu, survey)
  claim (a_after.ending is none) == (b_after.ending is none)
  claim spent(a, a_after) == spent(b, b_after)

  focus = survey.focus(a.cpu.at)
  surveyed(survey, a.cpu.at, next)
  if next.op.form is :load | :store {
    access_alike(a, b, next, focus)
  } else {
    others_alike(a, b, next, focus)
  }

  goes_to_successor(a, next)
  narrowing(
    a_after.cpu,
    b_after.cpu,
    known_after(a_after, next, focus),
    survey.focus(a_after.cpu.at),
  )
}

pub proof fn stay_twins(a: Machine, b: Machine, survey: Survey, steps: Int) {
  require are_twins(a, b, survey)

  spec (a_after, b_after) = (a.after(survey.program, steps), b.after(survey.program, steps))
  claim are_twins(a_after, b_after, survey) and spent(a, a_after) == spent(b, b_after)

  decreases steps

  if steps > 0 {
    stay_twins(a, b, survey, steps - 1)
    twins_step(a.after(survey.program, steps - 1), b.after(survey.program, steps - 1), survey)
  }
}

pub proof fn likeness_is_mutual(a: Cpu, b: Cpu, survey: Survey) {
  require is_like(a, b, survey)
  claim is_like(b, a, survey) and a.at == b.at and a.options == b.options
  claim a.has_zero() and b.has_zero()
}

pub proof fn likeness_passes_on(a: Cpu, b: Cpu, c: Cpu, survey: Survey) {
  require is_like(a, b, survey), is_like(b, c, survey)
  claim is_like(a, c, survey)

  unfold is_like(a, b, survey)
  unfold is_like(b, c, survey)
  unfold is_like(a, c, survey)
}
