// Why what the recorder sees after an instruction tells it how that went.

part of recorder

spec fn has_run(machine: Machine, program: Program, next: Instruction) -> Bool {
  machine.ending is none
    and machine.next(program) == next
    and needs_action(next, Size(machine.cpu.at))
    and machine.step(program).ending is none
}

proof fn records_mark(machine: Machine, survey: Survey, next: Instruction) {
  require has_run(machine, survey.program, next),
    machine.cpu.fault(next.left, next.right) is not none

  spec left = if machine.cpu.is_marked(next.left) { next.left } else { next.right }
  spec action = Action { kind: :copy_mark, dest: next.dest, left }
  claim records(action, 0, 0, machine, survey)

  unfold machine.step(survey.program)
}

proof fn records_work(machine: Machine, survey: Survey, next: Instruction, turn: Turn) {
  require has_run(machine, survey.program, next), machine.cpu.fault(next.left, next.right) is none

  spec (cpu, after) = (machine.cpu, machine.step(survey.program).cpu)

  require turn.is_taken == (next.op.form == :branch and after.at != cpu.at + 1)
  require turn.has_failed == (next.op.form == :load and after.is_marked(next.dest))
  require next.op.form != :store or every each: Register {
    has(turn.overlapped, each) == (has(turn.watched, each) and not after.table.is_watched(each))
      and (has(turn.watched, each)
        or not (cpu.table.matters(each, survey.focus(cpu.at)) and cpu.table.is_watched(each)))
  }

  spec kind = kind_of(next.op, turn)
  spec action = Action {
    kind,
    dest: next.dest,
    left: next.left,
    right: next.right,
    constant: next.constant,
  }

  claim records(action, turn.watched, turn.overlapped, machine, survey)
  claim kind.is_work() and kind.has_guard() == (next.op.form != :arithmetic)

  unfold machine.execute(next)
  prove turn == turn_of(machine, next, turn.watched, turn.overlapped)
  prove takes_turn(machine, next, turn)
}
