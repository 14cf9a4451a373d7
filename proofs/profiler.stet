// What ties the profiler's books to the plain machine.

part of profiler

spec fn is_unused(cpu: Cpu) -> Bool {
  cpu.has_zero()
    and cpu.costs == Counts {}
    and not cpu.is_recovering
    and every each: Register { not cpu.is_marked(each) and not needs_load(cpu, each) }
}

spec fn Profiler.follows(self, cpu: Cpu, program: Program) -> Bool {
  cpu.has_zero()
    and @ledger.size() == program.size
    and has_faults_within(cpu, program.size)
    and @knows_loads(cpu)
    and @has_costs_of(cpu)
}

spec fn Profiler.has_costs_of(self, cpu: Cpu) -> Bool {
  @options == cpu.options
    and @ledger.sums() == itemized(cpu.costs)
    and @ledger.is_recovering() == cpu.is_recovering
}

spec fn Profiler.knows_loads(self, cpu: Cpu) -> Bool {
  every each: Register {
    not needs_load(cpu, each) or @ledger.has_run(@loaded_by[each])
  }
}

// Whether reading a register could charge something to the load that wrote it.
spec fn needs_load(cpu: Cpu, register: Register) -> Bool {
  cpu.wait(register) > 0
    or cpu.slots[register].is_unread
    or cpu.table.entries[register].status != :unwatched
}

spec fn has_faults_within(cpu: Cpu, size: Int) -> Bool {
  every each: Register {
    if cpu.value(each) is :marked(fault) { 0 <= fault.at < size }
  }
}

proof fn faults_stay_within(before: Machine, program: Program) {
  require has_faults_within(before.cpu, program.size)
  claim has_faults_within(before.step(program).cpu, program.size)

  if before.next(program) is some(next) { unfold before.execute(next) }
}

proof fn only_checks_add_costs(before: Machine, program: Program, next: Instruction) {
  require before.ending is none, before.next(program) == next

  spec (issued, after) = (before.cpu.start(next), before.step(program).cpu)
  spec checked = if next.op.form == :check { issued.check(next) } else { issued }
  claim after.costs == checked.costs
  claim after.is_recovering == (checked.is_recovering and next.op != :resume)
}

proof fn only_loads_load(before: Machine, program: Program, next: Instruction) {
  require before.ending is none, before.next(program) == next
  claim every each: Register {
    if needs_load(before.step(program).cpu, each) {
      needs_load(before.cpu, each) or (next.op.form == :load and next.dest == each)
    }
  }

  unfold before.execute(next)
}

// Whether the profiler knows what looking back from step `end` would find.
spec fn Profiler.remembers(self, timeline: Timeline, end: Int) -> Bool {
  table = timeline.before(end).cpu.table
  (every blame: Blame { @ledger.jumps(blame) == timeline.jumps(blame, end) })
    and (every each: Register {
      table.entries[each].status == :unwatched
        or @loaded_by[each] == timeline.at(timeline.last_write(each, end))
    })
    and every each: Register {
      table.entries[each].status is :unwatched | :watched
        or @removed_by[each] == timeline.at(timeline.last_removal(each, end))
    }
}

spec fn Profiler.has_noted_step(
  self,
  earlier: Profiler,
  before: Machine,
  program: Program,
) -> Bool {
  next = before.next(program) else return identical(self, earlier)
  (cpu, after) = (before.cpu, before.step(program).cpu)
  @has_noted_jump(earlier, cpu, next) and every each: Register {
    is_loaded = next.op.form == :load and next.dest == each
    is_removed = cpu.table.is_watched(each) and not after.table.is_watched(each)
    @loaded_by[each] == (if is_loaded { cpu.at } else { earlier.loaded_by[each] })
      and @removed_by[each] == if is_removed { cpu.at } else { earlier.removed_by[each] }
  }
}

spec fn Profiler.has_noted_jump(self, earlier: Profiler, cpu: Cpu, next: Instruction) -> Bool {
  (writer, remover) = (earlier.loaded_by[next.left], earlier.removed_by[next.left])
  every blame: Blame {
    @ledger.jumps(blame)
      == earlier.ledger.jumps(blame) + Int(is_blame_for(blame, cpu, next, writer, remover))
  }
}

proof fn keeps_remembering(earlier: Profiler, later: Profiler, timeline: Timeline, step: Int) {
  require step >= 0, timeline.before(step).ending is none, timeline.before(step).cpu.has_zero()
  require earlier.remembers(timeline, step)
  require later.has_noted_step(earlier, timeline.before(step), timeline.program)
  claim every blame: Blame { later.ledger.jumps(blame) == timeline.jumps(blame, step + 1) }
  claim if timeline.before(step + 1).ending is none { later.remembers(timeline, step + 1) }

  before = timeline.before(step)
  prove timeline.before(step + 1) == before.step(timeline.program)
  if before.next(timeline.program) is some(next) {
    statuses_move_on(before, timeline.program, next)
  } else {
    unfold before.step(timeline.program)
  }
}
