// What ties the profiler's books to the plain machine.

part of profiler

spec fn is_unused(cpu: Cpu) -> Bool {
  cpu.has_zero()
    and cpu.costs == Counts {}
    and not cpu.is_recovering
    and every each: Register { not cpu.is_marked(each) and not needs_load(cpu, each) }
}

spec fn Profiler.follows(self, cpu: Cpu, program: Program) -> Bool {
  cpu.has_zero()
    and @ledger.size() == program.size
    and has_faults_within(cpu, program.size)
    and @knows_loads(cpu)
    and @has_costs_of(cpu)
}

spec fn Profiler.has_costs_of(self, cpu: Cpu) -> Bool {
  @options == cpu.options
    and @ledger.sums() == itemized(cpu.costs)
    and @ledger.is_recovering() == cpu.is_recovering
}

spec fn Profiler.knows_loads(self, cpu: Cpu) -> Bool {
  every each: Register {
    not needs_load(cpu, each) or @ledger.has_run(@loaded_by[each])
  }
}

// Whether reading a register could charge something to the load that wrote it.
spec fn needs_load(cpu: Cpu, register: Register) -> Bool {
  cpu.wait(register) > 0
    or cpu.slots[register].is_unread
    or cpu.table.entries[register].status != :unwatched
}

spec fn has_faults_within(cpu: Cpu, size: Int) -> Bool {
  every each: Register {
    if cpu.value(each) is :marked(fault) { 0 <= fault.at < size }
  }
}

proof fn faults_stay_within(before: Machine, program: Program) {
  require has_faults_within(before.cpu, program.size)
  claim has_faults_within(before.step(program).cpu, program.size)

  unfold before.step(program)
  if before.next(program) is some(next) {
    unfold before.execute(next)
    unfold before.cpu.execute(next)
  }
}

proof fn only_checks_add_costs(before: Machine, program: Program, next: Instruction) {
  require before.ending is none, before.next(program) == next

  spec (issued, after) = (before.cpu.issue(next.left, next.right), before.step(program).cpu)
  spec checked = if next.op.form == :check { issued.check(next) } else { issued }
  claim after.costs == checked.costs
  claim after.is_recovering == (checked.is_recovering and next.op != :resume)

  unfold before.step(program)
  unfold before.execute(next)
  unfold before.cpu.execute(next)
}

proof fn only_loads_load(before: Machine, program: Program, next: Instruction) {
  require before.ending is none, before.next(program) == next
  claim every each: Register {
    if needs_load(before.step(program).cpu, each) {
      needs_load(before.cpu, each) or (next.op.form == :load and next.dest == each)
    }
  }

  unfold before.step(program)
  unfold before.execute(next)
  unfold before.cpu.execute(next)
}
