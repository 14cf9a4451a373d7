// What ties the profiler's books to the plain machine.

part of profiler

spec fn is_unused(cpu: Cpu) -> Bool {
  cpu.has_zero() and every each: Register { not cpu.is_marked(each) }
}

spec fn Profiler.follows(self, cpu: Cpu, program: Program) -> Bool {
  cpu.has_zero()
    and @options == cpu.options
    and @ledger.size() == program.size
    and has_faults_within(cpu, program.size)
    and every each: Register { @loaded_by[each] < max(program.size, 1) }
}

spec fn has_faults_within(cpu: Cpu, size: Int) -> Bool {
  every each: Register {
    if cpu.value(each) is :marked(fault) { 0 <= fault.at < size }
  }
}

proof fn faults_stay_within(before: Machine, program: Program) {
  require has_faults_within(before.cpu, program.size)
  claim has_faults_within(before.step(program).cpu, program.size)

  unfold before.step(program)
  if before.next(program) is some(next) {
    unfold before.execute(next)
    unfold before.cpu.execute(next)
  }
}
