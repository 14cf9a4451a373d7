// What a program does, one instruction at a time. `run` is proved to give this machine's answers,
// and proved.stet proves that this machine keeps the rules.

import ../core { Ending, Options }
import ../instruction { Instruction, Op }
import ../program { Program }
import ../registers { Fault }
import ../span { Span, Width }
import ./cpu { Cpu, Slot }
import ./memory { loaded, stored }

pub spec data Machine { cpu: Cpu, memory: List<u8>, ending: Ending? = none }

pub spec fn Machine.new(memory: [u8], arguments: [u64], options: Options) -> Machine {
  Machine { cpu: Cpu.new(arguments, options), memory }
}

pub spec fn Machine.after(self, program: Program, steps: Int) -> Machine {
  if steps <= 0 { self } else { @after(program, steps - 1).step(program) }
}

pub spec fn Machine.step(self, program: Program) -> Machine {
  opaque
  if @ending is not none { return self }
  next = @next(program) else return @end(:trapped(:ran_off_end))
  @execute(next)
}

pub spec fn Machine.next(self, program: Program) -> Instruction? {
  if 0 <= @cpu.at < program.size { program.instruction(@cpu.at) } else { none }
}

pub spec fn Machine.execute(self, next: Instruction) -> Machine {
  opaque
  if next.op.form is not :load | :store {
    (cpu, ending) = @cpu.execute(next)
    return Machine { cpu, memory: @memory, ending }
  }

  issued = @with_cpu(@cpu.issue(next.left, next.right))
  if @cpu.fault(next.left, next.right) is some(fault) {
    if not next.op.is_early_load() { return issued.end(:trapped(:used_mark(fault))) }
    return @with_cpu(issued.cpu.write(next.dest, Slot { value: :marked(fault) }))
  }

  address = @cpu.operand(next)
  if next.op.form == :store { return issued.store(next, address, @cpu.number(next.left)) }
  if next.op.is_early_load() {
    issued.load_early(next, address)
  } else {
    issued.load(next, address)
  }
}

pub spec fn Machine.load(self, next: Instruction, address: u64) -> Machine {
  span = @locate(address, width_of(next.op)) else return @end(:trapped(:bad_load(address)))
  slot = Slot { value: :number(loaded(@memory, span)), arrival: @cpu.load_arrival() }
  @with_cpu(@cpu.write(next.dest, slot))
}

pub spec fn Machine.load_early(self, next: Instruction, address: u64) -> Machine {
  span = @locate(address, width_of(next.op)) else {
    // Every instruction's index is a Size.
    fault = Fault { at: Size.of(@cpu.at) else 0, address }
    return @with_cpu(@cpu.write(next.dest, Slot { value: :marked(fault) }))
  }

  @with_cpu(@cpu.load_early(next.dest, loaded(@memory, span), span))
}

pub spec fn Machine.store(self, next: Instruction, address: u64, number: u64) -> Machine {
  span = @locate(address, width_of(next.op)) else return @end(:trapped(:bad_store(address)))
  Machine { cpu: @cpu.store(span), memory: stored(@memory, span, number) }
}

pub spec fn Machine.with_cpu(self, cpu: Cpu) -> Machine { Machine { ..self, cpu } }
pub spec fn Machine.end(self, ending: Ending) -> Machine { Machine { ..self, ending } }

// The bytes that an access touches, unless any is outside memory.
pub spec fn Machine.locate(self, address: u64, width: Width) -> Span? {
  start = try Size.of(address -% @cpu.options.memory_base)
  if start + width <= @memory.size { Span { start, width } } else { none }
}

pub spec fn width_of(op: Op) -> Width {
  match op {
    :load1 | :early1 | :store1 => 1
    :load2 | :early2 | :store2 => 2
    :load4 | :early4 | :store4 => 4
    else => 8
  }
}

pub proof fn step_basics(before: Machine, program: Program) {
  require before.cpu.has_zero()

  spec after = before.step(program)
  claim after.cpu.has_zero() and after.cpu.options == before.cpu.options
  claim after.memory.size == before.memory.size
    and after.cpu.table.capacity == before.cpu.table.capacity
  claim if before.ending is not none { after == before } else { after.ending != :out_of_steps }
  claim after.cpu.costs.instructions <= before.cpu.costs.instructions + 1
  claim if after.ending is none {
    after.cpu.costs.instructions == before.cpu.costs.instructions + 1
  }

  unfold before.step(program)
  if before.next(program) is some(next) {
    unfold before.execute(next)
    unfold before.cpu.execute(next)
  }
}

pub proof fn stays_ended(start: Machine, program: Program, steps: Int, more_steps: Int) {
  require start.after(program, steps).ending is not none, steps <= more_steps
  claim start.after(program, more_steps) == start.after(program, steps)
  decreases more_steps - steps

  if steps < more_steps { stays_ended(start, program, steps, more_steps - 1) }
}

pub proof fn leaves_memory(before: Machine, next: Instruction) {
  require next.op.form is not :load | :store

  spec (cpu, ending) = (before.cpu.execute(next).0, before.cpu.execute(next).1)
  claim before.execute(next) == Machine { cpu, memory: before.memory, ending }
}

pub proof fn steps_add(start: Machine, program: Program, steps: Int, more: Int) {
  require steps >= 0, more >= 0
  claim start.after(program, steps).after(program, more) == start.after(program, steps + more)
  decreases more

  if more > 0 { steps_add(start, program, steps, more - 1) }
}
