// What a program does, one instruction at a time. `run` is proved to give this machine's answers,
// and rules.stet proves that this machine keeps the rules.

import ../core { Ending, Options }
import ../instruction { Instruction, Op }
import ../program { Program }
import ../registers { Fault }
import ../span { Span, Width }
import ./cpu { Cpu, Slot }
import ./memory { loaded, stored }

pub spec data Machine { cpu: Cpu, memory: List<u8>, ending: Ending? = none }

pub spec fn Machine.new(memory: [u8], arguments: [u64], options: Options) -> Machine {
  Machine { cpu: Cpu.new(arguments, options), memory }
}

pub spec fn Machine.after(self, program: Program, steps: Int) -> Machine {
  if steps <= 0 { self } else { @after(program, steps - 1).step(program) }
}

pub spec fn Machine.step(self, program: Program) -> Machine {
  opaque
  if @ending is not none { return self }
  next = @next(program) else return @end(:trapped(:ran_off_end))
  @execute(next)
}

pub spec fn Machine.next(self, program: Program) -> Instruction? {
  if 0 <= @cpu.at < program.size { program.instruction(@cpu.at) } else { none }
}

pub spec fn Machine.execute(self, next: Instruction) -> Machine {
  opaque
  issued = @with_cpu(@cpu.issue(next.left, next.right))
  cpu = issued.cpu
  if next.op.form == :check { return @with_cpu(cpu.check(next)) }
  match @cpu.operands(next) {
    :numbers(left, right) => issued.perform(next, left, right)
    :marked(fault) if next.op.form == :arithmetic or next.op.is_early_load() => {
      @with_cpu(cpu.write(next.dest, Slot { value: :marked(fault) }))
    }
    :marked(fault) => issued.end(:trapped(:used_mark(fault)))
  }
}

// Does the work of an instruction that isn't a check, and reads no mark.
pub spec fn Machine.perform(self, next: Instruction, left: u64, right: u64) -> Machine {
  sum = right +% u64.wrap(next.constant)
  match next.op.form {
    :arithmetic => {
      @with_cpu(@cpu.write(next.dest, Slot { value: :number(calculate(next.op, left, sum)) }))
    }
    :load if next.op.is_early_load() => @load_early(next, sum)
    :load => @load(next, sum)
    :store => @store(next, sum, left)
    :branch if is_taken(next.op, left, right) => @with_cpu(@cpu.go_to(next.constant))
    :jump if next.op == :resume => @with_cpu(@cpu.resume(next.constant))
    :jump => @with_cpu(@cpu.go_to(next.constant))
    :bare if next.op == :halt => @end(:halted)
    else => @with_cpu(@cpu.advance())
  }
}

pub spec fn Machine.load(self, next: Instruction, address: u64) -> Machine {
  span = @locate(address, width_of(next.op)) else return @end(:trapped(:bad_load(address)))
  slot = Slot { value: :number(loaded(@memory, span)), arrival: @cpu.load_arrival() }
  @with_cpu(@cpu.write(next.dest, slot))
}

pub spec fn Machine.load_early(self, next: Instruction, address: u64) -> Machine {
  span = @locate(address, width_of(next.op)) else {
    // Every instruction's index is a Size.
    fault = Fault { at: Size.of(@cpu.at) else 0, address }
    return @with_cpu(@cpu.write(next.dest, Slot { value: :marked(fault) }))
  }

  @with_cpu(@cpu.load_early(next.dest, loaded(@memory, span), span))
}

pub spec fn Machine.store(self, next: Instruction, address: u64, number: u64) -> Machine {
  span = @locate(address, width_of(next.op)) else return @end(:trapped(:bad_store(address)))
  Machine { cpu: @cpu.store(span), memory: stored(@memory, span, number) }
}

pub spec fn Machine.with_cpu(self, cpu: Cpu) -> Machine { Machine { ..self, cpu } }
pub spec fn Machine.end(self, ending: Ending) -> Machine { Machine { ..self, ending } }

// The bytes that an access touches, unless any is outside memory.
pub spec fn Machine.locate(self, address: u64, width: Width) -> Span? {
  start = try Size.of(address -% @cpu.options.memory_base)
  if start + width <= @memory.size { Span { start, width } } else { none }
}

pub spec fn width_of(op: Op) -> Width {
  match op {
    :load1 | :early1 | :store1 => 1
    :load2 | :early2 | :store2 => 2
    :load4 | :early4 | :store4 => 4
    else => 8
  }
}

pub spec fn calculate(op: Op, left: u64, right: u64) -> u64 {
  opaque
  match op {
    :add => left +% right
    :subtract => left -% right
    :multiply => left *% right
    :bit_and => left & right
    :bit_or => left | right
    :bit_xor => left ^ right
    :shift_left => left <<% (right & 63)
    :shift_right => left >> (right & 63)
    else => u64.wrap(Int.wrap(left) >> (right & 63))
  }
}

pub spec fn is_taken(op: Op, left: u64, right: u64) -> Bool {
  match op {
    :if_equal => left == right
    :if_not_equal => left != right
    :if_less => Int.wrap(left) < Int.wrap(right)
    else => left < right
  }
}
