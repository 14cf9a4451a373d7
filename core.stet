// The processor's state, and what each instruction does to it.

must only panic explicitly

import ./alias_table { AliasTable, Capacity }
import ./instruction { Instruction, Register, register_count }
import ./pipeline { Cause, Costs, Pipeline }
import ./program { Program }
import ./registers { Cycle, Fault, Registers }
import ./span { Span, Width }

pub data Options {
  // The address of memory's first byte. By default, a null pointer is a bad address.
  memory_base: u64 = 0x1000,

  // How many early loads the alias table can watch at once.
  table_entries: Capacity = 8,

  // How many cycles an instruction stalls if it reads the value that the one before it loaded.
  load_delay: u16 = 4,

  // How many cycles a check loses by jumping to recovery code.
  recovery_penalty: u16 = 10,
}

pub type Trap = bad_load(u64) | bad_store(u64) | used_mark(Fault) | ran_off_end

pub type Ending = halted | trapped(Trap) | out_of_steps

pub type Core {
  pub readonly memory_base: u64,
  pub readonly at: Int = 0,  // The index of the next instruction.
  pub readonly registers: Registers,
  aliases: AliasTable,
  pipeline: Pipeline,
}

pub fn Core.new(arguments: [u64], options: Options) -> Core {
  require arguments.size < register_count
  tested claim every register: Register { result.entry(register) is none }

  var registers = Registers()
  for index, argument in arguments { registers.set(u8(index + 1), argument) }
  Core {
    memory_base: options.memory_base,
    registers,
    aliases: AliasTable(options.table_entries),
    pipeline: Pipeline(options.load_delay, options.recovery_penalty),
  }
}

pub fn Core.costs(self) -> Costs { @pipeline.costs() }

// The bytes that the alias table is watching for a register.
pub spec fn Core.entry(self, register: Register) -> Span? { @aliases.entry(register) }

// Whether each register that has an entry holds what a load of those bytes would read now.
pub spec fn Core.is_current(self, memory: [u8]) -> Bool {
  every register: Register {
    if @entry(register) is some(span) {
      span.end() <= memory.size and @registers.value(register) == :number(span.load(memory))
    }
  }
}

// Runs until the program ends, or `step_limit` instructions have run since it began.
pub simd fn Core.run_until(
  edit self,
  program: Program,
  edit memory: [u8],
  step_limit: Int,
) -> Ending {
  tested claim if (old self).is_current(old memory) { @is_current(memory) }
  claim never allocates

  while @pipeline.instructions < step_limit {
    if @step(program, edit memory) is some(ending) { return ending }
  }

  :out_of_steps
}

// Runs the next instruction, and returns none if the program goes on. An instruction that ends the
// program changes neither the registers nor memory, and `at` stays on it.
pub inline fn Core.step(edit self, program: Program, edit memory: [u8]) -> Ending? {
  tested claim if (old self).is_current(old memory) { @is_current(memory) }

  if not (0 <= @at < program.size) { return :trapped(:ran_off_end) }
  instruction = program.instruction(@at)
  (left, right) = (instruction.left, instruction.right)
  if @registers.plain_arrival(left, right) is some(arrival) {
    @pipeline.issue(arrival)
  } else {
    @pipeline.issue(max(@read(left), @read(right)))
    if @registers.is_marked(left) { return @execute_marked(instruction, @registers.fault(left)) }
    if @registers.is_marked(right) { return @execute_marked(instruction, @registers.fault(right)) }
  }

  @execute(instruction, @registers.number(left), @registers.number(right), edit memory)
}

// Returns when an operand arrives. The first read of an early load counts the delay that it hid.
inline fn Core.read(edit self, register: Register) -> Cycle {
  arrival = @registers.arrival(register)
  if @registers.is_unread(register) {
    @pipeline.hide_delay(arrival)
    @registers.set_arrival(register, arrival)
  }

  arrival
}

// Runs an instruction that has a marked operand. It isn't given the memory.
inline fn Core.execute_marked(edit self, instruction: Instruction, fault: Fault) -> Ending? {
  if instruction.op.form == :arithmetic or instruction.op.is_early_load() {
    @mark(instruction.dest, fault)
  } else if instruction.op.form == :check {
    @recover(:marked, instruction.constant)
  } else {
    :trapped(:used_mark(fault))
  }
}

inline fn Core.execute(
  edit self,
  instruction: Instruction,
  left: u64,
  right: u64,
  edit memory: [u8],
) -> Ending? {
  dest = instruction.dest
  operand = right +% u64.wrap(instruction.constant)
  target = instruction.constant
  match instruction.op {
    :halt => :halted
    :nop => @advance()
    :add => @set(dest, left +% operand)
    :subtract => @set(dest, left -% operand)
    :multiply => @set(dest, left *% operand)
    :bit_and => @set(dest, left & operand)
    :bit_or => @set(dest, left | operand)
    :bit_xor => @set(dest, left ^ operand)
    :shift_left => @set(dest, left <<% (operand & 63))
    :shift_right => @set(dest, left >> (operand & 63))
    :shift_right_signed => @set(dest, u64.wrap(Int.wrap(left) >> (operand & 63)))
    :load1 => @load(dest, operand, 1, memory)
    :load2 => @load(dest, operand, 2, memory)
    :load4 => @load(dest, operand, 4, memory)
    :load8 => @load(dest, operand, 8, memory)
    :early1 => @load_early(dest, operand, 1, memory)
    :early2 => @load_early(dest, operand, 2, memory)
    :early4 => @load_early(dest, operand, 4, memory)
    :early8 => @load_early(dest, operand, 8, memory)
    :store1 => @store(left, operand, 1, edit memory)
    :store2 => @store(left, operand, 2, edit memory)
    :store4 => @store(left, operand, 4, edit memory)
    :store8 => @store(left, operand, 8, edit memory)
    :jump => @branch(true, target)
    :if_equal => @branch(left == right, target)
    :if_not_equal => @branch(left != right, target)
    :if_less => @branch(Int.wrap(left) < Int.wrap(right), target)
    :if_less_unsigned => @branch(left < right, target)
    :check | :check_and_clear => @check(instruction)
    :if_marked => @pass_check()
    :resume => @resume(target)
  }
}

inline fn Core.load(
  edit self,
  dest: Register,
  address: u64,
  width: Width,
  memory: [u8],
) -> Ending? {
  span = @locate(address, width, memory) else return :trapped(:bad_load(address))
  @set(dest, span.load(memory), @pipeline.load_arrival())
}

inline fn Core.load_early(
  edit self,
  dest: Register,
  address: u64,
  width: Width,
  memory: [u8],
) -> Ending? {
  span = @locate(address, width, memory) else return @mark(dest, Fault { at: @at, address })

  @registers.set(dest, span.load(memory))
  @registers.set_unread(dest, @pipeline.load_arrival())
  @aliases.watch(dest, span)
  @advance()
}

inline fn Core.store(
  edit self,
  number: u64,
  address: u64,
  width: Width,
  edit memory: [u8],
) -> Ending? {
  span = @locate(address, width, memory) else return :trapped(:bad_store(address))
  span.store(edit memory, number)
  @aliases.note_store(span)
  @advance()
}

// A check passes only if the table vouches for the register, so any doubt leads to recovery.
inline fn Core.check(edit self, instruction: Instruction) -> Ending? {
  target = instruction.constant
  match @aliases.status(instruction.left) {
    :overwritten => @recover(:overwritten, target)
    :evicted => @recover(:evicted, target)
    :unwatched => @recover(:unwatched, target)
    :watched => {
      if instruction.op == :check_and_clear { @aliases.forget(instruction.left) }
      @pass_check()
    }
  }
}

inline fn Core.pass_check(edit self) -> Ending? {
  @pipeline.pass_check()
  @advance()
}

inline fn Core.recover(edit self, cause: Cause, target: i32) -> Ending? {
  @pipeline.start_recovery(cause)
  @branch(true, target)
}

inline fn Core.resume(edit self, target: i32) -> Ending? {
  @pipeline.end_recovery()
  @branch(true, target)
}

inline fn Core.locate(self, address: u64, width: Width, memory: [u8]) -> Span? {
  Span.locate(address, width, @memory_base, memory.size)
}

inline fn Core.set(edit self, dest: Register, number: u64, arrival: Cycle = 0) -> Ending? {
  @registers.set(dest, number, arrival)
  @aliases.forget(dest)
  @advance()
}

inline fn Core.mark(edit self, dest: Register, fault: Fault) -> Ending? {
  @registers.mark(dest, fault)
  @aliases.forget(dest)
  @advance()
}

inline fn Core.branch(edit self, is_taken: Bool, target: i32) -> Ending? {
  if not is_taken { return @advance() }
  @at = target
  none
}

inline fn Core.advance(edit self) -> Ending? {
  @at += 1
  none
}
