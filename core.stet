// The processor's state, and what each instruction does to it.

must only panic explicitly

part proofs/core

import ./alias_table { AliasTable, Capacity, TableShape }
import ./counting { plus }
import ./instruction { Instruction, Op, Register, register_count }
import ./liveness { Survey }
import ./operator { Operator }
import ./pipeline { Cause, Costs, Pipeline, Progress, wait_for }
import ./plain/counts { Counts, counts_of }
import ./plain/cpu { Cpu, Slot, calculate, cancels_itself, takes_branch }
import ./plain/likeness { is_like }
import ./plain/machine { Machine, leaves_memory, stays_ended, step_basics, width_of }
import ./plain/shapes { describes, is_reshaped }
import ./program { Encoded, Program }
import ./registers { Cycle, Fault, RegisterShape, Registers }
import ./span { Span, Width }

pub data Options {
  // The address of memory's first byte. By default, a null pointer is a bad address.
  memory_base: u64 = 0x1000,

  // How many early loads the alias table can watch at once.
  table_entries: Capacity = 8,

  // How many cycles an instruction stalls if it reads the value that the one before it loaded.
  load_delay: u16 = 4,

  // How many cycles a check loses by jumping to recovery code.
  recovery_penalty: u16 = 10,
}

pub type Trap = bad_load(u64) | bad_store(u64) | used_mark(Fault) | ran_off_end

// Inside the package, an `Ending?` is none while the program can go on. Only a finished run's
// `Outcome` calls that :out_of_steps.
pub type Ending = halted | trapped(Trap) | out_of_steps

pub type Core {
  pub readonly memory_base: u64,
  pub readonly progress: Progress = Progress {},
  pipeline: Pipeline,

  // A replay writes numbers, marks and spans straight into these, and `reshape` then mends the
  // rest.
  pub registers: Registers,
  pub aliases: AliasTable,
}

pub fn Core.new(arguments: [u64], options: Options) -> Core {
  require arguments.size < register_count
  claim result.cpu(result.progress) == Cpu.new(arguments, options)

  var registers = Registers()
  for index, argument in arguments {
    invariant every each: Register {
      registers.slots()[each] == Slot { value: :number(arguments[..index].get(each - 1) else 0) }
    }

    registers.set(u8(index + 1), argument)
  }

  Core {
    memory_base: options.memory_base,
    registers,
    aliases: AliasTable(options.table_entries),
    pipeline: Pipeline(options.load_delay, options.recovery_penalty),
  }
}

// What the core stands for in the plain machine, if it has made this much progress.
pub spec fn Core.cpu(self, now: Progress) -> Cpu {
  Cpu {
    options: Options {
      memory_base: @memory_base,
      table_entries: @aliases.capacity,
      load_delay: @pipeline.load_delay,
      recovery_penalty: @pipeline.recovery_penalty,
    },
    at: now.at,
    slots: @registers.slots(),
    table: @aliases.plain(),
    is_recovering: @pipeline.is_recovering(),
    costs: @pipeline.counts(now),
  }
}

pub spec fn Core.machine(self, now: Progress, memory: [u8], ending: Ending?) -> Machine {
  Machine { cpu: @cpu(now), memory, ending }
}

pub fn Core.costs(self) -> Costs {
  claim counts_of(result) == @cpu(@progress).costs

  @pipeline.costs(@progress)
}

// How many cycles a register's number is still away.
pub fn Core.wait(self, register: Register) -> Int {
  wait_for(@registers.arrival(register), @progress.cycles)
}

// The delay that an early load would have hidden, if the next instruction were the first to read
// it.
pub fn Core.hidden_delay(self, register: Register) -> Int {
  @pipeline.hidden_delay(@registers.arrival(register), @progress.cycles)
}

// The processor's state, less its numbers, addresses and counters. Two runs that have the same
// shape take the same path at the same cost, for as long as their branches, faults and overlaps
// agree.
pub data Shape { at: Size, registers: RegisterShape, aliases: TableShape, is_recovering: Bool }

pub fn Core.shape(self, survey: Survey) -> Shape {
  require @progress.at < survey.program.size
  proved require is_like(@cpu(@progress), @cpu(@progress), survey)
  claim result.at == @progress.at and describes(result, @cpu(@progress), survey)

  proof unfold is_like(@cpu(@progress), @cpu(@progress), survey)
  live = survey.live[@progress.at]
  Shape {
    at: @progress.at,
    registers: @registers.shape(live, @progress.cycles),
    aliases: @aliases.shape(live, survey.loaded_early),
    is_recovering: @pipeline.is_recovering(),
  }
}

pub fn Core.reshape(edit self, shape: Shape) {
  proved require shape.aliases.is_listed()
  claim is_reshaped((old self).cpu(old @progress), @cpu(@progress), shape)

  @progress.at = shape.at
  @registers.retime(shape.registers, @progress.cycles)
  @aliases.reshape(shape.aliases)
  @pipeline.set_recovering(shape.is_recovering, @progress.cycles)
}

// Runs for this many instructions, or until the program ends. Returns none if the program goes on.
pub simd fn Core.run_for(edit self, program: Program, edit memory: [u8], steps: Int) -> Ending? {
  spec before = (old self).machine(old @progress, old memory, none)
  proved require before.cpu.has_zero()
  claim @machine(@progress, memory, result) == before.after(program, steps)
  claim never allocates

  // The compiler keeps a local in machine registers, which it doesn't do for a field.
  var now = @progress, ending: Ending? = none
  step_limit = plus(now.instructions, steps)
  while now.instructions < step_limit {
    spec done = now.instructions - @progress.instructions

    invariant ending is none and 0 <= done <= max(steps, 0)
    invariant @machine(now, memory, none) == before.after(program, done) and @cpu(now).has_zero()

    proof step_basics(@machine(now, memory, none), program)
    spec next_count = now.instructions - @progress.instructions + 1
    if @execute(edit now, program, edit memory) is some(reached) {
      proof stays_ended(before, program, next_count, steps)
      ending = reached
      break
    }
  }

  @progress = now
  ending
}

// Runs the next instruction, and returns none if the program goes on. An instruction that ends the
// program changes neither the registers' values nor memory, and `at` stays on it.
inline fn Core.execute(
  edit self,
  edit now: Progress,
  program: Program,
  edit memory: [u8],
) -> Ending? {
  spec before = (old self).machine(old now, old memory, none)
  proved require before.cpu.has_zero()
  claim @machine(now, memory, result) == before.step(program)

  proof unfold before.step(program)
  if now.at >= program.size { return :trapped(:ran_off_end) }
  next = program.encoded(now.at)
  spec instruction = program.instruction(now.at)
  prove next.instruction() == instruction and is_ready(before.cpu, next)
  proof if instruction.op.form is not :load | :store { leaves_memory(before, instruction) }
  proof if instruction.op is :halt | :nop | :jump { only_issues(self, now, instruction) }

  // These are the codes in the table Op. Looking the Op up first would cost 6% more time.
  match next.opcode() {
    0x02 => nop(edit now)
    0x10 => @compute(edit now, next, :add)
    0x11 => @compute(edit now, next, :subtract)
    0x12 => @compute(edit now, next, :multiply)
    0x13 => @compute(edit now, next, :bit_and)
    0x14 => @compute(edit now, next, :bit_or)
    0x15 => @compute(edit now, next, :bit_xor)
    0x16 => @compute(edit now, next, :shift_left)
    0x17 => @compute(edit now, next, :shift_right)
    0x18 => @compute(edit now, next, :shift_right_signed)
    0x20 => @load(edit now, next, 1, memory)
    0x21 => @load(edit now, next, 2, memory)
    0x22 => @load(edit now, next, 4, memory)
    0x23 => @load(edit now, next, 8, memory)
    0x28 => @load_early(edit now, next, 1, memory)
    0x29 => @load_early(edit now, next, 2, memory)
    0x2a => @load_early(edit now, next, 4, memory)
    0x2b => @load_early(edit now, next, 8, memory)
    0x30 => @store(edit now, next, 1, edit memory)
    0x31 => @store(edit now, next, 2, edit memory)
    0x32 => @store(edit now, next, 4, edit memory)
    0x33 => @store(edit now, next, 8, edit memory)
    0x40 => jump(edit now, next)
    0x41 => @branch(edit now, next, (left, right) => left == right)
    0x42 => @branch(edit now, next, (left, right) => left != right)
    0x43 => @branch(edit now, next, (left, right) => Int.wrap(left) < Int.wrap(right))
    0x44 => @branch(edit now, next, (left, right) => left < right)
    0x50 => @check(edit now, next, :check)
    0x51 => @check(edit now, next, :check_and_clear)
    0x52 => @check(edit now, next, :if_marked)
    0x53 => @resume(edit now, next)
    else => halt(edit now)  // A Program has no unknown opcodes.
  }
}

// Waits for two operands, which may be the same, and spends the instruction's cycle. Returns the
// fault of the first one that's marked.
inline fn Core.issue(edit self, edit now: Progress, left: Register, right: Register) -> Fault? {
  spec before = (old self).cpu(old now)
  claim @cpu(now) == before.issue(left, right)
  claim result == before.fault(left, right)

  if @registers.routine_arrival(left, right) is some(arrival) {
    now.issue(arrival)
    return none
  }

  now.issue(max(@read(left, now.cycles), @read(right, now.cycles)))
  if @registers.is_marked(left) { return @registers.fault(left) }
  if @registers.is_marked(right) { @registers.fault(right) } else { none }
}

inline fn Core.issue_one(edit self, edit now: Progress, operand: Register) -> Fault? {
  spec before = (old self).cpu(old now)
  claim @cpu(now) == before.issue(operand, operand)
  claim result == before.fault(operand, operand)

  if @registers.routine_arrival(operand, operand) is some(arrival) {
    now.issue(arrival)
  } else if @registers.is_unread(operand) {
    now.issue(@read(operand, now.cycles))
  } else {
    now.issue()
    return @registers.fault(operand)
  }

  none
}

// Returns when an operand arrives. The first read of an early load counts the delay that it hid.
inline fn Core.read(edit self, register: Register, wanted_at: Cycle) -> Cycle {
  arrival = @registers.arrival(register)
  if @registers.is_unread(register) {
    @pipeline.hide_delay(arrival, wanted_at)
    @registers.set_arrival(register, arrival)
  }

  arrival
}

inline fn halt(edit now: Progress) -> Ending? {
  now.issue()
  :halted
}

inline fn nop(edit now: Progress) -> Ending? {
  now.issue()
  advance(edit now)
}

inline fn Core.compute(
  edit self,
  edit now: Progress,
  next: Encoded,
  operator: Operator,
) -> Ending? {
  spec instruction = next.instruction()
  spec before = (old self).cpu(old now)
  proved require is_ready(before, next)
    and instruction.op.form == :arithmetic
    and operator == operator_of(instruction.op)
  claim (@cpu(now), result) == before.execute(instruction)

  proof unfold before.execute(instruction)
  proof cancels_itself(before.number(instruction.left))
  if next.instruction().is_clear() { return @clear(edit now, next.dest(), next.left()) }
  (left, right) = (next.left(), next.right())
  if @issue(edit now, left, right) is some(fault) { return @mark(edit now, next.dest(), fault) }
  operand = @registers.number(right) +% next.constant()
  proof operators_agree(instruction.op, @registers.number(left), operand)
  @set(edit now, next.dest(), operator.apply(@registers.number(left), operand))
}

// A clear doesn't read its source's number, but like all arithmetic it carries a mark.
inline fn Core.clear(edit self, edit now: Progress, dest: Register, source: Register) -> Ending? {
  spec before = (old self).cpu(old now)
  spec slot = Slot {
    value: if before.is_marked(source) { before.value(source) } else { :number(0) },
  }

  proved require before.has_zero()
  claim result is none and @cpu(now) == before.issue(0, 0).write(dest, slot)

  now.issue()
  if @registers.is_marked(source) { return @mark(edit now, dest, @registers.fault(source)) }
  @set(edit now, dest, 0)
}

inline fn Core.load(
  edit self,
  edit now: Progress,
  next: Encoded,
  width: Width,
  memory: [u8],
) -> Ending? {
  spec instruction = next.instruction()
  spec before = (old self).machine(old now, memory, none)
  proved require is_ready(before.cpu, next)
    and instruction.op.is_ordinary_load()
    and width == width_of(instruction.op)
  claim @machine(now, memory, result) == before.execute(instruction)

  proof unfold before.execute(instruction)
  if @issue_one(edit now, next.right()) is some(fault) { return :trapped(:used_mark(fault)) }
  address = @address(next)
  span = @locate(address, width, memory) else return :trapped(:bad_load(address))
  @set(edit now, next.dest(), span.load(memory), @pipeline.load_arrival(now.cycles))
}

inline fn Core.load_early(
  edit self,
  edit now: Progress,
  next: Encoded,
  width: Width,
  memory: [u8],
) -> Ending? {
  spec instruction = next.instruction()
  spec before = (old self).machine(old now, memory, none)
  proved require is_ready(before.cpu, next)
    and instruction.op.is_early_load()
    and width == width_of(instruction.op)
  claim @machine(now, memory, result) == before.execute(instruction)

  proof unfold before.execute(instruction)
  dest = next.dest()
  if @issue_one(edit now, next.right()) is some(fault) { return @mark(edit now, dest, fault) }
  address = @address(next)
  span =
    @locate(address, width, memory) else return @mark(edit now, dest, Fault { at: now.at, address })

  @registers.set_early(dest, span.load(memory), @pipeline.load_arrival(now.cycles))
  @aliases.watch(dest, span)
  advance(edit now)
}

inline fn Core.store(
  edit self,
  edit now: Progress,
  next: Encoded,
  width: Width,
  edit memory: [u8],
) -> Ending? {
  spec instruction = next.instruction()
  spec before = (old self).machine(old now, old memory, none)
  proved require is_ready(before.cpu, next)
    and instruction.op.form == :store
    and width == width_of(instruction.op)
  claim @machine(now, memory, result) == before.execute(instruction)

  proof unfold before.execute(instruction)
  if @issue(edit now, next.left(), next.right()) is some(fault) {
    return :trapped(:used_mark(fault))
  }

  address = @address(next)
  span = @locate(address, width, memory) else return :trapped(:bad_store(address))
  span.store(edit memory, @registers.number(next.left()))
  @aliases.note_store(span)
  advance(edit now)
}

inline fn jump(edit now: Progress, next: Encoded) -> Ending? {
  now.issue()
  go_to_target(edit now, next)
}

inline fn Core.branch(
  edit self,
  edit now: Progress,
  next: Encoded,
  is_taken: pure fn(u64, u64) -> Bool,
) -> Ending? {
  spec instruction = next.instruction()
  spec before = (old self).cpu(old now)
  proved require is_ready(before, next) and instruction.op.form == :branch
  proved require every left: u64 {
    every right: u64 {
      is_taken(left, right) == takes_branch(instruction.op, left, right)
    }
  }

  claim (@cpu(now), result) == before.execute(instruction)

  proof unfold before.execute(instruction)
  (left, right) = (next.left(), next.right())
  if @issue(edit now, left, right) is some(fault) { return :trapped(:used_mark(fault)) }
  if not is_taken(@registers.number(left), @registers.number(right)) { return advance(edit now) }
  go_to_target(edit now, next)
}

inline fn Core.check(edit self, edit now: Progress, next: Encoded, op: Op) -> Ending? {
  spec instruction = next.instruction()
  spec before = (old self).cpu(old now)
  proved require is_ready(before, next) and instruction.op == op and op.form == :check
  claim (@cpu(now), result) == before.execute(instruction)

  proof unfold before.execute(instruction)
  is_marked = @issue_one(edit now, next.left()) is not none
  if @recovery_cause(op, next.left(), is_marked) is some(cause) {
    return @recover(edit now, next, cause)
  }

  if op == :check_and_clear { @aliases.forget(next.left()) }
  @pipeline.pass_check()
  advance(edit now)
}

// Returns why a check jumps, or none if it passes. `bmark` asks only about the mark. The others
// pass only if the table vouches for the register, so any doubt leads to recovery.
pub inline fn Core.recovery_cause(self, check: Op, register: Register, is_marked: Bool) -> Cause? {
  if is_marked { return :marked }
  if check == :if_marked { return none }
  match @aliases.status(register) {
    :overwritten => :overwritten
    :evicted => :evicted
    :unwatched => :unwatched
    :watched => none
  }
}

inline fn Core.recover(edit self, edit now: Progress, next: Encoded, cause: Cause) -> Ending? {
  claim result is none and @cpu(now) == (old self).cpu(old now).recover(cause, next.target())

  @pipeline.start_recovery(edit now, cause)
  go_to_target(edit now, next)
}

inline fn Core.resume(edit self, edit now: Progress, next: Encoded) -> Ending? {
  spec instruction = next.instruction()
  spec before = (old self).cpu(old now)
  proved require is_ready(before, next) and instruction.op == :resume
  claim (@cpu(now), result) == before.execute(instruction)

  proof unfold before.execute(instruction)
  now.issue()
  @pipeline.end_recovery(now.cycles)
  go_to_target(edit now, next)
}

inline fn Core.address(self, next: Encoded) -> u64 {
  @registers.number(next.right()) +% next.constant()
}

pub inline fn Core.locate(self, address: u64, width: Width, memory: [u8]) -> Span? {
  Span.locate(address, width, @memory_base, memory.size)
}

inline fn Core.set(
  edit self,
  edit now: Progress,
  dest: Register,
  number: u64,
  arrival: Cycle = 0,
) -> Ending? {
  spec slot = Slot { value: :number(number), arrival }
  claim result is none and @cpu(now) == (old self).cpu(old now).write(dest, slot)

  @registers.set(dest, number, arrival)
  @aliases.forget(dest)
  advance(edit now)
}

inline fn Core.mark(edit self, edit now: Progress, dest: Register, fault: Fault) -> Ending? {
  spec slot = Slot { value: :marked(fault) }
  claim result is none and @cpu(now) == (old self).cpu(old now).write(dest, slot)

  @registers.mark(dest, fault)
  @aliases.forget(dest)
  advance(edit now)
}

inline fn advance(edit now: Progress) -> Ending? {
  now.at += 1
  none
}

inline fn go_to_target(edit now: Progress, next: Encoded) -> Ending? {
  now.at = next.target()
  none
}
