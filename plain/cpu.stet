// The processor without its memory, as plainly as it can be put. Only proofs use it.

import ../core { Ending, Options }
import ../instruction { Instruction, Op, Register, register_count }
import ../pipeline { Cause }
import ../registers { Fault, Value }
import ../span { Span }
import ./counts { Counts, one_recovery }
import ./table { Table, each_register }

// `arrival` is the cycle in which a loaded number arrives. An early load's number is unread until
// an instruction reads it. A mark has no delay.
pub spec data Slot { value: Value, arrival: Int = 0, is_unread: Bool = false }
  where value is :number(_) or (arrival <= 0 and not is_unread)

pub spec data Cpu {
  options: Options,
  at: Int,
  slots: List<Slot>,
  table: Table,
  is_recovering: Bool,
  costs: Counts,
} where slots.size == register_count and costs.cycles >= 0

pub spec fn Cpu.new(arguments: [u64], options: Options) -> Cpu {
  slots =
    each_register().map(register => Slot { value: :number(arguments.get(register - 1) else 0) })
  table = Table.new(options.table_entries)
  Cpu { options, at: 0, slots, table, is_recovering: false, costs: Counts {} }
}

pub spec fn Cpu.value(self, register: Register) -> Value { @slots[register].value }
pub spec fn Cpu.is_marked(self, register: Register) -> Bool { @value(register) is :marked(_) }

// How many cycles a register's number is still away.
pub spec fn Cpu.wait(self, register: Register) -> Int {
  max(@slots[register].arrival - @costs.cycles, 0)
}

// Whether r0 holds a 0 that nothing has to wait for, and has no entry.
pub spec fn Cpu.has_zero(self) -> Bool {
  @value(0) == :number(0)
    and @wait(0) == 0
    and not @slots[0].is_unread
    and @table.entries[0].status == :unwatched
}

// The fault of the first of two registers that's marked.
pub spec fn Cpu.fault(self, left: Register, right: Register) -> Fault? {
  if @value(left) is :marked(fault) { return fault }
  if @value(right) is :marked(fault) { fault } else { none }
}

// It's only asked of a register that isn't marked.
pub spec fn Cpu.number(self, register: Register) -> u64 {
  if @value(register) is :number(number) { number } else { 0 }
}

pub spec fn Cpu.operand(self, next: Instruction) -> u64 {
  @number(next.right) +% u64.wrap(next.constant)
}

// Runs an instruction that isn't a load or a store, and says whether that ends the program.
pub spec fn Cpu.execute(self, next: Instruction) -> (Cpu, Ending?) {
  opaque
  issued = @start(next)
  fault = @fault(next.left, next.right)
  (left, right) = (@number(next.left), @number(next.right))
  if next.op == :halt { return (issued, :halted) }
  if next.op.form == :branch and fault is some(used) { return (issued, :trapped(:used_mark(used))) }

  after = match next.op.form {
    :arithmetic if fault is some(first) => issued.write(next.dest, Slot { value: :marked(first) })
    :arithmetic =>
      issued.write(next.dest, Slot { value: :number(calculate(next.op, left, @operand(next))) })
    :check => issued.check(next)
    :branch if takes_branch(next.op, left, right) => issued.go_to(next.constant)
    :jump if next.op == :resume => issued.resume(next.constant)
    :jump => issued.go_to(next.constant)
    else => issued.advance()
  }

  (after, none)
}

// The delay that reading a register now would hide.
pub spec fn Cpu.hidden(self, register: Register) -> Int {
  if @slots[register].is_unread { @options.load_delay - @wait(register) } else { 0 }
}

// Issues an instruction. A clear reads only r0, as a nop does.
pub spec fn Cpu.start(self, next: Instruction) -> Cpu {
  is_clear = next.op is :bit_xor | :subtract and next.left == next.right and next.constant == 0
  (left, right) = if is_clear { (Register(0), Register(0)) } else { (next.left, next.right) }
  @issue(left, right)
}

// Stalls until both registers have arrived, and spends an instruction's cycle.
pub spec fn Cpu.issue(self, left: Register, right: Register) -> Cpu {
  stall = max(@wait(left), @wait(right))
  spent = Counts {
    instructions: 1,
    cycles: stall + 1,
    stall_cycles: stall,
    hidden_cycles: @hidden(left) + if right == left { 0 } else { @hidden(right) },
    recovery_cycles: if @is_recovering { stall + 1 } else { 0 },
  }

  slots = each_register().map(register => {
    slot = @slots[register]
    if register == left or register == right { Slot { ..slot, is_unread: false } } else { slot }
  })

  Cpu { ..self, slots, costs: @costs.plus(spent) }
}

pub spec fn Cpu.go_to(self, at: Int) -> Cpu { Cpu { ..self, at } }
pub spec fn Cpu.advance(self) -> Cpu { @go_to(@at + 1) }

// Writing a register frees its entry.
pub spec fn Cpu.write(self, dest: Register, slot: Slot) -> Cpu {
  Cpu { ..self, at: @at + 1, slots: @slots.with_item_at(dest, slot), table: @table.forget(dest) }
}

pub spec fn Cpu.load_arrival(self) -> Int { @costs.cycles + @options.load_delay }

pub spec fn Cpu.load_early(self, dest: Register, number: u64, span: Span) -> Cpu {
  slot = Slot { value: :number(number), arrival: @load_arrival(), is_unread: true }
  slots = @slots.with_item_at(dest, slot)
  Cpu { ..self, at: @at + 1, slots, table: @table.watch(dest, span) }
}

pub spec fn Cpu.store(self, span: Span) -> Cpu {
  Cpu { ..self, at: @at + 1, table: @table.note_store(span) }
}

pub spec fn Cpu.check(self, next: Instruction) -> Cpu {
  if @is_marked(next.left) { return @recover(:marked, next.constant) }
  if next.op == :if_marked { return @pass_check() }
  match @table.entries[next.left].status {
    :overwritten => @recover(:overwritten, next.constant)
    :evicted => @recover(:evicted, next.constant)
    :unwatched => @recover(:unwatched, next.constant)
    :watched if next.op == :check => @pass_check()
    :watched => Cpu { ..self, table: @table.forget(next.left) }.pass_check()
  }
}

pub spec fn Cpu.pass_check(self) -> Cpu {
  Cpu { ..self, at: @at + 1, costs: @costs.plus(Counts { passed_checks: 1 }) }
}

pub spec fn Cpu.recover(self, cause: Cause, target: Int) -> Cpu {
  penalty = @options.recovery_penalty
  spent = Counts {
    ..one_recovery(cause),
    cycles: penalty,
    penalty_cycles: penalty,
    recovery_cycles: penalty,
  }

  Cpu { ..self, at: target, is_recovering: true, costs: @costs.plus(spent) }
}

pub spec fn Cpu.resume(self, target: Int) -> Cpu {
  Cpu { ..self, at: target, is_recovering: false }
}

pub spec fn calculate(op: Op, left: u64, right: u64) -> u64 {
  opaque
  match op {
    :add => left +% right
    :subtract => left -% right
    :multiply => left *% right
    :bit_and => left & right
    :bit_or => left | right
    :bit_xor => left ^ right
    :shift_left => left <<% (right & 63)
    :shift_right => left >> (right & 63)
    else => u64.wrap(Int.wrap(left) >> (right & 63))
  }
}

pub proof fn cancels_itself(number: u64) {
  claim calculate(:bit_xor, number, number) == 0 and calculate(:subtract, number, number) == 0
}

pub spec fn takes_branch(op: Op, left: u64, right: u64) -> Bool {
  match op {
    :if_equal => left == right
    :if_not_equal => left != right
    :if_less => Int.wrap(left) < Int.wrap(right)
    else => left < right
  }
}
