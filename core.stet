// The processor's state, and what each instruction does to it.

import ./instruction { Instruction, Register, register_count }
import ./span { Span, Width }

pub data Options {
  // The address of memory's first byte. By default, a null pointer is a bad address.
  memory_base: u64 = 0x1000,
}

pub type Trap = bad_load(u64) | bad_store(u64) | ran_off_end

pub type Ending = halted | trapped(Trap) | out_of_steps

pub type Core {
  memory_base: u64,
  pub readonly at: Int = 0,  // The index of the next instruction.
  pub readonly registers: [u64; register_count],
}

pub fn Core.new(arguments: [u64], options: Options) -> Core {
  require arguments.size < register_count

  var registers = [u64(0); register_count]
  for index, argument in arguments { registers[index + 1] = argument }
  Core { memory_base: options.memory_base, registers }
}

// Runs the next instruction, and returns none if the program goes on. An instruction that ends the
// program changes neither the registers nor memory, and `at` stays on it.
pub inline fn Core.step(edit self, program: [Instruction], edit memory: [u8]) -> Ending? {
  instruction = program.get(@at) else return :trapped(:ran_off_end)
  @execute(instruction, @registers[instruction.left], @registers[instruction.right], edit memory)
}

inline fn Core.execute(
  edit self,
  instruction: Instruction,
  left: u64,
  right: u64,
  edit memory: [u8],
) -> Ending? {
  dest = instruction.dest
  operand = right +% u64.wrap(instruction.constant)
  target = instruction.constant
  match instruction.op {
    :halt => :halted
    :nop => @advance()
    :add => @set(dest, left +% operand)
    :subtract => @set(dest, left -% operand)
    :multiply => @set(dest, left *% operand)
    :bit_and => @set(dest, left & operand)
    :bit_or => @set(dest, left | operand)
    :bit_xor => @set(dest, left ^ operand)
    :shift_left => @set(dest, left <<% (operand & 63))
    :shift_right => @set(dest, left >> (operand & 63))
    :shift_right_signed => @set(dest, u64.wrap(Int.wrap(left) >> (operand & 63)))
    :load1 => @load(dest, operand, 1, memory)
    :load2 => @load(dest, operand, 2, memory)
    :load4 => @load(dest, operand, 4, memory)
    :load8 => @load(dest, operand, 8, memory)
    :store1 => @store(left, operand, 1, edit memory)
    :store2 => @store(left, operand, 2, edit memory)
    :store4 => @store(left, operand, 4, edit memory)
    :store8 => @store(left, operand, 8, edit memory)
    :jump => @branch(true, target)
    :if_equal => @branch(left == right, target)
    :if_not_equal => @branch(left != right, target)
    :if_less => @branch(Int.wrap(left) < Int.wrap(right), target)
    :if_less_unsigned => @branch(left < right, target)
  }
}

inline fn Core.load(
  edit self,
  dest: Register,
  address: u64,
  width: Width,
  memory: [u8],
) -> Ending? {
  span = @locate(address, width, memory) else return :trapped(:bad_load(address))
  @set(dest, span.load(memory))
}

inline fn Core.store(
  edit self,
  number: u64,
  address: u64,
  width: Width,
  edit memory: [u8],
) -> Ending? {
  span = @locate(address, width, memory) else return :trapped(:bad_store(address))
  span.store(edit memory, number)
  @advance()
}

inline fn Core.locate(self, address: u64, width: Width, memory: [u8]) -> Span? {
  Span.locate(address, width, @memory_base, memory.size)
}

inline fn Core.set(edit self, dest: Register, number: u64) -> Ending? {
  @registers[dest] = number
  @advance()
}

inline fn Core.branch(edit self, is_taken: Bool, target: i32) -> Ending? {
  if not is_taken { return @advance() }
  @at = target
  none
}

inline fn Core.advance(edit self) -> Ending? {
  @at += 1
  none
}
