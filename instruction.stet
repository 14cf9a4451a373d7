// The instruction set and its encoding. A program is a series of eight-byte instructions:
//
//   byte 0     the opcode
//   byte 1     dest, the register that's written
//   byte 2, 3  left and right, the registers that are read
//   byte 4..8  constant, which is signed and little-endian
//
// A field that an instruction doesn't use has to be 0. As r0 always holds 0, the core can then read
// both registers of every instruction without asking what it is.

pub module

must not panic

pub const register_count = 32
pub const instruction_size = 8

pub type Register = u8 where it < register_count

// The operands that an instruction takes.
pub table Form | has_dest: Bool | has_left: Bool | has_right: Bool | has_target: Bool {
  bare         | false          | false          | false           | false
  arithmetic   | true           | true           | true            | false
  load         | true           | false          | true            | false
  store        | false          | true           | true            | false
  jump         | false          | false          | false           | true
  branch       | false          | true           | true            | true
  check        | false          | true           | false           | true
}

pub table Op         | code: u8 | mnemonic: Str | form: Form {
  halt               | 0x01     | "halt"        | :bare
  nop                | 0x02     | "nop"         | :bare
  add                | 0x10     | "add"         | :arithmetic
  subtract           | 0x11     | "sub"         | :arithmetic
  multiply           | 0x12     | "mul"         | :arithmetic
  bit_and            | 0x13     | "and"         | :arithmetic
  bit_or             | 0x14     | "or"          | :arithmetic
  bit_xor            | 0x15     | "xor"         | :arithmetic
  shift_left         | 0x16     | "shl"         | :arithmetic
  shift_right        | 0x17     | "shr"         | :arithmetic
  shift_right_signed | 0x18     | "sar"         | :arithmetic
  load1              | 0x20     | "ld1"         | :load
  load2              | 0x21     | "ld2"         | :load
  load4              | 0x22     | "ld4"         | :load
  load8              | 0x23     | "ld8"         | :load
  early1             | 0x28     | "lde1"        | :load
  early2             | 0x29     | "lde2"        | :load
  early4             | 0x2a     | "lde4"        | :load
  early8             | 0x2b     | "lde8"        | :load
  store1             | 0x30     | "st1"         | :store
  store2             | 0x31     | "st2"         | :store
  store4             | 0x32     | "st4"         | :store
  store8             | 0x33     | "st8"         | :store
  jump               | 0x40     | "jmp"         | :jump
  if_equal           | 0x41     | "beq"         | :branch
  if_not_equal       | 0x42     | "bne"         | :branch
  if_less            | 0x43     | "blt"         | :branch
  if_less_unsigned   | 0x44     | "bltu"        | :branch
  check              | 0x50     | "chk"         | :check
  check_and_clear    | 0x51     | "chk.clr"     | :check
  if_marked          | 0x52     | "bmark"       | :check
  resume             | 0x53     | "resume"      | :jump
}

internal spec fn Op.is_ordinary_load(self) -> Bool { self is :load1 | :load2 | :load4 | :load8 }

pub fn Op.is_early_load(self) -> Bool { self is :early1 | :early2 | :early4 | :early8 }

// Arithmetic works on left and right + constant, and a load or a store has right + constant as its
// address. In a form that has a target, the constant is the index of an instruction.
pub data Instruction {
  op: Op,
  dest: Register = 0,
  left: Register = 0,
  right: Register = 0,
  constant: i32 = 0,
}

// A clear's answer is 0 whatever number its source holds, so it doesn't wait for that number.
internal inline fn Instruction.is_clear(self) -> Bool {
  @op is :bit_xor | :subtract and @left == @right and @constant == 0
}

pub table Flaw     | description: Str {
  truncated        | "is cut short"
  unknown_opcode   | "has an unknown opcode"
  unknown_register | "names a register above r31"
  writes_r0        | "writes to r0"
  unused_field     | "has an unused field that isn't 0"
  bad_target       | "jumps outside the program"
}

// `at` is the index of the instruction.
pub data BadProgram { at: Int, flaw: Flaw }

BadProgram is Shown {
  fn text(self) -> Text { "instruction {@at} {@flaw.description}" }
}

const op_by_code: List<Op?> = List.filled_by(256, code => op_with_code(code))

fn op_with_code(code: Int) -> Op? {
  for op in Op.all {
    if op.code == code { return op }
  }

  none
}

// Returns what's wrong with this instruction, in a program that has `count` of them.
pub fn Instruction.flaw(self, count: Int) -> Flaw? {
  form = @op.form
  if form.has_dest and @dest == 0 { return :writes_r0 }
  if form.has_target and not (0 <= @constant < count) { return :bad_target }

  has_stray_field = (not form.has_dest and @dest != 0)
    or (not form.has_left and @left != 0)
    or (not form.has_right and @right != 0)
    or (form == :bare and @constant != 0)

  if has_stray_field { :unused_field } else { none }
}

// Writes instructions as program bytes. Any flaw in them is reported when the bytes are decoded.
pub fn encode(program: [Instruction]) -> List<u8> {
  claim result == encoding(program)

  var code = List<u8>()
  code.reserve(program.size * instruction_size)
  for _at, instruction in program {
    invariant code == encoding(program[.._at])

    code.put_le64(instruction.word())
  }

  code
}

internal spec fn encoding(program: [Instruction]) -> List<u8> {
  opaque

  claim result.size == program.size * instruction_size

  range_list(0, program.size * instruction_size)
    .map(at => program[at / instruction_size].byte(at % instruction_size))
}

internal spec fn Instruction.byte(self, index: Int) -> u8 {
  require 0 <= index < instruction_size

  @word().le_bytes()[index]
}

internal proof fn encoding_grows(program: [Instruction], last: Instruction) {
  claim encoding(program + [last]) == encoding(program) + last.word().le_bytes()
}

// An instruction's bytes, as a little-endian number.
internal inline fn Instruction.word(self) -> u64 {
  registers = u64(@dest) | (u64(@left) << 8) | (u64(@right) << 16)
  u64(@op.code) | (registers << 8) | (u64(u32.wrap(@constant)) << 32)
}

internal spec fn op_of(code: u8) -> Op? {
  claim every op: Op { (result == op) == (op.code == code) }

  op_by_code[code]
}

// The instruction that eight bytes spell, unless its opcode or a register is unknown.
internal spec fn spelled(bytes: [u8]) -> Instruction? {
  require bytes.size == instruction_size

  Instruction {
    op: try op_of(bytes[0]),
    dest: try Register.of(bytes[1]),
    left: try Register.of(bytes[2]),
    right: try Register.of(bytes[3]),
    constant: i32.wrap(bytes.load_le32(4)),
  }
}

// The instruction with this index, unless it has a flaw.
internal spec fn flawless_at(code: [u8], at: Int) -> Instruction? {
  opaque
  count = code.size / instruction_size
  if not (0 <= at < count <= 1 << 56) { return none }
  found = try spelled(code[at * instruction_size..(at + 1) * instruction_size])
  if found.flaw(count) is none { found } else { none }
}

internal spec fn is_program(code: [u8]) -> Bool {
  code.size % instruction_size == 0
    and every at in 0..code.size / instruction_size { flawless_at(code, at) is not none }
}

pub fn decode(code: [u8]) -> List<Instruction> fails BadProgram {
  claim succeeds == is_program(code)
  claim if succeeds {
    result.size == code.size / instruction_size
      and every at, instruction in result { flawless_at(code, at) == instruction }
  }

  count = code.size / instruction_size
  if code.size % instruction_size != 0 { fail BadProgram { at: count, flaw: :truncated } }

  var program = List<Instruction>()
  for at in 0..count {
    invariant program.size == at

    bytes = code[at * instruction_size..(at + 1) * instruction_size]
    op = op_by_code[bytes[0]] else fail BadProgram { at, flaw: :unknown_opcode }
    instruction = Instruction {
      op,
      dest: decode_register(bytes[1], at),
      left: decode_register(bytes[2], at),
      right: decode_register(bytes[3], at),
      constant: i32.wrap(bytes.load_le32(4)),
    }

    if instruction.flaw(count) is some(flaw) { fail BadProgram { at, flaw } }
    program.push(instruction)
  }

  program
}

fn decode_register(byte: u8, at: Int) -> Register fails BadProgram {
  Register.of(byte) else fail BadProgram { at, flaw: :unknown_register }
}
