// Program bytes that have been found free of flaws. They're run where they lie, since a short run
// would spend as long on decoding them as on running them.

must not panic

part proofs/program

import cpu/simd
import ./instruction {
  BadProgram, Instruction, Op, Register, decode, flawless_at, instruction_size, is_program, op_of,
  register_count,
}

pub type Program { code: [u8], pub readonly size: Size } where size * instruction_size <= code.size
  claim is_program(@code) and @size == @code.size / instruction_size

pub spec fn Program.bytes(self) -> [u8] { @code }

pub fn Program.new(code: [u8]) -> Program fails BadProgram {
  claim succeeds == is_program(code)
  claim if succeeds { result.bytes() == code }
  claim if decode(code) fails flaw { fails found and found == flaw }

  // The quick scan only says that there's a flaw, and `decode` fails with the first one.
  if not is_flawless(code) { _ = decode(code) }
  Program { code, size: code.size / instruction_size }
}

pub fn Program.instruction(self, at: Size) -> Instruction {
  require at < @size
  claim flawless_at(@bytes(), at) == result and result.flaw(@size) is none

  proof unfold flawless_at(@code, at)
  @encoded(at).instruction()
}

// One instruction's bytes. Each field is read where it's needed, which keeps dispatch short.
pub type Encoded { bytes: [u8] } where bytes.size == instruction_size

pub inline fn Program.encoded(self, at: Size) -> Encoded {
  require at < @size
  claim flawless_at(@bytes(), at) is some(next) and result.spells(next)

  Encoded { bytes: @code[at * instruction_size..(at + 1) * instruction_size] }
}

pub inline fn Encoded.instruction(self) -> Instruction {
  Instruction {
    op: op_or_halt_by_code[@opcode()],
    dest: @dest(),
    left: @left(),
    right: @right(),
    constant: i32.wrap(@constant()),
  }
}

// Whether each field reads as the instruction's does.
pub spec fn Encoded.spells(self, next: Instruction) -> Bool {
  (@opcode(), @dest(), @left(), @right()) == (next.op.code, next.dest, next.left, next.right)
    and @constant() == u64.wrap(next.constant)
    and (not next.op.form.has_target or @target() == next.constant)
    and next.op.form.has_dest == (next.dest != 0)
    and (next.op.form.has_left or next.left == 0)
    and (next.op.form.has_right or next.right == 0)
}

pub inline fn Encoded.opcode(self) -> u8 { @bytes[0] }

// No register's byte is above 31, so the remainders change nothing.
pub inline fn Encoded.dest(self) -> Register { @bytes[1] % register_count }
pub inline fn Encoded.left(self) -> Register { @bytes[2] % register_count }
pub inline fn Encoded.right(self) -> Register { @bytes[3] % register_count }

// The constant, with its sign extended.
pub inline fn Encoded.constant(self) -> u64 { u64.wrap(i32.wrap(@bytes.load_le32(4))) }
pub inline fn Encoded.target(self) -> Size { @bytes.load_le32(4) }

// The scan takes a block of instructions at a time, one in each lane of a vector.
const lanes = 8
const block_size = lanes * instruction_size

// Says whether `decode` would accept the bytes, without a branch for each instruction.
simd fn is_flawless(code: [u8]) -> Bool {
  claim result == is_program(code)

  simd.enable_gathers()
  if code.size % instruction_size != 0 { return false }

  // A negative target reads as 2^31 or more.
  target_limit = u32(min(code.size / instruction_size, 1 << 31))
  var flaws = [u32(0); lanes], at: Size = 0
  while at + block_size <= code.size {
    invariant (every k in 0..lanes { flaws[k] == 0 }) == is_flawless_before(code, at)

    var heads = [u32(0); lanes], constants = [u32(0); lanes], rules = [u32(0); lanes]
    for k in 0..lanes { heads[k] = code.load_le32(at + k * instruction_size) }
    for k in 0..lanes { constants[k] = code.load_le32(at + k * instruction_size + 4) }
    for k in 0..lanes { rules[k] = rule_by_code[Int(heads[k] & opcode_bits)] }
    for k in 0..lanes {
      flaws[k] |= flawed_bits(heads[k], constants[k], rules[k], target_limit)
    }

    proof block_is_scanned(code, at)
    at += block_size
  }

  var found = u32(0)
  for k in 0..lanes { found |= flaws[k] }
  prove (found == 0) == every k in 0..lanes { flaws[k] == 0 }
  while at + instruction_size <= code.size {
    invariant at % instruction_size == 0 and (found == 0) == is_flawless_before(code, at)

    proof one_is_scanned(code, at)
    rule = rule_by_code[code[at]]
    found |= flawed_bits(code.load_le32(at), code.load_le32(at + 4), rule, target_limit)
    at += instruction_size
  }

  prove at == code.size
  found == 0
}

// An instruction's head is its first four bytes, as a little-endian number.
const opcode_bits: u32 = 0xff
const dest_one: u32 = 1 << 8
const dest_bits: u32 = 31 << 8
const left_bits: u32 = 31 << 16
const right_bits: u32 = 31 << 24

// An opcode's rule has the bits of the registers that have to be 0, and these flags below them.
const has_target: u32 = 1
const has_no_constant: u32 = 2
const is_unknown: u32 = 4

const rule_by_code = by_code(is_unknown, op => rule_for(op))

// A Program has no unknown opcodes, so the filler is never read, and a lookup needs no test.
const op_or_halt_by_code = by_code(Op.halt, op => op)

// Returns 0 if an instruction keeps its opcode's rule.
inline fn flawed_bits(head: u32, constant: u32, rule: u32, target_limit: u32) -> u32 {
  // Taking 1 from a dest of r0 borrows from the bits above it, which have to be 0.
  registers = (head | (head -% (~rule & dest_one))) & ~opcode_bits
  too_far = if constant >= target_limit { has_target } else { 0 }
  not_zero = if constant != 0 { has_no_constant } else { 0 }
  (registers | too_far | not_zero | is_unknown) & rule
}

fn rule_for(op: Op) -> u32 {
  var rule = ~opcode_bits
  if op.form.has_dest { rule &= ~dest_bits }
  if op.form.has_left { rule &= ~left_bits }
  if op.form.has_right { rule &= ~right_bits }
  if op.form.has_target { rule |= has_target }
  if op.form == :bare { rule |= has_no_constant }
  rule
}

fn by_code<T: Plain>(unknown: T, describe: fn(Op) -> T) -> [T; 256] {
  var descriptions = [unknown; 256]
  for op in Op.all { descriptions[op.code] = describe(op) }
  descriptions
}
