// What correct assembly means, as functions of its bytes. Only proofs use it: both assemblers are
// proved to follow it, and so to agree. Each function gives none for text that has a mistake.

import ../instruction { Instruction, Op, Register }

pub spec fn register_of(word: [u8]) -> Register? {
  opaque
  Register.of(try (try word.strip_prefix("r")).parse_digits(10))
}

pub spec fn magnitude_of(digits: [u8]) -> Int? {
  if digits.strip_prefix("0x") is some(hex) {
    hex.parse_digits(16)
  } else {
    digits.parse_digits(10)
  }
}

pub spec fn constant_of(word: [u8]) -> i32? {
  opaque
  has_sign = word.first() is some('-' | '+')
  magnitude = try magnitude_of((if has_sign { word[1..] } else { word }).trim())
  i32.of(if word.first() == '-' { -magnitude } else { magnitude })
}

pub spec fn sum_of(word: [u8]) -> (Register, i32)? {
  opaque
  if word.first() != 'r' { return (0, try constant_of(word)) }
  name = word.cut('+').0.cut('-').0
  offset = word[name.size..]
  (try register_of(name.trim()), if offset.is_empty() { 0 } else { try constant_of(offset) })
}

pub spec fn address_of(word: [u8]) -> (Register, i32)? {
  opaque
  if word.size < 2 or word[0] != '[' or word[word.size - 1] != ']' { return none }
  sum_of(word[1..word.size - 1].trim())
}

pub spec fn operands_in(text: [u8]) -> List<List<u8>> {
  opaque
  text.parts(',').map(part => part.trim())
}

// An instruction that has yet to be given its target, which is the last operand.
pub spec fn draft_with(op: Op, operands: [[u8]]) -> Instruction? {
  match (op.form, operands) {
    (:bare, []) | (:jump, [_]) => Instruction { op }
    (:arithmetic, [dest, left, sum]) => {
      (right, constant) = try sum_of(sum)
      Instruction { op, dest: try register_of(dest), left: try register_of(left), right, constant }
    }
    (:load, [dest, address]) => {
      (right, constant) = try address_of(address)
      Instruction { op, dest: try register_of(dest), right, constant }
    }
    (:store, [address, left]) => {
      (right, constant) = try address_of(address)
      Instruction { op, left: try register_of(left), right, constant }
    }
    (:branch, [left, right, _]) => {
      Instruction { op, left: try register_of(left), right: try register_of(right) }
    }
    (:check, [left, _]) => Instruction { op, left: try register_of(left) }
    else => none
  }
}

pub spec fn op_named_by(mnemonic: [u8]) -> Op? {
  opaque
  Op.all.first_where(each => each.mnemonic == mnemonic)
}

pub spec fn mnemonic_of(text: [u8]) -> [u8] { text.cut(' ').0.cut('\t').0 }

pub spec fn operands_of(text: [u8]) -> List<List<u8>> {
  rest = text[mnemonic_of(text).size..]
  if rest.is_empty() { [] } else { operands_in(rest) }
}

pub spec fn draft_of(text: [u8]) -> Instruction? {
  opaque
  draft_with(try op_named_by(mnemonic_of(text)), operands_of(text))
}

pub spec fn target_name(text: [u8]) -> [u8] {
  opaque
  operands_of(text).last() else []
}

// A source's statements, and its labels, each with the index of the statement that follows it.
pub spec data Outline { statements: List<List<u8>>, names: List<List<u8>>, targets: List<Int> }
  where names.size == targets.size

pub spec fn Outline.target(self, name: [u8]) -> Int? { @targets[try @names.find(name)] }

pub spec fn Outline.instruction(self, text: [u8]) -> Instruction? {
  opaque
  draft = try draft_of(text)
  if not draft.op.form.has_target {
    return if draft.op.form.has_dest and draft.dest == 0 { none } else { draft }
  }

  target = try @target(target_name(text))
  if 0 <= target < @statements.size {
    Instruction { ..draft, constant: try i32.of(target) }
  } else {
    none
  }
}

pub spec fn is_word_byte(byte: u8) -> Bool {
  byte.is_letter() or byte.is_digit() or byte is '_' | '.'
}

pub spec fn is_name(word: [u8]) -> Bool {
  word.size > 0 and every byte in word { is_word_byte(byte) }
}

pub spec fn Outline.with_label(self, name: [u8]) -> Outline? {
  if not is_name(name) or @names.has(name) { return none }
  Outline { ..self, names: @names + [name], targets: @targets + [@statements.size] }
}

pub spec fn Outline.with_statement(self, text: [u8]) -> Outline {
  if text.is_empty() { self } else { Outline { ..self, statements: @statements + [text] } }
}

pub spec fn Outline.with_line(self, line: [u8]) -> Outline? {
  opaque
  text = line.cut(';').0.trim()
  rest = text.cut(':').1 else return @with_statement(text)
  (try @with_label(text.cut(':').0)).with_statement(rest.trim())
}

pub spec fn outline_of(lines: [[u8]]) -> Outline? {
  last = lines.last() else return Outline { statements: [], names: [], targets: [] }
  (try outline_of(lines[..lines.size - 1])).with_line(last)
}

// The first byte of a byte order mark, in UTF-8.
pub const byte_order_mark_start: u8 = 0xef

// This leaves out a source that starts with a byte order mark, as the quick pass never takes one.
pub spec fn program_of(source: [u8]) -> List<Instruction>? {
  opaque
  outline = try outline_of(source.line_list())
  if source.first() == byte_order_mark_start { return none }
  if not every text in outline.statements { outline.instruction(text) is not none } { return none }
  outline.statements.map(text => outline.instruction(text) else Instruction { op: :nop })
}

pub proof fn mistake_stays(lines: [[u8]], count: Int) {
  require 0 <= count <= lines.size, outline_of(lines) is not none
  claim outline_of(lines[..count]) is not none
  decreases lines.size

  if count < lines.size { mistake_stays(lines[..lines.size - 1], count) }
}
