// Assembles ordinary, correct source in one pass over its bytes. It gives up on anything else, and
// leaves that to assembler.stet, which defines the syntax and explains mistakes.

must not panic

part proofs/scanner

import ./instruction { Instruction, Op, Register, instruction_size }
import ./plain/syntax {
  address_of, constant_of, draft_with, is_word_byte, magnitude_of, operands_in, register_of, sum_of,
}

const word_bytes = ascii_set_where(c => c.is_letter() or c.is_digit() or c is '_' | '.')

// An instruction that names a label, by its offset in the code.
data Reference { offset: Size, label: [u8] }

pub simd fn quick_assemble(source: [u8]) -> List<u8>? {
  var code = List<u8>(), labels = Map<[u8], Int>(), references = List<Reference>()
  line_count = source.count(byte => byte == '\n') + 1
  code.reserve(line_count * instruction_size)
  labels.reserve(line_count / 4)
  references.reserve(line_count / 4)

  var scanner = Scanner { source }
  while scanner.at < source.size {
    var word = scanner.word()
    if scanner.peek() == ':' {
      if word.is_empty() or labels.put(word, code.size / instruction_size) is not none {
        return none
      }

      scanner.advance()
      word = scanner.word()
    }

    if not word.is_empty() {
      op = try op_named(word)
      if op.form != :bare and not is_blank(scanner.peek()) { return none }
      made = try scanner.operands(op)
      if op.form.has_target {
        references.push(Reference { offset: code.size, label: scanner.word() })
      }

      code.put_le64(made.word())
    }

    if not scanner.end_line() { return none }
  }

  for reference in references {
    target = try i32.of(try labels.get(reference.label))
    if target >= code.size / instruction_size { return none }
    code.store_le32(reference.offset + 4, u32.wrap(target))
  }

  code
}

type Scanner { source: [u8], at: Size = 0 } where at <= source.size

// The source reads as if newlines followed it.
inline fn Scanner.peek(self, ahead: u8 = 0) -> u8 { @source.get(@at + ahead) else '\n' }
inline fn Scanner.advance(edit self, count: u8 = 1) { @at = min(@at + count, @source.size) }

fn is_blank(byte: u8) -> Bool { byte is ' ' | '\t' }

inline fn Scanner.skip_blanks(edit self) {
  claim is_blanks(@source, old @at, @at) and not is_blank(@peek())

  while @at < @source.size and is_blank(@source[@at]) {
    invariant is_blanks(@source, old @at, @at)

    @at += 1
  }
}

// Each of the rest skips any blanks before what it reads.

inline fn Scanner.accept(edit self, byte: u8) -> Bool {
  proved require not is_blank(byte)
  claim is_blanks(@source, old @at, @at - Int(result))
  claim if result {
    @source[@at - 1] == byte
  } else {
    not is_blank(@peek()) and @source.get(@at) != byte
  }

  while @at < @source.size {
    invariant is_blanks(@source, old @at, @at)

    if @source[@at] == byte {
      @at += 1
      return true
    }

    if not is_blank(@source[@at]) { break }
    @at += 1
  }

  false
}

inline fn Scanner.word(edit self) -> [u8] {
  claim is_blanks(@source, old @at, @at - result.size) and result == @source[@at - result.size..@at]
  claim every i in @at - result.size..@at { is_word_byte(@source[i]) }
  claim result == trimmed(@source, old @at, @at)

  @skip_blanks()
  start = @at
  @at = @source.skip(start, word_bytes)
  prove every byte: u8 { word_bytes.has(byte) == is_word_byte(byte) }
  proof trims_to(@source, old @at, start, @at, @at)
  @source[start..@at]
}

inline fn Scanner.end_line(edit self) -> Bool {
  if @accept('\n') { return true }
  if @peek() == ';' { @at += @source[@at..].find_or_end('\n') }
  if @peek() == '\r' { @advance() }
  is_at_end = @peek() == '\n'
  @advance()
  is_at_end
}

// Reads all but a label.
inline fn Scanner.operands(edit self, op: Op) -> Instruction? {
  claim if result is some(found) {
    reads_operands(@source, old @at, @at, found) and found.op == op
  }

  var made = Instruction { op }
  spec var last = @at
  match op.form {
    :bare | :jump => {}
    :arithmetic => {
      made.dest = try @register_and_comma()
      made.left = try @register_and_comma()
      spec last = @at
      (made.right, made.constant) = try @sum()
    }
    :load => {
      made.dest = try @register_and_comma()
      spec last = @at
      (made.right, made.constant) = try @address()
    }
    :store => {
      (made.right, made.constant) = try @address()
      spec end = @at
      if not @accept(',') { return none }
      proof comma_follows(@source, old @at, end, @at)
      spec last = @at
      made.left = try @register()
    }
    :branch => {
      made.left = try @register_and_comma()
      made.right = try @register_and_comma()
      spec last = @at
    }
    :check => {
      made.left = try @register_and_comma()
      spec last = @at
    }
  }

  proof splits_at(@source, last, @at, @at)
  if op.form.has_dest and made.dest == 0 { none } else { made }
}

inline fn Scanner.register_and_comma(edit self) -> Register? {
  claim if result is some(found) {
    is_listed(@source, old @at, @at) and register_of(trimmed(@source, old @at, @at - 1)) == found
  }

  register = try @register()
  spec end = @at
  if not @accept(',') { return none }
  proof comma_follows(@source, old @at, end, @at)
  register
}

// Whether there's a second digit is hard to predict, so this doesn't branch on it.
inline fn Scanner.register(edit self) -> Register? {
  claim if result is some(found) {
    is_wordy(@source, old @at, @at) and register_of(trimmed(@source, old @at, @at)) == found
  }

  if not @accept('r') { return none }
  spec start = @at - 1
  (first, second) = (Int(@peek() -% '0'), Int(@peek(1) -% '0'))
  if first > 9 { return none }
  has_second = u8(second <= 9)
  @advance(1 + has_second)
  register = try Register.of(first + has_second * (9 * first + second))
  proof register_read(@source, old @at, start, @at, register)
  register
}

inline fn Scanner.address(edit self) -> (Register, i32)? {
  claim if result is some(found) {
    is_operand(@source, old @at, @at) and address_of(trimmed(@source, old @at, @at)) == found
  }

  if not @accept('[') { return none }
  spec start = @at
  sum = try @sum()
  spec end = @at
  if not @accept(']') { return none }
  proof address_read(@source, old @at, start, end, @at)
  sum
}

inline fn Scanner.sum(edit self) -> (Register, i32)? {
  claim if result is some(found) {
    is_operand(@source, old @at, @at) and sum_of(trimmed(@source, old @at, @at)) == found
  }

  @skip_blanks()
  spec start = @at
  has_register = @peek() == 'r'
  register: Register = if has_register { try @register() } else { 0 }
  spec register_end = @at
  is_negative = @accept('-')
  if not is_negative and not @accept('+') and has_register {
    proof lone_register(@source, old @at, start, register_end, @at, register)
    return (register, 0)
  }

  spec digits = @at
  magnitude = try @magnitude()
  constant = try i32.of(if is_negative { -magnitude } else { magnitude })
  proof sum_read(@source, old @at, start, register_end, digits, @at, (register, constant))
  (register, constant)
}

inline fn Scanner.magnitude(edit self) -> Int? {
  claim if result is some(found) {
    found >= 0
      and is_wordy(@source, old @at, @at)
      and magnitude_of(trimmed(@source, old @at, @at)) == found
  }

  digits = @word()
  if digits.strip_prefix("0x") is some(hex) { return hex.parse_digits(16) }
  digits.parse_digits(10)
}

// Each mnemonic, as a little-endian number, has a slot of its own. The multiplier was found by
// trial.
data Slot { name: u64, op: Op }

const slots = make_slots()

fn slot_of(name: u64) -> u8 { u8((name *% 0xcd61_3e30_d8f1_6adf) >> 56) }

fn make_slots() -> [Slot; 256] {
  var made = [Slot { name: 0, op: :halt }; 256]
  for op in Op.all {
    name = op.mnemonic.bytes.load_le64_padded()
    made[slot_of(name)] = Slot { name, op }
  }

  made
}

// No mnemonic has eight bytes, so a longer word can't match one by its start.
inline fn op_named(word: [u8]) -> Op? {
  name = word.load_le64_padded()
  slot = slots[slot_of(name)]
  if slot.name == name { slot.op } else { none }
}
