// Assembles ordinary, correct source in one pass over its bytes. It gives up on anything else, and
// leaves that to assembler.stet, which defines the syntax and explains mistakes.

must not panic

part proofs/lines, proofs/output, proofs/scanner

import ./instruction { Instruction, Op, Register, encoding, encoding_grows, instruction_size }
import ./plain/syntax {
  Outline, address_of, byte_order_mark_start, constant_of, draft_of, draft_with, is_name,
  is_word_byte, magnitude_of, mnemonic_of, op_named_by, operands_in, operands_of, outline_of,
  program_of, register_of, sum_of, target_name,
}

const word_bytes = ascii_set_where(c => c.is_letter() or c.is_digit() or c is '_' | '.')

// An instruction that names a label, by its offset in the code.
data Reference { offset: Size, label: [u8] }

// The code so far, in which each target is still 0. Proofs keep the outline that it was made from.
data Output {
  code: List<u8> = [],
  labels: Map<[u8], Int> = Map(),
  references: List<Reference> = [],
  outline: ProofOnly<Outline> = proof_only(Outline { statements: [], names: [], targets: [] }),
}

pub simd fn quick_assemble(source: [u8]) -> List<u8>? {
  claim if result is some(code) {
    program_of(source) is some(meant) and code == encoding(meant)
  }

  var output = Output {}
  line_count = source.count(byte => byte == '\n') + 1
  output.code.reserve(line_count * instruction_size)
  output.labels.reserve(line_count / 4)
  output.references.reserve(line_count / 4)

  var scanner = Scanner { source }
  proof unfold is_outline_before(source, 0, output.outline)
  while scanner.at < source.size {
    invariant scanner.source == source
    invariant output.is_right() and is_outline_before(source, scanner.at, output.outline)
    decreases source.size - scanner.at

    if not scanner.line(edit output) { return none }
  }

  spec outline = output.outline
  spec var program = drafts_in(outline)
  proof starts_resolving(outline, output.references)
  for _done, reference in output.references {
    invariant output.code == encoding(program)
      and is_resolved_but(program, outline, output.references[_done..])

    target = try i32.of(try output.labels.get(reference.label))
    if not (0 <= target < output.code.size / instruction_size) { return none }
    proof resolves_one(program, outline, output.references[_done..], target)
    proof patches_target(program, reference.offset / instruction_size, target)
    spec program = with_target(program, reference.offset / instruction_size, target)
    output.code.store_le32(reference.offset + 4, u32.wrap(target))
  }

  proof all_resolved(source, outline, program)
  take output.code
}

// Returns false if the name is taken.
inline fn Output.add_label(edit self, name: [u8]) -> Bool {
  from name

  proved require @is_right() and is_name(name)
  claim not result or (@is_right() and (old @outline).with_label(name) == @outline)

  if @labels.put(name, @code.size / instruction_size) is not none { return false }
  @outline = proof_only(@outline.with_label(name) else @outline)
  true
}

inline fn Output.add_statement(
  edit self,
  made: Instruction,
  label: [u8],
  text: ProofOnly<List<u8>>,
) {
  from label

  proved require @is_right() and is_statement(text, made, label)
  claim @is_right() and @outline == (old @outline).with_statement(text)

  proof encoding_grows(drafts_in(@outline), made)
  prove drafts_in(@outline.with_statement(text)) == drafts_in(@outline) + [made]
  if made.op.form.has_target { @references.push(Reference { offset: @code.size, label }) }
  @code.put_le64(made.word())
  @outline = proof_only(@outline.with_statement(text))
}

type Scanner { source: [u8], at: Size = 0 } where at <= source.size

// The source reads as if newlines followed it.
inline fn Scanner.peek(self, ahead: u8 = 0) -> u8 { @source.get(@at + ahead) else '\n' }
inline fn Scanner.advance(edit self, count: u8 = 1) { @at = min(@at + count, @source.size) }

fn is_blank(byte: u8) -> Bool { byte is ' ' | '\t' }

inline fn Scanner.skip_blanks(edit self) {
  claim is_blanks(@source, old @at, @at) and not is_blank(@peek())

  while @at < @source.size and is_blank(@source[@at]) { @at += 1 }
}

// Each of the rest skips any blanks before what it reads.

inline fn Scanner.accept(edit self, byte: u8) -> Bool {
  proved require not is_blank(byte)
  claim is_blanks(@source, old @at, @at - Int(result))
  claim if result {
    @source[@at - 1] == byte
  } else {
    not is_blank(@peek()) and @source.get(@at) != byte
  }

  while @at < @source.size {
    if @source[@at] == byte {
      @at += 1
      return true
    }

    if not is_blank(@source[@at]) { break }
    @at += 1
  }

  false
}

inline fn Scanner.word(edit self) -> [u8] {
  claim is_blanks(@source, old @at, @at - result.size) and result == @source[@at - result.size..@at]
  claim every i in @at - result.size..@at { is_word_byte(@source[i]) }
  claim result == trimmed(@source, old @at, @at)

  @skip_blanks()
  start = @at
  @at = @source.skip(start, word_bytes)
  @source[start..@at]
}

// Adds a line to the output, or else returns false.
inline fn Scanner.line(edit self, edit output: Output) -> Bool {
  proved require @at < @source.size and output.is_right()
  proved require is_outline_before(@source, @at, output.outline)
  claim if result {
    old @at < @at and output.is_right() and is_outline_before(@source, @at, output.outline)
  }

  var word = @word()
  spec label_end = @at
  spec label_start = @at - word.size
  has_label = @peek() == ':'
  if has_label {
    if word.is_empty() or not output.add_label(word) { return false }
    @advance()
    word = @word()
  }

  spec start = @at - word.size
  if not word.is_empty() {
    (made, label) = @statement(word) else return false
    output.add_statement(made, label, proof_only(trimmed(@source, start, @at)))
  }

  spec end = @at
  if not @end_line() { return false }
  proof {
    line_splits(@source, old @at, end, @at)
    text = line_at(@source, old @at)
    if has_label {
      labeled_line(@source, old @at, label_start, label_end, start, end, text, old output.outline)
    } else {
      unlabeled_line(@source, old @at, start, end, text, old output.outline)
    }
  }

  true
}

inline fn Scanner.end_line(edit self) -> Bool {
  claim not result or is_line_end(@source, old @at, @at)

  if @accept('\n') { return true }
  if @peek() == ';' { @at += @source[@at..].find_or_end('\n') }

  if @peek() == '\r' { @advance() }
  is_at_end = @peek() == '\n'
  @advance()
  is_at_end
}

// Reads what follows a mnemonic. Returns the instruction, and the label of its target if it has
// one.
inline fn Scanner.statement(edit self, mnemonic: [u8]) -> (Instruction, [u8])? {
  spec start = old @at - mnemonic.size
  proved require is_name(mnemonic) and start >= 0 and mnemonic == @source[start..@at]
  claim if result is some((made, label)) {
    old @at <= @at
      and is_code(@source, start, @at)
      and is_statement(trimmed(@source, start, @at), made, label)
  }

  op = try op_named(mnemonic)
  if op.form != :bare and not is_blank(@peek()) { return none }
  made = try @operands(op)
  spec end = @at
  label = if op.form.has_target { @word() } else { @source[..0] }
  if op.form.has_target and label.is_empty() { return none }
  proof statement_read(@source, start, old @at, end, @at, made)
  (made, label)
}

// Reads all but a label.
inline fn Scanner.operands(edit self, op: Op) -> Instruction? {
  claim if result is some(found) {
    reads_operands(@source, old @at, @at, found) and found.op == op
  }

  var made = Instruction { op }
  spec var last = @at
  match op.form {
    :bare | :jump => {}
    :arithmetic => {
      made.dest = try @register_and_comma()
      made.left = try @register_and_comma()
      spec last = @at
      (made.right, made.constant) = try @sum()
    }
    :load => {
      made.dest = try @register_and_comma()
      spec last = @at
      (made.right, made.constant) = try @address()
    }
    :store => {
      (made.right, made.constant) = try @address()
      spec end = @at
      if not @accept(',') { return none }
      proof comma_follows(@source, old @at, end, @at)
      spec last = @at
      made.left = try @register()
    }
    :branch => {
      made.left = try @register_and_comma()
      made.right = try @register_and_comma()
      spec last = @at
    }
    :check => {
      made.left = try @register_and_comma()
      spec last = @at
    }
  }

  proof splits_at(@source, last, @at, @at)
  if op.form.has_dest and made.dest == 0 { none } else { made }
}

inline fn Scanner.register_and_comma(edit self) -> Register? {
  claim if result is some(found) {
    is_listed(@source, old @at, @at) and register_of(trimmed(@source, old @at, @at - 1)) == found
  }

  register = try @register()
  if not @accept(',') { return none }
  register
}

// Whether there's a second digit is hard to predict, so this doesn't branch on it.
inline fn Scanner.register(edit self) -> Register? {
  claim if result is some(found) {
    is_wordy(@source, old @at, @at) and register_of(trimmed(@source, old @at, @at)) == found
  }

  if not @accept('r') { return none }
  spec start = @at - 1
  (first, second) = (Int(@peek() -% '0'), Int(@peek(1) -% '0'))
  if first > 9 { return none }
  has_second = u8(second <= 9)
  @advance(1 + has_second)
  register = try Register.of(first + has_second * (9 * first + second))
  proof register_read(@source, old @at, start, @at, register)
  register
}

inline fn Scanner.address(edit self) -> (Register, i32)? {
  claim if result is some(found) {
    is_operand(@source, old @at, @at) and address_of(trimmed(@source, old @at, @at)) == found
  }

  if not @accept('[') { return none }
  spec start = @at
  sum = try @sum()
  spec end = @at
  if not @accept(']') { return none }
  proof address_read(@source, old @at, start, end, @at)
  sum
}

inline fn Scanner.sum(edit self) -> (Register, i32)? {
  claim if result is some(found) {
    is_operand(@source, old @at, @at) and sum_of(trimmed(@source, old @at, @at)) == found
  }

  @skip_blanks()
  spec start = @at
  has_register = @peek() == 'r'
  register: Register = if has_register { try @register() } else { 0 }
  spec register_end = @at
  is_negative = @accept('-')
  if not is_negative and not @accept('+') and has_register {
    proof lone_register(@source, old @at, start, register_end, @at, register)
    return (register, 0)
  }

  spec digits = @at
  magnitude = try @magnitude()
  constant = try i32.of(if is_negative { -magnitude } else { magnitude })
  proof sum_read(@source, old @at, start, register_end, digits, @at, (register, constant))
  (register, constant)
}

inline fn Scanner.magnitude(edit self) -> Int? {
  claim if result is some(found) {
    found >= 0
      and is_wordy(@source, old @at, @at)
      and magnitude_of(trimmed(@source, old @at, @at)) == found
  }

  digits = @word()
  if digits.strip_prefix("0x") is some(hex) { return hex.parse_digits(16) }
  digits.parse_digits(10)
}

// The name is the mnemonic's bytes, as a little-endian number.
data Mnemonic { name: u64, op: Op }

const mnemonic_by_hash = hash_mnemonics()

// No two mnemonics have the same hash. The multiplier was found by trial.
fn hash_of(name: u64) -> u8 { u8((name *% 0xcd61_3e30_d8f1_6adf) >> 56) }

fn hash_mnemonics() -> [Mnemonic; 256] {
  var made = [Mnemonic { name: 0, op: :halt }; 256]
  for op in Op.all {
    name = op.mnemonic.bytes.load_le64_padded()
    made[hash_of(name)] = Mnemonic { name, op }
  }

  made
}

// No mnemonic has eight bytes, so a longer word can't match one by its start.
inline fn op_named(word: [u8]) -> Op? {
  proved require is_name(word)
  claim result is none or result == op_named_by(word)

  name = word.load_le64_padded()
  found = mnemonic_by_hash[hash_of(name)]
  proof {
    mnemonics_are_right(hash_of(name))
    name_is_whole(word, found.op)
    mnemonics_differ(found.op)
  }

  if found.name == name { found.op } else { none }
}
