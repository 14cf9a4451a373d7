// Turns assembly text into program bytes. A line has a label, an instruction and a comment, each of
// which can be left out:
//
//   next: ld8 r1, [r1+8]  ; follow the link

pub module

must not panic

import ./instruction { Flaw, Instruction, Op, Register, encode, encoding }
import ./plain/syntax {
  Outline, address_of, byte_order_mark_start, constant_of, draft_of, mistake_stays, mnemonic_of,
  op_named_by, operands_in, operands_of, outline_of, program_of, register_of, sum_of, target_name,
}
import ./quick_assembler { quick_assemble }

pub type Mistake =
  | unknown_mnemonic(Text)
  | wrong_operand_count
  | bad_register(Text)
  | bad_constant(Text)
  | bad_address(Text)
  | bad_label(Text)
  | repeated_label(Text)
  | unknown_label(Text)
  | label_too_far(Text)
  | flawed(Flaw)

// Lines are counted from 1.
pub data BadAssembly { line: Int, mistake: Mistake }

BadAssembly is Shown {
  fn text(self) -> Text {
    description = match @mistake {
      :unknown_mnemonic(word) => "'{word}' isn't an instruction"
      :wrong_operand_count => "the instruction has the wrong number of operands"
      :bad_register(word) => "'{word}' isn't one of r0 to r31"
      :bad_constant(word) => "'{word}' isn't a signed 32-bit number"
      :bad_address(word) => "'{word}' isn't an address in brackets"
      :bad_label(word) => "'{word}' can't be a label"
      :repeated_label(word) => "the label '{word}' is defined twice"
      :unknown_label(word) => "the label '{word}' isn't defined"
      :label_too_far(word) => "the label '{word}' is beyond the reach of a 32-bit target"
      :flawed(flaw) => "the instruction {flaw.description}"
    }

    "line {@line}: {description}"
  }
}

data Statement { line: Int, text: Str }

// Each label has the index of the statement that follows it.
data Listing { statements: List<Statement> = [], labels: Map<Text, Int> = Map() }

spec fn Listing.outline(self) -> Outline {
  entries = @labels.entry_list()
  Outline {
    statements: @statements.map(statement => statement.text.bytes),
    names: entries.map(entry => entry.key.bytes),
    targets: entries.map(entry => entry.value),
  }
}

pub fn assemble(source: Str) -> List<u8> fails BadAssembly {
  claim same as careful_assemble

  quick_assemble(source) else careful_assemble(source)
}

// Defines the syntax, and explains a mistake. It's slower than the quick pass.
fn careful_assemble(source: Str) -> List<u8> fails BadAssembly {
  claim if program_of(source) is some(meant) { succeeds and result == encoding(meant) }

  proof unfold program_of(source)
  listing = split_source(source)
  var program = List<Instruction>()
  for _at, statement in listing.statements {
    invariant if program_of(source) is some(meant) { program == meant[.._at] }

    instruction = parse_instruction(statement.text, listing) catch mistake {
      fail BadAssembly { line: statement.line, mistake }
    }

    program.push(instruction)
  }

  encode(program)
}

fn split_source(source: Str) -> Listing fails BadAssembly {
  spec lines = source.line_list()

  // `source.lines()` drops a byte order mark, but the plain syntax's lines keep it. So the claim
  // leaves out a source that may start with one.
  spec is_correct = source.bytes.first() != byte_order_mark_start and outline_of(lines) is not none
  claim if is_correct { succeeds and outline_of(lines) == result.outline() }

  var listing = Listing {}
  for index, whole_line in source.lines() {
    invariant if is_correct { outline_of(lines[..index]) == listing.outline() }

    proof if is_correct { mistake_stays(lines, index + 1) }

    listing.add_line(whole_line, index + 1)
  }

  listing
}

fn Listing.add_line(edit self, whole_line: Str, line: Int) fails BadAssembly {
  from whole_line

  spec before = (old self).outline()
  claim if before.with_line(whole_line) is some(after) { succeeds and @outline() == after }

  var text = whole_line.cut(';').0.trim()
  if text.cut(':') is (label, some(rest)) {
    if not is_label(label) { fail BadAssembly { line, mistake: :bad_label(label) } }
    if @labels.has(label) { fail BadAssembly { line, mistake: :repeated_label(label) } }
    @labels[label] = @statements.size
    text = rest.trim()
  }

  if not text.is_empty() { @statements.push(Statement { line, text }) }
}

fn is_label(word: Str) -> Bool {
  not word.is_empty() and word.bytes.all(c => c.is_letter() or c.is_digit() or c is '_' | '.')
}

fn parse_instruction(text: Str, listing: Listing) -> Instruction fails Mistake {
  claim if listing.outline().instruction(text) is some(meant) { succeeds and result == meant }

  proof unfold listing.outline().instruction(text)
  proof unfold draft_of(text)
  proof unfold target_name(text)
  proof unfold op_named_by(mnemonic_of(text))
  mnemonic = text.cut(' ').0.cut('\t').0
  op = Op.all.first_where(each => each.mnemonic == mnemonic) else fail :unknown_mnemonic(mnemonic)
  rest = text.trim_prefix(mnemonic)
  operands: List<Str> = if rest.is_empty() { [] } else { rest.split(',').map(part => part.trim()) }

  prove operands == operands_of(text) by { unfold operands_in(rest) }
  var instruction = Instruction { op }
  match (op.form, operands[..]) {
    (:bare, []) => {}
    (:arithmetic, [dest, left, sum]) => {
      instruction.dest = parse_register(dest)
      instruction.left = parse_register(left)
      (instruction.right, instruction.constant) = parse_sum(sum)
    }
    (:load, [dest, address]) => {
      instruction.dest = parse_register(dest)
      (instruction.right, instruction.constant) = parse_address(address)
    }
    (:store, [address, left]) => {
      (instruction.right, instruction.constant) = parse_address(address)
      instruction.left = parse_register(left)
    }
    (:jump, [label]) => instruction.constant = listing.target(label)
    (:branch, [left, right, label]) => {
      instruction.left = parse_register(left)
      instruction.right = parse_register(right)
      instruction.constant = listing.target(label)
    }
    (:check, [left, label]) => {
      instruction.left = parse_register(left)
      instruction.constant = listing.target(label)
    }
    else => fail :wrong_operand_count
  }

  if instruction.flaw(listing.statements.size) is some(flaw) { fail :flawed(flaw) }
  instruction
}

fn Listing.target(self, label: Str) -> i32 fails Mistake {
  claim if @outline().target(label) is some(meant) and i32.of(meant) is not none {
    succeeds and result == meant
  }

  index = @labels.get(label) else fail :unknown_label(label)
  i32.of(index) else fail :label_too_far(label)
}

fn parse_address(word: Str) -> (Register, i32) fails Mistake {
  claim if address_of(word) is some(meant) { succeeds and result == meant }

  inside = word.strip_prefix("[")?.strip_suffix("]") else fail :bad_address(word)
  parse_sum(inside.trim())
}

// Reads a register, a constant or both, as in "r2", "-8" and "r2-8".
fn parse_sum(word: Str) -> (Register, i32) fails Mistake {
  claim if sum_of(word) is some(meant) { succeeds and result == meant }

  if not word.starts_with("r") { return (0, parse_constant(word)) }

  name = word.cut('+').0.cut('-').0
  offset = word.trim_prefix(name)
  (parse_register(name.trim()), if offset.is_empty() { 0 } else { parse_constant(offset) })
}

fn parse_register(word: Str) -> Register fails Mistake {
  claim if register_of(word) is some(meant) { succeeds and result == meant }

  number = word.strip_prefix("r")?.to_u64() else fail :bad_register(word)
  Register.of(number) else fail :bad_register(word)
}

fn parse_constant(word: Str) -> i32 fails Mistake {
  claim if constant_of(word) is some(meant) { succeeds and result == meant }

  digits = (word.strip_prefix("-") else word.trim_prefix("+")).trim()
  radix = if digits.starts_with("0x") { 16 } else { 10 }
  magnitude = digits.trim_prefix("0x").parse_digits(radix) else fail :bad_constant(word)
  i32.of(if word.starts_with("-") { -magnitude } else { magnitude }) else fail :bad_constant(word)
}
