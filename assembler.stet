// Turns assembly text into program bytes. A line has a label, an instruction and a comment, each of
// which can be left out:
//
//   next: ld8 r1, [r1+8]  ; follow the link

pub module

must not panic

import ./instruction { Flaw, Instruction, Op, Register, encode }
import ./quick_assembler { quick_assemble }

pub type Mistake =
  | unknown_mnemonic(Text)
  | wrong_operand_count
  | bad_register(Text)
  | bad_constant(Text)
  | bad_address(Text)
  | bad_label(Text)
  | repeated_label(Text)
  | unknown_label(Text)
  | label_too_far(Text)
  | flawed(Flaw)

// Lines are counted from 1.
pub data BadAssembly { line: Int, mistake: Mistake }

BadAssembly is Shown {
  fn text(self) -> Text {
    description = match @mistake {
      :unknown_mnemonic(word) => "'{word}' isn't an instruction"
      :wrong_operand_count => "the instruction has the wrong number of operands"
      :bad_register(word) => "'{word}' isn't one of r0 to r31"
      :bad_constant(word) => "'{word}' isn't a signed 32-bit number"
      :bad_address(word) => "'{word}' isn't an address in brackets"
      :bad_label(word) => "'{word}' can't be a label"
      :repeated_label(word) => "the label '{word}' is defined twice"
      :unknown_label(word) => "the label '{word}' isn't defined"
      :label_too_far(word) => "the label '{word}' is beyond the reach of a 32-bit target"
      :flawed(flaw) => "the instruction {flaw.description}"
    }

    "line {@line}: {description}"
  }
}

data Statement { line: Int, text: Str }

// Each label has the index of the statement that follows it.
data Listing { statements: List<Statement> = [], labels: Map<Text, Int> = Map() }

pub fn assemble(source: Str) -> List<u8> fails BadAssembly {
  tested claim same as plain_assemble

  quick_assemble(source) else plain_assemble(source)
}

fn plain_assemble(source: Str) -> List<u8> fails BadAssembly {
  listing = split_source(source)
  var program = List<Instruction>()
  for statement in listing.statements {
    instruction = parse_instruction(statement.text, listing) catch mistake {
      fail BadAssembly { line: statement.line, mistake }
    }

    program.push(instruction)
  }

  encode(program)
}

fn split_source(source: Str) -> Listing fails BadAssembly {
  var listing = Listing {}
  for index, whole_line in source.lines() {
    line = index + 1
    var text = whole_line.cut(';').0.trim()
    if text.cut(':') is (label, some(rest)) {
      if not is_label(label) { fail BadAssembly { line, mistake: :bad_label(label) } }
      if listing.labels.has(label) { fail BadAssembly { line, mistake: :repeated_label(label) } }
      listing.labels[label] = listing.statements.size
      text = rest.trim()
    }

    if not text.is_empty() { listing.statements.push(Statement { line, text }) }
  }

  listing
}

fn is_label(word: Str) -> Bool {
  not word.is_empty() and word.bytes.all(c => c.is_letter() or c.is_digit() or c is '_' | '.')
}

fn parse_instruction(text: Str, listing: Listing) -> Instruction fails Mistake {
  mnemonic = text.cut(' ').0.cut('\t').0
  op = Op.all.first_where(each => each.mnemonic == mnemonic) else fail :unknown_mnemonic(mnemonic)
  rest = text.trim_prefix(mnemonic)
  operands: List<Str> = if rest.is_empty() { [] } else { rest.split(',').map(part => part.trim()) }

  var instruction = Instruction { op }
  match (op.form, operands[..]) {
    (:bare, []) => {}
    (:arithmetic, [dest, left, sum]) => {
      instruction.dest = parse_register(dest)
      instruction.left = parse_register(left)
      (instruction.right, instruction.constant) = parse_sum(sum)
    }
    (:load, [dest, address]) => {
      instruction.dest = parse_register(dest)
      (instruction.right, instruction.constant) = parse_address(address)
    }
    (:store, [address, left]) => {
      (instruction.right, instruction.constant) = parse_address(address)
      instruction.left = parse_register(left)
    }
    (:jump, [label]) => instruction.constant = listing.target(label)
    (:branch, [left, right, label]) => {
      instruction.left = parse_register(left)
      instruction.right = parse_register(right)
      instruction.constant = listing.target(label)
    }
    (:check, [left, label]) => {
      instruction.left = parse_register(left)
      instruction.constant = listing.target(label)
    }
    else => fail :wrong_operand_count
  }

  if instruction.flaw(listing.statements.size) is some(flaw) { fail :flawed(flaw) }
  instruction
}

fn Listing.target(self, label: Str) -> i32 fails Mistake {
  index = @labels.get(label) else fail :unknown_label(label)
  i32.of(index) else fail :label_too_far(label)
}

fn parse_address(word: Str) -> (Register, i32) fails Mistake {
  inside = word.strip_prefix("[")?.strip_suffix("]") else fail :bad_address(word)
  parse_sum(inside.trim())
}

// Reads a register, a constant or both, as in "r2", "-8" and "r2-8".
fn parse_sum(word: Str) -> (Register, i32) fails Mistake {
  if not word.starts_with("r") { return (0, parse_constant(word)) }

  name = word.cut('+').0.cut('-').0
  offset = word.trim_prefix(name)
  (parse_register(name.trim()), if offset.is_empty() { 0 } else { parse_constant(offset) })
}

fn parse_register(word: Str) -> Register fails Mistake {
  number = word.strip_prefix("r")?.to_u64() else fail :bad_register(word)
  Register.of(number) else fail :bad_register(word)
}

fn parse_constant(word: Str) -> i32 fails Mistake {
  digits = (word.strip_prefix("-") else word.trim_prefix("+")).trim()
  radix = if digits.starts_with("0x") { 16 } else { 10 }
  magnitude = digits.trim_prefix("0x").parse_digits(radix) else fail :bad_constant(word)
  i32.of(if word.starts_with("-") { -magnitude } else { magnitude }) else fail :bad_constant(word)
}
