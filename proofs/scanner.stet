// Why the scanner reads operands as the plain syntax does. `s` is the source, and the other letters
// are offsets in it, in alphabetical order where they can be.

part of quick_assembler

spec fn is_range(s: [u8], a: Int, b: Int) -> Bool { 0 <= a <= b <= s.size }

spec fn is_spaces(s: [u8], a: Int, b: Int) -> Bool {
  is_range(s, a, b) and every i in a..b { s[i].is_space() }
}

spec fn is_blanks(s: [u8], a: Int, b: Int) -> Bool {
  is_range(s, a, b) and every i in a..b { is_blank(s[i]) }
}

// Blanks and the bytes of words, ending in one of those.
spec fn is_wordy(s: [u8], a: Int, b: Int) -> Bool {
  is_range(s, a, b)
    and a < b
    and is_word_byte(s[b - 1])
    and every i in a..b { is_blank(s[i]) or is_word_byte(s[i]) }
}

spec fn is_operand_byte(byte: u8) -> Bool {
  is_blank(byte) or is_word_byte(byte) or byte is '+' | '-' | '[' | ']'
}

spec fn is_operand(s: [u8], a: Int, b: Int) -> Bool {
  is_range(s, a, b) and every i in a..b { is_operand_byte(s[i]) }
}

spec fn is_code(s: [u8], a: Int, b: Int) -> Bool {
  is_range(s, a, b) and every i in a..b { is_operand_byte(s[i]) or s[i] == ',' }
}

spec fn trimmed(s: [u8], a: Int, b: Int) -> [u8] {
  opaque
  if is_range(s, a, b) { s[a..b].trim() } else { [] }
}

spec fn operands_between(s: [u8], a: Int, b: Int) -> List<List<u8>> {
  opaque
  if is_range(s, a, b) { operands_in(s[a..b]) } else { [] }
}

// Where a range starts, and where it ends, without its spaces.
spec fn solid_start(s: [u8], a: Int, b: Int) -> Int {
  require is_range(s, a, b)
  claim is_spaces(s, a, result) and result <= b and (result == b or not s[result].is_space())
  decreases b - a

  if a < b and s[a].is_space() { solid_start(s, a + 1, b) } else { a }
}

spec fn solid_end(s: [u8], a: Int, b: Int) -> Int {
  require is_range(s, a, b)
  claim is_spaces(s, result, b) and a <= result and (result == a or not s[result - 1].is_space())
  decreases b - a

  if a < b and s[b - 1].is_space() { solid_end(s, a, b - 1) } else { b }
}

proof fn trims_to(s: [u8], a: Int, b: Int, c: Int, d: Int) {
  require is_spaces(s, a, b), b <= c, is_spaces(s, c, d)
  require b == c or not (s[b].is_space() or s[c - 1].is_space())
  claim trimmed(s, a, d) == s[b..c] and s[a..d].trim() == s[b..c]
}

proof fn padding_is_trimmed(s: [u8], a: Int, b: Int, c: Int, d: Int) {
  require is_spaces(s, a, b), b <= c, is_spaces(s, c, d)
  claim trimmed(s, a, d) == trimmed(s, b, c)
}

// What `cut` makes of a range whose first such byte is at b, or that has none if b is its end.
proof fn cuts_at(s: [u8], a: Int, b: Int, c: Int, byte: u8) {
  require is_range(s, a, c), a <= b <= c, b == c or s[b] == byte, every i in a..b { s[i] != byte }
  claim s[a..c].cut(byte).0 == s[a..b] and s[a..c].find_or_end(byte) == b - a
  claim if b == c { s[a..c].cut(byte).1 is none } else { s[a..c].cut(byte).1 == s[b + 1..c] }
}

proof fn splits_at(s: [u8], a: Int, b: Int, c: Int) {
  require is_range(s, a, c), a <= b <= c, b == c or s[b] == ',', every i in a..b { s[i] != ',' }
  claim operands_between(s, a, c)
    == [trimmed(s, a, b)] + if b == c { [] } else { operands_between(s, b + 1, c) }
}

// Whether a range is an operand and its comma, so that any longer one starts with that operand.
spec fn is_listed(s: [u8], a: Int, b: Int) -> Bool {
  a < b and is_code(s, a, b) and s[b - 1] == ',' and every c in b..s.size + 1 {
    operands_between(s, a, c) == [trimmed(s, a, b - 1)] + operands_between(s, b, c)
  }
}

proof fn comma_follows(s: [u8], a: Int, b: Int, c: Int) {
  require is_operand(s, a, b), is_blanks(s, b, c - 1), c <= s.size, s[c - 1] == ','
  claim is_listed(s, a, c) and trimmed(s, a, c - 1) == trimmed(s, a, b)
}

proof fn register_read(s: [u8], a: Int, b: Int, c: Int, register: Register) {
  require is_blanks(s, a, b), c <= s.size, b + 2 <= c <= b + 3, s[b] == 'r'
  require s[b + 1].is_digit(), s[c - 1].is_digit()
  require register == s[c - 1] - '0' + if c == b + 3 { 10 * (s[b + 1] - '0') } else { 0 }
  claim register_of(trimmed(s, a, c)) == register and is_wordy(s, a, c)
}

proof fn lone_register(s: [u8], a: Int, b: Int, c: Int, d: Int, register: Register) {
  require is_blanks(s, a, b), is_wordy(s, b, c), s[b] == 'r', is_blanks(s, c, d)
  require register_of(trimmed(s, b, c)) == register
  claim sum_of(trimmed(s, a, d)) == (register, 0) and is_operand(s, a, d)

  trims_to(s, a, b, c, d)
  cuts_at(s, b, c, c, '+')
}

// A register from b to c, and a constant from its sign at d to e.
proof fn register_and_constant(s: [u8], b: Int, c: Int, d: Int, e: Int, sum: (Register, i32)) {
  require is_wordy(s, b, c),
    s[b] == 'r',
    is_blanks(s, c, d),
    is_wordy(s, d + 1, e),
    s[d] is '-' | '+'
  require register_of(trimmed(s, b, c)) == sum.0, constant_of(s[d..e]) == sum.1
  claim sum_of(s[b..e]) == sum

  plus = if s[d] == '+' { d } else { e }
  cuts_at(s, b, plus, e, '+')
}

// Blanks up to b, any register up to c, any sign just before d, and digits up to e.
proof fn sum_read(s: [u8], a: Int, b: Int, c: Int, d: Int, e: Int, sum: (Register, i32)) {
  require is_blanks(s, a, b), is_wordy(s, d, e), b <= c <= d, not is_blank(s[b])
  require if s[b] == 'r' {
    is_wordy(s, b, c)
      and register_of(trimmed(s, b, c)) == sum.0
      and is_blanks(s, c, d - 1)
      and s[d - 1] is '-' | '+'
  } else {
    sum.0 == 0 and (d == b or (d == b + 1 and s[b] is '-' | '+'))
  }

  require magnitude_of(trimmed(s, d, e)) == if d > b and s[d - 1] == '-' { -sum.1 } else { sum.1 }
  claim sum_of(trimmed(s, a, e)) == sum and is_operand(s, a, e)

  trims_to(s, a, b, e, e)
  if s[b] == 'r' { register_and_constant(s, b, c, d - 1, e, sum) } else { unfold sum_of(s[b..e]) }
}

// A bracket just before b, a sum up to c, and a bracket just before d.
proof fn address_read(s: [u8], a: Int, b: Int, c: Int, d: Int) {
  require is_blanks(s, a, b - 1), is_operand(s, b, c), is_blanks(s, c, d - 1), d <= s.size
  require s[b - 1] == '[', s[d - 1] == ']'
  claim address_of(trimmed(s, a, d)) == sum_of(trimmed(s, b, c)) and is_operand(s, a, d)
}

// Whether a range has an instruction's operands. A label has yet to be read, so it's empty.
spec fn reads_operands(s: [u8], a: Int, b: Int, made: Instruction) -> Bool {
  form = made.op.form
  is_code(s, a, b)
    and (not form.has_dest or made.dest != 0)
    and (not form.has_target or a == b or s[b - 1] == ',')
    and if form == :bare {
      a == b and made == Instruction { op: made.op }
    } else {
      draft_with(made.op, operands_between(s, a, b)) == made
    }
}
