// Why the scanner reads whole statements and lines as the plain syntax does.

part of quick_assembler

// The first of a byte from an offset on, or else the end.
spec fn next_of(s: [u8], a: Int, byte: u8) -> Int {
  require 0 <= a <= s.size
  claim a <= result <= s.size and (result == s.size or s[result] == byte)
  claim every i in a..result { s[i] != byte }
  decreases s.size - a

  if a < s.size and s[a] != byte { next_of(s, a + 1, byte) } else { a }
}

spec fn mnemonic_is_right(found: Mnemonic) -> Bool {
  found.name == 0 or found.name == found.op.mnemonic.bytes.load_le64_padded()
}

proof fn mnemonics_are_right(hash: u8) { claim mnemonic_is_right(mnemonic_by_hash[hash]) }

proof fn name_is_whole(word: [u8], op: Op) {
  require is_name(word), word.size <= 1 << 48
  claim word.load_le64_padded() != 0
  claim word.load_le64_padded() != op.mnemonic.bytes.load_le64_padded() or word == op.mnemonic

  (name, mnemonic) = (word.load_le64_padded(), op.mnemonic.bytes)
  if name == mnemonic.load_le64_padded() {
    prove every k in 0..8 { (word.get(k) else 0) == (mnemonic.get(k) else 0) }
  }
}

proof fn mnemonics_differ(op: Op) {
  claim op_named_by(op.mnemonic) == op

  prove Op.all[Int(op)] == op
}

// Spaces after the last operand change nothing.
proof fn trailing_spaces(s: [u8], a: Int, b: Int, c: Int) {
  require 0 <= a <= b, is_spaces(s, b, c)
  claim operands_between(s, a, c) == operands_between(s, a, b)
  decreases b - a

  comma = next_of(s, a, ',')
  splits_at(s, a, min(comma, b), b)
  if comma < b { trailing_spaces(s, comma + 1, b, c) } else { splits_at(s, a, c, c) }
}

// A label from b to c takes the place of an empty last operand.
proof fn label_follows(s: [u8], a: Int, b: Int, c: Int) {
  require 0 <= a <= b, is_operand(s, b, c), a == b or s[b - 1] == ','

  spec before = operands_between(s, a, b)
  claim before.size > 0
    and operands_between(s, a, c) == before.with_item_at(before.size - 1, trimmed(s, b, c))

  decreases b - a

  comma = next_of(s, a, ',')
  splits_at(s, a, min(comma, b), b)
  if a < b { label_follows(s, comma + 1, b, c) }
}

// Whether a statement's text is an instruction with this label, if it needs one.
spec fn is_statement(text: [u8], made: Instruction, label: [u8]) -> Bool {
  text.size > 0
    and draft_of(text) == made
    and (not made.op.form.has_dest or made.dest != 0)
    and (not made.op.form.has_target or target_name(text) == label)
}

// A mnemonic from a to b, and its operands up to c.
proof fn statement_splits(s: [u8], a: Int, b: Int, c: Int) {
  require is_range(s, a, b), is_name(s[a..b]), is_code(s, b, c), b == c or is_blank(s[b])

  spec text = trimmed(s, a, c)
  claim text.size > 0 and mnemonic_of(text) == s[a..b]
  claim operands_of(text) == if is_spaces(s, b, c) { [] } else { operands_between(s, b, c) }

  end = solid_end(s, b, c)
  trims_to(s, a, a, end, c)
  trailing_spaces(s, b, end, c)
}

// A mnemonic from a to b, its operands up to c, and any label up to d.
proof fn statement_read(s: [u8], a: Int, b: Int, c: Int, d: Int, made: Instruction) {
  require is_range(s, a, b), is_name(s[a..b]), op_named_by(s[a..b]) == made.op
  require reads_operands(s, b, c, made), made.op.form == :bare or (b < s.size and is_blank(s[b]))
  require if made.op.form.has_target { is_wordy(s, c, d) } else { c == d }
  claim is_statement(trimmed(s, a, d), made, trimmed(s, c, d)) and is_code(s, a, d)

  statement_splits(s, a, b, d)
  if made.op.form.has_target {
    label_follows(s, b, c, d)
  } else if made.op.form != :bare and is_spaces(s, b, d) {
    splits_at(s, b, d, d)
  }
}

// Whether only spaces and a comment lie between an offset and the line that starts at b.
spec fn is_line_end(s: [u8], a: Int, b: Int) -> Bool {
  0 <= a <= s.size
    and b == min(next_of(s, a, '\n') + 1, s.size)
    and is_spaces(s, a, min(next_of(s, a, ';'), next_of(s, a, '\n')))
}

// The line that starts at an offset, without its line break.
spec fn line_at(s: [u8], a: Int) -> [u8] {
  require 0 <= a <= s.size

  end = next_of(s, a, '\n')
  s[a..if a < end < s.size and s[end - 1] == '\r' { end - 1 } else { end }]
}

spec fn is_text(s: [u8], a: Int, b: Int) -> Bool {
  is_range(s, a, b) and every i in a..b { is_operand_byte(s[i]) or s[i] is ',' | ':' }
}

// A line that starts at a, whose text runs to b, and after which the next starts at c.
proof fn line_splits(s: [u8], a: Int, b: Int, c: Int) {
  require a < s.size, is_text(s, a, b), is_line_end(s, b, c)
  claim a < c
    and s[a] != byte_order_mark_start
    and s[a..].line_list() == [line_at(s, a)] + s[c..].line_list()
  claim line_at(s, a).cut(';').0.trim() == trimmed(s, a, b)

  end = next_of(s, a, '\n')
  prove end == next_of(s, b, '\n')
  content_end = a + line_at(s, a).size
  comment = min(next_of(s, b, ';'), content_end)
  cuts_at(s, a, comment, content_end, ';')
}

// Blanks up to b, and any statement up to c.
proof fn unlabeled_line(s: [u8], a: Int, b: Int, c: Int, line: [u8], outline: Outline) {
  require is_blanks(s, a, b), is_code(s, b, c), line.cut(';').0.trim() == trimmed(s, a, c)
  claim outline.with_line(line) == outline.with_statement(trimmed(s, b, c))

  padding_is_trimmed(s, a, b, c, c)
  start = solid_start(s, b, c)
  end = solid_end(s, start, c)
  trims_to(s, b, start, end, c)
  cuts_at(s, start, end, end, ':')
}

// Blanks up to b, a label up to its colon at c, blanks up to d, and any statement up to e.
proof fn labeled_line(
  s: [u8],
  a: Int,
  b: Int,
  c: Int,
  d: Int,
  e: Int,
  line: [u8],
  outline: Outline,
) {
  require is_blanks(s, a, b), b < c, is_blanks(s, c + 1, d), is_code(s, d, e), s[c] == ':'
  require every i in b..c { is_word_byte(s[i]) }
  require line.cut(';').0.trim() == trimmed(s, a, e)
  claim if outline.with_label(s[b..c]) is some(labeled) {
    outline.with_line(line) == labeled.with_statement(trimmed(s, d, e))
  }

  end = solid_end(s, c + 1, e)
  cuts_at(s, b, c, end, ':')
  padding_is_trimmed(s, c + 1, c + 1, end, e)
}

// Whether this is the outline of the lines before an offset.
spec fn is_outline_before(s: [u8], at: Int, outline: Outline) -> Bool {
  opaque
  if not (0 <= at <= s.size) or (at > 0 and s[0] == byte_order_mark_start) { return false }
  (lines, rest) = (s.line_list(), s[at..].line_list())
  count = lines.size - rest.size
  count >= 0 and lines[count..] == rest and outline_of(lines[..count]) == outline
}
