// Why the vector scan accepts the same bytes as `decode`.

part of program

spec fn is_flawless_before(code: [u8], end: Int) -> Bool {
  every at in 0..end / instruction_size { flawless_at(code, at) is not none }
}

spec fn passes_scan(code: [u8], at: Int) -> Bool {
  require 0 <= at, at + instruction_size <= code.size

  target_limit = u32(min(code.size / instruction_size, 1 << 31))
  flawed_bits(code.load_le32(at), code.load_le32(at + 4), rule_by_code[code[at]], target_limit) == 0
}

proof fn block_is_scanned(code: [u8], at: Int) {
  require 0 <= at, at % instruction_size == 0, at + block_size <= code.size <= 1 << 56
  claim is_flawless_before(code, at + block_size)
    == (is_flawless_before(code, at)
      and every k in 0..lanes { passes_scan(code, at + k * instruction_size) })

  prove every k in 0..lanes {
    is_flawless_before(code, at + k * instruction_size + instruction_size)
      == (is_flawless_before(code, at + k * instruction_size)
        and passes_scan(code, at + k * instruction_size))
  } by {
    one_is_scanned(code, at + k * instruction_size)
  }
}

proof fn one_is_scanned(code: [u8], at: Int) {
  require 0 <= at, at % instruction_size == 0, at + instruction_size <= code.size <= 1 << 56
  claim is_flawless_before(code, at + instruction_size)
    == (is_flawless_before(code, at) and passes_scan(code, at))

  tables_agree(code[at])
  unfold flawless_at(code, at / instruction_size)
  bytes = code[at..at + instruction_size]
  prove code.load_le32(at) == head_of(bytes[0], bytes[1], bytes[2], bytes[3])
  count = code.size / instruction_size
  if op_of(code[at]) is some(op) {
    rule_is_right(op, bytes[1], bytes[2], bytes[3], bytes.load_le32(4), count)
  }
}

proof fn tables_agree(code: u8) {
  claim if op_of(code) is some(op) {
    op.code == code and op_or_halt_by_code[code] == op and rule_by_code[code] == rule_for(op)
  } else {
    rule_by_code[code] == is_unknown
  }
}

spec fn head_of(opcode: u8, dest: u8, left: u8, right: u8) -> u32 {
  u32(opcode) | (u32(dest) << 8) | (u32(left) << 16) | (u32(right) << 24)
}

proof fn rule_is_right(op: Op, dest: u8, left: u8, right: u8, constant: u32, count: Size) {
  spec head = head_of(op.code, dest, left, right)
  claim (flawed_bits(head, constant, rule_for(op), u32(min(count, 1 << 31))) == 0)
    == (dest < register_count
      and left < register_count
      and right < register_count
      and Instruction { op, dest, left, right, constant: i32.wrap(constant) }.flaw(count) is none)
}
