import random
import ./instruction { encode }

fn expect_same_as_decode(code: [u8]) {
  decoded = decode(code) catch flaw {
    expect not is_flawless(code)
    _ = Program(code) catch found {
      expect found == flaw
      return
    }

    panic("the flaw was missed")
  }

  expect is_flawless(code)
  program = Program(code)
  expect List.filled_by(program.size, at => program.instruction(at)) == decoded
}

test "the scan agrees with the decoder on every opcode, with fields at their limits" {
  (dest, left, right) = (u8(each(0, 1, 32)), u8(each(0, 31)), u8(each(0, 31)))
  constant = u32(each(0, 1, 2, 0x8000_0000))
  for opcode in 0..256 {
    var code = encode([Instruction { op: :nop }]) + [u8(opcode), dest, left, right]
    code.put_le32(constant)
    expect_same_as_decode(code)
  }
}

test "the scan agrees with the decoder when any byte is changed or cut" (seed: u64, size: u8) {
  var rng = random.new(seed)
  var code = encode(List.filled_by(size, _ => {
    op = Op.all[rng.below(Op.all.size)]
    constant = if op.form == :bare { 0 } else { rng.below(size) }
    Instruction { op, dest: u8(op.form.has_dest), constant: i32(constant) }
  }))

  expect_same_as_decode(code)
  expect_same_as_decode(code[..rng.below(code.size + 1)])
  for _ in 0..min(code.size, 20) {
    (at, flipped) = (rng.below(code.size), u8(1) << rng.below(8))
    code[at] ^= flipped
    expect_same_as_decode(code)
    code[at] ^= flipped
  }
}
