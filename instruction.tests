test "an instruction is laid out as documented" {
  program = [Instruction { op: :subtract, dest: 1, left: 2, right: 31, constant: -2 }]
  code: List<u8> = [0x11, 1, 2, 31, 0xfe, 0xff, 0xff, 0xff]
  expect encode(program) == code
  expect decode(code) == program
}

test "every instruction reads back as it was written" (register: Register, constant: i32) {
  for op in Op.all {
    form = op.form
    instruction = Instruction {
      op,
      dest: if form.has_dest { max(register, 1) } else { 0 },
      left: if form.has_left { register } else { 0 },
      right: if form.has_right { 31 - register } else { 0 },
      constant: if form.has_target or form == :bare { 0 } else { constant },
    }

    expect decode(encode([instruction])) == [instruction]
  }
}

// Decodes a halt and then the given bytes.
fn flaw_in_second(bytes: [u8]) -> Flaw? {
  _ = decode(concat([encode([Instruction { op: :halt }]), bytes])) catch e {
    expect e.at == 1
    return e.flaw
  }

  none
}

test flaw_in_second {
  [0x01, 0, 0]                            => :truncated
  [0x00, 0, 0, 0, 0, 0, 0, 0]             => :unknown_opcode
  [0xff, 0, 0, 0, 0, 0, 0, 0]             => :unknown_opcode
  [0x10, 32, 0, 0, 0, 0, 0, 0]            => :unknown_register
  [0x10, 1, 32, 0, 0, 0, 0, 0]            => :unknown_register
  [0x10, 1, 0, 32, 0, 0, 0, 0]            => :unknown_register
  [0x10, 0, 1, 1, 0, 0, 0, 0]             => :writes_r0
  [0x30, 1, 0, 0, 0, 0, 0, 0]             => :unused_field
  [0x20, 1, 1, 0, 0, 0, 0, 0]             => :unused_field
  [0x40, 0, 0, 1, 0, 0, 0, 0]             => :unused_field
  [0x01, 0, 0, 0, 1, 0, 0, 0]             => :unused_field
  [0x40, 0, 0, 0, 1, 0, 0, 0]             => none
  [0x40, 0, 0, 0, 2, 0, 0, 0]             => :bad_target
  [0x40, 0, 0, 0, 0xff, 0xff, 0xff, 0xff] => :bad_target
}

expect "{BadProgram { at: 3, flaw: :writes_r0 }}" == "instruction 3 writes to r0"
