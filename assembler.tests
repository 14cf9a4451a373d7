import ./instruction { decode }

test "each form is assembled, with labels before and after their use" {
  code = assemble("""
    ; a comment: it has a colon
    top: add r1, r2, r3
      sub\tr1, r2, -0x80000000
      xor r31, r0, r4 + 2147483647

      ld2 r5, [r6-2]  ; another
      st4 [ 0x1000 ], r7
      bne r1, r2, end
      jmp top
    end:
      halt
    """)

  expect decode(code) == [
    Instruction { op: :add, dest: 1, left: 2, right: 3 },
    Instruction { op: :subtract, dest: 1, left: 2, constant: -2147483648 },
    Instruction { op: :bit_xor, dest: 31, right: 4, constant: 2147483647 },
    Instruction { op: :load2, dest: 5, right: 6, constant: -2 },
    Instruction { op: :store4, left: 7, constant: 4096 },
    Instruction { op: :if_not_equal, left: 1, right: 2, constant: 7 },
    Instruction { op: :jump, constant: 0 },
    Instruction { op: :halt },
  ]
}

fn complaint(source: Str) -> Text {
  _ = assemble(source) catch e { return "{e}" }
  "accepted"
}

test complaint {
  "nop\nfly r1"            => "line 2: 'fly' isn't an instruction"
  "add r1, r2"             => "line 1: the instruction has the wrong number of operands"
  "add r32, r0, 1"         => "line 1: 'r32' isn't one of r0 to r31"
  "add r1, r0, 2147483648" => "line 1: '2147483648' isn't a signed 32-bit number"
  "add r1, r0, r2+-1"      => "line 1: '+-1' isn't a signed 32-bit number"
  "ld8 r1, r2"             => "line 1: 'r2' isn't an address in brackets"
  "a b: halt"              => "line 1: 'a b' can't be a label"
  "a: nop\na: halt"        => "line 2: the label 'a' is defined twice"
  "jmp away"               => "line 1: the label 'away' isn't defined"
  "jmp end\nend:"          => "line 1: the instruction jumps outside the program"
  "add r0, r1, 1"          => "line 1: the instruction writes to r0"
}
