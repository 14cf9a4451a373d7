import ./assembler { assemble }
import ./register_set { has }

fn is_r1_live(source: Str) -> Bool {
  code = assemble(source)
  has(live_registers(Program(code))[0], 1)
}

test is_r1_live {
  "add r1, r1, 1"                                 => true
  "add r1, r2, 1\nst8 [0], r1"                    => false
  "halt\nst8 [0], r1"                             => false
  "jmp end\nst8 [0], r1\nend: halt"               => false
  "chk r2, fix\nhalt\nfix: ld8 r2, [r1]"          => true
  "jmp down\nup: st8 [0], r1\nhalt\ndown: jmp up" => true
}

test "a read isn't missed behind more backward jumps than there are passes" {
  jumps = List.filled_by(2 * max_passes, index => "j{index + 1}: jmp j{index}\n").join("")
  expect is_r1_live("jmp j{2 * max_passes}\nj0: st8 [0], r1\nhalt\n{jumps}")
}
