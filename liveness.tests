import ./register_set { has }
import ./tests/helpers { code_of }

fn is_r1_live(source: Str) -> Bool {
  code = code_of(source)
  has(live_registers(Program(code))[0], 1)
}

test is_r1_live {
  "add r1, r1, 1"                                    => true
  "add r1, r2, 1 / st8 [0], r1"                      => false
  "halt / st8 [0], r1"                               => false
  "jmp end / st8 [0], r1 / end: halt"                => false
  "chk r2, fix / halt / fix: ld8 r2, [r1]"           => true
  "jmp down / up: st8 [0], r1 / halt / down: jmp up" => true
}

test "a read isn't missed behind more backward jumps than there are passes" {
  jumps = List.filled_by(2 * max_passes, index => "j{index + 1}: jmp j{index} / ").join("")
  expect is_r1_live("jmp j{2 * max_passes} / j0: st8 [0], r1 / halt / {jumps}")
}
