import random { Rng }
import ./instruction { Form, decode }
import ./tests/drawing { pick }

test "each form is assembled, with labels before and after their use" {
  code = assemble("""
    ; a comment: it has a colon
    top: add r1, r2, r3
      sub\tr1, r2, -0x80000000
      xor r31, r0, r4 + 2147483647

      ld2 r5, [r6-2]  ; another
      st4 [ 0x1000 ], r7
      bne r1, r2, end
      jmp top
    end:
      halt
    """)

  expect decode(code) == [
    Instruction { op: :add, dest: 1, left: 2, right: 3 },
    Instruction { op: :subtract, dest: 1, left: 2, constant: -2147483648 },
    Instruction { op: :bit_xor, dest: 31, right: 4, constant: 2147483647 },
    Instruction { op: :load2, dest: 5, right: 6, constant: -2 },
    Instruction { op: :store4, left: 7, constant: 4096 },
    Instruction { op: :if_not_equal, left: 1, right: 2, constant: 7 },
    Instruction { op: :jump, constant: 0 },
    Instruction { op: :halt },
  ]
}

fn complaint(source: Str) -> Text {
  _ = assemble(source) catch e { return "{e}" }
  "accepted"
}

test complaint {
  "nop\nfly r1"            => "line 2: 'fly' isn't an instruction"
  "add r1, r2"             => "line 1: the instruction has the wrong number of operands"
  "add r32, r0, 1"         => "line 1: 'r32' isn't one of r0 to r31"
  "add r1, r0, 2147483648" => "line 1: '2147483648' isn't a signed 32-bit number"
  "add r1, r0, r2+-1"      => "line 1: '+-1' isn't a signed 32-bit number"
  "ld8 r1, r2"             => "line 1: 'r2' isn't an address in brackets"
  "a b: halt"              => "line 1: 'a b' can't be a label"
  "a: nop\na: halt"        => "line 2: the label 'a' is defined twice"
  "jmp away"               => "line 1: the label 'away' isn't defined"
  "jmp end\nend:"          => "line 1: the instruction jumps outside the program"
  "jmp 0"                  => "line 1: the label '0' isn't defined"
  "fly r1\na b: halt"      => "line 2: 'a b' can't be a label"
  "add r0, r1, 1"          => "line 1: the instruction writes to r0"
}

// Each ~ stands for any blanks, R for a register, S for a sum and L for a label.
table operand_pattern(form: Form) -> Str {
  :bare       => ""
  :arithmetic => " R,R,S"
  :load       => "\tR,~[S]"
  :store      => " ~[S]~,R"
  :jump       => " ~L"
  :branch     => " R,R,~L"
  :check      => " R,~L"
}

fn expand(edit rng: Rng, pattern: Str, label_count: Int) -> Text {
  var text = ""
  for symbol in pattern.chars {
    text.add(match symbol {
      '~' => pick(edit rng, ["", "", " ", " \t "])
      'R' => expand(edit rng, "~r{1 + rng.below(31)}~", 0)
      'S' => expand(
        edit rng,
        pick(edit rng, ["R", "R+~N~", "R-~N", "~N", "~-N~", "+~N", "r0", "-0x80000000"]),
        0,
      )
      'N' => pick(edit rng, ["0", "7", "0012", "0xfF", "2147483647"])
      'L' => "a_.{rng.below(label_count)}"
      else => "{symbol}"
    })
  }

  text
}

fn random_source(edit rng: Rng, ops: [Op]) -> Text {
  var source = ""
  for index, op in ops {
    gap = pick(edit rng, ["~", "~\n~", ";\n\n"])
    ending = pick(edit rng, ["\n", "\r\n", "; a, b: é\n"])
    source.add(
      expand(
        edit rng,
        "~a_.{index}:{gap}{op.mnemonic}{operand_pattern(op.form)}~{ending}",
        ops.size,
      )
    )
  }

  if rng.chance(0.5) { source.trim_end() } else { source }
}

test "the quick pass takes every instruction, however it's spaced" (seed: u64) {
  var rng = random.new(seed)
  source = random_source(edit rng, Op.all)
  expect quick_assemble(source) == careful_assemble(source)
}

test "whatever the quick pass makes of damaged source, the careful one makes too" (seed: u64) {
  var rng = random.new(seed)
  source = random_source(edit rng, List.filled_by(2, _ => Op.all[rng.below(Op.all.size)]))
  strays = " \t\r\n,;:[]+-_.rx0139"
  for at in 0..=source.size {
    stray = if rng.chance(0.9) { strays[rng.below(strays.size)] } else { u8(rng.below(128)) }
    rest = source.bytes[min(at + rng.below(3), source.size)..]
    for damaged in [
      concat([source.bytes[..at], [stray], rest]),
      concat([source.bytes[..at], rest]),
      copy source.bytes[..at],
    ] {
      text = damaged.utf8() else continue
      if quick_assemble(text) is some(code) { expect careful_assemble(text) == code }
    }
  }
}

test "a lone CR doesn't end a comment" { expect assemble("nop ; c\rhalt") == assemble("nop") }

test "a label can look like a register or a number" {
  expect decode(assemble("r1: jmp 7\n7: jmp r1"))
    == [Instruction { op: :jump, constant: 1 }, Instruction { op: :jump, constant: 0 }]
}

test "a byte order mark is skipped" { expect assemble("\u{feff}nop") == assemble("nop") }
