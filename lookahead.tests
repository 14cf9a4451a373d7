import ./core { Options }
import ./tests/helpers { code_of }

// Plans for the loop's first load, over 16-bit items that each hold their own index. r1 points to
// the first item and r2 to offset 100. Returns the offset that would be fetched in the first pass.
fn fetched(body: Str, min_spread: Int = 0) -> Int? {
  var memory = List<u8>()
  for index in 0..2048 { memory.put_le16(u16(index)) }

  // Each loop has 10 instructions, so it looks 40 passes ahead.
  code = code_of("top: {body} / {"nop / ".repeat(8 - body.count("/"))} jmp top")
  program = Program(code)
  var processor = Core([0x1000, 0x1000 + 100], Options {})
  while program.instruction(processor.progress.at).op.form != :load {
    expect processor.progress.instructions < 10
    _ = processor.run_for(program, edit memory, 1)
  }

  lookahead = try plan_lookahead(processor, program, memory, min_spread)
  lookahead.target(
    processor.registers.number(program.instruction(processor.progress.at).right),
    memory,
  )
}

const item = "ld2 r3, [r1]"
const advance = "add r1, r1, 2"

test "an index is followed through masks, scaling and sums" {
  expect fetched("{item} / st1 [r3+0x1001], r0 / {advance}") == 41
  expect fetched("{item} / shl r4, r3, 3 / add r4, r2, r4 / lde8 r5, [r4] / {advance}") == 420
  expect fetched("{item} / and r3, r3, 15 / mul r3, r3, 4 / ld1 r3, [r3+0x1000] / {advance}") == 32
}

test "the array's address can come from a counter, which can go down" {
  body = "sub r6, r6, 1 / shl r7, r6, 1 / add r7, r7, r1 / ld2 r3, [r7+200] / ld1 r3, [r3+0x1000]"
  expect fetched(body) == 59
}

test "nothing is fetched for a chain of pointers, data that's only stored or targets that are close" {
  expect fetched("ld2 r4, [r4+0x1000] / ld1 r3, [r4+0x1000]") is none
  expect fetched("{item} / st2 [r2], r3 / {advance}") is none
  expect fetched("{item} / st1 [r3+0x1000], r0 / {advance}", min_spread: 100) is none
}
