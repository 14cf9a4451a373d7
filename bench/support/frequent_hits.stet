// Loops whose stores hit a different set of their early loads on each pass.

import random { Rng }
import ./kernels { Job }

const base = 0x1000

// Each pass loads early from words that are drawn from 2^`bits`, stores to the first `stores` of
// those words, and then checks each load.
pub fn scattered_loads(loads: Size, bits: Size = 1, stores: Size = 1) -> Job {
  require loads <= 22, bits <= 8, stores <= 1 << bits

  var body = "t: mul r1, r1, 1103515245\nadd r1, r1, 12345\n", checks = "", recovery = ""
  for lane in 0..loads {
    value = "r{10 + lane}"
    body.add("shr r2, r1, {(40 + lane * bits) % 58}\nand r2, r2, {(8 << bits) - 8}\n")
    body.add("lde8 {value}, [r2+{base}]\n")
    checks.add("chk {value}, fix{lane}\nback{lane}:\n")
    recovery.add("fix{lane}: ld8 {value}, [{base}]\nresume back{lane}\n")
  }

  for word in 0..stores { body.add("st8 [{base + 8 * word}], r1\n") }
  Job { source: "{body}{checks}jmp t\n{recovery}", memory: List.filled(8 << bits, u8(0)) }
}

// Goes round an array of pointers, each to one of `values` counts, and adds 1 to `loads` of those
// in each pass.
pub fn pointer_histogram(loads: Size, values: Size, edit rng: Rng, passes: Size = 20_000) -> Job {
  require loads <= 14, values > 0

  counts_at = 8 * loads * passes
  var memory = List.filled(counts_at + 8 * values, u8(0))
  for at in 0..counts_at by 8 {
    memory.store_le64(at, u64(base + counts_at + 8 * rng.below(values)))
  }

  var pointers = "", counts = "", updates = "", recovery = ""
  for lane in 0..loads {
    (pointer, count) = ("r{3 + lane}", "r{17 + lane}")
    pointers.add("ld8 {pointer}, [r1+{8 * lane}]\n")
    counts.add("lde8 {count}, [{pointer}]\n")
    updates.add("chk.clr {count}, fix{lane}\nback{lane}: add {count}, {count}, 1\n")
    updates.add("st8 [{pointer}], {count}\n")
    recovery.add("fix{lane}: ld8 {count}, [{pointer}]\nresume back{lane}\n")
  }

  source = """
    start: add r1, r0, {base}
    add r2, r0, {base + counts_at}
    next: {pointers}{counts}{updates}add r1, r1, {8 * loads}
    bltu r1, r2, next
    jmp start
    {recovery}
    """

  Job { source, memory }
}

// Addresses that are this far apart have nearly the same key in the alias table.
const key_period = 65_504

// An early load moves slowly past 15 stores, so each is first recorded with a hit that never comes
// again. Every store's key is also close to 28 other entries', so comparing its bytes is dear.
pub fn passing_load() -> Job {
  var loads = "", checks = "", stores = ""
  for register in 3..31 {
    loads.add("lde8 r{register}, [{base + 4}]\n")
    checks.add("chk r{register}, fix\n")
  }

  for index in 0..15 { stores.add("st4 [{base + index * key_period}], r1\n") }
  source = """
    {loads}next: add r1, r1, 1
    shr r2, r1, 11
    mul r2, r2, {key_period}
    lde8 r31, [r2+{base}]
    {stores}chk r31, fix
    back: bne r1, r0, next
    {checks}halt
    fix: resume back
    """

  Job { source, memory: List.filled(256 * key_period, u8(0)) }
}
