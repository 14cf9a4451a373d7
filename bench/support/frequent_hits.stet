// Loops whose stores hit a different set of their early loads on each pass.

import random { Rng }
import ./writer { Job, Writer, base }

// Each pass loads early from words that are drawn from 2^`bits`, stores to the first `stores` of
// those words, and then checks each load.
pub fn scattered_loads(loads: Size, bits: Size = 1, stores: Size = 1) -> Job {
  require loads <= 22, bits <= 8, stores <= 1 << bits

  var out = Writer {}
  out.add(["next: mul r1, r1, 1103515245", "add r1, r1, 12345"])
  for lane in 0..loads {
    out.add(["shr r2, r1, {(40 + lane * bits) % 58}", "and r2, r2, {(8 << bits) - 8}"])
    out.add(["lde8 r{10 + lane}, [r2+{base}]"])
  }

  for word in 0..stores { out.add(["st8 [{base + 8 * word}], r1"]) }
  for lane in 0..loads { out.check(10 + lane, "ld8 r{10 + lane}, [{base}]", "chk") }
  out.add(["jmp next"])
  Job { source: out.source(), memory: List.filled(8 << bits, u8(0)) }
}

// Goes round an array of pointers, each to one of `values` counts, and adds 1 to `loads` of those
// in each pass.
pub fn pointer_histogram(loads: Size, values: Size, edit rng: Rng, passes: Size = 20_000) -> Job {
  require loads <= 14, values > 0

  counts_at = 8 * loads * passes
  var memory = List.filled(counts_at + 8 * values, u8(0))
  for at in 0..counts_at by 8 {
    memory.store_le64(at, u64(base + counts_at + 8 * rng.below(values)))
  }

  var out = Writer {}
  for lane in 0..loads { out.add(["ld8 r{3 + lane}, [r1+{8 * lane}]"]) }
  for lane in 0..loads { out.add(["lde8 r{17 + lane}, [r{3 + lane}]"]) }
  for lane in 0..loads {
    (pointer, count) = (3 + lane, 17 + lane)
    out.check(count, "ld8 r{count}, [r{pointer}]")
    out.add(["add r{count}, r{count}, 1", "st8 [r{pointer}], r{count}"])
  }

  Job { source: out.table_loop(8 * loads, end: counts_at), memory }
}

// Addresses that are this far apart have nearly the same key in the alias table. A key is the low
// 16 bits of offset + offset / 2048, which comes to about 2^16 for this offset.
pub const key_period = 65_504

// An early load moves slowly past 15 stores, so each is first recorded with a hit that never comes
// again. Every store's key is also close to 28 other entries', so comparing its bytes is dear.
pub fn passing_load() -> Job {
  var loads = "", checks = "", stores = ""
  for register in 3..31 {
    loads.add("lde8 r{register}, [{base + 4}]\n")
    checks.add("chk r{register}, fix\n")
  }

  for index in 0..15 { stores.add("st4 [{base + index * key_period}], r1\n") }
  source = """
    {loads}next: add r1, r1, 1
    shr r2, r1, 11
    mul r2, r2, {key_period}
    lde8 r31, [r2+{base}]
    {stores}chk r31, fix
    back: bne r1, r0, next
    {checks}halt
    fix: resume back
    """

  Job { source, memory: List.filled(256 * key_period, u8(0)) }
}
