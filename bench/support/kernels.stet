// Four loops that a compiler writer might try, each with ordinary loads and with early ones.

import random { Rng }
import ./writer { Job, Writer, base }

pub type Kernel = histogram | list_walk | gather | pipelined_copy
pub type Style = ordinary | early

// Chooses a small, a middling or a large loop.
pub type Scale = Int where 0 <= it < 3

// `overlap` is the share of stores that go to bytes which the early form has already loaded.
pub data Recipe { kernel: Kernel, style: Style, scale: Scale, memory_size: Size, overlap: F64 }

pub fn Recipe.job(self, edit rng: Rng) -> Job {
  match @kernel {
    :histogram => @histogram([2, 8, 14][@scale], edit rng)
    :list_walk => @list_walk([1, 2, 8][@scale], edit rng)
    :gather => @gather([2, 6, 12][@scale], edit rng)
    :pipelined_copy => @pipelined_copy([6, 12, 24][@scale], edit rng)
  }
}

// Half of memory has the keys, and the other half their counts.
fn Recipe.histogram(self, unroll: Int, edit rng: Rng) -> Job {
  half = @memory_size / 2
  var memory = List.filled(@memory_size, u8(0))
  for index in 0..half / 4 {
    repeats = index % unroll != 0 and rng.chance(@overlap * F64(unroll) / F64(unroll - 1))
    key = if repeats { memory.load_le32(4 * index - 4) } else { u32(rng.below(half / 8)) }
    memory.store_le32(4 * index, key)
  }

  var out = Writer {}
  load = if @style == :early { "lde8" } else { "ld8" }
  for lane in 0..unroll {
    (key, count) = (3 + lane, 17 + lane)
    bin = "[r{key}+{base + half}]"
    out.add(["ld4 r{key}, [r1+{4 * lane}]", "shl r{key}, r{key}, 3", "{load} r{count}, {bin}"])
    if @style == :ordinary {
      out.add(["add r{count}, r{count}, 1", "st8 {bin}, r{count}"])
    }
  }

  if @style == :early {
    for lane in 0..unroll {
      (bin, count) = ("[r{3 + lane}+{base + half}]", 17 + lane)
      out.check(count, "ld8 r{count}, {bin}")
      out.add(["add r{count}, r{count}, 1", "st8 {bin}, r{count}"])
    }
  }

  Job { source: out.table_loop(4 * unroll, end: half - 4 * unroll), memory }
}

// A node has a link, a value and a pointer to store the running total through. Nodes are shuffled
// within each 64 KiB, as an allocator might leave them.
fn Recipe.list_walk(self, unroll: Int, edit rng: Rng) -> Job {
  var nodes = List.filled_by(@memory_size / 32, index => 32 * index)
  for from in 0..nodes.size by 2048 { rng.shuffle(edit nodes[from..min(from + 2048, nodes.size)]) }

  var memory = rng.bytes(@memory_size)
  for index, node in nodes {
    next = nodes.get(index + 1)
    total_at = if next is some(start) and rng.chance(@overlap) { start + 8 } else { node + 24 }
    memory.store_le64(node, u64(next.map(start => base + start) else 0))
    memory.store_le64(node + 16, u64(base + total_at))
  }

  var out = Writer {}
  out.add(["start: add r1, r0, {base + nodes[0]}", "next:"])
  for _ in 0..unroll {
    out.add(["ld8 r4, [r1+16]", "ld8 r1, [r1]"])
    if @style == :early { out.add(["lde8 r3, [r1+8]"]) }
    out.add(["st8 [r4], r5", "add r6, r6, 1", "beq r1, r0, start"])
    if @style == :early { out.check(3, "ld8 r3, [r1+8]") } else { out.add(["ld8 r3, [r1+8]"]) }
    out.add(["add r5, r5, r3", "shr r7, r5, 7", "xor r5, r5, r7"])
  }

  out.add(["jmp next"])
  Job { source: out.source(), memory }
}

// Half of memory has pairs of pointers, to load and to store through, and the other half the words.
fn Recipe.gather(self, unroll: Int, edit rng: Rng) -> Job {
  half = @memory_size / 2
  var memory = rng.bytes(@memory_size)
  for at in reverse 0..half / 8 {
    may_overlap = at % 2 == 1 and (at / 2 + 1) % unroll != 0 and at + 1 < half / 8
    pointer = if may_overlap and rng.chance(@overlap * F64(unroll) / F64(unroll - 1)) {
      memory.load_le64(8 * at + 8)
    } else if rng.chance(0.1) {
      0
    } else {
      u64(base + half + 8 * rng.below(half / 8))
    }

    memory.store_le64(8 * at, pointer)
  }

  var out = Writer {}
  for lane in 0..unroll { out.add(["ld8 r{4 + lane}, [r1+{16 * lane}]"]) }
  if @style == :early {
    for lane in 0..unroll { out.add(["lde8 r{16 + lane}, [r{4 + lane}]"]) }
  }

  for lane in 0..unroll {
    (pointer, value) = (4 + lane, 16 + lane)
    load = "ld8 r{value}, [r{pointer}]"
    out.add(["ld8 r3, [r1+{16 * lane + 8}]", "beq r{pointer}, r0, skip{lane}"])
    if @style == :early { out.check(value, load) } else { out.add([load]) }
    out.add(["add r30, r30, r{value}", "beq r3, r0, skip{lane}", "st8 [r3], r30", "skip{lane}:"])
  }

  Job { source: out.table_loop(16 * unroll, end: half - 16 * unroll), memory }
}

// Copies fields of mixed widths from the second quarter of memory to the last half. The first
// quarter says how far each field moves. The early form loads `depth` fields ahead of its stores.
fn Recipe.pipelined_copy(self, depth: Int, edit rng: Rng) -> Job {
  widths = List.filled_by(depth, lane => [8, 1, 4, 2, 8, 4][lane % 6])
  (quarter, stride) = (@memory_size / 4, widths.sum())
  table_size = quarter / stride * 4 * depth
  var memory = rng.bytes(@memory_size)
  for index in 0..table_size / 4 {
    distance = if rng.chance(@overlap) { 8 + rng.below(stride - 16) } else { quarter + 1001 }
    memory.store_le32(4 * index, u32(distance))
  }

  var out = Writer {}
  out.add(["add r4, r0, {base}", "bne r1, r4, go", "add r3, r0, {base + quarter + 1}", "go:"])
  for lane, width in widths {
    (value, offset) = (8 + lane, widths[..lane].sum())
    load = "ld{width} r{value}, [r3+{offset}]"
    out.add(["ld4 r4, [r1+{4 * lane}]"])
    if @style == :early { out.check(value, load) } else { out.add([load]) }
    out.add(["add r4, r4, r3", "st{width} [r4+{offset}], r{value}"])
    if @style == :early { out.add(["lde{width} r{value}, [r3+{stride + offset}]"]) }
  }

  out.add(["add r3, r3, {stride}"])
  Job { source: out.table_loop(4 * depth, end: table_size - 4 * depth), memory }
}
