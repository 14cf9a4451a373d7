# Reviews

## 2027-01-08, independent review
No wrong answer was found in the package.

**Tried,** from another project that adds the package, in an optimized build:
- 3,000 random looping programs of up to 400,000 steps, against a new model written from README.md.
  Over half ran long enough to be traced. They had memories that wrap at 2^64, stores whose keys
  are close, tables of 1 to 31 entries, the longest delays and each kind of ending. All agreed.
- 76,800 programs over all 256 opcodes, for which `run` and `decode` refuse, and where.
- Some 50 odd pieces of assembly, and sources of up to 20 MB, which each took under a second.
- Loops of up to two million instructions, and tangled ones. The slowest took 16 ns an instruction.
  Traces added at most 0.8 MB. The benchmarks took up to 2.3 times what README.md gives.
- Six billion steps at the longest delay and penalty, whose cycles came out exact.
- README.md's example, a release of it, `stet prove deps`, and `stet test --for 5m`.

**Fixed**
- The demo hung if an edit left one of its loops endless, as with `add r1, r1, 0`.
- The eviction claim also allowed evicting the newest entry. The code was right.

**For the owner.** These were left as they are, since SPEC.md doesn't settle them. The owner has
since ruled that all five stay, and NOTES.md has them as rules. On the first, the example takes 205
cycles with each load just before its use, so its 101 hidden cycles were really saved.
1. *Hidden delay can overstate the gain.* With a `load_delay` of 100, `lde8 r1` and `lde8 r2`, then
   a read of each, take 104 cycles and report 101 as hidden. Ordinary loads take the same 104. The
   stall for r1 counts as hiding r2's delay. The alternative is to leave stalls out.
2. *A check can pass on a load through a stale pointer.* After `lde8 r3, [r1]`, `lde8 r4, [r3]` and
   a store to `[r1]`, `chk r4` passes with the old target's value. Only `chk r3` recovers. The
   alternative is for an entry to be lost with the one that its address came from.
3. *A lone CR doesn't end a comment.* `"nop ; c\rhalt"` assembles to just `nop`, with no warning.
   The alternative is to refuse a lone CR, or to take it as a line's end.
4. *A `bmark` with no `resume` charges the rest of the run to recovery.* One that jumps to 100 `nop`s
   and a `halt` gives 111 recovery cycles of 113. The alternative is a plain branch on a mark.
5. *A 32nd argument panics,* as README.md says. The alternative is a failure that a caller can catch.
