# Reviews

## 2027-01-08, independent review
No wrong answer was found in the package.

**Tried,** from another project that adds the package, in an optimized build:
- 3,000 random looping programs of up to 400,000 steps, against a new model written from README.md.
  Over half ran long enough to be traced. They had memories that wrap at 2^64, stores whose keys
  are close, tables of 1 to 31 entries, the longest delays and each kind of ending. All agreed.
- 76,800 programs over all 256 opcodes, for which `run` and `decode` refuse, and where.
- Some 50 odd pieces of assembly, and sources of up to 20 MB, which each took under a second.
- Loops of up to two million instructions, and tangled ones. The slowest took 16 ns an instruction.
  Traces added at most 0.8 MB. The benchmarks took up to 2.3 times what README.md gives.
- Six billion steps at the longest delay and penalty, whose cycles came out exact.
- README.md's example, a release of it, `stet prove deps`, and `stet test --for 5m`.

**Fixed**
- The demo hung if an edit left one of its loops endless, as with `add r1, r1, 0`.
- The eviction claim also allowed evicting the newest entry. The code was right.

**For the owner.** These were left as they are, since SPEC.md doesn't settle them. The owner has
since ruled that all five stay, and NOTES.md has them as rules. On the first, the example takes 205
cycles with each load just before its use, so its 101 hidden cycles were really saved.
1. *Hidden delay can overstate the gain.* With a `load_delay` of 100, `lde8 r1` and `lde8 r2`, then
   a read of each, take 104 cycles and report 101 as hidden. Ordinary loads take the same 104. The
   stall for r1 counts as hiding r2's delay. The alternative is to leave stalls out.
2. *A check can pass on a load through a stale pointer.* After `lde8 r3, [r1]`, `lde8 r4, [r3]` and
   a store to `[r1]`, `chk r4` passes with the old target's value. Only `chk r3` recovers. The
   alternative is for an entry to be lost with the one that its address came from.
3. *A lone CR doesn't end a comment.* `"nop ; c\rhalt"` assembles to just `nop`, with no warning.
   The alternative is to refuse a lone CR, or to take it as a line's end.
4. *A `bmark` with no `resume` charges the rest of the run to recovery.* One that jumps to 100 `nop`s
   and a `halt` gives 111 recovery cycles of 113. The alternative is a plain branch on a mark.
5. *A 32nd argument panics,* as README.md says. The alternative is a failure that a caller can catch.

## 2027-01-08, review after profiles and clears
No bug was found. There are two questions for the owner.

**Tried,** from another project that adds the package, in an optimized build:
- 24,000 random programs, ordinary and profiled, against a new model written for this review. It
  compared the outcome, memory, every row of the profile, the rows' order and the printed tables.
  They had clears and near misses, marks, checks during recovery, memories that are empty or wrap at
  2^64, tables of 1 to 31 entries, the least and greatest delays, and each kind of ending. About
  1,900 ran long enough to be traced. All agreed.
- Against the same model, 60 step limits around where tracing starts, and six loops that follow good
  and wild pointers over 2 MiB.
- The ticket's six cases, README.md's two examples and the demo. Case 6 also ran 130 million
  instructions at the longest delay, with no step limit, and its figures came out exact.
- Profiles of 100 million instructions, which took 2 to 5.4 s. One with 400,000 recovery rows took
  4 s for 30 million instructions, and 1.4 s to print. Memory didn't grow with the length of a run.
- Some 60 odd pieces of assembly, and sources of up to 20 MB, which each took under a second.

**For the owner.** README.md describes both of these, so they aren't counted as bugs.
1. *A failed early load can trap after a clear has thrown its value away.* This is the open question
   in NOTES.md, and it hits the ticket's own use. Take `x = if p is null then 0 else *p`, with the
   argument 0. A slash separates lines.
   - `bne r1, r0, l / xor r3, r3, r3 / jmp k / l: ld8 r3, [r1] / k: st8 [0x1008], r3 / halt` stores 0
     and halts.
   - With the load moved up, `lde8 r3, [r1] / bne r1, r0, k / xor r3, r3, r3 / k: st8 [0x1008], r3 /
     halt` traps at 3 with `used_mark`. A check on the path that uses the load wouldn't help, since
     the null path never reaches it.
   - With `add r5, r5, r3` for the store, as in case 6, it halts with the sum marked.

   The ticket says that a clear writes 0 and isn't a read, and SPEC.md that an unused value causes no
   trap. But SPEC.md also says that a mark follows the value through arithmetic. The alternative is
   for a clear always to write 0, which the reviewer would choose: nothing that was loaded can reach
   its answer. Until then, a compiler has to write `xor r3, r0, r0`, which does halt here.
2. *`bmark` passes a value that was overwritten.* With 41 at 0x1000, `lde8 r3, [0x1000] /
   st8 [0x1000], r0 / bmark r3, k / st8 [0x1008], r3 / k: halt` stores the stale 41, and the costs
   and the profile both show a check that passed. SPEC.md and rule 1 in NOTES.md say that a check
   always recovers after an overlapping store, which is true only of `chk` and `chk.clr`. The
   alternatives are to say so in the rule, or for `bmark` to jump on a lost entry too.

## 2027-01-08, second review after profiles and clears
One bug was found, which is in the speed of `run`. No wrong answer was found.

**Bug: `run` can take minutes where seconds would do, if stores often hit 8 to 10 early loads.**

*Input.* Memory is 16 zero bytes, `table_entries` is 31 and `max_steps` is a billion. Write each line
that has an `i` once for each i from 0 to N − 1, with the sums in braces worked out. A slash
separates lines. Each load reads one of two words at random, and the store overwrites the first.

```text
t:    mul r1, r1, 1103515245 / add r1, r1, 12345
      shr r2, r1, {40+i} / and r2, r2, 8 / lde8 r{10+i}, [r2+0x1000]
      st8 [0x1000], r1
      chk r{10+i}, f{i} / b{i}:
      jmp t
f{i}: ld8 r{10+i}, [0x1000] / resume b{i}
```

*The right answer* is about 4 s with N = 10, since the same loop with one more load takes that.
README.md gives 1 to 4 ns an instruction, and 28 ns for its worst case, and says that a loop with
too many states stays with the interpreter. `run_profiled` is meant to be the slower call.

*What it did,* in a release. Both calls gave the same outcome and memory each time.

| N | `run` | `run_profiled` |
|-|-|-|
| 8, with the default options | 32 s | 10 s |
| 10 | **114 s** | 10 s |
| 11 | 4.3 s | 9.3 s |

It gets worse as the run goes on: with N = 10, the first 15 million instructions take 43 ns each, and
a billion take 114 ns each.

An ordinary histogram meets it too, if its keys have few values. Take a loop that's unrolled ten
times, with a table of 31. It loads ten keys and early-loads their counts, and then for each does
`chk.clr`, `add` and `st8`, with an `ld8` as recovery. A hundred million instructions take 0.4 s if
the keys are drawn from 32 values, and 5.1 s if from two. Profiled, both take 1.1 s.

**Also tried,** from other projects that add the package. Nothing here went wrong.
- 400 random source loops, each worked out in Python with no model of the processor, and compiled
  plainly and with its loads moved above stores and null tests, some through other early loads. All
  1,200 runs, under random options, gave the source's total and memory. About 490 were long enough to
  be traced.
- The same runs in development, `--no-avx512`, `--min`, Wasm and JavaScript builds. Every outcome and
  printed profile was the same as in the optimized one. JavaScript took about 100 times as long.
- 200 runs on several threads that share their code, and endless runs under a caller's CPU limit.
- Code and memory as slices of larger buffers at 64 alignments, one buffer as both, and a memory of
  5 GiB with stores that are 2^31 and 2^32 bytes from an entry.
- `encode` of each opcode with a stray field or a bad target. Sources with a byte order mark, with
  labels that look like registers or numbers, and with 500,000 long labels that are nearly alike.

**Since then,** the bug has been fixed, and test/overlaps.sh times these loops. The owner has ruled
that clears and `bmark` stay as they are, and NOTES.md has both as rules.
