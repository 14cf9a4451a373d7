# earlyload
An invented processor for compiler writers, as a Stet package. Its code can load a value before the
branch that makes the load safe, or the store that might change it. A failed early load leaves a
*mark* that follows the value through arithmetic, an *alias table* watches for stores to the loaded
bytes, and a *check* jumps to recovery code if either went wrong. The package runs program bytes, and
returns the results, the delay that was hidden and what recovery cost.

Add it with `stet add DIR local/earlyload`, where DIR is this folder.

```stet
import local/earlyload { run }
import local/earlyload/assembler { assemble }

const source = """
          lde8 r3, [r1]       ; Load early.
          st8  [r2], r0       ; This may overwrite it.
          chk  r3, reload
  back:   add  r4, r3, 1
          halt
  reload: ld8  r3, [r1]
          resume back
  """

fn main() {
  for store_to in [u64(0x1008), 0x1000] {
    var memory = List.filled(16, u8(0))  // It's mapped at 0x1000.
    memory[0] = 41
    outcome = run(assemble(source), edit memory, [0x1000, store_to], max_steps: 1000)
    if outcome.ending != :halted { panic("stopped at {outcome.at}: {outcome.ending}") }
    Console.print("{outcome.registers[4]}, {outcome.costs.recovery_cycles} cycles of recovery")
  }
}
```
```text
number(42), 0 cycles of recovery
number(1), 12 cycles of recovery
```

demo/ moves a load in a loop, and shows how much aliasing it takes before that stops paying. It
then prints the loop's profile: `stet build demo/main.stet -o tmp/demo && tmp/demo`.

## Calls
`run(code, edit memory, arguments, options, max_steps)` puts up to 31 arguments in r1, r2 and so on,
and changes `memory` in place. The last three are optional, but give `max_steps` for code that may
never end. Malformed bytes fail with `BadProgram` before anything runs. Otherwise it returns an
`Outcome`:

| Field | What it holds |
|-|-|
| `ending` | `:halted`, `:out_of_steps` or `:trapped(trap)`. A trap is `:bad_load(address)`, `:bad_store(address)`, `:used_mark(fault)` or `:ran_off_end` |
| `at` | The index of the instruction where it stopped |
| `registers` | Each is `:number(n)` or `:marked(fault)`. A fault has the failed load's index and address |
| `costs` | See Timing |

| Option | Default | Meaning |
|-|-|-|
| `memory_base` | 0x1000 | The address of memory's first byte. Any address outside memory is bad |
| `table_entries` | 8 | The size of the alias table, from 1 to 31 |
| `load_delay` | 4 | The stall, in cycles, for reading a value straight after its load |
| `recovery_penalty` | 10 | The cycles that a check loses by jumping |

`run_profiled` takes and refuses the same inputs, and returns `(Outcome, Profile)`. See Profiles.

A compiler can skip the assembler, and pass `Instruction` records to `encode` in
earlyload/instruction. `decode` reads them back.

## Instructions
There are 32 registers of 64 bits. r0 is always 0, and can't be a destination. An instruction is
eight bytes: the opcode, the registers `d`, `a` and `b`, and a signed, little-endian, 32-bit constant
`c`. Unused fields have to be 0. A target is an instruction's index, in `c`.

In assembly, a target is always a label, and `b+c` can be written as `r2`, `-8` or `r2+0x10`. A
comment runs from `;` to the end of its line, which is LF or CR LF.

| Opcodes | Assembly | Effect | With a marked operand |
|-|-|-|-|
| 01, 02 | `halt`, `nop` | | |
| 10–18 | `add sub mul and or xor shl shr sar` `d, a, b+c` | Wraps. Shift counts are modulo 64 | Marks `d` |
| 20–23 | `ld1 ld2 ld4 ld8` `d, [b+c]` | Loads, or traps on a bad address | Traps |
| 28–2b | `lde1 lde2 lde4 lde8` `d, [b+c]` | Loads early and gives `d` a table entry, or marks `d` on a bad address | Marks `d` |
| 30–33 | `st1 st2 st4 st8` `[b+c], a` | Stores and removes each entry that shares a byte, or traps on a bad address | Traps |
| 40 | `jmp target` | Jumps | |
| 41–44 | `beq bne blt bltu` `a, b, target` | Compares and jumps | Traps |
| 50 | `chk a, target` | Jumps to recovery unless `a` has an entry | Recovers |
| 51 | `chk.clr a, target` | The same, and frees the entry | Recovers |
| 52 | `bmark a, target` | A branch on the mark alone | Recovers |
| 53 | `resume target` | Jumps, and ends recovery | |

Accesses are little-endian and needn't be aligned, and loads extend with zeros. Writing a register
frees its entry, and a full table evicts its oldest.

Check the register that was loaded, since a value computed from it has no entry. `bmark` can test a
computed value for the faults of several loads at once. It doesn't ask the table, so it isn't enough
for a load that was moved past a store.

A check vouches for the bytes that were loaded, and not for their address. If the address came from
another early load, check that one first, and have its recovery code redo both.

## Timing
Instructions issue in order, one a cycle. One that reads a loaded register, even a check, stalls
until the value arrives.

A *clear* is an `xor` or a `sub` whose two sources are the same register, and whose constant is 0,
such as `xor r3, r3, r3` or `sub r4, r3, r3`. It writes 0 in one cycle, and isn't a read of its
source, so it never stalls or hides delay. If it writes another register, the source keeps its value
and its entry, and its load arrives when it would have. Nothing else is a clear, not even `and` or
`mul` with 0.

Like all arithmetic, **a clear of a marked register marks its destination.** To zero a register whose
early load may have failed, write `xor r3, r0, r0`, which doesn't wait either.

| In `costs` | Meaning |
|-|-|
| `cycles` | `instructions + stall_cycles + penalty_cycles` |
| `hidden_cycles` | The part of each early load's delay that had passed when its register was first read |
| `recovery_cycles` | The part of `cycles` after a failed check, up to and including the next `resume` |
| `passed_checks` | How many `chk`, `chk.clr` and `bmark` instructions fell through |
| `recoveries` | How many jumped, by cause: `marked`, `overwritten`, `evicted` or `unwatched` |

`hidden_cycles` is the stalling that's avoided, compared with having each load just before its use.
It's added up load by load, and a stall for one load hides the delay of the others in flight, so it
can be more than `cycles`. It leaves out what checks and recovery cost. For the net gain, compare the
`cycles` of the two programs, as demo/ does.

## Profiles
A profile says which loads to put back, and what spoiled them. You get one however the run ends. For
the `source` at the top of this page, with `run_profiled` imported:

```stet
var memory = List.filled(16, u8(0))
(_, profile) = run_profiled(assemble(source), edit memory, [0x1000, 0x1000], max_steps: 1000)
Console.print("{profile}")
```
```text
Loads
at      kind  runs  stall  failed  unread  hidden  recovery
 0     early     1      3       0       0       1        12
 5  ordinary     1      3       -       -       -         -

Checks
at  passed  jumped
 2       0       1

Recoveries
check        cause  load  culprit  count  cycles
    2  overwritten     0        1      1      12
```

Instructions are named by index, from 0. Start with the first row of Recoveries, which is the
dearest. Here check 2 jumped once, because store 1 overwrote what load 0 had read, and that cost 12
cycles. Then find the load's own row. It hid 1 cycle and caused 12 of recovery, so it belongs back
below the store. A load that often fails or goes unread is spending a cycle for nothing each time.

A compiler reads the same rows as data:

| In `profile` | A row for each | Fields |
|-|-|-|
| `loads` | load that ran, even if it trapped, in order of index | `at`, `is_early`, `runs` and `stall_cycles`. An early load also has `failed`, `unread`, `hidden_cycles` and `recovery_cycles`, which are otherwise 0 |
| `checks` | `chk`, `chk.clr` and `bmark` that ran, in order of index | `at`, `passed` and `jumped` |
| `recoveries` | blame that occurred, with the most cycles first | `count`, `cycles` and `blame`, which has `check`, `cause`, `load` and `culprit` |

| `cause` | `load` | `culprit` |
|-|-|-|
| `:marked` | The one in the mark's fault, however far the mark traveled | none |
| `:overwritten` | The one that made the entry | The store that removed it, and not any later one |
| `:evicted` | The one that made the entry | The early load that pushed it out |
| `:unwatched` | none | none |

- Recovery rows that tie go by check, then by cause in that order, then by load and then by culprit.
- An early load has *failed* if it left a mark, whether its address was bad or marked.
- It's *unread* if it succeeded, but its register was written again, or the run ended, before
  anything read it. A check is a read, and a clear isn't.
- An instruction that waits for two loads charges its whole stall to the one that arrives last.
- Each recovery cycle belongs to the latest jump to recovery. A stall in recovery code is in that
  jump's `cycles`, and also in the `stall_cycles` of the load that it waited for.

## Speed
`run` scans the bytes for flaws, and then interprets them where they lie (core.stet). A store compares
a 16-bit key with every entry's at once, and compares bytes only where the keys are close.

After about 50,000 instructions, it starts to record the paths through the program's loops as
*traces*, and to replay them (start with traces.stet and tracer.stet). A replay does only the
arithmetic and the accesses, and tests that each branch, fault and overlap goes as recorded, so its
checks and timing are free. It also prefetches what an array of pointers or indexes is about to
reach. The answers are the same either way.

A store has a trace for each set of entries that it has hit, and finds the right one in a small
tree. If a loop has too many states to record, as when a store often hits any of 11 or more loads in
flight, most of it stays with the interpreter. So whatever the number of loads, the size of the
table or how often the stores hit, a long run takes at worst about what interpreting it would. It's
faster than a profiled run, and doesn't slow down as it goes on.

Frequent hits do cost time, since the host can't predict them. A loop whose stores hit at random can
take about three times as long for each instruction as one whose stores seldom hit.

| `stet build bench/…` | What it runs | Time |
|-|-|-|
| sweep.stet | 72 runs of 15 million instructions, over 1 to 16 MiB | 1.8 s, at 1 to 4 ns an instruction |
| suite.stet | 10,000 programs, each assembled or encoded and run on 20 memories | 1.2 s, of which 0.2 s is assembling |
| main.stet | Loops that stress one part each | 1.4 to 4.3 ns an instruction, but 28 ns for a store whose key is close to 30 entries' |
| overlaps.stet | Loops whose stores often hit up to 24 early loads | 5 to 7 ns an instruction if one store hits 4 to 10 loads at random, 9 ns if it hits more, and up to about 15 ns for many such stores |
| profiled.stet | Four profiled runs of 100 million instructions, over 4 MiB | 2 to 3 s each |

The times are from a shared machine. main.stet's and overlaps.stet's are typical ones. The rest are
the best, and a run could take twice as long or more. A short run allocates nothing. A long one
takes four bytes for each of the program's instructions, and up to about 1 MB for its traces.

A profiled run is always interpreted, with profiler.stet looking on. However long it is, it takes
about 90 bytes for each of the program's instructions, and the room for its rows.

## What's proved
plain/machine.stet defines a plain processor, which runs one instruction at a time and has no keys,
traces or other shortcuts. **`run` is proved to give exactly that processor's ending, registers,
memory and costs,** for every program, memory and option, however long the run and whichever parts
of it are replayed. proved.stet then proves these of each of its instructions, and so of the whole
of every run:
- A store removes every entry that it overlaps, and only a new early load into a register gives it
  an entry again. `chk` and `chk.clr` always recover if the entry is gone, however it was lost.
  Otherwise they pass, and the register holds what a load of those bytes would read now. `bmark`
  jumps exactly when its register is marked, so it can pass a value that was overwritten.
- A store, a branch or an ordinary load that reads a mark traps, and leaves the registers and memory
  as they were. The result of arithmetic is marked exactly when an operand is. r0 stays 0.
- Early loads and arithmetic never trap. An early load from a bad or marked address marks its
  register, and a mark can only trap an instruction that reads it. But even a clear passes a mark on,
  so a failed load can still lead to a trap after a clear has thrown its value away.
- An entry stays until its register is written, `chk.clr` frees it, a store overlaps it, or an early
  load finds the table full and this entry was loaded first. The table never holds more than
  `table_entries`.
- `cycles` is the sum of the instructions, stalls and penalties. No cost is negative, and
  `recovery_cycles` is at least the penalties and at most `cycles`.
- An early load hides delay at most once. What it hides is no more than the cycles between it and
  its first read, and leaves out whatever that read still had to wait for it.
- A clear takes one cycle, with no stall and no hidden delay. It writes 0, or its source's mark if
  there is one, and frees its destination's entry. Every other register keeps its value, its entry
  and the cycle in which it arrives, and stays unread if it was.

These are proved of `run_profiled`, however long the run and however it ends:
- It accepts the same bytes as `run`, and gives the same outcome and memory. It ends if it has
  `max_steps`, and can only panic as `run` can.
- The rows' stalls, hidden cycles, passed checks and recoveries of each cause, and the recovery rows'
  cycles, sum exactly to the run's costs.
- Each recovery row's `count` is exactly how often its check jumped with that cause, load and culprit.
- A row's culprit ran after its load and before its check, and the load still had its entry when the
  culprit ran. If the culprit is a store, it overlapped the loaded bytes, and didn't trap. If it's an
  early load, it found the table full, and that entry was the oldest.

These are proved too:
- `run` accepts exactly the bytes that `decode` does, and runs the instructions that `decode`
  returns. If it refuses them, memory is untouched.
- A run with `max_steps` always ends, and if it runs out of steps, it has run exactly that many.
- Nothing in a run is out of bounds, and the interpreter allocates nothing. Only two things can make
  `run` panic, and both are checked at run time: more than 31 arguments, and a count that overflows,
  which should take 2^46 instructions or more. That figure is worked out by hand, and isn't proved.
- `assemble` gives the same bytes or the same mistake as the plain assembler that it falls back on.
  No input makes the assembler or the decoder panic.

**Where the proofs stop.** They can't show that the plain processor is the one that this page
describes. It shares the table of opcodes in instruction.stet with the real one, and spells out the
arithmetic in the same way. These are only tested, with examples and on random input:
- the opcodes, the numbers that instructions compute, which way a branch goes, which fault a mark
  carries, which cause a recovery is counted under and the exact timing, against a second model that
  shares no code with either (tests/model.tests);
- the rest of a profile, against that model: which row each cycle goes to, which load a `:marked` row
  names, the figures in each load's and check's own row, the order of the rows, and that no row is
  missing or repeated;
- how a profile prints;
- that `decode` refuses the right programs for the right reasons, and undoes `encode`;
- that the plain assembler's syntax and messages are the intended ones.

Speed and memory use are only measured. Nothing proves that a loop gets traced, or that a prefetch
helps. That a store finds its trace in a few steps is only tested (traces.tests). test/overlaps.sh
fails if one of some 80 drawn loops is slower than its profiled run, gets slower as it runs, or
takes over twice as long as a loop that's interpreted.

| To change | Also change |
|-|-|
| What an instruction does or costs | plain/cpu.stet or plain/machine.stet, profiler.stet and tests/model.tests |
| What a recovery is blamed on | plain/timeline.stet and tests/model.tests |
| What a shape holds | plain/shapes.stet and plain/likeness.stet, which say why equal shapes act alike |
| What a trace records | plain/history.stet and proofs/traces.stet, which say when a trace is right |
| The assembler's syntax | plain/syntax.stet |

Nothing in plain/ or proofs/ is compiled.
