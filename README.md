# earlyload
This Stet package simulates an invented processor. It's for compiler writers who want to know when
it pays to load a value early: before the branch that makes the load safe, or the store that might
change it.

An early load from a bad address doesn't trap. It leaves a *mark*, which follows the value through
arithmetic. An *alias table* watches for stores to the bytes that were loaded early, and a *check*
instruction jumps to recovery code if the load failed or its value may be stale. You give the
package a program and its memory. It returns the results, how much delay the early loads hid, and
what recovery cost.

This page is for the package's users. NOTES.md has the finer rules, and MAINTAINING.md explains the
code.

## Getting started
In an empty folder, make a project and add the package. DIR is the folder that holds this file.

```sh
stet new . tool empty
stet add DIR local/earlyload
```

Replace src/main.stet with the program below. It runs the same code twice, and the second time the
store overwrites what was loaded early.

```stet
import local/earlyload { run }
import local/earlyload/assembler { assemble }

const source = """
          lde8 r3, [r1]       ; Load early.
          st8  [r2], r0       ; This may overwrite it.
          chk  r3, reload
  back:   add  r4, r3, 1
          halt
  reload: ld8  r3, [r1]
          resume back
  """

fn main() {
  for store_to in [u64(0x1008), 0x1000] {
    var memory = List.filled(16, u8(0))  // It's mapped at 0x1000.
    memory[0] = 41
    outcome = run(assemble(source), edit memory, [0x1000, store_to], max_steps: 1000)
    if outcome.ending != :halted { panic("stopped at {outcome.at}: {outcome.ending}") }
    Console.print("{outcome.registers[4]}, {outcome.costs.recovery_cycles} cycles of recovery")
  }
}
```

Run it with `stet run`, and it prints:

```text
number(42), 0 cycles of recovery
number(1), 12 cycles of recovery
```

`stet run` doesn't optimize. For long runs, use `stet build`, and then run tmp/main.

The demo is a larger example. It moves a load in a loop, shows how often a store has to overwrite it
before that stops paying, and prints the loop's profile. To see it, run
`stet build demo/main.stet -o tmp/demo && tmp/demo` in the package's own folder.

## Running a program
`run(code, edit memory, arguments, options, max_steps)` runs program bytes, and changes `memory` in
place. It puts the arguments in r1, r2 and so on, and panics if there are more than 31. You can
leave out the last three parameters, but give `max_steps` for code that may never end. If the bytes
are malformed, `run` fails with `BadProgram` before anything runs. Otherwise it returns an
`Outcome`.

| Field | What it holds |
|-|-|
| `ending` | `:halted`, `:out_of_steps` or `:trapped(trap)`. A trap is `:bad_load(address)`, `:bad_store(address)`, `:used_mark(fault)` or `:ran_off_end` |
| `at` | The index of the instruction where it stopped |
| `registers` | Each is `:number(n)` or `:marked(fault)`. A fault has the failed load's index and address |
| `costs` | The cycles and the checks, as Timing describes |

`Options` describes the processor.

| Option | Default | Meaning |
|-|-|-|
| `memory_base` | 0x1000 | The address of memory's first byte. Any address outside memory is bad |
| `table_entries` | 8 | The size of the alias table, from 1 to 31 |
| `load_delay` | 4 | The stall, in cycles, for reading a value straight after its load |
| `recovery_penalty` | 10 | The cycles that a check loses by jumping |

`assemble` turns text into program bytes. A compiler can skip it, and pass `Instruction` records to
`encode`, which is in local/earlyload/instruction. `decode` reads them back.

## Instructions
There are 32 registers of 64 bits. r0 is always 0, and can't be a destination. An instruction is
eight bytes: the opcode, the registers `d`, `a` and `b`, and a signed, little-endian, 32-bit
constant `c`. Unused fields have to be 0. A target is an instruction's index, in `c`.

In assembly, a target is always a label, and `b+c` can be written as `r2`, `-8` or `r2+0x10`. A
comment runs from `;` to the end of its line, which is LF or CR LF.

| Opcodes | Assembly | Effect | With a marked operand |
|-|-|-|-|
| 01, 02 | `halt`, `nop` | | |
| 10–18 | `add sub mul and or xor shl shr sar` `d, a, b+c` | Wraps. Shift counts are modulo 64 | Marks `d` |
| 20–23 | `ld1 ld2 ld4 ld8` `d, [b+c]` | Loads, or traps on a bad address | Traps |
| 28–2b | `lde1 lde2 lde4 lde8` `d, [b+c]` | Loads early and gives `d` a table entry, or marks `d` on a bad address | Marks `d` |
| 30–33 | `st1 st2 st4 st8` `[b+c], a` | Stores and removes each entry that shares a byte, or traps on a bad address | Traps |
| 40 | `jmp target` | Jumps | |
| 41–44 | `beq bne blt bltu` `a, b, target` | Compares and jumps | Traps |
| 50 | `chk a, target` | Jumps to recovery unless `a` has an entry | Recovers |
| 51 | `chk.clr a, target` | The same, and frees the entry | Recovers |
| 52 | `bmark a, target` | A branch on the mark alone | Recovers |
| 53 | `resume target` | Jumps, and ends recovery | |

Accesses are little-endian and needn't be aligned, and loads extend with zeros. Writing a register
frees its entry, and a full table evicts its oldest.

Check the register that was loaded, since a value computed from it has no entry. `bmark` can test a
computed value for the faults of several loads at once. It doesn't ask the table, so it isn't enough
for a load that was moved past a store.

A check vouches for the bytes that were loaded, and not for their address. If the address came from
another early load, check that one first, and have its recovery code redo both.

## Timing
Instructions issue in order, one a cycle. One that reads a loaded register, even a check, stalls
until the value arrives.

A *clear* is an `xor` or a `sub` whose two sources are the same register, and whose constant is 0,
such as `xor r3, r3, r3` or `sub r4, r3, r3`. It writes 0 in one cycle, and isn't a read of its
source, so it never stalls or hides delay. If it writes another register, the source keeps its value
and its entry, and its load arrives when it would have. Nothing else is a clear, not even `and` or
`mul` with 0.

Like all arithmetic, **a clear of a marked register marks its destination.** To zero a register
whose early load may have failed, write `xor r3, r0, r0`, which doesn't wait either.

| In `costs` | Meaning |
|-|-|
| `cycles` | `instructions + stall_cycles + penalty_cycles` |
| `hidden_cycles` | The part of each early load's delay that had passed when its register was first read |
| `recovery_cycles` | The part of `cycles` after a failed check, up to and including the next `resume` |
| `passed_checks` | How many `chk`, `chk.clr` and `bmark` instructions fell through |
| `recoveries` | How many jumped, by cause: `marked`, `overwritten`, `evicted` or `unwatched` |

`hidden_cycles` is the stalling that's avoided, compared with having each load just before its use.
It's added up load by load, and a stall for one load hides the delay of the others in flight, so it
can be more than `cycles`. It leaves out what checks and recovery cost. For the net gain, compare
the `cycles` of the two programs, as demo/ does.

## Profiles
A profile says which loads to put back, and what spoiled them. `run_profiled` takes and refuses the
same inputs as `run`, and returns a `Profile` with the outcome, however the run ends. This program
profiles the first example's second run, and can replace src/main.stet in the same project.

```stet
import local/earlyload { run_profiled }
import local/earlyload/assembler { assemble }

const source = """
          lde8 r3, [r1]
          st8  [r2], r0
          chk  r3, reload
  back:   add  r4, r3, 1
          halt
  reload: ld8  r3, [r1]
          resume back
  """

fn main() {
  var memory = List.filled(16, u8(0))
  (_, profile) = run_profiled(assemble(source), edit memory, [0x1000, 0x1000], max_steps: 1000)
  Console.print("{profile}")
}
```

It prints:

```text
Loads
at      kind  runs  stall  failed  unread  hidden  recovery
 0     early     1      3       0       0       1        12
 5  ordinary     1      3       -       -       -         -

Checks
at  passed  jumped
 2       0       1

Recoveries
check        cause  load  culprit  count  cycles
    2  overwritten     0        1      1      12
```

Instructions are named by index, from 0. Start with the first row of Recoveries, which is the
dearest. Here check 2 jumped once, because store 1 overwrote what load 0 had read, and that cost 12
cycles. Then find the load's own row. It hid 1 cycle and caused 12 of recovery, so it belongs back
below the store. A load that often fails or goes unread is spending a cycle for nothing each time.

A compiler reads the same rows as data:

| In `profile` | A row for each | Fields |
|-|-|-|
| `loads` | load that ran, even if it trapped, in order of index | `at`, `is_early`, `runs` and `stall_cycles`. An early load also has `failed`, `unread`, `hidden_cycles` and `recovery_cycles`, which are otherwise 0 |
| `checks` | `chk`, `chk.clr` and `bmark` that ran, in order of index | `at`, `passed` and `jumped` |
| `recoveries` | blame that occurred, with the most cycles first | `count`, `cycles` and `blame`, which has `check`, `cause`, `load` and `culprit` |

| `cause` | `load` | `culprit` |
|-|-|-|
| `:marked` | The one in the mark's fault, however far the mark traveled | none |
| `:overwritten` | The one that made the entry | The store that removed it, and not any later one |
| `:evicted` | The one that made the entry | The early load that pushed it out |
| `:unwatched` | none | none |

- Recovery rows that tie go by check, then by cause in that order, then by load and then by culprit.
- An early load has *failed* if it left a mark, whether its address was bad or marked.
- It's *unread* if it succeeded, but its register was written again, or the run ended, before
  anything read it. A check is a read, and a clear isn't.
- An instruction that waits for two loads charges its whole stall to the one that arrives last.
- Each recovery cycle belongs to the latest jump to recovery. A stall in recovery code is in that
  jump's `cycles`, and also in the `stall_cycles` of the load that it waited for.

## Speed
`run` starts by interpreting the program. After about 50,000 instructions, it records the paths
through the program's loops and replays them, which is usually faster and gives the same answers. In
an optimized build, most loops take 1 to 4 ns an instruction, or more if they miss the host's cache.

Some programs gain less, or nothing:
- A loop whose stores overwrite its early loads at random can take about three times as long for
  each instruction as one whose stores seldom do.
- A loop with too many paths to record is mostly interpreted, and can be about a fifth slower than
  interpreting alone. That happens when a store often hits any of 11 or more loads in flight.
- Large programs of many small loops have been measured at up to twice the time that interpreting
  them would take.

Even so, a long run is no slower than a profiled one, and doesn't slow down as it goes on. A
profiled run is always interpreted, and takes a few seconds at most for 100 million instructions of
an ordinary loop.

A short run allocates nothing. A long one takes four bytes for each of the program's instructions,
and up to about 1 MB for what it records. A profiled run takes about 90 bytes for each of the
program's instructions and the room for its rows, however long it is.

## What's proved
The package defines a plain processor, which runs one instruction at a time and takes no shortcuts.
**`run` is proved to give exactly that processor's ending, registers, memory and costs,** for every
program, memory and option, however long the run and whichever parts of it are replayed.

These rules are proved of each of that processor's instructions, and so of the whole of every run:
- A store removes every entry that it overlaps, and only a new early load into a register gives it
  an entry again. `chk` and `chk.clr` always recover if the entry is gone, however it was lost.
  Otherwise they pass, and the register holds what a load of those bytes would read now. `bmark`
  jumps exactly when its register is marked, so it can pass a value that was overwritten.
- A store, a branch or an ordinary load that reads a mark traps, and leaves the registers and memory
  as they were. The result of arithmetic is marked exactly when an operand is. r0 stays 0.
- Early loads and arithmetic never trap. An early load from a bad or marked address marks its
  register, and a mark can only trap an instruction that reads it. But even a clear passes a mark
  on, so a failed load can still lead to a trap after a clear has thrown its value away.
- An entry stays until its register is written, `chk.clr` frees it, a store overlaps it, or an early
  load finds the table full and this entry was loaded first. The table never holds more than
  `table_entries`.
- `cycles` is the sum of the instructions, stalls and penalties. No cost is negative, and
  `recovery_cycles` is at least the penalties and at most `cycles`.
- An early load hides delay at most once. What it hides is no more than the cycles between it and
  its first read, and leaves out whatever that read still had to wait for it.
- A clear takes one cycle, with no stall and no hidden delay. It writes 0, or its source's mark if
  there is one, and frees its destination's entry. Every other register keeps its value, its entry
  and the cycle in which it arrives, and stays unread if it was.

These are proved of `run_profiled`, however long the run and however it ends:
- It accepts the same bytes as `run`, and gives the same outcome and memory. It ends if it has
  `max_steps`, and can only panic as `run` can.
- The rows' stalls, hidden cycles, passed checks and recoveries of each cause, and the recovery
  rows' cycles, sum exactly to the run's costs.
- Each recovery row's `count` is exactly how often its check jumped with that cause, load and
  culprit.
- A row's culprit ran after its load and before its check, and the load still had its entry when the
  culprit ran. If the culprit is a store, it overlapped the loaded bytes, and didn't trap. If it's
  an early load, it found the table full, and that entry was the oldest.

These are proved too:
- `run` accepts exactly the bytes that `decode` does, and runs the instructions that `decode`
  returns. If it refuses them, memory is untouched.
- A run with `max_steps` always ends, and if it runs out of steps, it has run exactly that many.
- Nothing in a run is out of bounds, and the interpreter allocates nothing. Only two things can make
  `run` panic, and both are checked at run time: more than 31 arguments, and a count that overflows,
  which should take 2^46 instructions or more. That figure is worked out by hand, and isn't proved.
- `assemble` gives the same bytes or the same mistake as the slower, careful assembler that it falls
  back on. No input makes the assembler or the decoder panic.

## What's only tested
The proofs can't show that the plain processor is the one that this page describes. It shares its
table of opcodes with the real one, and spells out the arithmetic in the same way. So tests compare
runs with a second model that shares no code with either, on examples and on random programs.
- That model checks the opcodes, the numbers that instructions compute, which way a branch goes,
  which fault a mark carries, which cause a recovery is counted under, and the exact timing.
- It also checks the rest of a profile: which row each cycle goes to, which load a `:marked` row
  names, the figures in each load's and check's own row, the order of the rows, and that no row is
  missing or repeated.
- Other tests check how a profile prints, and that the assembler's syntax and messages are the
  intended ones.
- They also check that `decode` refuses the right programs for the right reasons, and undoes
  `encode`.

Speed and memory use are only measured, and nothing proves that a loop gets replayed. One test times
some 80 loops whose stores often hit their early loads. It fails if any is slower than its profiled
run, gets slower as it runs, or takes over twice as long as a loop that's interpreted.
