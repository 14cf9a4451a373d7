# Notes

## Open questions
None.

## Rules that must always hold
1. My `chk` or `chk.clr` always takes the recovery path if a store overlapped the early load, or if
   its table entry was evicted. If it passes, the register holds what a load would read now. My
   `bmark` jumps exactly when its register is marked.
2. A marked value is never stored as ordinary data, and no arithmetic washes a mark off, without
   exception. A clear keeps its source's mark, and `xor r3, r0, r0` zeroes a register at the same
   cost.
3. My early load from a bad address causes no trap if its value goes unused.
4. I don't pay for recovery without a cause: a store to other bytes leaves my entry alone, and
   nothing is evicted while the table has room.
5. The costs add up: every cycle is an instruction, a stall or a recovery penalty, and the part of a
   load's delay that's still to come at its first read is never reported as hidden.
6. No program bytes can crash my program, or touch anything but the memory that I passed in.
7. My results and costs never depend on whether a loop was interpreted or replayed from a trace, and
   a run that doesn't end sooner stops after exactly `max_steps` instructions.
8. Profiling never changes my run: the ending, where it stopped, the registers, memory and costs are
   those of an ordinary run, however long.
9. The profile adds up. Its stalls, hidden cycles, passed checks, recoveries of each cause and the
   recovery rows' cycles sum exactly to the run's costs.
10. Nothing is blamed wrongly. A store named as culprit really overlapped the bytes of the load
    named with it, after that load and before that check.
11. A clear never stalls, and never adds a hidden cycle. A clear is an `xor` or a `sub` whose two
    sources are the same register, and whose constant is 0.
12. My long ordinary run is never slower than a profiled run of the same input.
13. My loop doesn't get slower, instruction for instruction, the longer it runs.

## Other rules
- A clear isn't a read of its source, so an early load whose value reaches only clears goes unread.
  It does carry its source's mark, with the same fault, and still takes one cycle.
- A marked value is "used" by storing it, branching on it, or taking it as the address of a store or
  an ordinary load. Arithmetic, an early load through it, and halting with it in a register aren't
  uses.
- Delay is hidden even if the load later needs recovery. Recovery pays for the load again, and that
  is charged to recovery, so the two figures can be set against each other.
- A stall for one load hides the delay of the others in flight.
- A check doesn't fail because the load's address came from an early load that's now stale. Each
  load in a chain needs its own check, and rule 1 is about the bytes that were loaded.
- `chk` and `chk.clr` recover on a value that was computed from an early load, since the table only
  vouches for the loaded register.
- A lone CR doesn't end a line of assembly, so a comment runs on past one.
- A 32nd argument panics, in an ordinary run or a profiled one.
- A store removes an entry that it overlaps even if it writes the same value.
- If both operands are marked, the result keeps the fault of the first.
- An early load that fails takes no table entry, has no delay and hides none.
- An instruction that traps is counted, and changes neither the registers nor memory. Earlier stores
  stay done. An access is bad if any one of its bytes is outside memory.
- Addresses wrap at 2^64.
- Recovery doesn't nest: the first `resume` ends it, and so does the end of the run. Outside
  recovery, `resume` is a plain jump. A stall after the `resume`, even for a value that recovery
  code loaded, is an ordinary stall.
- A `bmark` that jumps starts a recovery like any check, so with no `resume` the rest of the run is
  charged to recovery.
- In a profile, an instruction that waits for two loads charges its whole stall to the one that
  arrives last. An instruction that traps has still read its operands, and a load that traps has run.
- Each recovery cycle belongs to the latest jump to recovery. If a check jumps during a recovery, its
  own stall and cycle belong to the earlier jump, and its penalty and what follows to the new one.
- Whatever removed an entry stays its culprit, for every check until the register is written again,
  even if a later store hits the same bytes.
- A profile's counts are exact, and its memory grows only with the program and the rows. A hundred
  million instructions of an ordinary loop take a few seconds at most.
