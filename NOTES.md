# Notes

## Open questions
SPEC.md is a brief, so the instruction set and the timing are this project's own. These choices are
the ones that the owner may want to change.

- **What is a "use" of a marked value?** Storing it, branching on it, or taking it as the address of
  a store or an ordinary load. Arithmetic, an early load through it, and halting with it in a
  register aren't uses.
- **Is delay "hidden" if the load later needs recovery?** Yes. Recovery pays for the load again, and
  that is charged to recovery, so the two figures can be set against each other.
- **Is one load's delay "hidden" while the processor stalls for another?** Yes, so rule 5 speaks only
  of waiting for that same load. Counting only cycles that ran instructions would give a smaller
  figure. REVIEWS.md has an example.
- **Should a check fail if the load's address came from an early load that's now stale?** It
  doesn't. Each load in a chain needs its own check, and rule 1 is about the bytes that were loaded.
- **Should a lone CR end a line of assembly?** It doesn't, so a comment runs on past one.
- **What does a check do on a value that was computed from an early load?** It recovers, since the
  table only vouches for the loaded register. Check that register, or use `bmark` if only faults
  matter.

## Rules that must always hold
1. My check always takes the recovery path if a store overlapped the early load, or if its table
   entry was evicted. If it passes, the register holds what a load would read now.
2. A marked value is never stored as ordinary data, and no arithmetic washes a mark off.
3. My early load from a bad address causes no trap if its value goes unused.
4. I don't pay for recovery without a cause: a store to other bytes leaves my entry alone, and
   nothing is evicted while the table has room.
5. The costs add up: every cycle is an instruction, a stall or a recovery penalty, and delay that
   was waited for is never reported as hidden.
6. No program bytes can crash my program, or touch anything but the memory that I passed in.
7. My results and costs never depend on whether a loop was interpreted or replayed from a trace, and
   a run that doesn't end sooner stops after exactly `max_steps` instructions.

## Other rules
- A store removes an entry that it overlaps even if it writes the same value.
- If both operands are marked, the result keeps the fault of the first.
- An early load that fails takes no table entry, has no delay and hides none.
- An instruction that traps is counted, and changes neither the registers nor memory. Earlier stores
  stay done. An access is bad if any one of its bytes is outside memory.
- Addresses wrap at 2^64.
- Recovery doesn't nest: the first `resume` ends it, and so does the end of the run. Outside
  recovery, `resume` is a plain jump. A stall after the `resume`, even for a value that recovery
  code loaded, is an ordinary stall.
