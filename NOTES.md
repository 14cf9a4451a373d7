# Notes

## Rules that must always hold
1. My `chk` or `chk.clr` always takes the recovery path if a store overlapped the early load, even
   with the same value, or if its table entry was evicted. If it passes, the register holds what a
   load of those bytes would read now. My `bmark` jumps exactly when its register is marked.
2. A marked value is never stored as ordinary data, and no arithmetic washes a mark off.
3. My early load from a bad address causes no trap if its value goes unused. To use a value is to
   store it, branch on it, or take it as the address of a store or an ordinary load. Arithmetic, an
   early load through it, and halting with it in a register aren't uses.
4. I don't pay for recovery without a cause: a store to other bytes leaves my entry alone, and
   nothing is evicted while the table has room.
5. The costs add up: every cycle is an instruction, a stall or a recovery penalty, and the part of a
   load's delay that's still to come at its first read is never reported as hidden.
6. No program bytes can crash my program, or touch anything but the memory that I passed in.
7. My results and costs never depend on whether a loop was interpreted or replayed from a trace, and
   a run that doesn't end sooner stops after exactly `max_steps` instructions.
8. Profiling never changes my run: the ending, where it stopped, the registers, memory and costs are
   those of an ordinary run, however long.
9. The profile's counts are exact, and add up. Its stalls, hidden cycles, passed checks, recoveries
   of each cause and the recovery rows' cycles sum exactly to the run's costs.
10. Nothing is blamed wrongly. A store named as culprit really overlapped the bytes of the load
    named with it, after that load and before that check.
11. A clear, which is an `xor` or a `sub` whose two sources are the same register and whose constant
    is 0, takes one cycle and isn't a read of its source. So it never stalls, and never adds a
    hidden cycle. It still carries its source's mark, with the same fault, and `xor r3, r0, r0`
    zeroes a register at the same cost.
12. My long ordinary run is never slower than a profiled run of the same input.
13. My loop doesn't get slower, instruction for instruction, the longer it runs.

## Other rules
- Addresses wrap at 2^64, and an access is bad if any one of its bytes is outside memory.
- If both operands are marked, the result keeps the fault of the first.
- An early load that fails takes no table entry, has no delay and hides none.
- Delay is hidden even if the load later needs recovery. Recovery pays for the load again, and that
  is charged to recovery, so the two figures can be set against each other.
- An instruction that traps is counted and has read its operands, but it changes neither the
  registers nor memory. Earlier stores stay done.
- Recovery starts when any check jumps, even a `bmark`, and doesn't nest. It lasts until the first
  `resume`, or else to the end of the run. Outside recovery, `resume` is only a jump. A stall after
  the `resume`, even for a value that recovery code loaded, is an ordinary stall.
- If a check jumps during a recovery, a profile charges the check's own stall and cycle to the
  earlier jump, and its penalty and what follows to the new one.
- Whatever removed an entry stays its culprit, for every check until the register is written again.
- A profile of a hundred million instructions of an ordinary loop takes a few seconds at most.
