// Counts cycles. Instructions issue in order, one in each cycle, and an instruction that reads a
// loaded register stalls until the value arrives. Timing never changes a program's results.

import ./counting { count_overflowed, minus, plus }
import ./plain/counts { Counts, counts_of }
import ./registers { Cycle }

// How many checks jumped to recovery code, for each cause.
pub data Recoveries {
  marked: Int = 0,
  overwritten: Int = 0,
  evicted: Int = 0,
  // The register didn't hold an early load's value, or chk.clr freed its entry.
  unwatched: Int = 0,
}

pub fn Recoveries.total(self) -> Int {
  plus(plus(@marked, @overwritten), plus(@evicted, @unwatched))
}

pub data Costs {
  cycles: Int = 0,  // The sum of the next three.
  instructions: Int = 0,
  stall_cycles: Int = 0,
  penalty_cycles: Int = 0,

  // The part of each early load's delay that had passed when its register was first read.
  hidden_cycles: Int = 0,

  // The part of `cycles` that came after a failed check, up to and including the next resume.
  recovery_cycles: Int = 0,

  passed_checks: Int = 0,
  recoveries: Recoveries = Recoveries {},
}

// A profile breaks ties in this order.
pub type Cause = marked | overwritten | evicted | unwatched

// The part of the processor that every instruction changes.
pub data Progress {
  at: Size = 0,  // The index of the next instruction.
  cycles: Cycle = 0,
  instructions: Int = 0,
}

// Waits for an instruction's operands to arrive, and spends its cycle.
pub inline fn Progress.issue(edit self, arrival: Cycle = 0) {
  @cycles = plus(max(@cycles, arrival), 1)
  @instructions = plus(@instructions, 1)
}

pub type Pipeline {
  pub readonly load_delay: u16,
  pub readonly recovery_penalty: u16,
  hidden_cycles: Int = 0,
  recovery_cycles: Int = 0,  // Leaves out the recovery that's under way.
  recovering_since: Cycle? = none,
  passed_checks: Int = 0,
  recoveries: Recoveries = Recoveries {},
}

pub fn Pipeline.new(load_delay: u16, recovery_penalty: u16) -> Pipeline {
  Pipeline { load_delay, recovery_penalty }
}

// The stalls are whatever is left over. The plain machine counts each one, and has to agree.
pub spec fn Pipeline.counts(self, now: Progress) -> Counts {
  (marked, overwritten) = (@recoveries.marked, @recoveries.overwritten)
  (evicted, unwatched) = (@recoveries.evicted, @recoveries.unwatched)
  penalty_cycles = (marked + overwritten + evicted + unwatched) * @recovery_penalty
  Counts {
    instructions: now.instructions,
    cycles: now.cycles,
    stall_cycles: now.cycles - now.instructions - penalty_cycles,
    penalty_cycles,
    hidden_cycles: @hidden_cycles,
    recovery_cycles: @recovery_cycles + now.cycles - (@recovering_since else now.cycles),
    passed_checks: @passed_checks,
    marked,
    overwritten,
    evicted,
    unwatched,
  }
}

pub fn Pipeline.costs(self, now: Progress) -> Costs {
  claim counts_of(result) == @counts(now)

  penalty_cycles = @recoveries.total().checked_mul(@recovery_penalty) else count_overflowed()
  Costs {
    cycles: now.cycles,
    instructions: now.instructions,
    stall_cycles: minus(minus(now.cycles, now.instructions), penalty_cycles),
    penalty_cycles,
    hidden_cycles: @hidden_cycles,
    recovery_cycles: plus(@recovery_cycles, now.cycles - (@recovering_since else now.cycles)),
    passed_checks: @passed_checks,
    recoveries: @recoveries,
  }
}

pub inline fn Pipeline.load_arrival(self, issued_at: Cycle) -> Cycle {
  plus(issued_at, @load_delay)
}

// Notes the first read of an early load's number.
pub inline fn Pipeline.hide_delay(edit self, arrival: Cycle, wanted_at: Cycle) {
  @hidden_cycles = plus(@hidden_cycles, @hidden_delay(arrival, wanted_at))
}

// The part of a load's delay that has passed when its number is wanted.
pub inline fn Pipeline.hidden_delay(self, arrival: Cycle, wanted_at: Cycle) -> Int {
  @load_delay - wait_for(arrival, wanted_at)
}

pub inline fn wait_for(arrival: Cycle, wanted_at: Cycle) -> Int { max(arrival - wanted_at, 0) }

pub inline fn Pipeline.pass_check(edit self) { @passed_checks = plus(@passed_checks, 1) }

pub inline fn Pipeline.start_recovery(edit self, edit now: Progress, cause: Cause) {
  match cause {
    :marked => @recoveries.marked = plus(@recoveries.marked, 1)
    :overwritten => @recoveries.overwritten = plus(@recoveries.overwritten, 1)
    :evicted => @recoveries.evicted = plus(@recoveries.evicted, 1)
    :unwatched => @recoveries.unwatched = plus(@recoveries.unwatched, 1)
  }

  if @recovering_since is none { @recovering_since = now.cycles }
  now.cycles = plus(now.cycles, @recovery_penalty)
}

pub fn Pipeline.is_recovering(self) -> Bool { @recovering_since is not none }

pub fn Pipeline.set_recovering(edit self, is_recovering: Bool, now: Cycle) {
  @end_recovery(now)
  if is_recovering { @recovering_since = now }
}

pub inline fn Pipeline.end_recovery(edit self, ended_at: Cycle) {
  if @recovering_since.take() is some(since) {
    @recovery_cycles = plus(@recovery_cycles, ended_at - since)
  }
}
