// Counts cycles. Instructions issue in order, one in each cycle, and an instruction that reads a
// loaded register stalls until the value arrives. Timing never changes a program's results.

import ./registers { Cycle }

// How many checks jumped to recovery code, for each cause.
pub data Recoveries {
  marked: Int = 0,
  overwritten: Int = 0,
  evicted: Int = 0,
  // The register didn't hold an early load's value, or chk.clr freed its entry.
  unwatched: Int = 0,
}

pub fn Recoveries.total(self) -> Int { @marked + @overwritten + @evicted + @unwatched }

pub data Costs {
  cycles: Int = 0,  // The sum of the next three.
  instructions: Int = 0,
  stall_cycles: Int = 0,
  penalty_cycles: Int = 0,

  // The part of each early load's delay that had passed when its register was first read.
  hidden_cycles: Int = 0,

  // The part of `cycles` that came after a failed check, up to and including the next resume.
  recovery_cycles: Int = 0,

  passed_checks: Int = 0,
  recoveries: Recoveries = Recoveries {},
}

pub type Cause = marked | overwritten | evicted | unwatched

pub type Pipeline {
  load_delay: u16,
  recovery_penalty: u16,
  pub readonly cycles: Cycle = 0,
  pub readonly instructions: Int = 0,
  hidden_cycles: Int = 0,
  recovery_cycles: Int = 0,  // Leaves out the recovery that's under way.
  recovering_since: Cycle? = none,
  passed_checks: Int = 0,
  recoveries: Recoveries = Recoveries {},
}

pub fn Pipeline.new(load_delay: u16, recovery_penalty: u16) -> Pipeline {
  Pipeline { load_delay, recovery_penalty }
}

pub fn Pipeline.costs(self) -> Costs {
  tested claim result.cycles == result.instructions + result.stall_cycles + result.penalty_cycles

  penalty_cycles = @recoveries.total() * @recovery_penalty
  Costs {
    cycles: @cycles,
    instructions: @instructions,
    stall_cycles: @cycles - @instructions - penalty_cycles,
    penalty_cycles,
    hidden_cycles: @hidden_cycles,
    recovery_cycles: @recovery_cycles + (@cycles - (@recovering_since else @cycles)),
    passed_checks: @passed_checks,
    recoveries: @recoveries,
  }
}

// Waits for an instruction's operands to arrive, and spends its cycle.
pub inline fn Pipeline.issue(edit self, arrival: Cycle) {
  @cycles = max(@cycles, arrival) + 1
  @instructions += 1
}

// When the number will arrive, if the instruction that has just issued is a load.
pub inline fn Pipeline.load_arrival(self) -> Cycle { @cycles + @load_delay }

// Notes that the instruction which is about to issue is the first to read an early load's number.
pub inline fn Pipeline.hide_delay(edit self, arrival: Cycle) {
  @hidden_cycles += @load_delay - max(arrival - @cycles, 0)
}

pub inline fn Pipeline.pass_check(edit self) { @passed_checks += 1 }

pub inline fn Pipeline.start_recovery(edit self, cause: Cause) {
  match cause {
    :marked => @recoveries.marked += 1
    :overwritten => @recoveries.overwritten += 1
    :evicted => @recoveries.evicted += 1
    :unwatched => @recoveries.unwatched += 1
  }

  if @recovering_since is none { @recovering_since = @cycles }
  @cycles += @recovery_penalty
}

pub inline fn Pipeline.end_recovery(edit self) {
  if @recovering_since.take() is some(since) { @recovery_cycles += @cycles - since }
}
