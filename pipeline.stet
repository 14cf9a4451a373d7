// Counts cycles. Instructions issue in order, one in each cycle, and an instruction that reads a
// loaded register stalls until the value arrives. Timing never changes a program's results.

import ./instruction { Register, register_count }

// How many checks jumped to recovery code, for each cause.
pub data Recoveries {
  marked: Int = 0,
  overwritten: Int = 0,
  evicted: Int = 0,
  // The register didn't hold an early load's value, or chk.clr freed its entry.
  unwatched: Int = 0,
}

pub fn Recoveries.total(self) -> Int { @marked + @overwritten + @evicted + @unwatched }

pub data Costs {
  cycles: Int = 0,  // The sum of the next three.
  instructions: Int = 0,
  stall_cycles: Int = 0,
  penalty_cycles: Int = 0,

  // The part of each early load's delay that had passed when its register was first read.
  hidden_cycles: Int = 0,

  // The part of `cycles` that came after a failed check, up to and including the next resume.
  recovery_cycles: Int = 0,

  passed_checks: Int = 0,
  recoveries: Recoveries = Recoveries {},
}

pub type Cause = marked | overwritten | evicted | unwatched
pub type LoadKind = ordinary | early

// A load whose register hasn't been read yet.
data Load { kind: LoadKind, arrival: Int }

pub type Pipeline {
  load_delay: u16,
  recovery_penalty: u16,
  unread: [Load?; register_count] = [none; register_count],
  recovering_since: Int? = none,
  counted: Costs = Costs {},  // Leaves out the recovery that's under way.
}
  claim @counted.cycles == @counted.instructions + @counted.stall_cycles + @counted.penalty_cycles

pub fn Pipeline.new(load_delay: u16, recovery_penalty: u16) -> Pipeline {
  Pipeline { load_delay, recovery_penalty }
}

pub fn Pipeline.costs(self) -> Costs {
  claim result.cycles == result.instructions + result.stall_cycles + result.penalty_cycles

  since = @recovering_since else return @counted
  Costs { ..@counted, recovery_cycles: @counted.recovery_cycles + (@counted.cycles - since) }
}

// Waits for an instruction's operands, and spends its cycle.
pub inline fn Pipeline.issue(edit self, left: Register, right: Register) {
  wanted_at = @counted.cycles
  @wait_for(left, wanted_at)
  @wait_for(right, wanted_at)
  @counted.instructions += 1
  @counted.cycles += 1
}

inline fn Pipeline.wait_for(edit self, register: Register, wanted_at: Int) {
  load = @unread[register] else return
  @unread[register] = none
  if load.kind == :early {
    @counted.hidden_cycles += @load_delay - max(load.arrival - wanted_at, 0)
  }

  stall = max(load.arrival - @counted.cycles, 0)
  @counted.stall_cycles += stall
  @counted.cycles += stall
}

// Notes that the instruction which has just issued is a load.
pub fn Pipeline.start_load(edit self, dest: Register, kind: LoadKind) {
  @unread[dest] = Load { kind, arrival: @counted.cycles + @load_delay }
}

// Notes that a register has a new value, so nothing will wait for an earlier load into it.
pub fn Pipeline.cancel_load(edit self, dest: Register) { @unread[dest] = none }

pub fn Pipeline.pass_check(edit self) { @counted.passed_checks += 1 }

pub fn Pipeline.start_recovery(edit self, cause: Cause) {
  match cause {
    :marked => @counted.recoveries.marked += 1
    :overwritten => @counted.recoveries.overwritten += 1
    :evicted => @counted.recoveries.evicted += 1
    :unwatched => @counted.recoveries.unwatched += 1
  }

  if @recovering_since is none { @recovering_since = @counted.cycles }
  @counted.penalty_cycles += @recovery_penalty
  @counted.cycles += @recovery_penalty
}

pub fn Pipeline.end_recovery(edit self) {
  if @recovering_since.take() is some(since) { @counted.recovery_cycles += @counted.cycles - since }
}
