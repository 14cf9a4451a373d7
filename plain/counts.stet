// Costs as exact numbers, which proofs can add and subtract.

import ../pipeline { Cause, Costs }

pub spec data Counts {
  instructions: Int = 0,
  cycles: Int = 0,
  stall_cycles: Int = 0,
  penalty_cycles: Int = 0,
  hidden_cycles: Int = 0,
  recovery_cycles: Int = 0,
  passed_checks: Int = 0,
  marked: Int = 0,
  overwritten: Int = 0,
  evicted: Int = 0,
  unwatched: Int = 0,
}

pub spec fn counts_of(costs: Costs) -> Counts {
  Counts {
    instructions: costs.instructions,
    cycles: costs.cycles,
    stall_cycles: costs.stall_cycles,
    penalty_cycles: costs.penalty_cycles,
    hidden_cycles: costs.hidden_cycles,
    recovery_cycles: costs.recovery_cycles,
    passed_checks: costs.passed_checks,
    marked: costs.recoveries.marked,
    overwritten: costs.recoveries.overwritten,
    evicted: costs.recoveries.evicted,
    unwatched: costs.recoveries.unwatched,
  }
}

pub spec fn one_recovery(cause: Cause) -> Counts {
  match cause {
    :marked => Counts { marked: 1 }
    :overwritten => Counts { overwritten: 1 }
    :evicted => Counts { evicted: 1 }
    :unwatched => Counts { unwatched: 1 }
  }
}

pub spec fn Counts.plus(self, other: Counts) -> Counts {
  Counts {
    instructions: @instructions + other.instructions,
    cycles: @cycles + other.cycles,
    stall_cycles: @stall_cycles + other.stall_cycles,
    penalty_cycles: @penalty_cycles + other.penalty_cycles,
    hidden_cycles: @hidden_cycles + other.hidden_cycles,
    recovery_cycles: @recovery_cycles + other.recovery_cycles,
    passed_checks: @passed_checks + other.passed_checks,
    marked: @marked + other.marked,
    overwritten: @overwritten + other.overwritten,
    evicted: @evicted + other.evicted,
    unwatched: @unwatched + other.unwatched,
  }
}

pub spec fn Counts.minus(self, other: Counts) -> Counts { @plus(other.times(-1)) }

pub spec fn Counts.times(self, factor: Int) -> Counts {
  Counts {
    instructions: @instructions * factor,
    cycles: @cycles * factor,
    stall_cycles: @stall_cycles * factor,
    penalty_cycles: @penalty_cycles * factor,
    hidden_cycles: @hidden_cycles * factor,
    recovery_cycles: @recovery_cycles * factor,
    passed_checks: @passed_checks * factor,
    marked: @marked * factor,
    overwritten: @overwritten * factor,
    evicted: @evicted * factor,
    unwatched: @unwatched * factor,
  }
}
