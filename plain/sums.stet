// What it means for a profile to add up. Only proofs use it.

import ../pipeline { Cause }
import ../profile { CheckRow, LoadRow, Profile, RecoveryRow }
import ./counts { Counts }

pub spec fn adds_up(profile: Profile, costs: Counts) -> Bool {
  sums_of(profile.loads, profile.checks, profile.recoveries) == itemized(costs)
}

// The costs that a profile breaks down.
pub spec fn itemized(costs: Counts) -> Counts {
  Counts { ..costs, instructions: 0, cycles: 0, penalty_cycles: 0 }
}

pub spec fn sums_of(loads: [LoadRow], checks: [CheckRow], recoveries: [RecoveryRow]) -> Counts {
  Counts {
    stall_cycles: loads.sum(row => row.stall_cycles),
    hidden_cycles: loads.sum(row => row.hidden_cycles),
    recovery_cycles: recoveries.sum(row => row.cycles),
    passed_checks: checks.sum(row => row.passed),
    marked: jumps(recoveries, :marked),
    overwritten: jumps(recoveries, :overwritten),
    evicted: jumps(recoveries, :evicted),
    unwatched: jumps(recoveries, :unwatched),
  }
}

spec fn jumps(recoveries: [RecoveryRow], cause: Cause) -> Int {
  recoveries.sum(row => if row.blame.cause == cause { row.count } else { 0 })
}
