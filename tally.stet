// Costs as a row of numbers, so that traces can add and subtract them.

import ./counting { count_overflowed, minus }
import ./pipeline { Costs, Recoveries }
import ./plain/counts { Counts, counts_of }

const counter_count = 11

pub type Tally { counters: [Int; counter_count] }

pub spec fn Tally.counts(self) -> Counts { counts_in(@counters) }

spec fn counts_in(counters: [Int]) -> Counts {
  require counters.size == counter_count

  Counts {
    instructions: counters[0],
    cycles: counters[1],
    stall_cycles: counters[2],
    penalty_cycles: counters[3],
    hidden_cycles: counters[4],
    recovery_cycles: counters[5],
    passed_checks: counters[6],
    marked: counters[7],
    overwritten: counters[8],
    evicted: counters[9],
    unwatched: counters[10],
  }
}

pub fn Tally.new(costs: Costs = Costs {}) -> Tally {
  claim result.counts() == counts_of(costs)

  Tally {
    counters: [
      costs.instructions,
      costs.cycles,
      costs.stall_cycles,
      costs.penalty_cycles,
      costs.hidden_cycles,
      costs.recovery_cycles,
      costs.passed_checks,
      costs.recoveries.marked,
      costs.recoveries.overwritten,
      costs.recoveries.evicted,
      costs.recoveries.unwatched,
    ],
  }
}

pub fn Tally.instructions(self) -> Int { @counters[0] }

pub fn Tally.minus(self, other: Tally) -> Tally {
  claim result.counts() == @counts().minus(other.counts())

  var counters = @counters
  for k in 0..counter_count { counters[k] = minus(counters[k], other.counters[k]) }
  Tally { counters }
}

// A sum of tallies. Some are negative, so a partial sum can be far larger than the whole.
pub type Total { counters: [i128; counter_count] = [0; counter_count] }

pub spec fn Total.counts(self) -> Counts { counts_in(@counters) }

pub fn Total.new() -> Total {
  claim result.counts() == Counts {}

  Total {}
}

pub fn Total.add(edit self, tally: Tally, times: Int = 1) {
  claim @counts() == (old self).counts().plus(tally.counts().times(times))

  for k in 0..counter_count {
    @counters[k] = @counters[k].checked_add(i128(tally.counters[k]) * times) else count_overflowed()
  }
}

pub fn Total.costs(self) -> Costs {
  claim counts_of(result) == @counts()

  var counters = [0; counter_count]
  for k in 0..counter_count { counters[k] = Int.of(@counters[k]) else count_overflowed() }
  Costs {
    instructions: counters[0],
    cycles: counters[1],
    stall_cycles: counters[2],
    penalty_cycles: counters[3],
    hidden_cycles: counters[4],
    recovery_cycles: counters[5],
    passed_checks: counters[6],
    recoveries: Recoveries {
      marked: counters[7],
      overwritten: counters[8],
      evicted: counters[9],
      unwatched: counters[10],
    },
  }
}
