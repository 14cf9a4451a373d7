// Tests the rules of speed in NOTES.md. It times loops whose stores often hit their early loads,
// and panics if one is too slow. test/overlaps.sh builds it with optimization, and runs it.

import random { Rng }
import ../assembler { assemble }
import ../bench/support/frequent_hits { passing_load, pointer_histogram, scattered_loads }
import ../bench/support/kernels { Kernel, Recipe }
import ../bench/support/stopwatch { Stopwatch }
import ../bench/support/writer { Job }
import ../earlyload { Capacity, Costs, Options, run, run_profiled }

// Some of a run's costs, which show that it didn't gain its speed by skipping work.
data Answer { cycles: Int, passed_checks: Int, overwritten: Int }

data Trial {
  title: Text,
  job: Job,
  table_entries: Capacity = 31,
  steps: Size = 100_000_000,
  runs: Size = 1,  // A short run is repeated, or a busy machine would be kinder to it.
  is_profiled: Bool = false,
  answer: Answer? = none,
}

fn answer_of(costs: Costs) -> Answer {
  overwritten = costs.recoveries.overwritten
  Answer { cycles: costs.cycles, passed_checks: costs.passed_checks, overwritten }
}

// Returns the nanoseconds that an instruction took.
fn Trial.time(self) -> F64 {
  var stopwatch = Stopwatch {}
  for _ in 0..@runs { @run_once(edit stopwatch) }
  stopwatch.nanoseconds_each(@runs * @steps)
}

fn Trial.run_once(self, edit stopwatch: Stopwatch) {
  (code, options) = (assemble(@job.source), Options { table_entries: @table_entries })
  var memory = copy @job.memory
  outcome = stopwatch.time(() => {
    if @is_profiled {
      run_profiled(code, edit memory, [], options, max_steps: @steps).0
    } else {
      run(code, edit memory, [], options, max_steps: @steps)
    }
  })

  if outcome.ending != :out_of_steps { panic("the loop should never end") }
  if @answer is some(answer) and answer != answer_of(outcome.costs) { panic("the costs are wrong") }
}

// A shared machine's speed comes and goes, so a trial that misses is timed again, beside the other.
const max_rounds = 8

// Panics unless an instruction takes at most `factor` times as long as in another trial.
fn Trial.keep_up_with(self, other: Trial, factor: F64) {
  for _ in 0..max_rounds {
    (own_time, other_time) = (@time(), other.time())
    times = "{own_time.to_fixed(1)} ns, against {other_time.to_fixed(1)} ns"
    Console.print("{@title.pad_end(52)}{times} for {other.title}")
    if own_time <= factor * other_time { return }
  }

  panic("the last loop above is too slow")
}

fn Trial.profiled(self) -> Trial {
  Trial { ..self, title: "a profiled run", steps: @steps / 4, is_profiled: true }
}

// This has far too many states to trace, so it shows the interpreter's speed on such loops.
fn eleven_loads() -> Trial {
  Trial { title: "11 loads", job: scattered_loads(11), steps: 5_000_000 }
}

// A store here hits up to 1,024 sets of entries, each of which has a trace. A replay that tried
// those in turn would take about 20 times as long as the interpreter.
fn time_loops_with_many_variants() {
  var rng = random.new(2027)
  trials: List<Trial> = [
    Trial {
      title: "10 loads",
      job: scattered_loads(10),
      answer: Answer { cycles: 192_582_820, passed_checks: 9_260_678, overwritten: 9_258_282 },
    },
    Trial { title: "9 loads", job: scattered_loads(9) },
    Trial {
      title: "10 loads, for a billion steps",
      job: scattered_loads(10),
      steps: 1_000_000_000,
      answer: Answer { cycles: 1_925_876_780, passed_checks: 92_599_739, overwritten: 92_587_678 },
    },
    Trial {
      title: "8 loads and 8 entries",
      job: scattered_loads(8),
      table_entries: 8,
      answer: Answer { cycles: 190_902_630, passed_checks: 9_091_841, overwritten: 9_090_263 },
    },
    Trial { title: "7 loads and 8 entries", job: scattered_loads(7), table_entries: 8 },
    Trial {
      title: "4 loads and 8 entries",
      job: scattered_loads(4),
      table_entries: 8,
      answer: Answer { cycles: 183_342_430, passed_checks: 8_332_057, overwritten: 8_334_243 },
    },
    Trial { title: "a histogram of 2 values", job: pointer_histogram(10, 2, edit rng) },
    Trial { title: "a histogram of 32 values", job: pointer_histogram(10, 32, edit rng) },
  ]

  for trial in trials { trial.keep_up_with(eleven_loads(), 1.5) }
}

// Draws how often the stores hit, and the size of the table.
fn draw_loops(edit rng: Rng) -> List<Trial> {
  var loops = List<(Text, Job)>()
  for loads in 1..=22 {
    for bits in [rng.between(1, 2), rng.between(3, 6)] {
      stores = if rng.chance(0.6) { 1 } else { rng.between(1, min(1 << bits, 8) - 1) }
      title = "{loads} loads, {stores} in {1 << bits} hit"
      loops.push((title, scattered_loads(loads, bits, stores)))
    }
  }

  for loads in 2..=14 {
    for values in [rng.between(2, 4), rng.between(5, 64)] {
      loops.push(("{loads} counts of {values}", pointer_histogram(loads, values, edit rng)))
    }
  }

  for kernel in Kernel.all {
    for scale in 0..3 {
      overlap = rng.float()
      recipe = Recipe { kernel, style: :early, scale, memory_size: 1 << 20, overlap }
      loops.push(("{kernel} at scale {scale}, {overlap.to_fixed(2)} hit", recipe.job(edit rng)))
    }
  }

  loops.map(((title, job)) => {
    table_entries = if rng.chance(0.5) { 31 } else { rng.between(1, 31) }
    Trial { title: "{title}, {table_entries} entries", job, table_entries, steps: 8_000_000 }
  })
}

fn time_drawn_loops() {
  var rng = random.new(2027)
  for trial in draw_loops(edit rng) {
    trial.keep_up_with(trial.profiled(), 1.0)
    trial.keep_up_with(Trial { ..trial, title: "a short run", steps: 1_000_000, runs: 5 }, 1.3)
    trial.keep_up_with(eleven_loads(), 2.0)
  }
}

fn main() {
  time_drawn_loops()
  time_loops_with_many_variants()

  close_keys = Trial { title: "close keys", job: passing_load(), steps: 8_000_000 }
  close_keys.keep_up_with(close_keys.profiled(), 1.0)
}
