// Times a profiled run of each kernel, and checks that it ends as an ordinary run does.

import random
import ../assembler { assemble }
import ../earlyload { run, run_profiled }
import ./support/kernels { Kernel, Recipe }
import ./support/stopwatch { Stopwatch }

const steps = 100_000_000

fn time_profile(recipe: Recipe) {
  var rng = random.new(2027)
  var job = recipe.job(edit rng)
  code = assemble(job.source)
  var ordinary_memory = copy job.memory
  ordinary = run(code, edit ordinary_memory, max_steps: steps)

  var stopwatch = Stopwatch {}
  (outcome, profile) = stopwatch.time(() => run_profiled(code, edit job.memory, max_steps: steps))
  seconds = stopwatch.elapsed.float_seconds()
  if outcome != ordinary or job.memory != ordinary_memory { panic("profiling changed the run") }

  recoveries = "{outcome.costs.recoveries.total()} recoveries in {profile.recoveries.size} rows"
  Console.print("{recipe.kernel.name.pad_end(16)}{seconds.to_fixed(1)} s, with {recoveries}")
}

fn main() {
  for kernel in Kernel.all {
    time_profile(Recipe { kernel, style: :early, scale: 2, memory_size: 4 << 20, overlap: 0.2 })
  }
}
