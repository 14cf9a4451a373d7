// Times a compiler writer's sweep: each kernel in both forms, with three rates of overlap and three
// sizes of table. The answers go to standard output, and the times to standard error.

import random
import ../assembler { assemble }
import ../earlyload { Options, run }
import ./support/digest { digest }
import ./support/kernels { Kernel, Recipe, Style }
import ./support/stopwatch { Stopwatch }

const steps = 15_000_000

fn time_run(recipe: Recipe, options: Options) -> Stopwatch {
  var rng = random.new(2027)
  var job = recipe.job(edit rng)
  code = assemble(job.source)

  var stopwatch = Stopwatch {}
  outcome = stopwatch.time(() => run(code, edit job.memory, [], options, max_steps: steps))
  Console.print("{outcome} {digest(job.memory)}")
  stopwatch
}

fn main() {
  Log.line("ns an instruction, at 0%, 1% and 20% overlap, each with 2, 8 and 31 entries")
  var total = 0s
  for kernel in Kernel.all {
    for style in Style.all {
      var row = "{kernel} {style}".pad_end(24)
      for down, overlap in [0.0, 0.01, 0.2] {
        for across, table_entries in [2, 8, 31] {
          scale = (down + across + 1) % 3
          memory_size = [1, 4, 16][(2 * down + across) % 3] << 20
          recipe = Recipe { kernel, style, scale, memory_size, overlap }
          stopwatch = time_run(recipe, Options { table_entries })
          row.add(stopwatch.nanoseconds_each(steps).to_fixed(1).pad_start(5))
          total += stopwatch.elapsed
        }
      }

      Log.line("{row}")
    }
  }

  Log.line("the sweep took {total}")
}
