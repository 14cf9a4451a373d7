// An invented processor that lets code load values before it knows that they're safe or current.
// README.md describes its instructions and its timing.

pub module

import ./alias_table
import ./core { Core }
import ./instruction { register_count }
import ./pipeline
import ./program { Program }

pub type BadProgram = instruction.BadProgram
pub type Capacity = alias_table.Capacity
pub type Costs = pipeline.Costs
pub type Ending = core.Ending
pub type Fault = core.Fault
pub type Options = core.Options
pub type Recoveries = pipeline.Recoveries
pub type Trap = core.Trap
pub type Value = core.Value

pub data Outcome {
  ending: Ending,
  at: Int,  // The index of the instruction that halted or trapped, or else of the next one.
  registers: [Value; register_count],
  costs: Costs,
}

// Runs program bytes from their first instruction, with the arguments in r1, r2 and so on. Stores
// change `memory` in place. Give `max_steps` for a program that may never end.
pub fn run(
  code: [u8],
  edit memory: [u8],
  arguments: [u64] = [],
  options: Options = Options {},
  max_steps: Size? = none,
) -> Outcome fails BadProgram {
  require arguments.size < register_count

  program = Program(code)
  var processor = Core(arguments, options)
  ending = run_to_end(edit processor, program, edit memory, max_steps)
  Outcome { ending, at: processor.at, registers: processor.registers, costs: processor.costs() }
}

fn run_to_end(
  edit processor: Core,
  program: Program,
  edit memory: [u8],
  max_steps: Size?,
) -> Ending {
  proved require processor.is_current(memory)
  claim never allocates

  var steps = 0
  while steps != max_steps {
    // This is why a check can trust the table, at any point of any program.
    invariant processor.is_current(memory)

    if processor.step(program, edit memory) is some(ending) { return ending }
    steps += 1
  }

  :out_of_steps
}
