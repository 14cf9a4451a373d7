// An invented processor that lets code load values before it knows that they're safe or current.
// README.md describes its instructions and its timing.

pub module

must only panic explicitly

import ./alias_table
import ./core { Core }
import ./counting { count_overflowed }
import ./instruction { Register, is_program, register_count }
import ./pipeline
import ./plain/counts { counts_of }
import ./plain/machine { Machine }
import ./plain/sums { adds_up }
import ./plain/timeline { Timeline }
import ./profile
import ./profiler { profile_run }
import ./program { Program }
import ./registers
import ./tracer { run_traced }

pub type BadProgram = instruction.BadProgram
pub type Blame = profile.Blame
pub type Capacity = alias_table.Capacity
pub type Cause = pipeline.Cause
pub type CheckRow = profile.CheckRow
pub type Costs = pipeline.Costs
pub type Ending = core.Ending
pub type Fault = registers.Fault
pub type LoadRow = profile.LoadRow
pub type Options = core.Options
pub type Profile = profile.Profile
pub type Recoveries = pipeline.Recoveries
pub type RecoveryRow = profile.RecoveryRow
pub type Trap = core.Trap
pub type Value = registers.Value

pub data Outcome {
  ending: Ending,
  at: Int,  // The index of the instruction that halted or trapped, or else of the next one.
  registers: [Value; register_count],
  costs: Costs,
}

// Runs program bytes from their first instruction, with the arguments in r1, r2 and so on. Stores
// change `memory` in place. Give `max_steps` for a program that may never end.
pub fn run(
  code: [u8],
  edit memory: [u8],
  arguments: [u64] = [],
  options: Options = Options {},
  max_steps: Size? = none,
) -> Outcome fails BadProgram {
  require arguments.size < register_count
  claim never panics except [count_overflowed]
  claim terminates
  claim succeeds == is_program(code)
  claim if fails { memory == old memory }

  // Every answer is the plain machine's, and proved.stet has the rules that it keeps.
  claim if Program.new(code) returns accepted {
    succeeds
      and is_outcome_of(
        result,
        memory,
        Machine.new(old memory, arguments, options).after(accepted, max_steps else Int.max_value()),
      )
  }

  program = Program(code)
  var processor = Core(arguments, options)
  (ending, costs) = run_traced(edit processor, program, edit memory, max_steps else Int.max_value())
  outcome_of(processor, ending, costs)
}

// Does what `run` does, more slowly, and also says which instructions the costs came from.
pub fn run_profiled(
  code: [u8],
  edit memory: [u8],
  arguments: [u64] = [],
  options: Options = Options {},
  max_steps: Size? = none,
) -> (Outcome, Profile) fails BadProgram {
  require arguments.size < register_count
  claim never panics except [count_overflowed]
  claim terminates
  claim succeeds == is_program(code)
  claim if fails { memory == old memory }
  claim if succeeds { adds_up(result.1, counts_of(result.0.costs)) }

  // The outcome is the plain machine's, and so the same as an ordinary run's.
  claim if Program.new(code) returns accepted {
    succeeds
      and is_outcome_of(
        result.0,
        memory,
        Machine.new(old memory, arguments, options).after(accepted, max_steps else Int.max_value()),
      )
  }

  // Each recovery row is what the plain machine's steps show, and proved.stet says what that means.
  claim if Program.new(code) returns accepted {
    start = Machine.new(old memory, arguments, options)
    succeeds
      and Timeline { start, program: accepted }.bears_out(result.1, max_steps else Int.max_value())
  }

  program = Program(code)
  var processor = Core(arguments, options)
  steps = max_steps else Int.max_value()
  (ending, found) = profile_run(edit processor, program, edit memory, options, steps)
  (outcome_of(processor, ending, processor.costs()), found)
}

// A program that could have gone on has run out of steps.
inline fn outcome_of(processor: Core, ending: Ending?, costs: Costs) -> Outcome {
  var values = [Value.number(0); register_count]
  for index in 0..register_count { values[index] = processor.registers.value(u8(index)) }

  Outcome { ending: ending else :out_of_steps, at: processor.progress.at, registers: values, costs }
}

spec fn is_outcome_of(outcome: Outcome, memory: [u8], plain: Machine) -> Bool {
  outcome.ending == (plain.ending else :out_of_steps)
    and outcome.at == plain.cpu.at
    and (every register: Register { outcome.registers[register] == plain.cpu.value(register) })
    and counts_of(outcome.costs) == plain.cpu.costs
    and memory == plain.memory
}
