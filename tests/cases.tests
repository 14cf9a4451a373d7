// A run's inputs, and the ways to run them that the tests compare.

import ../core { Core }
import ../earlyload { Options, Outcome, Profile, Value, run, run_profiled }
import ../program { Program }
import ../tracer { Policy, run_traced }
import ./model { profile_model }

pub const never_trace = Policy { warm_up: 1 << 50 }
pub const eager = Policy { warm_up: 0, warm_up_passes: 0, price: 0, cached_size: 0 }

pub data Case {
  code: List<u8>,
  memory: List<u8>,
  options: Options = Options {},
  max_steps: Size,
  more_arguments: List<u64> = [],
}

// The first argument points to memory.
fn Case.arguments(self) -> List<u64> { [@options.memory_base] + @more_arguments }

// Each way to run a case also returns the memory that it leaves.

pub fn Case.run(self) -> (Outcome, List<u8>) {
  var memory = @memory
  outcome = run(@code, edit memory, @arguments(), @options, @max_steps)
  (outcome, memory)
}

pub fn Case.run_with(self, policy: Policy) -> (Outcome, List<u8>) {
  var memory = @memory, processor = Core(@arguments(), @options)
  (ending, costs) = run_traced(edit processor, Program(@code), edit memory, @max_steps, policy)

  var registers = [Value.number(0); 32]
  for index in 0..32 { registers[index] = processor.registers.value(u8(index)) }
  at = processor.progress.at
  (Outcome { ending: ending else :out_of_steps, at, registers, costs }, memory)
}

pub fn Case.run_on_model(self) -> (Outcome, List<u8>) {
  (outcome, memory, _) = @profile_on_model()
  (outcome, memory)
}

pub fn Case.profile(self) -> (Outcome, List<u8>, Profile) {
  var memory = @memory
  (outcome, profile) = run_profiled(@code, edit memory, @arguments(), @options, @max_steps)
  (outcome, memory, profile)
}

pub fn Case.profile_on_model(self) -> (Outcome, List<u8>, Profile) {
  var memory = @memory
  (outcome, profile) = profile_model(@code, edit memory, @arguments(), @options, @max_steps)
  (outcome, memory, profile)
}

// Expects an ordinary run and a profiled one to give the model's answers, and returns the outcome.
pub fn Case.expect_agreement(self) -> Outcome {
  (outcome, memory, profile) = @profile_on_model()
  expect @run() == (outcome, memory)
  expect @profile() == (outcome, memory, profile)
  outcome
}
