// What the tests share. They write a small program as one text, in which a slash also ends a line.

import ../assembler { assemble }
import ../earlyload { Options, Outcome, Profile, run, run_profiled }

// Each byte holds its own offset.
pub fn counting_memory(size: Size = 64) -> List<u8> { List.filled_by(size, offset => u8(offset)) }

pub fn code_of(source: Str) -> List<u8> { assemble(source.replace("/", "\n")) }

// Runs a small program on a counting memory.
pub fn outcome_of(source: Str, arguments: [u64] = [], options: Options = Options {}) -> Outcome {
  var memory = counting_memory()
  run(code_of(source), edit memory, arguments, options, max_steps: 1000)
}

const zeros_after_41: List<u8> = [u8(41)] + List.filled(31, u8(0))

// Profiles a small program, and expects an ordinary run to end the same way.
pub fn run_both(
  source: Str,
  arguments: [u64] = [],
  options: Options = Options {},
  max_steps: Size? = 2_000_000,
  memory: [u8] = zeros_after_41,
) -> (Outcome, Profile) {
  code = code_of(source)
  var profiled_memory = copy memory, ordinary_memory = copy memory
  (outcome, profile) = run_profiled(code, edit profiled_memory, arguments, options, max_steps)
  expect outcome == run(code, edit ordinary_memory, arguments, options, max_steps)
  expect profiled_memory == ordinary_memory
  (outcome, profile)
}
