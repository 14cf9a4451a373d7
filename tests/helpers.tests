import random { Rng }
import ../assembler { assemble }
import ../earlyload { Options, Outcome, run }
import ../instruction { Instruction }

// 64 bytes at 0x1000, each of which holds its own offset.
pub fn counting_memory() -> List<u8> { List.filled_by(64, offset => u8(offset)) }

pub fn assemble_lines(lines: [Str]) -> List<u8> { assemble(lines.join("\n")) }

// Runs the lines on a counting memory.
pub fn run_lines(lines: [Str], arguments: [u64] = [], options: Options = Options {}) -> Outcome {
  var memory = counting_memory()
  run(assemble_lines(lines), edit memory, arguments, options, max_steps: 1000)
}

// Turns arithmetic into a clear, or sometimes into what only its constant keeps from being one.
pub fn likely_clear(edit rng: Rng, arithmetic: Instruction) -> Instruction {
  Instruction {
    ..arithmetic,
    op: if rng.chance(0.5) { :bit_xor } else { :subtract },
    right: arithmetic.left,
    constant: if rng.chance(0.8) { 0 } else { i32.wrap(1 << rng.below(32)) },
  }
}
