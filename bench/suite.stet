// Times a compiler's test suite: many generated programs with few loops, each of which is assembled
// or encoded once and run on 20 small memories. The answers go to standard output, and the times to
// standard error.

import random { Rng }
import ../assembler { assemble }
import ../earlyload { run }
import ../instruction { decode, encode }
import ./support/digest { digest }
import ./support/stopwatch { Stopwatch }

const program_count = 10_000
const memory_size = 4096

// r1 points to memory, r2 counts a loop's passes, r3 holds an address, and the rest hold values.
data Generator { rng: Rng, body: Text = "", recovery: Text = "", size: Int = 0 }

fn Generator.add(edit self, line: Str) {
  @body.add("  {line}\n")
  @size += 1
}

fn Generator.value(edit self) -> Text { "r{4 + @rng.below(20)}" }
fn Generator.width(edit self) -> Int { 1 << @rng.below(4) }

fn Generator.address(edit self) -> Text {
  if @rng.chance(0.8) { return "[r1+{@rng.below(256)}]" }
  @add("and r3, {@value()}, 0x7ff")
  "[r3+{0x1000 + @rng.below(2040)}]"
}

fn Generator.simple_work(edit self, count: Int) {
  operations: [Str; 10] = ["add", "add", "sub", "mul", "and", "or", "xor", "shl", "shr", "sar"]
  for _ in 0..count {
    match @rng.below(10) {
      0 | 1 => @add("ld{@width()} {@value()}, {@address()}")
      2 | 3 => @add("st{@width()} {@address()}, {@value()}")
      else => {
        operand = if @rng.chance(0.5) { @value() } else { "{@rng.below(1000)}" }
        @add("{operations[@rng.below(10)]} {@value()}, {@value()}, {operand}")
      }
    }
  }
}

// Moves up to four loads above other work. A few have bad addresses, which recovery replaces.
fn Generator.early_loads(edit self) {
  var reloads = List<Text>()
  for lane in 0..1 + @rng.below(4) {
    (width, address) = (@width(), "[r1+{@rng.below(256)}]")
    @add("lde{width} r{24 + lane}, {if @rng.chance(0.05) { "[0]" } else { address }}")
    reloads.push("ld{width} r{24 + lane}, {address}")
  }

  @simple_work(1 + @rng.below(8))
  for lane, reload in reloads {
    label = @size
    @add("chk.clr r{24 + lane}, fix{label}")
    @add("back{label}: add {@value()}, {@value()}, r{24 + lane}")
    @recovery.add("fix{label}: {reload}\n  resume back{label}\n")
    @size += 2
  }
}

fn Generator.statement(edit self) {
  branches: [Str; 4] = ["beq", "bne", "blt", "bltu"]
  label = "l{@size}"
  match @rng.below(100) {
    0 | 1 => {
      @add("add r2, r0, {2 + @rng.below(15)}\n{label}:")
      @early_loads()
      @add("sub r2, r2, 1")
      @add("bne r2, r0, {label}")
    }
    2..=29 => {
      @add("{branches[@rng.below(4)]} {@value()}, {@value()}, {label}")
      @simple_work(1 + @rng.below(5))
      @body.add("{label}:\n")
    }
    30..=54 => @early_loads()
    else => @simple_work(1 + @rng.below(6))
  }
}

fn generate(seed: u64) -> Text {
  var generator = Generator { rng: random.new(seed) }
  size = 50 + generator.rng.below(1930)
  while generator.size < size { generator.statement() }
  "{generator.body}  halt\n{generator.recovery}"
}

fn main() {
  var rng = random.new(2027), memory = List.filled(memory_size, u8(0))
  memories = List.filled_by(20, _ => rng.bytes(memory_size))
  arguments = [u64(0x1000)] + List.filled_by(22, _ => rng.next())

  var assembling = Stopwatch {}, encoding = Stopwatch {}, running = Stopwatch {}, instructions = 0
  for index in 0..program_count {
    source = generate(u64(index))
    code = if index % 2 == 0 {
      assembling.time(() => assemble(source))
    } else {
      program = decode(assemble(source))
      encoding.time(() => encode(program))
    }

    for turn, start in memories {
      memory.copy_from(start)
      outcome = running.time(() => run(code, edit memory, arguments, max_steps: 1_000_000))
      instructions += outcome.costs.instructions
      if turn == index % 20 { Console.print("{outcome} {digest(memory)}") }
    }
  }

  (assembled, encoded, ran) = (assembling.elapsed, encoding.elapsed, running.elapsed)
  Log.line("assembling {assembled}, encoding {encoded}, running {ran}")
  Log.line("the suite took {assembled + encoded + ran}, for {instructions} instructions")
}
