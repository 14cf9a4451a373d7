// Writes the assembly for a loop that has checks.

// A program that runs until it's out of steps, and the memory that it expects.
pub data Job { source: Text, memory: List<u8> }

// The address of memory's first byte, with the default options.
pub const base = 0x1000

// A loop's text, and the recovery code that will follow it.
pub data Writer { body: Text = "", recovery: Text = "", checks: Int = 0 }

pub fn Writer.add(edit self, lines: [Str]) {
  for line in lines { @body.add("{line}\n") }
}

// Adds a check, whose recovery runs `reload` and then goes back to just after it.
pub fn Writer.check(edit self, register: Int, reload: Str, mnemonic: Str = "chk.clr") {
  @checks += 1
  @body.add("{mnemonic} r{register}, fix{@checks}\nback{@checks}:\n")
  @recovery.add("fix{@checks}: {reload}\nresume back{@checks}\n")
}

pub fn Writer.source(self) -> Text { "{@body}{@recovery}" }

// The source of a loop that runs the body as r1 steps through a table at the start of memory, over
// and over. A pass only starts if r1 is less than `end` bytes into memory.
pub fn Writer.table_loop(self, stride: Int, end: Int) -> Text {
  start = "start: add r1, r0, {base}\nadd r2, r0, {base + end}\n"
  "{start}next:\n{@body}add r1, r1, {stride}\nbltu r1, r2, next\njmp start\n{@recovery}"
}
