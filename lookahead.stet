// Spots loads that walk an array of pointers or indexes, so that a replay can have the host's cache
// fetch what later passes will point to. That's only a hint, so a wrong guess changes no answer.

import ./core { Core }
import ./instruction { Instruction, Op, register_count }
import ./program { Program }

// How far ahead to look, in instructions. It's enough to cover a read from main memory.
const lead = 400

// Planning reads the whole loop for each load in it, so longer loops go without.
const max_loop_size = 256

type Shift = Int where 0 <= it < 64

// Turns eight bytes of the array into the offset in memory that their first item refers to.
data Formula { shift: Shift = 0, mask: u64, offset: u64 = 0 }

fn Formula.apply(self, bytes: u64) -> u64 { ((bytes <<% @shift) & @mask) +% @offset }

// `distance` is from the load's base register to the offset of the item that's looked at.
pub type Lookahead { distance: u64, formula: Formula }

pub inline fn Lookahead.target(self, pointer: u64, memory: [u8]) -> Int? {
  Int.wrap(@formula.apply(try memory.le64(Int.wrap(pointer +% @distance))))
}

// Plans for the load that the core is about to run, unless its targets are within `min_spread`
// bytes.
pub fn plan_lookahead(core: Core, program: Program, memory: [u8], min_spread: Int) -> Lookahead? {
  body = try loop_from(core.progress.at, program)
  load = body[0]
  strides = strides_in(body)
  stride = try strides[load.right]
  formula = try find_formula(body, strides, core)

  first = u64.wrap(load.constant) -% core.memory_base
  pointer = core.registers.number(load.right)
  var targets = List<Size>()
  for pass in 0..32 {
    sample = Lookahead { distance: first +% stride *% u64(pass), formula }.target(pointer, memory)
    if sample is some(target) and 0 <= target < memory.size { targets.push(target) }
  }

  if (try targets.max()) - (try targets.min()) <= min_spread { return none }
  Lookahead { distance: first +% stride *% u64(lead.ceil_div(body.size)), formula }
}

// One pass of the innermost loop around an instruction, from there, as if no branch were taken.
fn loop_from(at: Size, program: Program) -> List<Instruction>? {
  claim if result is some(body) { 0 < body.size <= program.size }

  var top = 0, size = 0
  for last in at..min(at + max_loop_size, program.size) {
    invariant size == 0 or (0 <= top <= at < top + size <= program.size)

    closing = program.instruction(last)
    target = Int(closing.constant)
    is_loop =
      closing.op.form.has_target and closing.op != :resume and last - max_loop_size < target <= at
    if is_loop and (size == 0 or target > top) { (top, size) = (target, last + 1 - target) }
  }

  if size == 0 { return none }
  List.filled_by(size, index => program.instruction(top + (at - top + index) % size))
}

type Strides = [u64?; register_count]

// How much each register grows from the start of one pass to the next, if that's always the same.
fn strides_in(body: [Instruction]) -> Strides {
  // First find the counters, which only have constants added to them.
  var counters: Strides = [0; register_count]
  for step in body {
    if not step.op.form.has_dest { continue }
    is_count = step.left == step.dest and step.right == 0
    counters[step.dest] = if is_count {
      add_or_subtract(step, counters[step.dest], u64.wrap(step.constant))
    } else {
      none
    }
  }

  var strides = counters
  for step in body {
    if counters[step.dest] is not none { continue }
    strides[step.dest] = if step.op == :shift_left and step.right == 0 {
      strides[step.left].map(stride => stride <<% (step.constant & 63))
    } else {
      add_or_subtract(step, strides[step.left], strides[step.right])
    }
  }

  strides
}

fn add_or_subtract(step: Instruction, left: u64?, right: u64?) -> u64? {
  match step.op {
    :add => (try left) +% (try right)
    :subtract => (try left) -% (try right)
    else => none
  }
}

// Follows the number that the first instruction loads, until it's used as an address.
fn find_formula(body: [Instruction], strides: Strides, core: Core) -> Formula? {
  require body.size > 0

  var formulas: [Formula?; register_count] = [none; register_count]
  formulas[body[0].dest] = Formula { mask: loaded_bits(body[0].op) }
  for step in body[1..] {
    constant = u64.wrap(step.constant)
    if step.op.form is :load | :store and formulas[step.right] is some(formula) {
      return formula.then(:add, constant -% core.memory_base)
    }

    formulas[step.dest] = if formulas[step.left] is some(left) and strides[step.right] == 0 {
      left.then(step.op, core.registers.number(step.right) +% constant)
    } else if formulas[step.right] is some(right) and strides[step.left] == 0 and step.op == :add {
      right.then(:add, core.registers.number(step.left) +% constant)
    } else {
      none
    }
  }

  none
}

fn Formula.then(self, op: Op, operand: u64) -> Formula? {
  match op {
    :add => Formula { ..self, offset: @offset +% operand }
    :bit_and if @offset == 0 => Formula { ..self, mask: @mask & operand }
    :shift_left => @shifted(Int(operand & 63))
    :multiply if operand.is_power_of_two() => @shifted(operand.trailing_zeros())
    else => none
  }
}

fn Formula.shifted(self, count: Size) -> Formula? {
  if @shift + count >= 64 { return none }
  Formula { shift: @shift + count, mask: @mask <<% count, offset: @offset <<% count }
}

table loaded_bits(op: Op) -> u64 {
  :load1 or :early1 => 0xff
  :load2 or :early2 => 0xffff
  :load4 or :early4 => 0xffff_ffff
  else              => u64.max_value()
}
