// Turns an instruction into a trace's action, by running it on the real processor and seeing what
// happened. So the traces have no rules of their own for timing, eviction or checks.

part proofs/recorder

import ./core { Core, Ending }
import ./instruction { Instruction, Op, Register }
import ./liveness { Survey }
import ./plain/history { records, takes_turn, turn_of }
import ./plain/machine { Machine }
import ./plain/shapes { shape_is_well_formed }
import ./program { Program }
import ./register_set { RegisterSet, has }
import ./traces { Action, Guard, Kind, Traces, action_limit }

// How an instruction went, of the ways that depend on its numbers.
pub data Turn {
  is_taken: Bool = false,       // For a branch.
  has_failed: Bool = false,     // For a load, whether its address was bad.
  watched: RegisterSet = 0,     // For a store, the entries that it had to test.
  overlapped: RegisterSet = 0,  // Those of them that it removed.
}

// Runs the next instruction, and adds its action if it needs one. Returns none if the program goes
// on. `point` is the latest point.
pub fn record_step(
  edit traces: Traces,
  point: u32,
  edit core: Core,
  program: Program,
  edit memory: [u8],
) -> Ending? {
  spec before = old traces
  spec machine = (old core).machine(old core.progress, old memory, none)
  require core.progress.at < program.size
  proved require before.is_right()
  proved require before.program() == program and before.history.end.machine == machine
  proved require machine.cpu.has_zero() and before.actions.size < action_limit
  proved require not needs_point(program.instruction(machine.cpu.at), machine.cpu.at)
    or before.is_at(point, before.history.end)
  claim core.machine(core.progress, memory, result) == machine.step(program)
  claim traces.extends(before, 1) and (result is not none or traces.history.may_link)
  claim result is not none or traces.history.end == before.history.end.step(program)

  at = core.progress.at
  next = program.instruction(at)
  marked_operand = first_marked_operand(core, next)

  ending = core.run_for(program, edit memory, 1)
  prove core.machine(core.progress, memory, ending) == machine.step(program)
  if ending is not none { return ending }
  if not needs_action(next, at) {
    traces.pass()
    return none
  }

  if marked_operand is some(marked) {
    proof records_mark(machine, traces.survey(), next)
    traces.add_action(Action { kind: :copy_mark, dest: next.dest, left: marked }, Guard {})
    return none
  }

  turn = match next.op.form {
    :branch => Turn { is_taken: core.progress.at != at + 1 }
    :load => Turn { has_failed: core.registers.is_marked(next.dest) }
    :store => {
      watched = traces.points.key_at(point).aliases.watched
      Turn { watched, overlapped: watched & ~core.aliases.watched() }
    }
    else => Turn {}
  }

  proof if next.op.form == :store {
    shape_is_well_formed(traces.shape_at(point), machine.cpu, traces.survey())
  }

  prove every each: Register {
    has(core.aliases.watched(), each) == machine.step(program).cpu.table.is_watched(each)
  }

  proof records_work(machine, traces.survey(), next, turn)
  (dest, left, right) = (next.dest, next.left, next.right)
  traces.add_action(
    Action { kind: kind_of(next.op, turn), dest, left, right, constant: next.constant },
    Guard { point, watched: turn.watched, overlapped: turn.overlapped },
  )

  none
}

fn first_marked_operand(core: Core, next: Instruction) -> Register? {
  if core.registers.is_marked(next.left) { return next.left }
  if core.registers.is_marked(next.right) { next.right } else { none }
}

// Each instruction that has a guard needs a point, and so does the jump that closes a loop.
pub fn needs_point(next: Instruction, at: Size) -> Bool {
  match next.op.form {
    :load | :store | :branch => true
    :jump | :check => next.op != :resume and next.constant <= at
    :bare | :arithmetic => false
  }
}

pub fn needs_action(next: Instruction, at: Size) -> Bool {
  match next.op.form {
    :arithmetic | :load | :store => true
    :branch => next.constant != at + 1
    :bare | :jump | :check => false
  }
}

pub fn kind_of(op: Op, turn: Turn) -> Kind {
  require op.form is :arithmetic | :load | :store | :branch

  match op {
    :add => :add
    :subtract => :subtract
    :multiply => :multiply
    :bit_and => :bit_and
    :bit_or => :bit_or
    :bit_xor => :bit_xor
    :shift_left => :shift_left
    :shift_right => :shift_right
    :shift_right_signed => :shift_right_signed
    :load1 => :load1
    :load2 => :load2
    :load4 => :load4
    :load8 => :load8
    :early1 => if turn.has_failed { :failed1 } else { :early1 }
    :early2 => if turn.has_failed { :failed2 } else { :early2 }
    :early4 => if turn.has_failed { :failed4 } else { :early4 }
    :early8 => if turn.has_failed { :failed8 } else { :early8 }
    :store1 => if turn.watched != 0 { :watched1 } else { :store1 }
    :store2 => if turn.watched != 0 { :watched2 } else { :store2 }
    :store4 => if turn.watched != 0 { :watched4 } else { :store4 }
    :store8 => if turn.watched != 0 { :watched8 } else { :store8 }
    :if_equal => if turn.is_taken { :equal } else { :not_equal }
    :if_not_equal => if turn.is_taken { :not_equal } else { :equal }
    :if_less => if turn.is_taken { :less } else { :not_less }
    :if_less_unsigned => if turn.is_taken { :below } else { :not_below }
    else => panic("this instruction has no action")
  }
}
