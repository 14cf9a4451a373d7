// Turns an instruction into a trace's action, by running it on the real processor and seeing what
// happened. So the rules for timing, eviction and checks are written only there.

import ./core { Core, Ending }
import ./instruction { Instruction, Op }
import ./program { Program }
import ./traces { Action, Guard, Kind, Traces }

// Runs the next instruction, and adds its action if it needs one. `point` is the latest point.
pub fn record_step(
  edit traces: Traces,
  point: u32,
  edit core: Core,
  program: Program,
  edit memory: [u8],
) -> Ending {
  at = core.progress.at
  next = program.instruction(at)
  marked = if core.registers.is_marked(next.left) { next.left } else { next.right }
  reads_mark = core.registers.is_marked(marked)

  ending = core.run_for(program, edit memory, 1)
  if ending != :out_of_steps or not needs_action(next, at) { return ending }

  if reads_mark {
    traces.add_action(Action { kind: :copy_mark, dest: next.dest, left: marked }, Guard { point })
    return ending
  }

  watched = traces.points.key_at(point).aliases.watched
  kind = kind_of(next.op, match next.op.form {
    :branch => core.progress.at != at + 1
    :store => watched != 0
    else => core.registers.is_marked(next.dest)
  })

  traces.add_action(
    Action { kind, dest: next.dest, left: next.left, right: next.right, constant: next.constant },
    Guard { point, watched, overlapped: watched & ~core.aliases.watched() },
  )

  ending
}

// Each instruction that has a guard needs a point, and so does the jump that closes a loop.
pub fn needs_point(next: Instruction, at: Size) -> Bool {
  match next.op.form {
    :load | :store | :branch => true
    :jump | :check => next.op != :resume and next.constant <= at
    :bare | :arithmetic => false
  }
}

fn needs_action(next: Instruction, at: Size) -> Bool {
  match next.op.form {
    :arithmetic | :load | :store => true
    :branch => next.constant != at + 1
    :bare | :jump | :check => false
  }
}

// The flag says that an early load failed, a store had entries to test, or a branch was taken.
fn kind_of(op: Op, flag: Bool) -> Kind {
  match op {
    :add => :add
    :subtract => :subtract
    :multiply => :multiply
    :bit_and => :bit_and
    :bit_or => :bit_or
    :bit_xor => :bit_xor
    :shift_left => :shift_left
    :shift_right => :shift_right
    :shift_right_signed => :shift_right_signed
    :load1 => :load1
    :load2 => :load2
    :load4 => :load4
    :load8 => :load8
    :early1 => if flag { :failed1 } else { :early1 }
    :early2 => if flag { :failed2 } else { :early2 }
    :early4 => if flag { :failed4 } else { :early4 }
    :early8 => if flag { :failed8 } else { :early8 }
    :store1 => if flag { :watched1 } else { :store1 }
    :store2 => if flag { :watched2 } else { :store2 }
    :store4 => if flag { :watched4 } else { :store4 }
    :store8 => if flag { :watched8 } else { :store8 }
    :if_equal => if flag { :equal } else { :not_equal }
    :if_not_equal => if flag { :not_equal } else { :equal }
    :if_less => if flag { :less } else { :not_less }
    :if_less_unsigned => if flag { :below } else { :not_below }
    else => panic("this instruction has no action")
  }
}
