// What ties the interpreter's steps to the plain machine's.

part of core

spec fn is_ready(cpu: Cpu, next: Encoded) -> Bool {
  cpu.has_zero() and next.spells(next.instruction())
}

pub spec fn operator_of(op: Op) -> Operator {
  match op {
    :add => :add
    :subtract => :subtract
    :multiply => :multiply
    :bit_and => :bit_and
    :bit_or => :bit_or
    :bit_xor => :bit_xor
    :shift_left => :shift_left
    :shift_right => :shift_right
    else => :shift_right_signed
  }
}

pub proof fn operators_agree(op: Op, left: u64, right: u64) {
  claim operator_of(op).apply(left, right) == calculate(op, left, right)
}

proof fn only_issues(core: Core, now: Progress, next: Instruction) {
  require core.cpu(now).has_zero(), next.op is :halt | :nop | :jump, next.left == 0, next.right == 0

  spec before = core.cpu(now)
  spec (after, ending) = (before.execute(next).0, before.execute(next).1)
  spec spent = Counts { instructions: 1, cycles: 1, recovery_cycles: Int(before.is_recovering) }
  spec at = match next.op {
    :halt => now.at
    :nop => now.at + 1
    else => Int(next.constant)
  }

  claim after == Cpu { ..before, at, costs: before.costs.plus(spent) }
  claim ending == if next.op == :halt { Ending.halted } else { none }
}
