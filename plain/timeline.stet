// What each of a run's jumps to recovery is blamed on, found by looking back through its steps.
// Only proofs use it.

import ../instruction { Instruction, Register }
import ../profile { Blame, Profile }
import ../program { Program }
import ./cpu { Cpu }
import ./machine { Machine, stays_ended }

pub spec data Timeline { start: Machine, program: Program }

// Steps are numbered from 0.
pub spec fn Timeline.before(self, step: Int) -> Machine { @start.after(@program, step) }

// The index of a step's instruction.
pub spec fn Timeline.at(self, step: Int) -> Int { @before(step).cpu.at }

// A step's instruction, unless the run has ended.
pub spec fn Timeline.ran(self, step: Int) -> Instruction? {
  if @before(step).ending is none { @before(step).next(@program) } else { none }
}

pub spec fn Timeline.writes(self, step: Int, register: Register) -> Bool {
  @ran(step) is some(next) and next.dest == register
}

pub spec fn Timeline.removes_entry(self, step: Int, register: Register) -> Bool {
  @before(step).cpu.table.is_watched(register)
    and not @before(step + 1).cpu.table.is_watched(register)
}

// The latest step before `end` that wrote a register, or else -1.
pub spec fn Timeline.last_write(self, register: Register, end: Int) -> Int {
  decreases end

  if end <= 0 { return -1 }
  if @writes(end - 1, register) { end - 1 } else { @last_write(register, end - 1) }
}

pub spec fn Timeline.last_removal(self, register: Register, end: Int) -> Int {
  decreases end

  if end <= 0 { return -1 }
  if @removes_entry(end - 1, register) { end - 1 } else { @last_removal(register, end - 1) }
}

// Whether a step is a jump to recovery, with this blame.
pub spec fn Timeline.jumps_for(self, step: Int, blame: Blame) -> Bool {
  next = @ran(step) else return false
  (writer, remover) = (@at(@last_write(next.left, step)), @at(@last_removal(next.left, step)))
  is_blame_for(blame, @before(step).cpu, next, writer, remover)
}

// `writer` and `remover` are the instructions that last wrote the checked register and last removed
// its entry.
pub spec fn is_blame_for(
  blame: Blame,
  cpu: Cpu,
  next: Instruction,
  writer: Int,
  remover: Int,
) -> Bool {
  if next.op.form != :check or blame.check != cpu.at { return false }
  if cpu.value(next.left) is :marked(fault) {
    return blame.cause == :marked and blame.load == fault.at and blame.culprit is none
  }

  names_both = blame.load is some(load)
    and load == writer
    and blame.culprit is some(culprit)
    and culprit == remover
  next.op != :if_marked and match cpu.table.entries[next.left].status {
    :overwritten => blame.cause == :overwritten and names_both
    :evicted => blame.cause == :evicted and names_both
    :unwatched => blame.cause == :unwatched and blame.load is none and blame.culprit is none
    :watched => false
  }
}

// How many of the steps before `end` jumped with this blame.
pub spec fn Timeline.jumps(self, blame: Blame, end: Int) -> Int {
  decreases end

  if end <= 0 { 0 } else { @jumps(blame, end - 1) + Int(@jumps_for(end - 1, blame)) }
}

// Whether each recovery row occurred, exactly as often as it says.
pub spec fn Timeline.bears_out(self, profile: Profile, end: Int) -> Bool {
  every row in profile.recoveries { row.count > 0 and row.count == @jumps(row.blame, end) }
}

pub proof fn no_jumps_once_ended(timeline: Timeline, ended: Int, later: Int) {
  require timeline.before(ended).ending is not none, 0 <= ended <= later
  claim every blame: Blame { timeline.jumps(blame, later) == timeline.jumps(blame, ended) }
  decreases later - ended

  if ended < later {
    no_jumps_once_ended(timeline, ended, later - 1)
    stays_ended(timeline.start, timeline.program, ended, later - 1)
  }
}

// A write starts a register's status afresh, and a lost entry's stays the same until then.
pub proof fn statuses_move_on(before: Machine, program: Program, next: Instruction) {
  require before.cpu.has_zero(), before.ending is none, before.next(program) == next

  spec after = before.step(program)
  claim after.ending is not none or every each: Register {
    (was, now) = (before.cpu.table.entries[each].status, after.cpu.table.entries[each].status)
    if next.dest == each {
      now == :unwatched or (now == :watched and next.op.is_early_load())
    } else {
      now == was or was == :watched
    }
  }

  unfold before.step(program)
  unfold before.execute(next)
  unfold before.cpu.execute(next)
}
