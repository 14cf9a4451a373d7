// The rows of a profile, while its run is under way.

must only panic explicitly

import ./counting { minus, plus }
import ./plain/counts { Counts, one_recovery }
import ./plain/sums { sums_of }
import ./profile { Blame, CheckRow, LoadRow, Profile, RecoveryRow }
import ./program { Program }

pub type Ledger {
  // Each has a row for every instruction, so that finding one takes no search.
  loads: List<LoadRow>,
  checks: List<CheckRow>,

  recoveries: Map<Blame, RecoveryRow> = Map(),
  recovering: Int? = none,  // The position of the latest jump's row, until a resume.
}
  claim @loads.size == @checks.size
  claim if @recovering is some(position) { 0 <= position < @recoveries.size }
  claim every blame, row in @recoveries {
    row.blame == blame and row.count > 0 and is_within(blame, @loads.size)
  }
  // Nothing is charged to a row that the profile will leave out.
  claim every row in @loads {
    row.runs > 0 or (row.runs == 0 and row.stall_cycles == 0 and row.hidden_cycles == 0)
  }
  claim every row in @checks { row.passed >= 0 }

pub spec fn Ledger.size(self) -> Int { @loads.size }
pub spec fn Ledger.sums(self) -> Counts { sums_of(@loads, @checks, @recoveries.values()) }
pub spec fn Ledger.is_recovering(self) -> Bool { @recovering is not none }

pub spec fn Ledger.has_run(self, load: Int) -> Bool {
  0 <= load < @size() and @loads[load].runs > 0
}

pub spec fn Ledger.jumps(self, blame: Blame) -> Int {
  if @recoveries.get(blame) is some(row) { row.count } else { 0 }
}

pub spec fn Ledger.keeps_jumps(self, before: Ledger) -> Bool {
  every blame: Blame { @jumps(blame) == before.jumps(blame) }
}

pub spec fn Ledger.keeps_loads(self, before: Ledger) -> Bool {
  every load in 0..before.size() { not before.has_run(load) or @has_run(load) }
}

pub spec fn is_within(blame: Blame, size: Int) -> Bool {
  blame.check < size and if blame.load is some(load) { 0 <= load < size } else { true }
}

pub fn Ledger.new(program: Program) -> Ledger {
  claim result.size() == program.size and result.sums() == Counts {} and not result.is_recovering()

  loads = List.filled_by(program.size, at => {
    LoadRow { at, is_early: program.instruction(at).op.is_early_load() }
  })

  Ledger { loads, checks: List.filled_by(program.size, at => CheckRow { at }) }
}

// An early load's value counts as unread until something reads it, so there's nothing to do when
// its register is written again or the run ends.
pub fn Ledger.add_load(edit self, at: Size, is_marked: Bool) {
  proved require at < @size()
  claim @sums() == (old self).sums()
  claim @keeps_loads(old self) and @has_run(at)

  edit load = @loads[at]
  load.runs = plus(load.runs, 1)
  if not load.is_early { return }
  if is_marked { load.failed = plus(load.failed, 1) } else { load.unread = plus(load.unread, 1) }
}

pub fn Ledger.add_first_read(edit self, load: Size, hidden_cycles: Int) {
  proved require @has_run(load)
  claim @sums() == (old self).sums().plus(Counts { hidden_cycles })
  claim @keeps_loads(old self)

  @loads[load].unread = minus(@loads[load].unread, 1)
  @loads[load].hidden_cycles = plus(@loads[load].hidden_cycles, hidden_cycles)
}

pub fn Ledger.add_stall(edit self, load: Size, cycles: Int) {
  proved require @has_run(load)
  claim @sums() == (old self).sums().plus(Counts { stall_cycles: cycles })
  claim @keeps_loads(old self)

  @loads[load].stall_cycles = plus(@loads[load].stall_cycles, cycles)
}

pub fn Ledger.add_pass(edit self, check: Size) {
  proved require check < @size()
  claim @sums() == (old self).sums().plus(Counts { passed_checks: 1 })

  @checks[check].passed = plus(@checks[check].passed, 1)
}

// Starts a recovery, in place of any that's under way.
pub fn Ledger.add_jump(edit self, blame: Blame) {
  proved require is_within(blame, @size())
  claim @sums() == (old self).sums().plus(one_recovery(blame.cause)) and @is_recovering()
  claim every each: Blame { @jumps(each) == (old self).jumps(each) + Int(each == blame) }

  @checks[blame.check].jumped = plus(@checks[blame.check].jumped, 1)
  position = @recoveries.position_or_insert(blame, RecoveryRow { blame })
  edit recovery = @recoveries.value_at(position)
  recovery.count = plus(recovery.count, 1)
  @recovering = position
}

// Charges cycles to the recovery that's under way, if there is one.
pub fn Ledger.spend(edit self, cycles: Int) {
  spec recovery_cycles = if (old self).is_recovering() { cycles } else { 0 }
  claim @sums() == (old self).sums().plus(Counts { recovery_cycles })
  claim @keeps_jumps(old self)

  position = @recovering else return
  edit recovery = @recoveries.value_at(position)
  recovery.cycles = plus(recovery.cycles, cycles)
}

pub fn Ledger.end_recovery(edit self) { @recovering = none }

pub fn Ledger.finish(take self) -> Profile {
  claim sums_of(result.loads, result.checks, result.recoveries) == (old self).sums()
  claim every row in result.recoveries {
    row.count > 0 and row.count == (old self).jumps(row.blame)
  }

  var loads = take @loads
  for blame, recovery in @recoveries {
    if blame.load is some(at) {
      loads[at].recovery_cycles = plus(loads[at].recovery_cycles, recovery.cycles)
    }
  }

  Profile {
    loads: loads.filter(load => load.runs > 0),
    checks: @checks.filter(check => check.passed > 0 or check.jumped > 0),
    recoveries: @recoveries.values().sorted_by(row => rank(row)),
  }
}

// Rows with the same cause all have a load or all lack one, and likewise a culprit.
fn rank(row: RecoveryRow) -> (Int, Int, Int, Int, Int) {
  blame = row.blame
  (minus(0, row.cycles), blame.check, Int(blame.cause), blame.load else 0, blame.culprit else 0)
}
