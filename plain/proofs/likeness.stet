// The steps of `stay_alike` and `stay_twins`, for each kind of instruction.

part of likeness

pub spec fn is_surveyed(next: Instruction, focus: Focus) -> Bool {
  has(focus.live, next.left)
    and has(focus.live, next.right)
    and (not next.op.is_early_load() or has(focus.loaded_early, next.dest))
    and next.op.form.has_dest == (next.dest != 0)
}

pub proof fn surveyed(survey: Survey, at: Int, next: Instruction) {
  require 0 <= at < survey.program.size, survey.program.instruction(at) == next
  claim is_surveyed(next, survey.focus(at))
  claim covers(survey.focus(at).live, next, survey.focus(at + 1).live, survey.live)

  unfold misses_no_read(survey.program, survey.live, at)
}

// Two machines also agree on a register that they've both just written, and always on r0.
spec fn widened(focus: Focus, dest: Register) -> Focus {
  opaque

  claim result.loaded_early == focus.loaded_early
  claim every each: Register {
    has(result.live, each) == (has(focus.live, each) or each == dest)
  }

  Focus { ..focus, live: focus.live | (u32(1) << dest) }
}

spec fn known_after(after: Machine, next: Instruction, focus: Focus) -> Focus {
  if after.ending is none { widened(focus, next.dest) } else { focus }
}

spec fn end_alike(a: Machine, b: Machine, next: Instruction, focus: Focus) -> Bool {
  (a_after, b_after) = (a.execute(next), b.execute(next))
  agree(a_after.cpu, b_after.cpu, known_after(a_after, next, focus))
    and a_after.cpu.at == b_after.cpu.at
    and (a_after.ending is none) == (b_after.ending is none)
    and spent(a, a_after) == spent(b, b_after)
}

spec fn start_alike(a: Machine, b: Machine, next: Instruction, focus: Focus) -> Bool {
  agree(a.cpu, b.cpu, focus)
    and a.cpu.at == b.cpu.at
    and a.ending is none
    and b.ending is none
    and is_surveyed(next, focus)
    and turn_alike(a, b, next, focus)
}

proof fn narrowing(a: Cpu, b: Cpu, wide: Focus, narrow: Focus) {
  require agree(a, b, wide), narrow.loaded_early == wide.loaded_early
  require every each: Register {
    each == 0 or has(wide.live, each) or not has(narrow.live, each)
  }

  claim agree(a, b, narrow)
}

proof fn goes_to_successor(before: Machine, next: Instruction) {
  require before.ending is none

  spec at = before.execute(next).cpu.at
  claim if before.execute(next).ending is none {
    (next.op.form.has_target and at == next.constant)
      or (next.op.form != :jump and next.op != :halt and at == before.cpu.at + 1)
  } else {
    at == before.cpu.at
  }
}

proof fn issue_alike(a: Cpu, b: Cpu, next: Instruction, focus: Focus) {
  require agree(a, b, focus), is_surveyed(next, focus)

  spec (a_after, b_after) = (a.issue(next.left, next.right), b.issue(next.left, next.right))
  claim agree(a_after, b_after, focus)
  claim a_after.costs.minus(a.costs) == b_after.costs.minus(b.costs)
  claim (a.fault(next.left, next.right) is none) == (b.fault(next.left, next.right) is none)
}

proof fn write_alike(a: Cpu, b: Cpu, dest: Register, x: Slot, y: Slot, focus: Focus) {
  require agree(a, b, focus), dest != 0, times_agree(a.write(dest, x), b.write(dest, y), dest)
  claim agree(a.write(dest, x), b.write(dest, y), widened(focus, dest))
}

proof fn check_alike(a: Cpu, b: Cpu, next: Instruction, focus: Focus) {
  require agree(a, b, focus), has(focus.live, next.left), a.at == b.at
  claim agree(a.check(next), b.check(next), focus) and a.check(next).at == b.check(next).at
  claim a.check(next).costs.minus(a.costs) == b.check(next).costs.minus(b.costs)
}

proof fn others_alike(a: Machine, b: Machine, next: Instruction, focus: Focus) {
  require start_alike(a, b, next, focus), next.op.form is not :load | :store
  claim end_alike(a, b, next, focus)

  issue_alike(a.cpu, b.cpu, next, focus)
  (x, y) = (a.cpu.issue(next.left, next.right), b.cpu.issue(next.left, next.right))
  leaves_memory(a, next)
  leaves_memory(b, next)
  (a_after, b_after) = (a.cpu.execute(next).0, b.cpu.execute(next).0)
  if next.op.form == :arithmetic {
    write_alike(x, y, next.dest, a_after.slots[next.dest], b_after.slots[next.dest], focus)
  } else {
    if next.op.form == :check { check_alike(x, y, next, focus) }
    narrowing(a_after, b_after, focus, widened(focus, 0))
  }
}

proof fn access_alike(a: Machine, b: Machine, next: Instruction, focus: Focus) {
  require start_alike(a, b, next, focus), next.op.form is :load | :store
  claim end_alike(a, b, next, focus)

  issue_alike(a.cpu, b.cpu, next, focus)
  (x, y) = (a.cpu.issue(next.left, next.right), b.cpu.issue(next.left, next.right))
  unfold a.execute(next)
  unfold b.execute(next)
  (a_after, b_after) = (a.execute(next).cpu, b.execute(next).cpu)
  is_done = a.cpu.fault(next.left, next.right) is none and target(a, next) is not none
  if is_done and next.op.form == :store {
    if target(a, next) is some(a_span) and target(b, next) is some(b_span) {
      store_alike(x, y, a_span, b_span, focus)
      narrowing(a_after, b_after, focus, widened(focus, 0))
    }
  } else if is_done and next.op.is_early_load() {
    if target(a, next) is some(a_span) and target(b, next) is some(b_span) {
      (a_number, b_number) = (loaded(a.memory, a_span), loaded(b.memory, b_span))
      early_load_alike(x, y, next.dest, (a_number, a_span), (b_number, b_span), focus)
      prove a_after == x.load_early(next.dest, a_number, a_span)
    }
  } else if is_done or next.op.is_early_load() {
    write_alike(x, y, next.dest, a_after.slots[next.dest], b_after.slots[next.dest], focus)
    prove a_after == x.write(next.dest, a_after.slots[next.dest])
    prove b_after == y.write(next.dest, b_after.slots[next.dest])
  }
}

proof fn store_alike(a: Cpu, b: Cpu, x: Span, y: Span, focus: Focus) {
  require agree(a, b, focus), hit_alike(a.table, x, b.table, y, focus)
  claim agree(a.store(x), b.store(y), focus)
}

proof fn early_load_alike(
  a: Cpu,
  b: Cpu,
  dest: Register,
  x: (u64, Span),
  y: (u64, Span),
  focus: Focus,
) {
  require agree(a, b, focus), dest != 0, has(focus.loaded_early, dest)
  claim agree(a.load_early(dest, x.0, x.1), b.load_early(dest, y.0, y.1), widened(focus, dest))

  (a_freed, b_freed) = (a.table.forget(dest), b.table.forget(dest))
  prove a_freed.is_like(b_freed, focus)
  room_alike(a_freed, b_freed, dest, focus)
  add_alike(a_freed.make_room(), b_freed.make_room(), dest, x.1, y.1, focus)
}

proof fn room_alike(a: Table, b: Table, dest: Register, focus: Focus) {
  require a.is_like(b, focus), has(focus.loaded_early, dest)
  require not a.is_watched(dest), not b.is_watched(dest)
  claim a.make_room().is_like(b.make_room(), focus)

  if focus.loaded_early.count_ones() > a.capacity {
    fewer_entries(a, b)
    fewer_entries(b, a)
    prove every each: Register { a.is_oldest(each) == b.is_oldest(each) }
  } else {
    // Neither table can be full, so an entry that only one of them has evicts nothing.
    within_set(a, focus.loaded_early, dest)
    within_set(b, focus.loaded_early, dest)
    prove a.make_room() == a and b.make_room() == b
  }
}

proof fn add_alike(a: Table, b: Table, dest: Register, x: Span, y: Span, focus: Focus) {
  require a.is_like(b, focus), has(focus.loaded_early, dest)
  claim a.add(dest, x).is_like(b.add(dest, y), widened(focus, dest))
}

proof fn twins_step(a: Machine, b: Machine, survey: Survey) {
  require are_twins(a, b, survey)

  spec (a_after, b_after) = (a.step(survey.program), b.step(survey.program))
  claim are_twins(a_after, b_after, survey) and spent(a, a_after) == spent(b, b_after)

  likeness_is_mutual(a.cpu, b.cpu, survey)
  unfold a.step(survey.program)
  unfold b.step(survey.program)
  if a.ending is none and a.next(survey.program) is some(next) {
    prove turn_alike(a, b, next, survey.focus(a.cpu.at)) by { unfold is_like(a.cpu, b.cpu, survey) }
    stay_alike(a, b, survey, next)
    same_data_step(a, b, next)
  }
}

proof fn same_data_step(a: Machine, b: Machine, next: Instruction) {
  require has_same_data(a, b),
    a.ending == b.ending,
    a.cpu.options == b.cpu.options,
    a.cpu.at == b.cpu.at
  claim has_same_data(a.execute(next), b.execute(next))
  claim a.execute(next).ending == b.execute(next).ending
}
