// Why every state of the plain machine is sound.

part of proved

spec fn has_distinct_ages(table: Table) -> Bool {
  every a: Register {
    table.entries[a].loaded_at < table.next_load and every b: Register {
      a == b or table.entries[a].loaded_at != table.entries[b].loaded_at
    }
  }
}

proof fn look_inside(before: Machine, program: Program, next: Instruction) {
  require before.ending is none, before.next(program) == next
  claim before.step(program) == before.execute(next) and next.flaw(program.size) is none
}

proof fn stays_sound(before: Machine, program: Program) {
  require is_sound(before)
  claim is_sound(before.step(program))

  step_basics(before, program)
  if before.ending is none and before.next(program) is some(next) {
    stays_current(before, next)
    still_fits(before, next)
    still_adds_up(before, next)
  }
}

proof fn stays_current(before: Machine, next: Instruction) {
  require is_current(before)
  claim is_current(before.execute(next))

  unfold before.execute(next)
  unfold before.cpu.execute(next)
  if before.locate(before.cpu.operand(next), width_of(next.op)) is some(written) {
    number = before.cpu.number(next.left)
    prove every register: Register {
      if entry(before, register) is some(span) and not span.overlaps(written) {
        loaded(stored(before.memory, written, number), span) == loaded(before.memory, span)
      }
    } by {
      other_bytes_stay(before.memory, written, number, before.cpu.table.entries[register].span)
    }
  }
}

proof fn still_adds_up(before: Machine, next: Instruction) {
  require costs_add_up(before)
  claim costs_add_up(before.execute(next))
}

proof fn still_fits(before: Machine, next: Instruction) {
  require fits(before.cpu.table)
  claim fits(before.execute(next).cpu.table)

  unfold before.execute(next)
  table = before.cpu.table
  forgetting_frees(table, next.dest)
  forgetting_frees(table, next.left)
  if before.locate(before.cpu.operand(next), width_of(next.op)) is some(span) {
    fewer_entries(table.note_store(span), table)
    watching_fits(table.forget(next.dest), next.dest, span)
  }
}

proof fn watching_fits(table: Table, register: Register, span: Span) {
  require fits(table)
  claim fits(table.make_room().add(register, span))

  roomy = table.make_room()
  differ_at(roomy.add(register, span), roomy, register)
  if table.used() >= table.capacity {
    if oldest_below(table, register_count) is some(oldest) {
      // No two entries have the same age, so only one is evicted.
      prove every each: Register { table.is_oldest(each) == (each == oldest) }
      differ_at(roomy, table, oldest)
    }
  }

  prove roomy.used() < table.capacity
}

spec fn oldest_below(table: Table, end: Int) -> Register? {
  require 0 <= end <= register_count
  claim if result is some(oldest) { table.is_watched(oldest) }
  claim every each: Register {
    if each < end and table.is_watched(each) {
      result is some(oldest) and not table.is_older(each, oldest)
    }
  }

  if end == 0 { return none }
  (earlier, last) = (oldest_below(table, end - 1), Register(end - 1))
  if not table.is_watched(last) { return earlier }
  if earlier is some(oldest) and table.is_older(oldest, last) { oldest } else { last }
}

proof fn keeps_arrival(start: Machine, program: Program, register: Register, steps: Int) {
  require every step in 0..steps {
    not (start.after(program, step).next(program) is some(next) and next.dest == register)
  }

  spec (before, now) = (start.cpu, start.after(program, steps).cpu)
  claim now.options == before.options and now.costs.cycles >= before.costs.cycles
  claim now.slots[register].arrival == before.slots[register].arrival
  claim before.slots[register].is_unread or not now.slots[register].is_unread

  decreases steps

  if steps > 0 {
    keeps_arrival(start, program, register, steps - 1)
    last = start.after(program, steps - 1)
    if last.next(program) is some(next) {
      unfold last.execute(next)
      unfold last.cpu.execute(next)
    }
  }
}

proof fn entry_has_history(timeline: Timeline, register: Register, end: Int) {
  require is_sound(timeline.start), end >= 0, timeline.before(end).ending is none
  require timeline.start.cpu.table.entries[register].status == :unwatched

  spec now = timeline.before(end).cpu.table.entries[register]
  spec (made, removed) = (timeline.last_write(register, end), timeline.last_removal(register, end))
  claim is_sound(timeline.before(end))
  claim if now.status != :unwatched {
    0 <= made < end and loads_early_at(timeline, made, register, now.span)
  }

  claim if now.status == :watched { is_watched_between(timeline, register, made, end) }
  claim if now.status is :overwritten | :evicted {
    made < removed < end and is_watched_between(timeline, register, made, removed)
  }

  claim if now.status == :overwritten { overwrites_at(timeline, removed, now.span) }
  claim if now.status == :evicted { evicts_at(timeline, removed, register) }

  decreases end

  if end > 0 {
    unfold timeline.before(end - 1).step(timeline.program)
    entry_has_history(timeline, register, end - 1)
    stays_sound(timeline.before(end - 1), timeline.program)
    entry_changes(timeline, register, end - 1)
  }
}

proof fn entry_changes(timeline: Timeline, register: Register, step: Int) {
  require is_sound(timeline.before(step)), step >= 0, timeline.before(step + 1).ending is none

  spec was = timeline.before(step).cpu.table.entries[register]
  spec now = timeline.before(step + 1).cpu.table.entries[register]
  claim if timeline.writes(step, register) and now.status != :unwatched {
    now.status == :watched and loads_early_at(timeline, step, register, now.span)
  }

  claim if not timeline.writes(step, register) and now.status != :unwatched {
    now.span == was.span and (now.status == was.status or was.status == :watched)
  }

  claim if was.status == :watched and now.status == :overwritten {
    overwrites_at(timeline, step, was.span)
  }

  claim if was.status == :watched and now.status == :evicted { evicts_at(timeline, step, register) }

  before = timeline.before(step)
  prove timeline.before(step + 1) == before.step(timeline.program)
  unfold before.step(timeline.program)
  if timeline.ran(step) is some(next) {
    look_inside(before, timeline.program, next)
    forgetting_frees(before.cpu.table, next.dest)
    unfold before.execute(next)
    unfold before.cpu.execute(next)
  }
}
