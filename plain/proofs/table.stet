// Facts about how many entries a table has.

part of table

pub proof fn fewer_entries(table: Table, other: Table) {
  require every register: Register { not table.is_watched(register) or other.is_watched(register) }
  claim table.used() <= other.used()
}

// Two tables that differ only in whether one register has an entry.
pub proof fn differ_at(table: Table, other: Table, at: Register) {
  require every each: Register {
    each == at or table.is_watched(each) == other.is_watched(each)
  }

  claim table.used() - Int(table.is_watched(at)) == other.used() - Int(other.is_watched(at))

  count_differs_at(
    each_register(),
    at,
    each => table.is_watched(each),
    each => other.is_watched(each),
  )
}

pub proof fn forgetting_frees(table: Table, register: Register) {
  claim table.forget(register).used() == table.used() - Int(table.is_watched(register))

  differ_at(table.forget(register), table, register)
}

// The real table keeps a bit for each entry, and counts those.
pub proof fn used_is_counted(table: Table, watched: RegisterSet) {
  require every register: Register { table.is_watched(register) == has(watched, register) }
  claim table.used() == watched.count_ones()

  counted_below(table, watched, register_count)
}

spec fn below(set: RegisterSet, end: Int) -> RegisterSet {
  require 0 <= end <= register_count

  set & u32.wrap((u64(1) << end) - 1)
}

proof fn counted_below(table: Table, watched: RegisterSet, end: Int) {
  require 0 <= end <= register_count
  require every register: Register { table.is_watched(register) == has(watched, register) }
  claim each_register()[..end].count(register => table.is_watched(register))
    == below(watched, end).count_ones()
  decreases end

  if end > 0 {
    counted_below(table, watched, end - 1)
    last = u8(end - 1)
    one_more_bit(watched, last)
  }
}

proof fn one_more_bit(set: RegisterSet, last: Register) {
  claim below(set, last + 1).count_ones() == below(set, last).count_ones() + Int(has(set, last))
}

// A table that only watches some registers, and not all of those, has fewer entries than they.
pub proof fn within_set(table: Table, registers: RegisterSet, left_out: Register) {
  require table.only_watches(registers), has(registers, left_out), not table.is_watched(left_out)
  claim table.used() < registers.count_ones()

  entries = each_register().map(each => Entry {
    ..table.entries[each],
    status: if has(registers, each) { :watched } else { :unwatched },
  })

  full = Table { ..table, entries }
  used_is_counted(full, registers)
  forgetting_frees(full, left_out)
  fewer_entries(table, full.forget(left_out))
}
