// The alias table, as plainly as it can be put. Only proofs use it.

part proofs/table

import ../alias_table { Status }
import ../instruction { Register, register_count }
import ../register_set { RegisterSet, has }
import ../span { Span }

// The span is that of the register's latest early load, and `loaded_at` is that load's number.
pub spec data Entry { status: Status, span: Span, loaded_at: Int }

// There's an Entry for each register, but only those that are :watched take up room.
pub spec data Table { capacity: Int, entries: List<Entry>, next_load: Int }
  where entries.size == register_count

// The registers that may still be read, and those that any of the program's early loads write.
pub spec data Focus { live: RegisterSet, loaded_early: RegisterSet }

pub spec fn each_register() -> List<Register> {
  opaque

  claim result.size == register_count
  claim every index in 0..register_count { result[index] == index }

  range_list(0, register_count).map(index => Register.of(index) else 0)
}

// No early load has a number below register_count, so that every register's is different.
pub spec fn Table.new(capacity: Int) -> Table {
  span = Span { start: 0, width: 1 }
  entries = each_register().map(register => Entry { status: :unwatched, span, loaded_at: register })
  Table { capacity, entries, next_load: register_count }
}

pub spec fn Table.is_watched(self, register: Register) -> Bool {
  @entries[register].status == :watched
}

pub spec fn Table.is_older(self, register: Register, other: Register) -> Bool {
  @entries[register].loaded_at < @entries[other].loaded_at
}

pub spec fn Table.used(self) -> Int {
  opaque
  each_register().count(register => @is_watched(register))
}

pub spec fn Table.forget(self, register: Register) -> Table {
  freed = Entry { ..@entries[register], status: :unwatched }
  Table { ..self, entries: @entries.with_item_at(register, freed) }
}

pub spec fn Table.with_span(self, register: Register, span: Span) -> Table {
  Table { ..self, entries: @entries.with_item_at(register, Entry { ..@entries[register], span }) }
}

pub spec fn Table.is_hit(self, register: Register, stored: Span) -> Bool {
  @is_watched(register) and @entries[register].span.overlaps(stored)
}

pub spec fn Table.note_store(self, stored: Span) -> Table {
  entries = each_register().map(register => {
    entry = @entries[register]
    if @is_hit(register, stored) { Entry { ..entry, status: :overwritten } } else { entry }
  })

  Table { ..self, entries }
}

pub spec fn Table.is_oldest(self, register: Register) -> Bool {
  @is_watched(register)
    and every other: Register { not (@is_watched(other) and @is_older(other, register)) }
}

// Evicts the oldest entry if the table is full.
pub spec fn Table.make_room(self) -> Table {
  entries = each_register().map(register => {
    entry = @entries[register]
    is_evicted = @used() >= @capacity and @is_oldest(register)
    if is_evicted { Entry { ..entry, status: :evicted } } else { entry }
  })

  Table { ..self, entries }
}

pub spec fn Table.add(self, register: Register, span: Span) -> Table {
  entry = Entry { status: :watched, span, loaded_at: @next_load }
  Table { ..self, entries: @entries.with_item_at(register, entry), next_load: @next_load + 1 }
}

// The register's own entry is freed first, so it never needs another's room.
pub spec fn Table.watch(self, register: Register, span: Span) -> Table {
  @forget(register).make_room().add(register, span)
}

// An entry matters if its register may still be read, or if it could get another evicted.
pub spec fn Table.matters(self, register: Register, focus: Focus) -> Bool {
  has(focus.live, register) or focus.loaded_early.count_ones() > @capacity
}

// Whether two tables agree on all that matters, apart from which bytes they watch.
pub spec fn Table.is_like(self, other: Table, focus: Focus) -> Bool {
  @capacity == other.capacity
    and @only_watches(focus.loaded_early)
    and other.only_watches(focus.loaded_early)
    and (every a: Register {
      not has(focus.live, a) or @entries[a].status == other.entries[a].status
    })
    and (every a: Register {
      not @matters(a, focus) or @is_watched(a) == other.is_watched(a)
    })
    and every a: Register {
      every b: Register {
        if @matters(a, focus) and @matters(b, focus) and @is_watched(a) and @is_watched(b) {
          @is_older(a, b) == other.is_older(a, b)
        }
      }
    }
}

// Whether each entry is for one of these registers, and for a load that has been made.
pub spec fn Table.only_watches(self, registers: RegisterSet) -> Bool {
  every each: Register {
    not @is_watched(each) or (has(registers, each) and @entries[each].loaded_at < @next_load)
  }
}
