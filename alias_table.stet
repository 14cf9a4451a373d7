// Watches the bytes that early loads have read, so that a check can tell whether they're current.
//
// Every store has to ask the table, and most overlap nothing. So each entry has a 16-bit key, and
// spans that overlap have keys that are close. A store compares its key with all of them at once,
// in vectors, and compares bytes only with the entries whose keys are close to it.

must not panic

import masks { bitmask_x32 }
import ./age_order { AgeOrder }
import ./instruction { Register, register_count }
import ./plain/table { Entry, Focus, Table, each_register, used_is_counted }
import ./register_set { RegisterSet, has, lowest, only }
import ./span { Span, max_width }

// A register has at most one entry, and r0 has none.
pub type Capacity = Int where 1 <= it < register_count

// What the table knows of a register's value.
pub type Status = watched | overwritten | evicted | unwatched

type Keys = [u16; register_count]

pub type AliasTable {
  pub readonly capacity: Capacity,
  loaded: RegisterSet = 0,       // These were given an entry, and haven't been forgotten since.
  lost: RegisterSet = 0,         // Of those, these no longer have it.
  overwritten: RegisterSet = 0,  // Of those, these lost it to a store.
  ages: AgeOrder = AgeOrder(),   // Has every watched register, and some that no longer are.
  spans: [Span; register_count] = [Span { start: 0, width: 1 }; register_count],
  keys: Keys = [0; register_count],
}
  // A store can't miss an entry by looking only at the keys.
  claim every register: Register { @keys[register] == key_of(@spans[register]) }
  claim every register: Register { not has(@loaded & ~@lost, register) or @ages.holds(register) }

// The plain table that this one stands for.
pub spec fn AliasTable.plain(self) -> Table {
  opaque

  claim result.capacity == @capacity and result.next_load == @ages.next_load()
  claim every register: Register { result.entries[register] == @plain_entry(register) }

  entries = each_register().map(register => @plain_entry(register))
  Table { capacity: @capacity, entries, next_load: @ages.next_load() }
}

spec fn AliasTable.plain_entry(self, register: Register) -> Entry {
  Entry { status: @status(register), span: @spans[register], loaded_at: @ages.loaded_at(register) }
}

pub fn AliasTable.new(capacity: Capacity) -> AliasTable {
  claim every register: Register { result.status(register) == :unwatched }
  claim result.plain() == Table.new(capacity)

  AliasTable { capacity }
}

pub fn AliasTable.watched(self) -> RegisterSet { @loaded & ~@lost }

pub inline fn AliasTable.status(self, register: Register) -> Status {
  if has(@watched(), register) { return :watched }
  if not has(@loaded, register) { return :unwatched }
  if has(@overwritten, register) { :overwritten } else { :evicted }
}

// Gives a register a new entry in place of any that it had. A full table evicts its oldest.
pub inline fn AliasTable.watch(edit self, register: Register, span: Span) {
  proved require register != 0
  claim @plain() == (old self).plain().watch(register, span)

  @forget(register)
  @make_room()
  @add(register, span)
}

inline fn AliasTable.make_room(edit self) {
  claim @plain() == (old self).plain().make_room()

  watched = @watched()
  spec before = @plain()
  proof used_is_counted(before, watched)
  if watched.count_ones() >= @capacity {
    oldest = @ages.take_oldest(watched)
    prove every each: Register { before.is_oldest(each) == (each == oldest) }
    @lost |= only(oldest)
    @overwritten &= ~only(oldest)
    prove every each: Register {
      @status(each) == if each == oldest { :evicted } else { (old self).status(each) }
    }

    prove every each: Register { @plain().entries[each] == before.make_room().entries[each] }
  }
}

inline fn AliasTable.add(edit self, register: Register, span: Span) {
  proved require register != 0
  claim @plain() == (old self).plain().add(register, span)

  @ages.make_newest(register)
  @loaded |= only(register)
  @lost &= ~only(register)
  @set_span(register, span)
}

// Changes which bytes a register's entry watches, and not whether it has one.
pub inline fn AliasTable.set_span(edit self, register: Register, span: Span) {
  claim @plain() == (old self).plain().with_span(register, span)

  @spans[register] = span
  @keys = with_lane(@keys, register, key_of(span))
}

// This writes every lane, since a store would stall if it read a vector just after one changed.
inline fn with_lane(keys: Keys, register: Register, key: u16) -> Keys {
  claim every k in 0..register_count {
    result[k] == if k == register { key } else { keys[k] }
  }

  var changed: Keys = [0; register_count]
  for k in 0..register_count {
    changed[k] = if u16(k) == u16(register) { key } else { keys[k] }
  }

  changed
}

// Frees a register's entry, if it has one.
pub inline fn AliasTable.forget(edit self, register: Register) {
  claim @plain() == (old self).plain().forget(register)
  claim @status(register) == :unwatched

  @loaded &= ~only(register)
}

// Removes the entries that share a byte with a store.
pub inline fn AliasTable.note_store(edit self, stored: Span) {
  claim @plain() == (old self).plain().note_store(stored)

  if @watched() == 0 { return }
  hit = @overlapping(stored, @watched())
  @lost |= hit
  @overwritten |= hit
}

// Returns those of the registers whose spans share a byte with a store.
pub inline fn AliasTable.overlapping(self, stored: Span, among: RegisterSet) -> RegisterSet {
  claim every each: Register {
    has(result, each) == (has(among, each) and @spans[each].overlaps(stored))
  }

  key = key_of(stored)
  prove every each: Register {
    if @spans[each].overlaps(stored) { is_close(@keys[each], key) }
  }

  var suspects = bitmask_x32(k => is_close(@keys[k], key)) & among, hit: RegisterSet = 0
  while suspects != 0 {
    invariant every each: Register {
      if has(suspects, each) {
        has(among, each) and not has(hit, each)
      } else {
        has(hit, each) == (has(among, each) and @spans[each].overlaps(stored))
      }
    }

    register = lowest(suspects)
    if @spans[register].overlaps(stored) { hit |= only(register) }
    suspects &= suspects - 1
  }

  hit
}

// All that the table knows, apart from which bytes its entries watch.
pub data TableShape {
  watched: RegisterSet,
  overwritten: RegisterSet,
  evicted: RegisterSet,
  by_age: [Register; register_count],
}

pub spec fn TableShape.status(self, register: Register) -> Status {
  if has(@overwritten, register) { return :overwritten }
  if has(@evicted, register) { return :evicted }
  if has(@watched, register) { :watched } else { :unwatched }
}

pub spec fn TableShape.rank(self, register: Register) -> Int {
  opaque

  claim 0 <= result <= register_count
  claim result == register_count or @by_age[result] == register
  claim every index in 0..result { @by_age[index] != register }

  @by_age.find(register) else register_count
}

// Whether `by_age` starts with each watched register, once.
pub spec fn TableShape.is_listed(self) -> Bool {
  count = @watched.count_ones()
  count <= register_count
    and (every index in 0..count { @by_age[index] != 0 and @rank(@by_age[index]) == index })
    and every register: Register { not has(@watched, register) or @rank(register) < count }
}

// A table that has this shape.
pub spec fn TableShape.plain(self, capacity: Int) -> Table {
  entries = each_register().map(register => Entry {
    status: @status(register),
    span: Span { start: 0, width: 1 },
    loaded_at: @rank(register),
  })

  Table { capacity, entries, next_load: register_count }
}

// Whether a table has taken this shape, and kept its spans.
pub spec fn TableShape.is_applied(self, before: Table, after: Table) -> Bool {
  after.capacity == before.capacity and every each: Register {
    after.entries[each].span == before.entries[each].span
      and after.entries[each].status == @status(each)
      and after.entries[each].loaded_at < after.next_load
      and (not has(@watched, each) or after.entries[each].loaded_at == register_count + @rank(each))
  }
}

// Describes the live registers. A dead one's entry matters too if the table could ever be full,
// which depends on how many registers the program loads early.
pub fn AliasTable.shape(self, live: RegisterSet, loaded_early: RegisterSet) -> TableShape {
  claim result.is_listed() and (@status(0) != :unwatched or result.status(0) == :unwatched)
  claim if @plain().only_watches(loaded_early) {
    result.plain(@plain().capacity).is_like(@plain(), Focus { live, loaded_early })
  }

  watched = if loaded_early.count_ones() > @capacity { @watched() } else { @watched() & live }
  lost = @loaded & @lost & live
  TableShape {
    watched,
    overwritten: lost & @overwritten,
    evicted: lost & ~@overwritten,
    by_age: @ages.list(watched),
  }
}

pub fn AliasTable.reshape(edit self, shape: TableShape) {
  proved require shape.is_listed()
  claim shape.is_applied((old self).plain(), @plain())

  @overwritten = shape.overwritten
  @lost = shape.overwritten | shape.evicted
  @loaded = shape.watched | @lost
  @ages = AgeOrder()
  for _done, register in shape.by_age[..shape.watched.count_ones()] {
    invariant @ages.next_load() == register_count + _done
    invariant every each: Register {
      if shape.rank(each) < _done {
        @ages.holds(each) and @ages.loaded_at(each) == register_count + shape.rank(each)
      }
    }

    @ages.make_newest(register)
  }
}

// The higher bits are added in so that arrays which are a power of two apart don't share keys.
inline fn key_of(span: Span) -> u16 { u16.wrap(span.start + span.start / 2048) }

// Whether two keys are within max_width of each other. The nearest differences are shifted to the
// lowest signed numbers, since vectors compare those in one instruction.
inline fn is_close(key: u16, other: u16) -> Bool {
  i16.wrap(other +% (0x8000 + max_width) -% key) < i16.min_value() + 2 * max_width + 1
}
