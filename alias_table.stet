// Watches the bytes that early loads have read, so that a check can tell whether they're current.
//
// Every store has to ask the table, and most overlap nothing. So memory's eight-byte words are
// hashed into buckets, and each bucket has a bit for each register whose entry touches one of its
// words. A store reads two buckets, and compares bytes only with the entries that it finds there.

must not panic

import ./age_order { AgeOrder }
import ./instruction { Register, register_count }
import ./span { Span, max_width }

const bucket_count = 256

// A register has at most one entry, and r0 has none.
pub type Capacity = Int where 1 <= it < register_count

// What the table knows of a register's value.
pub type Status = watched | overwritten | evicted | unwatched

pub type AliasTable {
  capacity: Capacity,
  watched: RegisterSet = 0,
  ages: AgeOrder = AgeOrder(),  // Has the same registers as `watched`.
  buckets: [RegisterSet; bucket_count] = [0; bucket_count],

  // A register's last span stays here and in the buckets until its next early load.
  spans: [Span; register_count] = [Span { start: 0, width: 1 }; register_count],

  // Why each register that isn't in `watched` has no entry.
  absences: [Absence; register_count] = [:unwatched; register_count],
}
  // A store can't miss an entry by looking only in the buckets.
  claim every register: Register {
    if has(@watched, register) {
      has(@buckets[first_bucket(@spans[register])], register)
        and has(@buckets[last_bucket(@spans[register])], register)
    }
  }

type Absence = Status where it != :watched

// Has a bit for each register.
type RegisterSet = u32

pub fn AliasTable.new(capacity: Capacity) -> AliasTable {
  claim every register: Register { result.status(register) == :unwatched }

  AliasTable { capacity }
}

pub fn AliasTable.status(self, register: Register) -> Status {
  if has(@watched, register) { :watched } else { @absences[register] }
}

// The bytes that a register's entry watches, if it has one.
pub spec fn AliasTable.entry(self, register: Register) -> Span? {
  if @status(register) == :watched { @spans[register] } else { none }
}

// Gives a register a new entry in place of any that it had. A full table evicts its oldest.
pub fn AliasTable.watch(edit self, register: Register, span: Span) {
  claim @entry(register) == span
  claim every other: Register {
    other == register or @entry(other) == (old self).entry(other) or @status(other) == :evicted
  }

  @forget(register)
  if @watched.count_ones() >= @capacity { @remove(@ages.oldest(), :evicted) }

  previous = @spans[register]
  @buckets[first_bucket(previous)] &= ~only(register)
  @buckets[last_bucket(previous)] &= ~only(register)
  @buckets[first_bucket(span)] |= only(register)
  @buckets[last_bucket(span)] |= only(register)

  @spans[register] = span
  @watched |= only(register)
  @ages.add(register)
}

// Frees a register's entry, if it has one.
pub fn AliasTable.forget(edit self, register: Register) {
  claim @status(register) == :unwatched
  claim every other: Register {
    other == register or @entry(other) == (old self).entry(other)
  }

  @remove(register, :unwatched)
}

// Removes the entries that share a byte with a store.
pub inline fn AliasTable.note_store(edit self, stored: Span) {
  claim every register: Register {
    if (old self).entry(register) is some(span) and span.overlaps(stored) {
      @status(register) == :overwritten
    } else {
      @entry(register) == (old self).entry(register)
    }
  }

  var suspects = (@buckets[first_bucket(stored)] | @buckets[last_bucket(stored)]) & @watched
  while suspects != 0 {
    invariant every each: Register {
      if has(suspects, each) {
        has(@watched, each) and has(old @watched, each)
      } else if has(old @watched, each) and @spans[each].overlaps(stored) {
        @status(each) == :overwritten
      } else {
        has(@watched, each) == has(old @watched, each)
      }
    }

    register = lowest(suspects)
    if @spans[register].overlaps(stored) { @remove(register, :overwritten) }
    suspects &= suspects - 1
  }
}

fn AliasTable.remove(edit self, register: Register, absence: Absence) {
  if has(@watched, register) {
    @watched &= ~only(register)
    @ages.remove(register)
  }

  @absences[register] = absence
}

// No span is wider than a word, so it touches only the words of its first and last bytes.
fn first_bucket(span: Span) -> Int { span.start / max_width % bucket_count }
fn last_bucket(span: Span) -> Int { (span.end() - 1) / max_width % bucket_count }

fn only(register: Register) -> RegisterSet { u32(1) << register }
fn has(set: RegisterSet, register: Register) -> Bool { (set & only(register)) != 0 }

fn lowest(set: RegisterSet) -> Register {
  require set != 0

  u8(set.trailing_zeros())
}
