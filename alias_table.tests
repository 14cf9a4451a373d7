import random

// This offset has the same key as offset 0.
const same_key = 65_505
expect key_of(word(same_key)) == key_of(word(0))

fn word(start: Size) -> Span { Span { start, width: 8 } }

fn shares_a_byte(a: Span, b: Span) -> Bool {
  for offset in a.start..a.start + a.width {
    if b.start <= offset < b.start + b.width { return true }
  }

  false
}

test "a store removes an entry exactly when they share a byte" {
  loaded_width: span.Width = each(1, 2, 4, 8)
  stored_width: span.Width = each(1, 2, 4, 8)

  // These offsets straddle the points where the keys skip a number, and start over.
  middle = each(2048, same_key)
  for loaded_start in middle - 12..middle + 12 {
    for stored_start in middle - 12..middle + 12 {
      loaded = Span { start: loaded_start, width: loaded_width }
      stored = Span { start: stored_start, width: stored_width }
      var aliases = AliasTable(1)
      aliases.watch(31, loaded)
      aliases.note_store(stored)
      expect aliases.status(31)
        == if shares_a_byte(loaded, stored) { :overwritten } else { :watched }
    }
  }
}

test "a store to another word with the same key removes nothing" {
  var aliases = AliasTable(2)
  aliases.watch(1, word(0))
  aliases.note_store(word(same_key))
  expect aliases.status(1) == :watched
}

test "a full table evicts its oldest entry, and loading again makes an entry new" {
  var aliases = AliasTable(2)
  aliases.watch(1, word(0))
  aliases.watch(2, word(8))
  aliases.watch(1, word(16))
  expect aliases.status(2) == :watched

  aliases.watch(3, word(24))
  expect aliases.status(2) == :evicted
  expect aliases.status(1) == :watched and aliases.status(3) == :watched
}

test "an entry that's forgotten or overwritten leaves room" {
  var aliases = AliasTable(2)
  aliases.watch(1, word(0))
  aliases.watch(2, word(8))
  aliases.forget(2)
  aliases.watch(3, word(16))
  aliases.note_store(word(16))
  aliases.watch(4, word(24))
  expect aliases.status(1) == :watched and aliases.status(2) == :unwatched
}

test "the largest table holds every register, and one store can empty it" {
  var aliases = AliasTable(31)
  for register in 1..32 { aliases.watch(u8(register), word(register % 8)) }
  for register in 1..32 { expect aliases.status(u8(register)) == :watched }

  aliases.note_store(Span { start: 7, width: 1 })
  for register in 1..32 { expect aliases.status(u8(register)) == :overwritten }
}

data Listed { register: Register, span: Span }

test "a table of any size agrees with a simple list" (capacity: Capacity, seed: u64) {
  var rng = random.new(seed), aliases = AliasTable(capacity), entries = List<Listed>()
  for _ in 0..300 {
    register = u8(1 + rng.below(31))
    bytes = word(rng.below(4) * same_key + rng.below(128))
    match rng.below(8) {
      0 => {
        aliases.forget(register)
        entries.retain(entry => entry.register != register)
      }
      1 => {
        aliases.note_store(bytes)
        entries.retain(entry => not shares_a_byte(entry.span, bytes))
      }
      else => {
        aliases.watch(register, bytes)
        entries.retain(entry => entry.register != register)
        entries.push(Listed { register, span: bytes })
        if entries.size > capacity { _ = entries.remove(0) }
      }
    }

    expect aliases.watched().count_ones() == entries.size
    expect entries.all(entry => aliases.status(entry.register) == :watched)
  }
}
