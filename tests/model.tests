// A slow, simple processor, which shares only the types of its answer with the real one. It reads
// the program's raw bytes, keeps its table as a list of addresses, and ticks one cycle at a time.

import ../earlyload {
  Blame, Cause, CheckRow, Costs, Ending, Fault, LoadRow, Options, Outcome, Profile, RecoveryRow,
  Value,
}

data Entry { register: Int, addresses: List<u64> }
data Loss { cause: Cause, culprit: Int }

// Something that a profile counts. An Int is the index of a load or a check.
type Event =
  | ran(Int)
  | failed(Int)
  | went_unread(Int)
  | stall_cycle(Int)
  | hidden_cycle(Int)
  | passed(Int)
  | jumped(Blame)
  | recovery_cycle(Blame)

data Slot {
  value: Value = :number(0),
  cycles_to_wait: Int = 0,
  is_unread_early_load: Bool = false,
  load: Int? = none,
  loss: Loss? = none,
}

data Model {
  options: Options,
  memory: Map<u64, u8> = Map(),
  slots: List<Slot> = List.filled(32, Slot {}),
  entries: List<Entry> = [],  // The oldest is first.
  at: Int = 0,
  recovery: Blame? = none,
  costs: Costs = Costs {},
  events: Map<Event, Int> = Map(),
}

pub fn run_model(
  code: [u8],
  edit memory: [u8],
  arguments: [u64],
  options: Options,
  max_steps: Int,
) -> Outcome {
  profile_model(code, edit memory, arguments, options, max_steps).0
}

pub fn profile_model(
  code: [u8],
  edit memory: [u8],
  arguments: [u64],
  options: Options,
  max_steps: Int,
) -> (Outcome, Profile) {
  var model = Model { options }
  for offset, byte in memory { model.memory[options.memory_base +% u64(offset)] = byte }
  for index, argument in arguments { model.slots[index + 1].value = :number(argument) }

  var ending: Ending? = none
  while ending is none and model.costs.instructions < max_steps { ending = model.step(code) }

  memory.copy_from(model.memory.values())
  var registers = [Value.number(0); 32]
  for index in 0..32 {
    registers[index] = model.slots[index].value
    model.discard(index)
  }

  outcome = Outcome {
    ending: ending else :out_of_steps,
    at: model.at,
    registers,
    costs: model.costs,
  }

  (outcome, model.profile(code))
}

fn Model.times(self, event: Event) -> Int { @events.get(event) else 0 }

fn Model.profile(self, code: [u8]) -> Profile {
  var profile = Profile {}
  for event, count in @events {
    if event is :jumped(blame) {
      profile.recoveries.push(RecoveryRow { blame, count, cycles: @times(:recovery_cycle(blame)) })
    }
  }

  profile.recoveries.sort_with(comes_first)
  for at in 0..code.size / 8 {
    if not @events.has(:ran(at)) { continue }
    load = LoadRow {
      at,
      is_early: code[at * 8] is 0x28..=0x2b,
      runs: @times(:ran(at)),
      stall_cycles: @times(:stall_cycle(at)),
      failed: @times(:failed(at)),
      unread: @times(:went_unread(at)),
      hidden_cycles: @times(:hidden_cycle(at)),
      recovery_cycles: profile.recoveries
        .filter(row => row.blame.load == at)
        .sum(row => row.cycles),
    }

    jumped = profile.recoveries.filter(row => row.blame.check == at).sum(row => row.count)
    check = CheckRow { at, passed: @times(:passed(at)), jumped }
    if code[at * 8] is 0x20..=0x2b { profile.loads.push(load) }
    if code[at * 8] is 0x50..=0x52 { profile.checks.push(check) }
  }

  profile
}

fn comes_first(row: RecoveryRow, other: RecoveryRow) -> Bool {
  (a, b) = (row.blame, other.blame)
  if row.cycles != other.cycles { return row.cycles > other.cycles }
  if a.check != b.check { return a.check < b.check }
  for cause in [Cause.marked, :overwritten, :evicted, :unwatched] {
    if (a.cause == cause) != (b.cause == cause) { return a.cause == cause }
  }

  (first, second) = if a.load != b.load { (a.load, b.load) } else { (a.culprit, b.culprit) }
  first is some(low) and second is some(high) and low < high
}

fn Model.step(edit self, code: [u8]) -> Ending? {
  bytes = code.slice(@at * 8, @at * 8 + 8) else return :trapped(:ran_off_end)
  (opcode, dest, left, right) = (bytes[0], bytes[1], bytes[2], bytes[3])
  constant = i32.wrap(bytes.load_le32(4))
  is_clear = opcode is 0x11 | 0x15 and left == right and constant == 0
  if is_clear { @issue([]) } else { @issue([left, right]) }
  @events.increment(:ran(@at))

  mark = mark_of(@slots[left].value) else mark_of(@slots[right].value)
  (a, b) = (number_of(@slots[left].value), number_of(@slots[right].value))
  sum = u64.wrap(i128(b) + constant)
  addresses = List.filled_by(1 << (opcode % 4), index => sum +% u64(index))
  is_mapped = addresses.all(address => @memory.has(address))

  if opcode is 0x28..=0x2b and (mark is not none or not is_mapped) {
    @events.increment(:failed(@at))
  }

  var next = @at + 1
  match opcode {
    0x01 => return :halted
    0x02 => {}
    0x10..=0x18 | 0x28..=0x2b if mark is some(fault) => @write(dest, :marked(fault))
    _ if is_clear => @write(dest, :number(0))
    0x10..=0x18 => @write(dest, :number(calculate(opcode, a, sum)))
    0x28..=0x2b if is_mapped => @load_early(dest, addresses)
    0x28..=0x2b => @write(dest, :marked(Fault { at: @at, address: sum }))
    0x50..=0x52 => if not @passes(opcode, left) { next = constant }
    _ if mark is some(fault) => return :trapped(:used_mark(fault))
    0x20..=0x23 if is_mapped => @load(dest, addresses)
    0x20..=0x23 => return :trapped(:bad_load(sum))
    0x30..=0x33 if is_mapped => @store(a, addresses)
    0x30..=0x33 => return :trapped(:bad_store(sum))
    0x40 => next = constant
    0x41 => if a == b { next = constant }
    0x42 => if a != b { next = constant }
    0x43 => if signed(a) < signed(b) { next = constant }
    0x44 => if a < b { next = constant }
    0x53 => (next, @recovery) = (constant, none)
    else => panic("the model doesn't know this opcode")
  }

  @at = next
  none
}

fn mark_of(value: Value) -> Fault? {
  if value is :marked(fault) { fault } else { none }
}

fn number_of(value: Value) -> u64 {
  if value is :number(number) { number } else { 0 }
}

fn signed(number: u64) -> i128 { i128(number) - (i128(number >> 63) << 64) }

fn calculate(opcode: u8, a: u64, b: u64) -> u64 {
  match opcode {
    0x10 => a +% b
    0x11 => a -% b
    0x12 => a *% b
    0x13 => a & b
    0x14 => a | b
    0x15 => a ^ b
    0x16 => a *% u64(2).pow(Int(b % 64))
    0x18 if signed(a) < 0 => ~(~a / u64(2).pow(Int(b % 64)))
    else => a / u64(2).pow(Int(b % 64))
  }
}

fn Model.tick(edit self) {
  @costs.cycles += 1
  if @recovery is some(blame) {
    @costs.recovery_cycles += 1
    @events.increment(:recovery_cycle(blame))
  }

  for edit slot in @slots {
    if slot.cycles_to_wait > 0 { slot.cycles_to_wait -= 1 }
  }
}

fn Model.issue(edit self, operands: [u8]) {
  for operand in operands {
    edit slot = @slots[operand]
    if slot.is_unread_early_load {
      hidden = @options.load_delay - slot.cycles_to_wait
      @costs.hidden_cycles += hidden
      @events.get_or_insert(:hidden_cycle(slot.loaded_by()), 0) += hidden
    }

    slot.is_unread_early_load = false
  }

  while operands.any(operand => @slots[operand].cycles_to_wait > 0) {
    last = operands.max_by(operand => @slots[operand].cycles_to_wait) else panic("there are two")
    @events.increment(:stall_cycle(@slots[last].loaded_by()))
    @costs.stall_cycles += 1
    @tick()
  }

  @costs.instructions += 1
  @tick()
}

fn Slot.loaded_by(self) -> Int { @load else panic("only a load's value has a delay") }

// A register's value can no longer be read.
fn Model.discard(edit self, register: Int) {
  slot = @slots[register]
  if slot.is_unread_early_load { @events.increment(:went_unread(slot.loaded_by())) }
}

fn Model.write(edit self, register: Int, value: Value) {
  @discard(register)
  @slots[register] = Slot { value }
  @entries.retain(entry => entry.register != register)
}

fn Model.load(edit self, register: Int, addresses: [u64]) {
  var number = u64(0)
  for address in reverse addresses {
    number = number * 256 + (@memory.get(address) else panic("the address is mapped"))
  }

  @write(register, :number(number))
  @slots[register].cycles_to_wait = @options.load_delay
  @slots[register].load = @at
}

fn Model.load_early(edit self, register: Int, addresses: [u64]) {
  @load(register, addresses)
  @slots[register].is_unread_early_load = true
  @entries.push(Entry { register, addresses })
  if @entries.size > @options.table_entries {
    oldest = @entries.remove(0)
    @slots[oldest.register].loss = Loss { cause: :evicted, culprit: @at }
  }
}

fn Model.store(edit self, number: u64, addresses: [u64]) {
  for index, address in addresses {
    @memory[address] = number.le_bytes()[index]
    for entry in @entries {
      if entry.addresses.has(address) {
        @slots[entry.register].loss = Loss { cause: :overwritten, culprit: @at }
      }
    }

    @entries.retain(entry => not entry.addresses.has(address))
  }
}

fn Model.passes(edit self, opcode: u8, register: Int) -> Bool {
  slot = @slots[register]
  var blame = Blame { check: @at, cause: :unwatched }
  if slot.value is :marked(fault) {
    @costs.recoveries.marked += 1
    blame = Blame { check: @at, cause: :marked, load: fault.at }
  } else if opcode == 0x52 or @entries.any(entry => entry.register == register) {
    if opcode == 0x51 { @entries.retain(entry => entry.register != register) }
    @costs.passed_checks += 1
    @events.increment(:passed(@at))
    return true
  } else if slot.loss is some(loss) {
    if loss.cause == :overwritten { @costs.recoveries.overwritten += 1 }
    if loss.cause == :evicted { @costs.recoveries.evicted += 1 }
    blame = Blame { check: @at, cause: loss.cause, load: slot.load, culprit: loss.culprit }
  } else {
    @costs.recoveries.unwatched += 1
  }

  @events.increment(:jumped(blame))
  @recovery = blame
  for _ in 0..@options.recovery_penalty {
    @costs.penalty_cycles += 1
    @tick()
  }

  false
}
