// A slow, plain processor, which shares only the types of its answer with the real one. It reads
// the program's raw bytes, keeps its table as a list of addresses, and ticks one cycle at a time.

import ../earlyload { Costs, Ending, Fault, Options, Outcome, Value }

data Entry { register: Int, addresses: List<u64> }
type Loss = overwritten | evicted

data Slot {
  value: Value = :number(0),
  cycles_to_wait: Int = 0,
  is_unread_early_load: Bool = false,
  loss: Loss? = none,
}

data Model {
  options: Options,
  memory: Map<u64, u8> = Map(),
  slots: List<Slot> = List.filled(32, Slot {}),
  entries: List<Entry> = [],  // The oldest is first.
  at: Int = 0,
  is_recovering: Bool = false,
  costs: Costs = Costs {},
}

pub fn run_model(
  code: [u8],
  edit memory: [u8],
  arguments: [u64],
  options: Options,
  max_steps: Int,
) -> Outcome {
  var model = Model { options }
  for offset, byte in memory { model.memory[options.memory_base +% u64(offset)] = byte }
  for index, argument in arguments { model.slots[index + 1].value = :number(argument) }

  var ending: Ending? = none
  while ending is none and model.costs.instructions < max_steps { ending = model.step(code) }

  memory.copy_from(model.memory.values())
  var registers = [Value.number(0); 32]
  for index, slot in model.slots { registers[index] = slot.value }
  Outcome { ending: ending else :out_of_steps, at: model.at, registers, costs: model.costs }
}

fn Model.step(edit self, code: [u8]) -> Ending? {
  bytes = code.slice(@at * 8, @at * 8 + 8) else return :trapped(:ran_off_end)
  (opcode, dest, left, right) = (bytes[0], bytes[1], bytes[2], bytes[3])
  constant = i32.wrap(bytes.load_le32(4))
  @issue([left, right])

  mark = mark_of(@slots[left].value) else mark_of(@slots[right].value)
  (a, b) = (number_of(@slots[left].value), number_of(@slots[right].value))
  sum = u64.wrap(i128(b) + constant)
  addresses = List.filled_by(1 << (opcode % 4), index => sum +% u64(index))
  is_mapped = addresses.all(address => @memory.has(address))

  var next = @at + 1
  match opcode {
    0x01 => return :halted
    0x02 => {}
    0x10..=0x18 | 0x28..=0x2b if mark is some(fault) => @write(dest, :marked(fault))
    0x10..=0x18 => @write(dest, :number(calculate(opcode, a, sum)))
    0x28..=0x2b if is_mapped => @load_early(dest, addresses)
    0x28..=0x2b => @write(dest, :marked(Fault { at: @at, address: sum }))
    0x50..=0x52 => if not @passes(opcode, left) { next = constant }
    _ if mark is some(fault) => return :trapped(:used_mark(fault))
    0x20..=0x23 if is_mapped => @load(dest, addresses)
    0x20..=0x23 => return :trapped(:bad_load(sum))
    0x30..=0x33 if is_mapped => @store(a, addresses)
    0x30..=0x33 => return :trapped(:bad_store(sum))
    0x40 => next = constant
    0x41 => if a == b { next = constant }
    0x42 => if a != b { next = constant }
    0x43 => if signed(a) < signed(b) { next = constant }
    0x44 => if a < b { next = constant }
    0x53 => (next, @is_recovering) = (constant, false)
    else => panic("the model doesn't know this opcode")
  }

  @at = next
  none
}

fn mark_of(value: Value) -> Fault? {
  if value is :marked(fault) { fault } else { none }
}

fn number_of(value: Value) -> u64 {
  if value is :number(number) { number } else { 0 }
}

fn signed(number: u64) -> i128 { i128(number) - (i128(number >> 63) << 64) }

fn calculate(opcode: u8, a: u64, b: u64) -> u64 {
  match opcode {
    0x10 => a +% b
    0x11 => a -% b
    0x12 => a *% b
    0x13 => a & b
    0x14 => a | b
    0x15 => a ^ b
    0x16 => a *% u64(2).pow(Int(b % 64))
    0x18 if signed(a) < 0 => ~(~a / u64(2).pow(Int(b % 64)))
    else => a / u64(2).pow(Int(b % 64))
  }
}

fn Model.tick(edit self) {
  @costs.cycles += 1
  if @is_recovering { @costs.recovery_cycles += 1 }
  for edit slot in @slots {
    if slot.cycles_to_wait > 0 { slot.cycles_to_wait -= 1 }
  }
}

fn Model.issue(edit self, operands: [u8]) {
  for operand in operands {
    edit slot = @slots[operand]
    if slot.is_unread_early_load {
      @costs.hidden_cycles += @options.load_delay - slot.cycles_to_wait
    }

    slot.is_unread_early_load = false
  }

  while operands.any(operand => @slots[operand].cycles_to_wait > 0) {
    @costs.stall_cycles += 1
    @tick()
  }

  @costs.instructions += 1
  @tick()
}

fn Model.write(edit self, register: Int, value: Value) {
  @slots[register] = Slot { value }
  @entries.retain(entry => entry.register != register)
}

fn Model.load(edit self, register: Int, addresses: [u64]) {
  var number = u64(0)
  for address in reverse addresses {
    number = number * 256 + (@memory.get(address) else panic("the address is mapped"))
  }

  @write(register, :number(number))
  @slots[register].cycles_to_wait = @options.load_delay
}

fn Model.load_early(edit self, register: Int, addresses: [u64]) {
  @load(register, addresses)
  @slots[register].is_unread_early_load = true
  @entries.push(Entry { register, addresses })
  if @entries.size > @options.table_entries {
    oldest = @entries.remove(0)
    @slots[oldest.register].loss = :evicted
  }
}

fn Model.store(edit self, number: u64, addresses: [u64]) {
  for index, address in addresses {
    @memory[address] = number.le_bytes()[index]
    for entry in @entries {
      if entry.addresses.has(address) { @slots[entry.register].loss = :overwritten }
    }

    @entries.retain(entry => not entry.addresses.has(address))
  }
}

fn Model.passes(edit self, opcode: u8, register: Int) -> Bool {
  slot = @slots[register]
  if slot.value is :marked(_) {
    @costs.recoveries.marked += 1
  } else if opcode == 0x52 or @entries.any(entry => entry.register == register) {
    if opcode == 0x51 { @entries.retain(entry => entry.register != register) }
    @costs.passed_checks += 1
    return true
  } else if slot.loss == :overwritten {
    @costs.recoveries.overwritten += 1
  } else if slot.loss == :evicted {
    @costs.recoveries.evicted += 1
  } else {
    @costs.recoveries.unwatched += 1
  }

  @is_recovering = true
  for _ in 0..@options.recovery_penalty {
    @costs.penalty_cycles += 1
    @tick()
  }

  false
}
