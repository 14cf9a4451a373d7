// What each register holds, and when it can be read.

must only panic explicitly

import masks { bitmask_x32 }
import ./counting { plus }
import ./instruction { Register, register_count }
import ./plain/cpu { Slot }
import ./plain/table { each_register }
import ./register_set { RegisterSet, has, lowest }

// An early load that failed: the index of its instruction, and the address that it tried.
pub data Fault { at: Int, address: u64 }

// What a register holds. A mark has no number, so there's nothing in it that could be stored.
pub type Value = number(u64) | marked(Fault)

pub type Cycle = Int where it >= 0

// A register's state is the cycle in which its number arrives, or one of these two, which are above
// every cycle. So the greater of two operands' states is all that most instructions need to know.
const unread_state = u64.max_value() - 1
const marked_state = u64.max_value()

type State = u64 where it <= Int.max_value() or it >= unread_state

pub type Registers {
  numbers: [u64; register_count] = [0; register_count],
  states: [State; register_count] = [0; register_count],
  unread_arrivals: [Cycle; register_count] = [0; register_count],
  faults: [Fault; register_count] = [Fault { at: 0, address: 0 }; register_count],
}

pub fn Registers.new() -> Registers { Registers {} }

// What these stand for in the plain machine.
pub spec fn Registers.slots(self) -> List<Slot> {
  opaque

  claim result.size == register_count
  claim every register: Register { result[register] == @slot(register) }

  each_register().map(register => @slot(register))
}

pub spec fn Registers.slot(self, register: Register) -> Slot {
  Slot { value: @value(register), arrival: @arrival(register), is_unread: @is_unread(register) }
}

pub fn Registers.value(self, register: Register) -> Value {
  if @is_marked(register) { :marked(@faults[register]) } else { :number(@numbers[register]) }
}

pub fn Registers.is_marked(self, register: Register) -> Bool { @states[register] == marked_state }

// Whether it has an early load's number, which no instruction has read yet.
pub fn Registers.is_unread(self, register: Register) -> Bool { @states[register] == unread_state }

// This means nothing if the register is marked.
pub fn Registers.number(self, register: Register) -> u64 { @numbers[register] }

// This means nothing unless the register is marked.
pub fn Registers.fault(self, register: Register) -> Fault { @faults[register] }

pub inline fn Registers.arrival(self, register: Register) -> Cycle {
  if @is_unread(register) {
    @unread_arrivals[register]
  } else {
    max(Int.wrap(@states[register]), 0)
  }
}

// When both numbers will have arrived, unless either register is marked or unread.
pub inline fn Registers.routine_arrival(self, left: Register, right: Register) -> Cycle? {
  Cycle.of(Int.wrap(max(@states[left], @states[right])))
}

pub inline fn Registers.set(edit self, register: Register, number: u64, arrival: Cycle = 0) {
  claim @slots()
    == (old self).slots().with_item_at(register, Slot { value: :number(number), arrival })

  @numbers[register] = number
  @set_arrival(register, arrival)
}

pub inline fn Registers.set_early(edit self, register: Register, number: u64, arrival: Cycle) {
  spec slot = Slot { value: :number(number), arrival, is_unread: true }
  claim @slots() == (old self).slots().with_item_at(register, slot)

  @numbers[register] = number
  @set_unread(register, arrival)
}

pub inline fn Registers.set_arrival(edit self, register: Register, arrival: Cycle) {
  @states[register] = u64(arrival)
}

inline fn Registers.set_unread(edit self, register: Register, arrival: Cycle) {
  @states[register] = unread_state
  @unread_arrivals[register] = arrival
}

pub inline fn Registers.mark(edit self, register: Register, fault: Fault) {
  claim @slots() == (old self).slots().with_item_at(register, Slot { value: :marked(fault) })

  @states[register] = marked_state
  @faults[register] = fault
}

// Which registers are marked or unread, and how many cycles each one's number is still away.
pub data RegisterShape { marked: RegisterSet, unread: RegisterSet, waits: [u16; register_count] }

// Whether a register has taken this shape's timing. One that's unread loses any mark.
pub spec fn RegisterShape.is_applied(
  self,
  register: Register,
  before: Slot,
  after: Slot,
  now: Int,
) -> Bool {
  if before.value is :marked(_) { return has(@unread, register) or after == before }
  after == Slot {
    value: before.value,
    arrival: now + @waits[register],
    is_unread: has(@unread, register),
  }
}

spec fn Registers.wait(self, register: Register, now: Cycle) -> Int {
  max(@arrival(register) - now, 0)
}

// Describes the live registers, as if the rest held numbers that have arrived.
pub simd fn Registers.shape(self, live: RegisterSet, now: Cycle) -> RegisterShape {
  proved require every each: Register { not has(live, each) or @wait(each, now) <= u16.max_value() }
  claim every each: Register {
    has(result.marked, each) == (has(live, each) and @is_marked(each))
      and has(result.unread, each) == (has(live, each) and @is_unread(each))
      and result.waits[each] == if has(live, each) { @wait(each, now) } else { 0 }
  }

  marked = bitmask_x32(k => @states[k] == marked_state) & live
  unread = bitmask_x32(k => @states[k] == unread_state) & live
  var waiting = (bitmask_x32(k => Int.wrap(@states[k]) > now) & live)
    | (bitmask_x32(k => @unread_arrivals[k] > now) & unread)

  var waits = [u16(0); register_count]
  while waiting != 0 {
    invariant every each: Register {
      if has(waiting, each) {
        has(live, each) and @wait(each, now) > 0
      } else {
        waits[each] == if has(live, each) { @wait(each, now) } else { 0 }
      }
    }

    register = lowest(waiting)
    waits[register] = u16(@arrival(register) - now)
    waiting &= waiting - 1
  }

  RegisterShape { marked, unread, waits }
}

// Takes on a shape's timing. The marks stay as they are, since a shape leaves out the dead ones.
pub fn Registers.retime(edit self, shape: RegisterShape, now: Cycle) {
  claim every each: Register {
    shape.is_applied(each, (old self).slot(each), @slot(each), now)
  }

  for index in 0..register_count {
    invariant every each: Register {
      if each < index {
        shape.is_applied(each, (old self).slot(each), @slot(each), now)
      } else {
        @slot(each) == (old self).slot(each)
      }
    }

    register = u8(index)
    arrival = plus(now, shape.waits[register])
    if has(shape.unread, register) {
      @set_unread(register, arrival)
    } else if not @is_marked(register) {
      @set_arrival(register, arrival)
    }
  }
}
