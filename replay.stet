// Runs recorded traces.

import ./core { Core, Shape }
import ./lookahead { Lookahead }
import ./operator { Operator }
import ./registers { Fault }
import ./span { Width }
import ./traces { Action, Guard, Traces }

// `linked_steps` adds up the instructions in the costs of the links that were followed.
pub data Stop { point: u32, failed_action: Int?, linked_steps: Int }

// Starts at an action, and stops at a failed guard that has no other trace, or once its linked
// steps are over the budget. The core then has to be given the shape of the point where it stopped.
pub simd fn replay(
  traces: Traces,
  edit times_followed: [Int],
  first: Size,
  budget: Int,
  edit core: Core,
  edit memory: [u8],
) -> Stop {
  (actions, guards, points) = (traces.actions[..], traces.guards[..], traces.points)
  var at = first, linked_steps = 0
  loop {
    action = actions[at]
    holds = match action.kind {
      :add => compute(action, :add, edit core)
      :subtract => compute(action, :subtract, edit core)
      :multiply => compute(action, :multiply, edit core)
      :bit_and => compute(action, :bit_and, edit core)
      :bit_or => compute(action, :bit_or, edit core)
      :bit_xor => compute(action, :bit_xor, edit core)
      :shift_left => compute(action, :shift_left, edit core)
      :shift_right => compute(action, :shift_right, edit core)
      :shift_right_signed => compute(action, :shift_right_signed, edit core)
      :load1 => load(action, 1, edit core, memory)
      :load2 => load(action, 2, edit core, memory)
      :load4 => load(action, 4, edit core, memory)
      :load8 => load(action, 8, edit core, memory)
      :early1 => load_early(action, 1, edit core, memory)
      :early2 => load_early(action, 2, edit core, memory)
      :early4 => load_early(action, 4, edit core, memory)
      :early8 => load_early(action, 8, edit core, memory)
      :failed1 => fail_early(action, 1, points.key_at(guards[at].point), edit core, memory)
      :failed2 => fail_early(action, 2, points.key_at(guards[at].point), edit core, memory)
      :failed4 => fail_early(action, 4, points.key_at(guards[at].point), edit core, memory)
      :failed8 => fail_early(action, 8, points.key_at(guards[at].point), edit core, memory)
      :store1 => store(action, 1, core, edit memory)
      :store2 => store(action, 2, core, edit memory)
      :store4 => store(action, 4, core, edit memory)
      :store8 => store(action, 8, core, edit memory)
      :watched1 => store_watched(action, 1, guards[at], core, edit memory)
      :watched2 => store_watched(action, 2, guards[at], core, edit memory)
      :watched4 => store_watched(action, 4, guards[at], core, edit memory)
      :watched8 => store_watched(action, 8, guards[at], core, edit memory)
      :copy_mark => copy_mark(action, edit core)
      :equal => left(action, core) == right(action, core)
      :not_equal => left(action, core) != right(action, core)
      :less => Int.wrap(left(action, core)) < Int.wrap(right(action, core))
      :not_less => Int.wrap(left(action, core)) >= Int.wrap(right(action, core))
      :below => left(action, core) < right(action, core)
      :not_below => left(action, core) >= right(action, core)
      :prefetch => prefetch(traces.lookaheads[action.constant], right(action, core), memory)
      :leave => false
      :link => {
        link = guards[at].link
        times_followed[link] += 1
        linked_steps += traces.links[link].instructions()
        if linked_steps > budget {
          return Stop { point: guards[at].point, failed_action: none, linked_steps }
        }

        at = action.constant
        continue
      }
    }

    if holds {
      at += 1
    } else if guards[at].otherwise != 0 {
      at = guards[at].otherwise
    } else {
      return Stop { point: guards[at].point, failed_action: at, linked_steps }
    }
  }
}

inline fn left(action: Action, core: Core) -> u64 { core.registers.number(action.left) }
inline fn right(action: Action, core: Core) -> u64 { core.registers.number(action.right) }

inline fn operand(action: Action, core: Core) -> u64 {
  right(action, core) +% u64.wrap(action.constant)
}

// Each of the rest returns whether the action's guard held.

inline fn compute(action: Action, operator: Operator, edit core: Core) -> Bool {
  core.registers.set(action.dest, operator.apply(left(action, core), operand(action, core)))
  true
}

inline fn copy_mark(action: Action, edit core: Core) -> Bool {
  core.registers.mark(action.dest, core.registers.fault(action.left))
  true
}

inline fn prefetch(lookahead: Lookahead, pointer: u64, memory: [u8]) -> Bool {
  if lookahead.target(pointer, memory) is some(target) { memory.prefetch(target) }
  true
}

inline fn load(action: Action, width: Width, edit core: Core, memory: [u8]) -> Bool {
  span = core.locate(operand(action, core), width, memory) else return false
  core.registers.set(action.dest, span.load(memory))
  true
}

inline fn load_early(action: Action, width: Width, edit core: Core, memory: [u8]) -> Bool {
  span = core.locate(operand(action, core), width, memory) else return false
  core.registers.set(action.dest, span.load(memory))
  core.aliases.set_span(action.dest, span)
  true
}

inline fn fail_early(
  action: Action,
  width: Width,
  shape: Shape,
  edit core: Core,
  memory: [u8],
) -> Bool {
  address = operand(action, core)
  if core.locate(address, width, memory) is not none { return false }
  core.registers.mark(action.dest, Fault { at: shape.at, address })
  true
}

inline fn store(action: Action, width: Width, core: Core, edit memory: [u8]) -> Bool {
  span = core.locate(operand(action, core), width, memory) else return false
  span.store(edit memory, left(action, core))
  true
}

inline fn store_watched(
  action: Action,
  width: Width,
  guard: Guard,
  core: Core,
  edit memory: [u8],
) -> Bool {
  span = core.locate(operand(action, core), width, memory) else return false
  if core.aliases.overlapping(span, guard.watched) != guard.overlapped { return false }
  span.store(edit memory, left(action, core))
  true
}
