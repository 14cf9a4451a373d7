// Recorded paths through a program's loops.
//
// A trace keeps only the work that depends on numbers: arithmetic, memory, and guards that each
// branch, fault and overlap goes the way that it did. Its timing, evictions and checks follow from
// those and from the shape that it starts in, so replaying them takes no work at all.
//
// Before each guard is a *point*, which has the processor's shape there. A replay can begin or end
// at any point, and a trace that reaches the shape of an earlier point ends with a link to it.

import ./core { Shape }
import ./instruction { Register }
import ./lookahead { Lookahead }
import ./register_set { RegisterSet }
import ./tally { Tally }

pub type Kind =
  | add
  | subtract
  | multiply
  | bit_and
  | bit_or
  | bit_xor
  | shift_left
  | shift_right
  | shift_right_signed
  | load1
  | load2
  | load4
  | load8
  | early1
  | early2
  | early4
  | early8
  | failed1  // An early load from a bad address.
  | failed2
  | failed4
  | failed8
  | store1  // A store while the alias table is empty.
  | store2
  | store4
  | store8
  | watched1  // A store while it isn't.
  | watched2
  | watched4
  | watched8
  | copy_mark  // Gives dest the mark of left.
  | equal
  | not_equal
  | less
  | not_less
  | below
  | not_below
  | prefetch  // Uses the lookahead whose index is the constant, from the pointer in right.
  | link      // Goes to the action whose index is the constant.
  | leave     // A guard that always fails, at the end of a trace that was cut short.

pub fn Kind.is_branch(self) -> Bool {
  self is :equal | :not_equal | :less | :not_less | :below | :not_below
}

// The fields mean what an instruction's do.
pub data Action {
  kind: Kind,
  dest: Register = 0,
  left: Register = 0,
  right: Register = 0,
  constant: i32 = 0,
}

// What an action expects, and where to go if that doesn't hold. The action then has no effect.
pub data Guard {
  point: u32,
  otherwise: u32 = 0,  // The first action of another trace from that point, or 0 if there's none.
  watched: RegisterSet = 0,
  overlapped: RegisterSet = 0,  // Those of the watched entries that a store removes.
  link: u32 = 0,                // For a link, its index.
}

// The costs are counted from the start of the trace, or of the one that it branched from.
pub data Point { action: u32, costs: Tally }

// The costs are those at the end of its trace, less those at its point.
pub data Link { times_followed: Int = 0, costs: Tally }

pub data Traces {
  actions: List<Action> = [],
  guards: List<Guard> = [],  // There's one for each action.
  points: Map<Shape, Point> = Map(),
  links: List<Link> = [],
  lookaheads: List<Lookahead> = [],
  deepest: Int = 0,  // The most instructions in the costs at any point, or at the end of any trace.
}

pub fn Traces.add_action(edit self, action: Action, guard: Guard) {
  @actions.push(action)
  @guards.push(guard)
}

// Adds a point before the next action. The shape has to be new.
pub fn Traces.add_point(edit self, shape: Shape, costs: Tally) -> u32 {
  @deepest = max(@deepest, costs.instructions())
  u32(@points.position_or_insert(shape, Point { action: u32(@actions.size), costs }))
}

// Ends a trace that has reached a point's shape, at these costs.
pub fn Traces.add_link(edit self, point: u32, costs: Tally) {
  @deepest = max(@deepest, costs.instructions())
  target = @points.value_at(point)
  @add_action(
    Action { kind: :link, constant: i32(target.action) },
    Guard { point, link: u32(@links.size) },
  )
  @links.push(Link { costs: costs.minus(target.costs) })
}
