// Recorded paths through a program's loops.
//
// A trace keeps only the work that depends on numbers: arithmetic, memory, and guards that each
// branch, fault and overlap goes the way that it did. Its timing, evictions and checks follow from
// those and from the shape that it starts in, so replaying them takes no work at all.
//
// Before each guard is a *point*, which has the processor's shape there. A replay can begin or end
// at any point, and a trace that reaches the shape of an earlier point ends with a link to it.
//
// Each way that a guard has failed has a *detour*, which is another trace from the same point. Most
// guards can fail in only one way, but a store can overlap any of the 2^n sets of n entries. So a
// guard keeps its detours in a tree. A store's detour starts with a *variant*, which is the same
// store with a guard that expects another set, and the variants are the tree's nodes.

part proofs/traces

import ./core { Shape }
import ./instruction { Register }
import ./lookahead { Lookahead }
import ./liveness { Survey }
import ./plain/history {
  History, Place, Setting, coasts, coasts_nowhere, coasts_on, is_silent, part_ways, records,
  steps_between,
}
import ./plain/machine { Machine }
import ./program { Program }
import ./register_set { RegisterSet }
import ./tally { Tally }

pub type Kind =
  | add
  | subtract
  | multiply
  | bit_and
  | bit_or
  | bit_xor
  | shift_left
  | shift_right
  | shift_right_signed
  | load1
  | load2
  | load4
  | load8
  | early1
  | early2
  | early4
  | early8
  | failed1  // An early load from a bad address.
  | failed2
  | failed4
  | failed8
  | store1  // A store while the alias table is empty.
  | store2
  | store4
  | store8
  | watched1  // A store while it isn't.
  | watched2
  | watched4
  | watched8
  | copy_mark  // Gives dest the mark of left.
  | equal
  | not_equal
  | less
  | not_less
  | below
  | not_below
  | prefetch  // Uses the lookahead whose index is the constant, from the pointer in right.
  | link      // Goes where its jump says.
  | leave     // A guard that always fails, at the end of a trace that was cut short.

pub fn Kind.is_branch(self) -> Bool {
  self is :equal | :not_equal | :less | :not_less | :below | :not_below
}

// The fields mean what an instruction's do.
pub data Action {
  kind: Kind,
  dest: Register = 0,
  left: Register = 0,
  right: Register = 0,
  constant: i32 = 0,
}

// Each level of a tree goes by this many bits of a hash. With one, the longer search makes a loop
// whose store often hits eight loads about 9% slower.
const level_bits = 2
const child_count = 1 << level_bits

// What an action expects, and where to go if that doesn't hold. The action then has no effect.
pub data Guard {
  point: u32 = 0,
  watched: RegisterSet = 0,     // The entries that a store has to test.
  overlapped: RegisterSet = 0,  // Those of them that it removes.

  // Its children in the tree. Each is the first action of a trace, or 0 if there's none.
  detours: [u16; child_count] = [0; child_count],
}

// An action whose guard failed, and the entries that it overlapped if it's a watched store.
pub data Miss { action: Size, overlapped: RegisterSet = 0 }

// The costs are counted from the start of the trace, or of the one that it branched from.
pub data Point { action: u32, costs: Tally }

// Leads from the end of a trace to a point. The costs are those at the end of the trace, less those
// at the point.
pub data Link { point: u32, costs: Tally }

// What a replay needs at a link: the action to go to, and the index of the `Link`.
pub data Jump { target: u16 = 0, link: u16 = 0 }

// The most actions that a guard can reach.
pub const action_limit = u16.max_value()

pub type Traces {
  pub readonly actions: List<Action> = [],

  // These two have a place for every action, which is blank if the action has no guard or isn't a
  // link. An index in the action would take longer to follow, and slow a tight loop.
  pub readonly guards: List<Guard> = [],
  pub readonly jumps: List<Jump> = [],

  pub readonly points: Map<Shape, Point> = Map(),
  pub readonly links: List<Link> = [],
  pub readonly lookaheads: List<Lookahead> = [],

  // The most instructions in the costs at any point, or at the end of any trace.
  pub readonly deepest: Int = 0,
  pub readonly history: ProofOnly<History>,
} where guards.size == actions.size and jumps.size == actions.size

pub fn Traces.new(setting: ProofOnly<Setting>) -> Traces {
  claim result.is_right() and result.is_closed() and result.history.setting == setting
  claim result.links.size == 0

  Traces { history: proof_only(History.new(setting)) }
}

// Starts a trace at a new point, and returns that.
pub fn Traces.start(edit self, shape: Shape, machine: ProofOnly<Machine>) -> u32 {
  spec before = old self
  proved require before.is_right()
  spec place = Place { machine, origin: machine.cpu.costs }
  proved require before.is_closed() and not before.points.has(shape)
  proved require before.history.setting.has_shape(machine, shape)
  claim @extends(before, 0) and @history.end == place and @is_at(result, place)

  @history = proof_only(History { ..@history, end: place, may_link: false })
  proof still_right(before, self)
  @add_point(shape, Tally())
}

// Starts a trace from a guard that failed, and puts it in that guard's tree. A branch that didn't
// go one way went the other, so its new trace starts after it.
pub fn Traces.start_detour(edit self, miss: Miss, from: ProofOnly<Place>) {
  spec before = old self
  spec failed = miss.action
  proved require before.is_right()
  proved require before.is_closed() and before.fails_at(failed, from)
  claim @extends(before, 0) and @history.end == before.after_failing(failed, from)
  claim @is_at(before.guards[failed].point, from)
  claim @history.may_link == before.actions[failed].kind.is_branch()

  (parent, side) = place_in_tree(@guards, miss)
  @guards[parent].detours[side] = u16(@actions.size)
  @history = proof_only(
    History {
      ..@history,
      detours: @history.detours.with_item_at(parent, from),
      end: before.after_failing(failed, from),
      may_link: @actions[failed].kind.is_branch(),
    }
  )

  proof still_right(before, self)
}

// Returns the first action of the detour for a miss, if that's been recorded.
pub inline fn Traces.find_detour(self, miss: Miss) -> Size? {
  require miss.action < @actions.size
  claim if result is some(found) { @starts_detour(found, miss) }

  (parent, side) = place_in_tree(@guards, miss)
  found = Int(@guards[parent].detours[side])
  if @starts_detour(found, miss) { found } else { none }
}

// Nothing is proved of a store's tree, so the variant that a search finds is tested here.
pub inline fn Traces.starts_detour(self, action: Size, miss: Miss) -> Bool {
  require miss.action < @actions.size

  guard = @guards[miss.action]
  if guard.watched == 0 { return action != 0 and action == guard.detours[0] }
  miss.action < action < @actions.size
    and @actions[action].kind == @actions[miss.action].kind
    and @guards[action].point == guard.point
    and @guards[action].watched == guard.watched
    and @guards[action].overlapped == miss.overlapped
}

// Returns the parent and the side where the detour for a miss is, or else belongs. Each level goes
// by the next bits of a hash that no two sets share. So a search passes at most 16 variants, and
// usually about the logarithm of their number.
inline fn place_in_tree(guards: [Guard], miss: Miss) -> (Size, Size) {
  require miss.action < guards.size
  claim result.0 < guards.size and result.1 < child_count
  claim if guards[miss.action].watched == 0 {
    result == (miss.action, 0)
  } else {
    guards[result.0].watched != 0
  }

  // A guard that watches no entries has only one way to fail.
  if guards[miss.action].watched == 0 { return (miss.action, 0) }

  var parent = miss.action, hash = miss.overlapped *% 0x9e37_79b1
  loop {
    decreases guards.size - parent

    side = Int(hash >> (32 - level_bits))
    child = Int(guards[parent].detours[side])
    is_other_variant = parent < child < guards.size
      and guards[child].overlapped != miss.overlapped
      and guards[child].watched != 0

    if not is_other_variant { return (parent, side) }
    (parent, hash) = (child, hash <<% level_bits)
  }
}

// Adds a point before the next action.
pub fn Traces.add_point(edit self, shape: Shape, costs: Tally) -> u32 {
  spec before = old self
  proved require before.is_right()
  spec end = before.history.end
  proved require not before.points.has(shape)
    and before.history.setting.has_shape(end.machine, shape)
  proved require costs.counts() == end.costs() and costs.instructions() >= 0
  claim @extends(before, 0) and @history.end == end and @is_at(result, end)

  proof coasts_nowhere(end, @program())
  @deepest = max(@deepest, costs.instructions())
  point = @points.position_or_insert(shape, Point { action: u32(@actions.size), costs })
  @history = proof_only(History { ..@history, points: @history.points + [end], may_link: false })
  proof still_right(before, self)
  u32(point)
}

// Goes past an instruction that needs no action. Only proofs see any change.
pub fn Traces.pass(edit self) {
  spec before = old self
  proved require before.is_right()
  spec end = before.history.end
  proved require is_silent(end.machine, before.program()) and end.machine.cpu.has_zero()
  claim @extends(before, 0) and @history.end == end.step(before.program()) and @history.may_link

  @history = proof_only(History { ..@history, end: end.step(@program()), may_link: true })
  proof still_right(before, self)
}

// Adds the next instruction's action.
pub fn Traces.add_action(edit self, action: Action, guard: Guard) {
  spec before = old self
  proved require before.is_right()
  spec end = before.history.end
  proved require before.actions.size < action_limit
    and guard.detours == [0; child_count]
    and action.kind.is_work()
  proved require (guard.watched != 0) == action.kind.is_watched_store()
  proved require records(action, guard.watched, guard.overlapped, end.machine, before.survey())
  proved require not action.kind.has_guard() or before.is_at(guard.point, end)
  claim @extends(before, 1) and @history.end == end.step(before.program()) and @history.may_link

  @push(action, guard)
  @history = proof_only(@history.with_action(end.step(before.program()), may_link: true))
  proof still_right(before, self)
}

pub fn Traces.add_prefetch(edit self, lookahead: Lookahead, pointer: Register) {
  spec before = old self
  proved require before.is_right()
  proved require before.actions.size < action_limit
  claim @extends(before, 1) and @history.end == before.history.end
  claim identical(@points, before.points)

  @push(Action { kind: :prefetch, right: pointer, constant: i32(@lookaheads.size) })
  @lookaheads.push(lookahead)
  @history = proof_only(@history.with_action(@history.end, may_link: false))
}

// Ends a trace that has reached a point's shape, at these costs.
pub fn Traces.add_link(edit self, point: u32, costs: Tally) {
  spec before = old self
  proved require before.is_right()
  spec end = before.history.end
  proved require before.actions.size < action_limit and point < before.points.size
  proved require before.history.setting.has_shape(end.machine, before.shape_at(point))
  proved require costs.counts() == end.costs() and before.history.may_link
  claim @extends(before, 1) and @is_closed()

  proof look_at_point(before, point)
  target = @points.value_at(point)
  @deepest = max(@deepest, costs.instructions())
  @push(Action { kind: :link }, jump: Jump { target: u16(target.action), link: u16(@links.size) })
  @links.push(Link { point, costs: costs.minus(target.costs) })
  @history = proof_only(@history.with_action(end, may_link: false))
  proof still_right(before, self)
}

// Ends a trace at its latest point.
pub fn Traces.add_exit(edit self, point: u32) {
  spec before = old self
  proved require before.is_right()
  proved require before.actions.size < action_limit and before.is_at(point, before.history.end)
  claim @extends(before, 1) and @is_closed()

  @push(Action { kind: :leave }, Guard { point })
  @history = proof_only(@history.with_action(@history.end, may_link: false))
  proof still_right(before, self)
}

fn Traces.push(edit self, action: Action, guard: Guard = Guard {}, jump: Jump = Jump {}) {
  @actions.push(action)
  @guards.push(guard)
  @jumps.push(jump)
}
