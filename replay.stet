// Runs recorded traces.

part proofs/replay

import ./core { Core, operator_of, operators_agree }
import ./counting { plus }
import ./instruction { Instruction, Register }
import ./lookahead { Lookahead }
import ./operator { Operator }
import ./plain/counts { Counts }
import ./plain/history {
  Place, Setting, action_for, coasts, is_silent, part_ways, records, steps_between, takes_turn,
  turn_of,
}
import ./plain/likeness {
  has_same_data, is_like, likeness_is_mutual, stay_alike, surveyed, target, turn_alike,
}
import ./plain/machine { Machine, leaves_memory, step_basics, steps_add, width_of }
import ./plain/shapes { like_has_same_shape, same_shape_is_like, shape_is_well_formed }
import ./program { Program }
import ./recorder { Turn }
import ./register_set { RegisterSet }
import ./registers { Fault }
import ./span { Span, Width }
import ./traces { Action, Guard, Link, Miss, Traces, look_at_action, look_at_point }

// `linked_steps` adds up the instructions in the costs of the links that were followed. `plain` is
// the plain machine, after all the instructions that the replay stood for.
pub data Stop { point: u32, miss: Miss?, linked_steps: Int, plain: ProofOnly<Machine> }

// An action, its index, and what proofs know of the instruction that it stands for.
data Step { action: Action, at: Size, cue: ProofOnly<Cue> }

// Whether an action's guard held. A watched store that fails only by hitting another set of entries
// says what it found.
type Verdict = held | failed | hit_others(Hit)
data Hit { span: Span, overlapped: RegisterSet }

// Starts at a point, and stops at a failed guard that has no detour, or once its linked steps
// are over the budget. The core then has to be given the shape of the point where it stopped.
pub simd fn replay(
  traces: Traces,
  edit times_followed: [Int],
  entry: Size,
  budget: Int,
  edit core: Core,
  edit memory: [u8],
) -> Stop {
  require entry < traces.points.size, times_followed.size == traces.links.size, budget >= 0
  spec start = (old core).machine(old core.progress, old memory, none)
  spec linked_before = link_costs(traces.links, old times_followed)
  spec origin = start.cpu.costs.minus(traces.point_at(entry).costs.counts()).minus(linked_before)
  proved require traces.is_right() and traces.is_closed()
  proved require traces.history.setting.has_shape(start, traces.shape_at(entry))

  claim is_on(
    traces,
    result.point,
    result.plain,
    origin.plus(link_costs(traces.links, times_followed)),
    start,
  )
  claim has_values_of(core, result.plain) and memory == result.plain.memory
  claim result.linked_steps
    == link_costs(traces.links, times_followed).minus(linked_before).instructions
  claim steps_between(start, result.plain) <= budget + traces.deepest
  claim core.progress == old core.progress and core.cpu(core.progress).options == start.cpu.options
  claim core.cpu(core.progress).costs == start.cpu.costs
  claim if result.miss is some(miss) {
    traces.fails_at(miss.action, Place {
      machine: result.plain,
      origin: origin.plus(link_costs(traces.links, times_followed)),
    }) and traces.guards[miss.action].point == result.point
  }

  (actions, jumps) = (traces.actions[..], traces.jumps[..])
  proof unfold leads_to(start, start, traces.program())
  proof look_at_point(traces, entry)
  spec var base = origin.plus(linked_before)
  spec var plain = enter(traces, entry, start, base, start)
  var at: Size = traces.points.value_at(entry).action, linked_steps = 0
  loop {
    // The plain machine runs alongside, and is like the one that this action was recorded from.
    invariant is_before(traces, at, plain, base, start)
    invariant has_values_of(core, plain) and memory == plain.memory
    invariant base == origin.plus(link_costs(traces.links, times_followed))
    invariant linked_steps == base.minus(origin).minus(linked_before).instructions <= budget
    decreases (
      max(budget + traces.deepest + 1 - steps_between(start, plain), 0),
      distance_left(traces, at),
    )

    proof reaches_point(traces, at, plain, base, start)
    action = actions[at]
    if action.kind == :link {
      jump = jumps[at]
      link = traces.links[jump.link]
      proof followed_again(traces.links, times_followed, jump.link)
      spec base = base.plus(link.costs.counts())
      times_followed[jump.link] = plus(times_followed[jump.link], 1)
      linked_steps = plus(linked_steps, link.costs.instructions())
      if linked_steps > budget {
        return Stop { point: link.point, miss: none, linked_steps, plain: proof_only(plain) }
      }

      spec plain = enter(traces, link.point, plain, base, start)
      at = jump.target
      continue
    }

    proof if action.kind.is_work() { action_suits(traces, at, plain, base, start) }
    step = Step { action, at, cue: proof_only(cue_for(traces, at, plain)) }
    match perform(step, traces, edit core, edit memory) {
      :held => {
        spec plain = go_on(traces, at, plain, base, start)
        prove has_values_of(core, plain)
        at += 1
      }
      :failed => {
        proof guard_fails(traces, at, plain, base, start)
        miss = Miss { action: at }
        at = traces.find_detour(miss)
          else return stop_at(miss, traces, linked_steps, proof_only(plain))

        spec plain = turn_off(traces, miss, at, plain, base, start)
        prove has_values_of(core, plain)
      }
      :hit_others(hit) => {
        proof guard_fails(traces, at, plain, base, start)
        miss = Miss { action: at, overlapped: hit.overlapped }
        at = traces.find_detour(miss)
          else return stop_at(miss, traces, linked_steps, proof_only(plain))

        // The detour starts with the same store, whose guard is now known to hold. Comparing its
        // bytes again could make a replay slower than a profiled run.
        proof variant_is_due(traces, miss, at, plain, base, start)
        write(step, hit.span, core, edit memory)
        spec plain = go_on(traces, at, plain, base, start)
        prove has_values_of(core, plain)
        at += 1
      }
    }

    proof link_is_in_budget(traces, at, plain, base, start)
  }
}

inline fn stop_at(
  miss: Miss,
  traces: Traces,
  linked_steps: Int,
  plain: ProofOnly<Machine>,
) -> Stop {
  require miss.action < traces.guards.size

  Stop { point: traces.guards[miss.action].point, miss, linked_steps, plain }
}

// Does an action's work if its guard holds, and otherwise has no effect.
inline fn perform(step: Step, traces: Traces, edit core: Core, edit memory: [u8]) -> Verdict {
  require step.at < traces.guards.size
  spec kind = step.action.kind
  spec plain = step.cue.machine
  spec guard = traces.guards[step.at]
  proved require has_values_of(core, plain) and memory == plain.memory
  proved require not kind.is_work() or step.is_due(core)
  proved require step.has_sets_of(guard)
  proved require not kind.has_guard() or step.has_point_in(traces)
  proved require kind != :prefetch or 0 <= step.action.constant < traces.lookaheads.size
  claim core.aliases.capacity == old core.aliases.capacity
  claim if result is :hit_others(hit) { kind.is_watched_store() and step.finds(hit) }
  claim if kind.is_work() {
    step.is_done(core, result == :held) and memory == step.cue.after(result == :held).memory
  } else {
    (result == :held) == (kind == :prefetch)
      and has_values_of(core, plain)
      and memory == plain.memory
  }

  action = step.action
  proof if step.cue.next.op.form is not :load | :store { leaves_memory(plain, step.cue.next) }
  proof if kind.is_branch() { branch_is_done(step, core) }
  has_held = match action.kind {
    :add => compute(step, :add, edit core)
    :subtract => compute(step, :subtract, edit core)
    :multiply => compute(step, :multiply, edit core)
    :bit_and => compute(step, :bit_and, edit core)
    :bit_or => compute(step, :bit_or, edit core)
    :bit_xor => compute(step, :bit_xor, edit core)
    :shift_left => compute(step, :shift_left, edit core)
    :shift_right => compute(step, :shift_right, edit core)
    :shift_right_signed => compute(step, :shift_right_signed, edit core)
    :load1 => load(step, 1, edit core, memory)
    :load2 => load(step, 2, edit core, memory)
    :load4 => load(step, 4, edit core, memory)
    :load8 => load(step, 8, edit core, memory)
    :early1 => load_early(step, 1, edit core, memory)
    :early2 => load_early(step, 2, edit core, memory)
    :early4 => load_early(step, 4, edit core, memory)
    :early8 => load_early(step, 8, edit core, memory)
    :failed1 => fail_early(step, 1, traces, edit core, memory)
    :failed2 => fail_early(step, 2, traces, edit core, memory)
    :failed4 => fail_early(step, 4, traces, edit core, memory)
    :failed8 => fail_early(step, 8, traces, edit core, memory)
    :store1 => store(step, 1, core, edit memory)
    :store2 => store(step, 2, core, edit memory)
    :store4 => store(step, 4, core, edit memory)
    :store8 => store(step, 8, core, edit memory)
    :watched1 => return store_watched(step, 1, traces, core, edit memory)
    :watched2 => return store_watched(step, 2, traces, core, edit memory)
    :watched4 => return store_watched(step, 4, traces, core, edit memory)
    :watched8 => return store_watched(step, 8, traces, core, edit memory)
    :copy_mark => copy_mark(step, edit core)
    :equal => left(action, core) == right(action, core)
    :not_equal => left(action, core) != right(action, core)
    :less => Int.wrap(left(action, core)) < Int.wrap(right(action, core))
    :not_less => Int.wrap(left(action, core)) >= Int.wrap(right(action, core))
    :below => left(action, core) < right(action, core)
    :not_below => left(action, core) >= right(action, core)
    :prefetch => prefetch(traces.lookaheads[action.constant], right(action, core), memory)
    :leave | :link => false  // `replay` follows a link itself.
  }

  if has_held { :held } else { :failed }
}

inline fn left(action: Action, core: Core) -> u64 { core.registers.number(action.left) }
inline fn right(action: Action, core: Core) -> u64 { core.registers.number(action.right) }

inline fn operand(action: Action, core: Core) -> u64 {
  right(action, core) +% u64.wrap(action.constant)
}

// Each function that `perform` calls says whether the action's guard held.

inline fn compute(step: Step, operator: Operator, edit core: Core) -> Bool {
  spec plain = step.cue.machine
  spec next = step.cue.next
  proved require step.is_due(core) and step.reads_no_mark()
  proved require next.op.form == :arithmetic and operator == operator_of(next.op)
  claim step.is_done(core, result)

  action = step.action
  proof leaves_memory(plain, next)
  proof operators_agree(next.op, left(action, core), operand(action, core))
  core.registers.set(action.dest, operator.apply(left(action, core), operand(action, core)))
  true
}

inline fn copy_mark(step: Step, edit core: Core) -> Bool {
  proved require step.is_due(core) and not step.reads_no_mark()
  claim step.is_done(core, result) and step.cue.after(result).memory == step.cue.machine.memory

  proof unfold step.cue.machine.execute(step.cue.next)
  proof unfold step.cue.machine.cpu.execute(step.cue.next)
  core.registers.mark(step.action.dest, core.registers.fault(step.action.left))
  true
}

inline fn prefetch(lookahead: Lookahead, pointer: u64, memory: [u8]) -> Bool {
  if lookahead.target(pointer, memory) is some(offset) { memory.prefetch(offset) }
  true
}

inline fn load(step: Step, width: Width, edit core: Core, memory: [u8]) -> Bool {
  proved require step.is_access(core, memory, width) and step.cue.next.op.is_ordinary_load()
  claim step.is_done(core, result) and memory == step.cue.after(result).memory

  proof unfold step.cue.machine.execute(step.cue.next)
  span = locate(step, width, core, memory) else return false
  core.registers.set(step.action.dest, span.load(memory))
  true
}

inline fn load_early(step: Step, width: Width, edit core: Core, memory: [u8]) -> Bool {
  proved require step.is_access(core, memory, width)
  proved require step.cue.next.op.is_early_load() and not step.cue.turn.has_failed
  claim step.is_done(core, result) and memory == step.cue.after(result).memory

  proof unfold step.cue.machine.execute(step.cue.next)
  span = locate(step, width, core, memory) else return false
  core.registers.set(step.action.dest, span.load(memory))
  core.aliases.set_span(step.action.dest, span)
  true
}

inline fn fail_early(
  step: Step,
  width: Width,
  traces: Traces,
  edit core: Core,
  memory: [u8],
) -> Bool {
  proved require step.is_access(core, memory, width) and step.has_point_in(traces)
  proved require step.cue.next.op.is_early_load() and step.cue.turn.has_failed
  claim step.is_done(core, result) and memory == step.cue.after(result).memory

  proof unfold step.cue.machine.execute(step.cue.next)
  if locate(step, width, core, memory) is not none { return false }
  shape = traces.points.key_at(traces.guards[step.at].point)
  core.registers.mark(step.action.dest, Fault { at: shape.at, address: operand(step.action, core) })
  true
}

inline fn store(step: Step, width: Width, core: Core, edit memory: [u8]) -> Bool {
  proved require step.is_access(core, memory, width) and step.cue.next.op.form == :store
  proved require step.cue.turn.watched == 0
  claim step.is_done(core, result) and memory == step.cue.after(result).memory

  span = locate(step, width, core, memory) else return false
  write(step, span, core, edit memory)
  true
}

inline fn store_watched(
  step: Step,
  width: Width,
  traces: Traces,
  core: Core,
  edit memory: [u8],
) -> Verdict {
  require step.at < traces.guards.size
  proved require step.is_access(core, memory, width) and step.cue.next.op.form == :store
  proved require step.has_sets_of(traces.guards[step.at])
  claim step.is_done(core, result == :held) and memory == step.cue.after(result == :held).memory
  claim if result is :hit_others(hit) { step.finds(hit) }

  span = locate(step, width, core, memory) else return :failed
  guard = traces.guards[step.at]
  overlapped = core.aliases.overlapping(span, guard.watched)
  if overlapped != guard.overlapped { return :hit_others(Hit { span, overlapped }) }
  write(step, span, core, edit memory)
  :held
}

// Does a store's work, once its guard has held.
inline fn write(step: Step, span: Span, core: Core, edit memory: [u8]) {
  proved require step.is_access(core, memory, span.width) and step.cue.next.op.form == :store
  proved require target(step.cue.machine, step.cue.next) == span
  claim has_values_of(core, step.cue.after(true)) and memory == step.cue.after(true).memory

  proof unfold step.cue.machine.execute(step.cue.next)
  span.store(edit memory, left(step.action, core))
}

inline fn locate(step: Step, width: Width, core: Core, memory: [u8]) -> Span? {
  proved require step.is_access(core, memory, width)
  claim result == target(step.cue.machine, step.cue.next)

  core.locate(operand(step.action, core), width, memory)
}
