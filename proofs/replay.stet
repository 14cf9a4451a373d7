// Why a replay does what the plain machine would. The proof runs that machine beside the replay,
// and keeps it like the one that each action was recorded from.

part of replay

// What a replay keeps of the plain machine. The rest waits for `Core.reshape`.
pub spec fn has_values_of(core: Core, plain: Machine) -> Bool {
  core.memory_base == plain.cpu.options.memory_base and every each: Register {
    core.registers.slots()[each].value == plain.cpu.value(each)
      and core.aliases.plain().entries[each].span == plain.cpu.table.entries[each].span
  }
}

// The plain machine, the instruction that it's about to run, and how that went in the recording.
spec data Cue { machine: Machine, next: Instruction, turn: Turn }

spec fn Step.is_due(self, core: Core) -> Bool {
  has_values_of(core, @cue.machine) and action_for(@cue.machine, @cue.next, @cue.turn) == @action
}

// Whether the action has done the instruction's work, or else has found that it goes another way. A
// store that gives up needs no reason, since the interpreter will take over.
spec fn Step.is_done(self, core: Core, has_held: Bool) -> Bool {
  has_turned = takes_turn(@cue.machine, @cue.next, @cue.turn)
  (has_held == has_turned or (not has_held and @cue.next.op.form == :store))
    and has_values_of(core, @cue.after(has_held))
}

spec fn Step.has_sets_of(self, guard: Guard) -> Bool {
  @cue.turn.watched == guard.watched and @cue.turn.overlapped == guard.overlapped
}

// Whether the action's guard has a point at the instruction that it stands for.
spec fn Step.has_point_in(self, traces: Traces) -> Bool {
  traces.guards.get(@at) is some(guard)
    and traces.points.entry_list().get(guard.point) is some(point)
    and point.key.at == @cue.machine.cpu.at
}

// Whether the store goes to these bytes, and overlaps just these of its watched entries.
spec fn Step.finds(self, hit: Hit) -> Bool {
  target(@cue.machine, @cue.next) == hit.span
    and takes_turn(@cue.machine, @cue.next, Turn { ..@cue.turn, overlapped: hit.overlapped })
}

spec fn Cue.after(self, has_held: Bool) -> Machine {
  if has_held { @machine.execute(@next) } else { @machine }
}

spec fn Step.reads_no_mark(self) -> Bool {
  @cue.machine.cpu.fault(@cue.next.left, @cue.next.right) is none
}

// Whether the action stands for an access of this width, at an address that isn't marked.
spec fn Step.is_access(self, core: Core, memory: [u8], width: Width) -> Bool {
  @is_due(core)
    and @reads_no_mark()
    and @cue.machine.memory == memory
    and width_of(@cue.next.op) == width
}

// Whether the plain machine is like the one at a place, and has paid `base` more than its costs.
spec fn stands_in(plain: Machine, base: Counts, place: Place, setting: Setting) -> Bool {
  plain.ending is none
    and place.machine.ending is none
    and plain.cpu.options == setting.options
    and is_like(plain.cpu, place.machine.cpu, setting.survey)
    and plain.cpu.costs == base.plus(place.costs())
}

pub spec fn leads_to(from: Machine, to: Machine, program: Program) -> Bool {
  opaque

  claim not result or steps_between(from, to) >= 0

  steps_between(from, to) >= 0 and to == from.after(program, steps_between(from, to))
}

proof fn leads_on(a: Machine, b: Machine, c: Machine, program: Program) {
  require leads_to(a, b, program), leads_to(b, c, program)
  claim leads_to(a, c, program)

  steps_add(a, program, steps_between(a, b), steps_between(b, c))
}

proof fn silent_step(plain: Machine, base: Counts, place: Place, setting: Setting) {
  spec program = setting.survey.program

  require stands_in(plain, base, place, setting), is_silent(place.machine, program)

  claim stands_in(plain.step(program), base, place.step(program), setting)
  claim has_same_data(plain.step(program), plain)

  unfold is_silent(place.machine, program)
  likeness_is_mutual(plain.cpu, place.machine.cpu, setting.survey)
  step_basics(plain, program)
  if plain.next(program) is some(next) {
    stay_alike(plain, place.machine, setting.survey, next)
    unfold plain.step(program)
    leaves_memory(plain, next)
    unfold plain.cpu.execute(next)
  }
}

proof fn silent_steps(plain: Machine, base: Counts, place: Place, setting: Setting, steps: Int) {
  spec program = setting.survey.program

  require stands_in(plain, base, place, setting)
  require every step in 0..steps { is_silent(place.machine.after(program, step), program) }

  spec later = Place { ..place, machine: place.machine.after(program, steps) }
  claim stands_in(plain.after(program, steps), base, later, setting)
  claim has_same_data(plain.after(program, steps), plain)

  decreases steps

  if steps > 0 {
    silent_steps(plain, base, place, setting, steps - 1)
    earlier = Place { ..place, machine: place.machine.after(program, steps - 1) }
    silent_step(plain.after(program, steps - 1), base, earlier, setting)
  }
}

// Runs the plain machine through the silent instructions between two places.
spec fn coast(plain: Machine, base: Counts, from: Place, to: Place, setting: Setting) -> Machine {
  opaque

  require stands_in(plain, base, from, setting), coasts(from, to, setting.survey.program)
  claim stands_in(result, base, to, setting) and has_same_data(result, plain)
  claim leads_to(plain, result, setting.survey.program)
  claim steps_between(plain, result) == steps_between(from.machine, to.machine)

  (program, steps) = (setting.survey.program, steps_between(from.machine, to.machine))
  proof unfold coasts(from, to, program)
  proof silent_steps(plain, base, from, setting, steps)
  proof unfold leads_to(plain, plain.after(program, steps), program)
  plain.after(program, steps)
}

// Whether the plain machine, in a run that has come from `start`, is ready for an action.
spec fn is_before(traces: Traces, at: Int, plain: Machine, base: Counts, start: Machine) -> Bool {
  opaque

  claim not result
    or (0 <= at < traces.actions.size and plain.cpu.options == traces.history.setting.options)

  0 <= at < traces.actions.size
    and stands_in(plain, base, traces.history.place(at), traces.history.setting)
    and leads_to(start, plain, traces.program())
}

// Whether it has a point's shape, and has paid `base` more than the point's costs.
pub spec fn is_on(
  traces: Traces,
  point: Int,
  plain: Machine,
  base: Counts,
  start: Machine,
) -> Bool {
  traces.is_at(point, Place { machine: plain, origin: base })
    and leads_to(start, plain, traces.program())
}

spec fn is_replayable(traces: Traces) -> Bool { traces.is_right() and traces.is_closed() }

// Whether the plain machine has run an instruction on its way to an action, if that's a link.
spec fn moves_on(traces: Traces, at: Int, before: Machine, after: Machine) -> Bool {
  steps_between(before, after) >= Int(traces.may_be_link(at))
}

// A replay only goes back at a link, and only gets to one by running an instruction.
spec fn distance_left(traces: Traces, at: Int) -> Int {
  if traces.may_be_link(at) { traces.actions.size + 1 } else { traces.actions.size - at }
}

proof fn link_is_in_budget(traces: Traces, at: Int, plain: Machine, base: Counts, start: Machine) {
  require is_replayable(traces), is_before(traces, at, plain, base, start)
  claim not traces.may_be_link(at)
    or plain.cpu.costs.instructions <= base.instructions + traces.deepest
}

// From a point to its action.
spec fn enter(traces: Traces, point: Int, plain: Machine, base: Counts, start: Machine) -> Machine {
  opaque

  require is_replayable(traces), is_on(traces, point, plain, base, start)
  claim is_before(traces, traces.point_at(point).action, result, base, start)
  claim moves_on(traces, traces.point_at(point).action, plain, result)
  claim has_same_data(result, plain) and result.cpu.options == plain.cpu.options

  proof look_at_point(traces, point)

  (from, setting) = (traces.history.points[point], traces.history.setting)
  proof same_shape_is_like(traces.shape_at(point), plain.cpu, from.machine.cpu, setting.survey)
  later = coast(plain, base, from, traces.history.place(traces.point_at(point).action), setting)
  proof leads_on(start, plain, later, traces.program())
  later
}

// A link or a guard has a point, whose shape the plain machine has.
proof fn reaches_point(traces: Traces, at: Int, plain: Machine, base: Counts, start: Machine) {
  require is_replayable(traces), is_before(traces, at, plain, base, start)

  spec (action, guard) = (traces.actions[at], traces.guards[at])
  spec kind = action.kind
  claim if kind.has_guard() {
    is_on(traces, guard.point, plain, base, start)
      and traces.shape_at(guard.point).at == plain.cpu.at
  }

  claim if kind == :link {
    traces.links.get(traces.jumps[at].link) is some(link)
      and is_on(traces, link.point, plain, base.plus(link.costs.counts()), start)
      and traces.jumps[at].target == traces.point_at(link.point).action
      and plain.cpu.costs.instructions <= base.instructions + traces.deepest
  }

  claim kind != :prefetch or 0 <= action.constant < traces.lookaheads.size
  claim (guard.watched != 0) == kind.is_watched_store()
  claim guard.sole_detour() < traces.actions.size

  look_at_action(traces, at)
  if kind.has_guard() or kind == :link {
    point = if kind == :link { traces.links[traces.jumps[at].link].point } else { guard.point }
    shape = traces.shape_at(point)
    like_has_same_shape(shape, plain.cpu, traces.history.place(at).machine.cpu, traces.survey())
  }
}

spec fn cue_for(traces: Traces, at: Int, plain: Machine) -> Cue {
  require 0 <= at < traces.actions.size

  (recorded, guard) = (traces.history.place(at).machine, traces.guards[at])
  next = recorded.next(traces.program()) else Instruction { op: :nop }
  Cue { machine: plain, next, turn: turn_of(recorded, next, guard.watched, guard.overlapped) }
}

// The action that was recorded is the right one for the plain machine too. So no action reads the
// number of a register that's marked.
proof fn action_suits(traces: Traces, at: Int, plain: Machine, base: Counts, start: Machine) {
  require is_replayable(traces),
    is_before(traces, at, plain, base, start),
    traces.actions[at].kind.is_work()

  spec (cue, recorded) = (cue_for(traces, at, plain), traces.history.place(at).machine)
  claim plain.next(traces.program()) == cue.next and recorded.next(traces.program()) == cue.next
  claim action_for(plain, cue.next, cue.turn) == traces.actions[at]
  claim if takes_turn(plain, cue.next, cue.turn) {
    turn_alike(plain, recorded, cue.next, traces.survey().focus(plain.cpu.at))
  }

  look_at_action(traces, at)
  unfold traces.action_is_right(at)
  unfold records(
    traces.actions[at],
    cue.turn.watched,
    cue.turn.overlapped,
    recorded,
    traces.survey(),
  )
  unfold is_like(plain.cpu, recorded.cpu, traces.survey())
  surveyed(traces.survey(), plain.cpu.at, cue.next)
  prove plain.cpu.is_marked(cue.next.left) == recorded.cpu.is_marked(cue.next.left)
  prove plain.cpu.is_marked(cue.next.right) == recorded.cpu.is_marked(cue.next.right)
}

// A variant has its store's point, so the plain machine is just as ready for it.
proof fn variant_is_due(
  traces: Traces,
  miss: Miss,
  variant: Size,
  plain: Machine,
  base: Counts,
  start: Machine,
) {
  spec store = miss.action

  require is_replayable(traces), is_before(traces, store, plain, base, start)
  require traces.guards[store].watched != 0, traces.starts_detour(variant, miss)

  spec cue = cue_for(traces, store, plain)
  claim is_before(traces, variant, plain, base, start)
  claim traces.actions[variant].kind.is_watched_store()
  claim cue_for(traces, variant, plain)
    == Cue { ..cue, turn: Turn { ..cue.turn, overlapped: miss.overlapped } }

  reaches_point(traces, store, plain, base, start)
  look_at_action(traces, store)
  look_at_action(traces, variant)
  unfold traces.guard_is_right(variant)
  shape = traces.shape_at(traces.guards[store].point)
  same_shape_is_like(shape, plain.cpu, traces.history.place(variant).machine.cpu, traces.survey())
  action_suits(traces, store, plain, base, start)
}

proof fn takes_step(plain: Machine, next: Instruction, turn: Turn, program: Program) {
  require plain.ending is none, plain.next(program) == next, plain.cpu.has_zero()
  require action_for(plain, next, turn) is not none, takes_turn(plain, next, turn)
  claim plain.step(program) == plain.execute(next) and plain.step(program).ending is none
}

// From a place to the one after its instruction, which goes the same way on both machines.
proof fn step_together(
  plain: Machine,
  base: Counts,
  place: Place,
  setting: Setting,
  next: Instruction,
) {
  spec program = setting.survey.program

  require stands_in(plain, base, place, setting), plain.next(program) == next
  require turn_alike(plain, place.machine, next, setting.survey.focus(plain.cpu.at))
  require plain.step(program).ending is none

  claim stands_in(plain.step(program), base, place.step(program), setting)
  claim leads_to(plain, plain.step(program), program)
    and steps_between(plain, plain.step(program)) == 1

  stay_alike(plain, place.machine, setting.survey, next)
  step_basics(plain, program)
}

spec fn is_holding(traces: Traces, at: Int, plain: Machine) -> Bool {
  action = traces.actions.get(at) else return false
  cue = cue_for(traces, at, plain)
  action.kind == :prefetch or (action.kind.is_work() and takes_turn(plain, cue.next, cue.turn))
}

// From an action whose guard has held to the next one.
spec fn go_on(traces: Traces, at: Int, plain: Machine, base: Counts, start: Machine) -> Machine {
  opaque

  require is_replayable(traces), is_before(traces, at, plain, base, start)
  require is_holding(traces, at, plain)
  claim is_before(traces, at + 1, result, base, start) and moves_on(traces, at + 1, plain, result)
  claim has_same_data(result, cue_for(traces, at, plain).after(traces.actions[at].kind.is_work()))
    and result.cpu.options == plain.cpu.options

  (place, setting, program) = (traces.history.place(at), traces.history.setting, traces.program())
  cue = cue_for(traces, at, plain)
  proof look_at_action(traces, at)
  proof unfold traces.action_is_right(at)
  if traces.actions[at].kind == :prefetch {
    later = coast(plain, base, place, traces.history.place(at + 1), setting)
    proof leads_on(start, plain, later, program)
    return later
  }

  proof {
    action_suits(traces, at, plain, base, start)
    likeness_is_mutual(plain.cpu, place.machine.cpu, setting.survey)
    takes_step(plain, cue.next, cue.turn, program)
    step_together(plain, base, place, setting, cue.next)
    leads_on(start, plain, plain.step(program), program)
  }

  later =
    coast(plain.step(program), base, place.step(program), traces.history.place(at + 1), setting)
  proof leads_on(start, plain.step(program), later, program)
  later
}

// Whether an action's guard may fail.
spec fn is_failing(traces: Traces, at: Int, plain: Machine) -> Bool {
  action = traces.actions.get(at) else return false
  (kind, cue) = (action.kind, cue_for(traces, at, plain))
  kind == :leave
    or (kind.is_work()
      and (cue.next.op.form == :store or not takes_turn(plain, cue.next, cue.turn)))
}

proof fn guard_fails(traces: Traces, at: Int, plain: Machine, base: Counts, start: Machine) {
  require is_replayable(traces),
    is_before(traces, at, plain, base, start),
    is_failing(traces, at, plain)
  claim traces.fails_at(at, Place { machine: plain, origin: base })
  claim traces.point_at(traces.guards[at].point).costs.instructions() <= traces.deepest
  claim if traces.actions[at].kind.is_branch() {
    plain.next(traces.program()) is some(next)
      and next.op.form == :branch
      and plain.cpu.fault(next.left, next.right) is none
  }

  if traces.actions[at].kind.is_work() { action_suits(traces, at, plain, base, start) }
  reaches_point(traces, at, plain, base, start)
  look_at_point(traces, traces.guards[at].point)
}

proof fn branch_keeps_data(plain: Machine, next: Instruction, program: Program) {
  require plain.ending is none, plain.next(program) == next, next.op.form == :branch
  require plain.cpu.fault(next.left, next.right) is none
  claim plain.step(program).ending is none and has_same_data(plain.step(program), plain)
}

// From an action whose guard has failed to the first action of its detour.
spec fn turn_off(
  traces: Traces,
  miss: Miss,
  detour: Size,
  plain: Machine,
  base: Counts,
  start: Machine,
) -> Machine {
  opaque

  require is_replayable(traces), is_before(traces, miss.action, plain, base, start)
  require is_failing(traces, miss.action, plain)
  require miss.action < traces.actions.size and traces.starts_detour(detour, miss)
  claim is_before(traces, detour, result, base, start)
  claim miss.action < detour and moves_on(traces, detour, plain, result)
  claim has_same_data(result, plain) and result.cpu.options == plain.cpu.options

  at = miss.action
  guard = traces.guards[at]
  if guard.watched != 0 {
    proof variant_is_due(traces, miss, detour, plain, base, start)
    return plain
  }

  (from, setting, program) = (traces.history.detours[at], traces.history.setting, traces.program())
  to = traces.history.place(detour)
  proof {
    look_at_action(traces, at)
    unfold traces.detour_is_right(at)
    guard_fails(traces, at, plain, base, start)
    same_shape_is_like(traces.shape_at(guard.point), plain.cpu, from.machine.cpu, setting.survey)
  }

  if not traces.actions[at].kind.is_branch() {
    later = coast(plain, base, from, to, setting)
    proof leads_on(start, plain, later, program)
    return later
  }

  next = cue_for(traces, at, plain).next
  proof {
    action_suits(traces, at, plain, base, start)
    unfold part_ways(traces.history.place(at).machine, plain, program)
    unfold part_ways(traces.history.place(at).machine, from.machine, program)
    branch_keeps_data(plain, next, program)
    step_together(plain, base, from, setting, next)
    leads_on(start, plain, plain.step(program), program)
  }

  later = coast(plain.step(program), base, from.step(program), to, setting)
  proof leads_on(start, plain.step(program), later, program)
  later
}

proof fn branch_is_done(step: Step, core: Core) {
  require step.is_due(core), step.action.kind.is_branch()

  spec (a, b) = (left(step.action, core), right(step.action, core))
  claim step.is_done(core, match step.action.kind {
    :equal => a == b
    :not_equal => a != b
    :less => Int.wrap(a) < Int.wrap(b)
    :not_less => Int.wrap(a) >= Int.wrap(b)
    :below => a < b
    else => a >= b
  })

  prove step.cue.next.op.form == :branch and step.reads_no_mark()
  leaves_memory(step.cue.machine, step.cue.next)
}

// What following the links has cost.
pub spec fn link_costs(links: [Link], times: [Int]) -> Counts {
  if times.size == 0 or times.size > links.size { return Counts {} }
  last = times.size - 1
  link_costs(links, times[..last]).plus(links[last].costs.counts().times(times[last]))
}

proof fn followed_again(links: [Link], times: [Int], link: Int) {
  require 0 <= link < times.size <= links.size
  claim link_costs(links, times.with_item_at(link, times[link] + 1))
    == link_costs(links, times).plus(links[link].costs.counts())
  decreases times.size

  (last, more) = (times.size - 1, times.with_item_at(link, times[link] + 1))
  if link < last { followed_again(links, times[..last], link) }
}
