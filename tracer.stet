// Runs a program, and chooses when to interpret it, when to record traces and when to replay them.
// None of those choices changes an answer. Each function that gives an `Ending?` gives none if the
// program can go on.

part proofs/tracer

import ./core { Core, Ending }
import ./counting { minus, plus }
import ./liveness { Survey }
import ./lookahead { Lookahead, plan_lookahead }
import ./pipeline { Costs }
import ./plain/counts { Counts, counts_of }
import ./plain/history { Place, Setting, part_ways, steps_between }
import ./plain/likeness { are_twins, likeness_is_mutual }
import ./plain/machine { Machine, stays_ended, step_basics }
import ./plain/pace {
  Run, counts_steps, ends_alike, has_results_of, is_new, keeps_pace_at_first, keeps_pace_for,
  steps_taken, twin_keeps_pace,
}
import ./plain/shapes { like_has_same_shape, reshaped_is_like, shape_is_well_formed }
import ./program { Program }
import ./recorder { needs_point, record_step }
import ./replay { leads_to, link_costs, replay }
import ./tally { Tally, Total }
import ./traces { Link, Miss, Traces, action_limit, look_at_point }

type ActionCount = Int where 0 <= it <= action_limit

// Tests pass smaller numbers, so that short runs reach every case.
pub data Policy {
  // A run is interpreted for this many instructions, and for some more for each one in the program.
  warm_up: Size = 50_000,
  warm_up_passes: u8 = 16,

  // Recording an instruction has to be earned by interpreting this many, since it's far slower.
  price: Size = 64,

  // These keep the traces to about 1 MB. Once they're full, whatever they lack is interpreted, and
  // after `patience` instructions of that they're dropped, in case the program has moved on.
  max_points: Size = 2048,
  max_actions: ActionCount = 4096,
  patience: Size = 8_000_000,

  max_trace_length: Size = 1024,

  // Accesses that lie within this many bytes are likely to be in the host's cache already.
  cached_size: Size = 1 << 20,
}

// Entering and leaving the traces takes about as long as interpreting this many instructions.
const entry_cost = 64

// The most that's interpreted between tries at the traces. As it's prime, the tries fall on each of
// a loop's instructions in turn.
const max_pause = 4093

type Tracer {
  policy: Policy,
  survey: Survey,
  max_steps: Int,
  traces: Traces,
  planned: Map<Size, Lookahead?> = Map(),  // For each load that was recorded.
  credit: Int = 0,                         // What's been earned toward recording.

  // The core counts none of what's replayed. The costs leave out the links that are still in use.
  replayed_steps: Int = 0,
  replayed_costs: Total = Total(),
  times_followed: List<Int> = [],  // For each link, unless it was added since the latest replay.

  start: ProofOnly<Machine>,
}

// Runs a new core, and gives the plain machine's answers whatever the policy is.
pub fn run_traced(
  edit core: Core,
  program: Program,
  edit memory: [u8],
  max_steps: Int,
  policy: Policy = Policy {},
) -> (Ending?, Costs) {
  spec start = running(old core, old memory)
  spec plain = start.after(program, max_steps)
  proved require is_new(start) and max_steps >= 0
  claim has_results_of(stopped(core, memory, result.0), plain)
    and counts_of(result.1) == plain.cpu.costs

  warm_up = policy.warm_up + policy.warm_up_passes * program.size
  ending = core.run_for(program, edit memory, min(warm_up, max_steps))
  proof if ending is not none {
    stays_ended(start, program, min(warm_up, max_steps), max_steps)
  }

  if ending is not none or max_steps <= warm_up { return (ending, core.costs()) }

  survey = Survey(program)
  traces = Traces(proof_only(Setting { survey, options: start.cpu.options }))
  var tracer = Tracer { policy, survey, max_steps, traces, start: proof_only(start) }
  proof keeps_pace_at_first(tracer.plain_run())
  proof keeps_pace_for(tracer.plain_run(), start, Counts {}, warm_up)

  last_ending = tracer.run(edit core, edit memory)
  tracer.drop_traces()
  proof ends_alike(tracer.plain_run(), stopped(core, memory, last_ending), tracer.replayed())
  tracer.replayed_costs.add(Tally(core.costs()))
  (last_ending, tracer.replayed_costs.costs())
}

// Takes turns between the traces and the interpreter, whose turns grow while the traces don't pay.
fn Tracer.run(edit self, edit core: Core, edit memory: [u8]) -> Ending? {
  proved require @is_between_turns(running(core, memory))
  claim @keeps_pace(stopped(core, memory, result))
  claim result is not none or not @has_steps(running(core, memory))

  var pause = 1
  while @steps_left(core) > 0 {
    invariant @is_between_turns(running(core, memory)) and 1 <= pause <= max_pause
    decreases @max_steps - @steps_taken(core)

    if @is_full() and @credit > @policy.patience { @drop_traces() }

    before = @replayed_steps
    if @try_traces(edit core, edit memory) is some(ending) { return ending }

    has_paid = @replayed_steps - before >= 2 * entry_cost
    pause = if has_paid { pause / 4 + 4 } else { min(pause + pause / 2 + 1, max_pause) }
    @credit = plus(@credit, pause + entry_cost)
    steps = min(pause, @steps_left(core))
    proof keeps_pace_for(@plain_run(), running(core, memory), @replayed(), steps)
    proof counts_steps(running(core, memory), @survey.program, steps)
    if core.run_for(@survey.program, edit memory, steps) is some(ending) { return ending }
  }

  none
}

// Replays from the core's shape if it's known, and records what was missing if that's been earned.
fn Tracer.try_traces(edit self, edit core: Core, edit memory: [u8]) -> Ending? {
  proved require @is_between_turns(running(core, memory)) and @has_steps(running(core, memory))
  claim @is_between_turns(stopped(core, memory, result))
  claim result is not none or @steps_taken(core) >= (old self).steps_taken(old core)

  if not @is_at_point(core) { return none }
  may_record = @credit >= 0 and not @is_full()
  shape = core.shape(@survey)
  entry = @traces.points.position(shape) else {
    if not may_record { return none }
    point = @traces.start(shape, proof_only(running(core, memory)))
    return @record(point, Tally(core.costs()), edit core, edit memory)
  }

  miss = @replay_from(entry, edit core, edit memory) else return none
  if not may_record or @steps_left(core) == 0 { return none }
  @record_detour(miss, edit core, edit memory)
}

// Returns the miss that stopped the replay, unless there were too few steps left to go on.
fn Tracer.replay_from(edit self, entry: Size, edit core: Core, edit memory: [u8]) -> Miss? {
  require entry < @traces.points.size
  proved require @keeps_pace(running(core, memory)) and @traces.is_closed()
  proved require @traces.history.setting.has_shape(running(core, memory), @traces.shape_at(entry))
  claim @keeps_pace(running(core, memory))
    and @steps_taken(core) >= (old self).steps_taken(old core)
  claim if result is some(miss) { @has_failed(miss.action, running(core, memory)) }

  // Steps are only counted at links, so enough are held back to get from one link to the next.
  budget = @steps_left(core) - @traces.deepest
  if budget < 0 { return none }

  spec before = running(core, memory)
  @times_followed.grow_to(@traces.links.size, 0)
  proof same_link_costs(@traces.links, old @times_followed, @traces.links, @times_followed)
  stop = replay(@traces, edit @times_followed, entry, budget, edit core, edit memory)

  shape = @traces.points.key_at(stop.point)
  spec unshaped = core.cpu(core.progress)
  core.reshape(shape)
  proof {
    reshaped_is_like(shape, unshaped, core.cpu(core.progress), stop.plain.cpu, @survey)
    prove are_twins(running(core, memory), stop.plain, @survey)

    // The replay stood for some steps of the plain machine. Without this, the search is long.
    unfold leads_to(before, stop.plain, @survey.program)
    keeps_pace_for(@plain_run(), before, (old self).replayed(), steps_between(before, stop.plain))
    twin_keeps_pace(@plain_run(), stop.plain, (old self).replayed(), running(core, memory))
    if stop.miss is some(miss) {
      twin_has_failed(self, miss.action, stop.plain, running(core, memory))
    }
  }

  unlinked = @traces.points.value_at(stop.point).costs.minus(@traces.points.value_at(entry).costs)
  @replayed_costs.add(unlinked)
  @replayed_steps += stop.linked_steps + unlinked.instructions()
  stop.miss
}

// Records a trace from an action whose guard has just failed.
fn Tracer.record_detour(edit self, miss: Miss, edit core: Core, edit memory: [u8]) -> Ending? {
  proved require @keeps_pace(running(core, memory)) and @has_steps(running(core, memory))
  proved require @traces.is_closed()
    and not @is_full()
    and @has_failed(miss.action, running(core, memory))
  claim @is_between_turns(stopped(core, memory, result))
  claim result is not none or @steps_taken(core) >= (old self).steps_taken(old core)

  point = @traces.guards[miss.action].point
  origin = Tally(core.costs()).minus(@traces.points.value_at(point).costs)
  is_branch = @traces.actions[miss.action].kind.is_branch()
  proof look_at_point(@traces, point)
  proof shape_is_well_formed(@traces.shape_at(point), core.cpu(core.progress), @survey)
  @traces.start_detour(
    miss,
    proof_only(Place { machine: running(core, memory), origin: origin.counts() }),
  )
  if not is_branch { return @record(point, origin, edit core, edit memory) }

  // A branch that didn't go one way went the other, so the new trace needn't test it.
  proof one_step(self, running(core, memory))
  ending = core.run_for(@survey.program, edit memory, 1)
  if ending is not none or core.progress.at >= @survey.program.size { return ending }
  latest = @note_place(point, 1, origin, core, memory) else return none
  @record(latest, origin, edit core, edit memory)
}

// Records to the end of a trace whose costs are counted from `origin`, and whose latest point is
// `latest`. If the run ends first, the trace is left unfinished, as nothing will replay it.
fn Tracer.record(
  edit self,
  latest: u32,
  origin: Tally,
  edit core: Core,
  edit memory: [u8],
) -> Ending? {
  proved require @can_record(running(core, memory), origin, latest)
  claim @is_between_turns(stopped(core, memory, result))
  claim result is not none or @steps_taken(core) >= (old self).steps_taken(old core)

  var point = latest, length = 0
  while @steps_left(core) > 0 {
    invariant @can_record(running(core, memory), origin, point)
    invariant core.progress.instructions >= old core.progress.instructions
    decreases @max_steps - @steps_taken(core)

    spec before = self
    proof one_step(self, running(core, memory))
    if memory.size > @policy.cached_size { @add_prefetch(core, memory) }
    ending = record_step(edit @traces, point, edit core, @survey.program, edit memory)
    proof same_replayed(before, self)
    if ending is not none or core.progress.at >= @survey.program.size { return ending }
    length = plus(length, 1)
    point = @note_place(point, length, origin, core, memory) else break
  }

  none
}

// Pays for an instruction that was recorded, and adds a point after it if one is needed. Returns
// the latest point, unless the trace has ended.
fn Tracer.note_place(
  edit self,
  latest: u32,
  length: Int,
  origin: Tally,
  core: Core,
  memory: [u8],
) -> u32? {
  proved require @traces.history.may_link
  proved require @is_recording(running(core, memory), origin)
    and @traces.actions.size < action_limit
  claim @keeps_pace(running(core, memory))
  claim if result is some(point) {
    @can_record(running(core, memory), origin, point)
  } else {
    @traces.is_closed()
  }

  @credit = minus(@credit, @policy.price)
  must_end = length >= @policy.max_trace_length or @is_full()
  if not must_end and not @is_at_point(core) { return latest }

  (shape, costs) = (core.shape(@survey), Tally(core.costs()).minus(origin))
  if @traces.points.position(shape) is some(known) {
    @traces.add_link(u32(known), costs)
    proof same_replayed(old self, self)
    return none
  }

  point = @traces.add_point(shape, costs)
  if must_end { @traces.add_exit(point) }
  if must_end { none } else { point }
}

// Adds a prefetch to the trace, if the next instruction is a load that would gain from one.
fn Tracer.add_prefetch(edit self, core: Core, memory: [u8]) {
  require core.progress.at < @survey.program.size
  proved require @traces.is_right() and @traces.actions.size < action_limit
  claim @traces.extends(old @traces, 1) and @traces.history.end == old @traces.history.end
  claim identical(@traces.points, old @traces.points)

  (program, at) = (@survey.program, core.progress.at)
  next = program.instruction(at)
  if next.op.form != :load { return }
  if not @planned.has(at) {
    @planned[at] = plan_lookahead(core, program, memory, @policy.cached_size)
  }

  if @planned[at] is some(lookahead) { @traces.add_prefetch(lookahead, next.right) }
}

fn Tracer.drop_traces(edit self) {
  proved require @has_right_books()
  claim @has_right_books() and @traces.is_closed()
  claim @replayed() == (old self).replayed() and @replayed_costs.counts() == @replayed()

  for link, times in @times_followed {
    invariant @replayed_costs.counts()
      == (old @replayed_costs).counts().plus(link_costs(@traces.links, @times_followed[..link]))

    @replayed_costs.add(@traces.links[link].costs, times)
  }

  @times_followed.clear()
  @traces = Traces(proof_only(@traces.history.setting))
  @planned.clear()
  @credit = 0
}

// Whether there's only room left to end a trace.
fn Tracer.is_full(self) -> Bool {
  @traces.points.size + 1 >= @policy.max_points or @traces.actions.size + 2 >= @policy.max_actions
}

fn Tracer.steps_left(self, core: Core) -> Int {
  proved require @replayed_steps >= 0
    and 0 <= core.progress.instructions <= @max_steps - @replayed_steps

  @max_steps - @replayed_steps - core.progress.instructions
}

fn Tracer.is_at_point(self, core: Core) -> Bool {
  at = core.progress.at
  at < @survey.program.size and needs_point(@survey.program.instruction(at), at)
}
