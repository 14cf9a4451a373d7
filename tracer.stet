// Runs a program, and chooses when to interpret it, when to record traces and when to replay them.
// None of those choices changes an answer.

import ./core { Core, Ending, Shape }
import ./liveness { Survey }
import ./lookahead { Lookahead, plan_lookahead }
import ./pipeline { Costs }
import ./plain/history { Place, Setting }
import ./plain/machine { Machine }
import ./program { Program }
import ./recorder { needs_point, record_step }
import ./replay { replay }
import ./tally { Tally, Total }
import ./traces { Traces }

// Tests pass smaller numbers, so that short runs reach every case.
pub data Policy {
  // A run is interpreted for this many instructions, and for some more for each one in the program.
  warm_up: Size = 50_000,
  warm_up_passes: Size = 16,

  // Recording an instruction has to be earned by interpreting this many, since it's far slower.
  price: Size = 64,

  // These keep the traces to about 1 MB. Once they're full, whatever they lack is interpreted, and
  // after `patience` instructions of that they're dropped, in case the program has moved on.
  max_points: Size = 2048,
  max_actions: Size = 4096,
  patience: Size = 8_000_000,

  max_trace_length: Size = 1024,

  // Accesses that lie within this many bytes are likely to be in the host's cache already.
  cached_size: Size = 1 << 20,
}

// Entering and leaving the traces takes about as long as interpreting this many instructions.
const entry_cost = 64

// The most that's interpreted between tries at the traces. As it's prime, the tries fall on each of
// a loop's instructions in turn.
const max_pause = 4093

type Tracer {
  policy: Policy,
  survey: Survey,
  max_steps: Int,
  traces: Traces,
  planned: Map<Size, Lookahead?> = Map(),  // For each load that was recorded.
  credit: Int = 0,                         // What's been earned toward recording.

  // The core counts none of what's replayed. The costs leave out the links that are still in use.
  replayed_steps: Int = 0,
  replayed_costs: Total = Total(),
  times_followed: List<Int> = [],  // For each link, unless it was added since the latest replay.
}

// Gives the same ending and costs as `Core.run_for` on a new core, and leaves the same values.
pub fn run_traced(
  edit core: Core,
  program: Program,
  edit memory: [u8],
  max_steps: Int,
  policy: Policy = Policy {},
) -> (Ending, Costs) {
  warm_up = policy.warm_up + policy.warm_up_passes * program.size
  ending = core.run_for(program, edit memory, min(warm_up, max_steps))
  if ending != :out_of_steps or max_steps <= warm_up { return (ending, core.costs()) }

  survey = Survey(program)
  traces = Traces(proof_only(Setting { survey, options: core.cpu(core.progress).options }))
  var tracer = Tracer { policy, survey, max_steps, traces }

  last_ending = tracer.run(edit core, edit memory)
  tracer.drop_traces()
  tracer.replayed_costs.add(Tally(core.costs()))
  (last_ending, tracer.replayed_costs.costs())
}

// Takes turns between the traces and the interpreter, whose turns grow while the traces don't pay.
fn Tracer.run(edit self, edit core: Core, edit memory: [u8]) -> Ending {
  var pause = 1
  while @steps_left(core) > 0 {
    if @is_full() and @credit > @policy.patience { @drop_traces() }

    before = @replayed_steps
    traced = @try_traces(edit core, edit memory)
    if traced != :out_of_steps { return traced }

    has_paid = @replayed_steps - before >= 2 * entry_cost
    pause = if has_paid { pause / 4 + 4 } else { min(pause + pause / 2 + 1, max_pause) }
    @credit += pause + entry_cost
    interpreted = core.run_for(@survey.program, edit memory, min(pause, @steps_left(core)))
    if interpreted != :out_of_steps { return interpreted }
  }

  :out_of_steps
}

// Replays from the core's shape if it's known, and records what was missing if that's been earned.
fn Tracer.try_traces(edit self, edit core: Core, edit memory: [u8]) -> Ending {
  if not @is_at_point(core) { return :out_of_steps }
  may_record = @credit >= 0 and not @is_full()
  shape = core.shape(@survey)
  entry = @traces.points.position(shape) else {
    if not may_record { return :out_of_steps }
    origin = Tally(core.costs())
    point = @traces.start(shape, proof_only(core.machine(core.progress, memory, none)))
    return @record(point, origin, edit core, edit memory)
  }

  failed = @replay_from(entry, edit core, edit memory) else return :out_of_steps
  if not may_record or @steps_left(core) == 0 { return :out_of_steps }
  @record_detour(failed, edit core, edit memory)
}

// Returns the action whose guard failed, unless there were too few steps left to go on.
fn Tracer.replay_from(edit self, entry: Size, edit core: Core, edit memory: [u8]) -> Size? {
  // Steps are only counted at links, so enough are held back to get from one link to the next.
  budget = @steps_left(core) - @traces.deepest
  if budget < 0 { return none }

  start = @traces.points.value_at(entry)
  @times_followed.grow_to(@traces.links.size, 0)
  stop = replay(@traces, edit @times_followed, entry, budget, edit core, edit memory)
  core.reshape(@traces.points.key_at(stop.point))

  unlinked = @traces.points.value_at(stop.point).costs.minus(start.costs)
  @replayed_costs.add(unlinked)
  @replayed_steps += stop.linked_steps + unlinked.instructions()
  stop.failed_action
}

// Records a trace from an action whose guard has just failed.
fn Tracer.record_detour(edit self, failed: Size, edit core: Core, edit memory: [u8]) -> Ending {
  point = @traces.guards[failed].point
  origin = Tally(core.costs()).minus(@traces.points.value_at(point).costs)
  is_branch = @traces.actions[failed].kind.is_branch()
  @traces.start_detour(
    failed,
    proof_only(
      Place { machine: core.machine(core.progress, memory, none), origin: origin.counts() }
    ),
  )

  if not is_branch { return @record(point, origin, edit core, edit memory) }

  // A branch that didn't go one way went the other, so the new trace needn't test it.
  ending = core.run_for(@survey.program, edit memory, 1)
  if ending != :out_of_steps or core.progress.at >= @survey.program.size { return ending }
  latest = @note_place(point, 1, origin, core) else return :out_of_steps
  @record(latest, origin, edit core, edit memory)
}

// Records to the end of a trace whose costs are counted from `origin`, and whose latest point is
// `start`. If the run ends first, the trace is left unfinished, as nothing will replay it.
fn Tracer.record(
  edit self,
  start: u32,
  origin: Tally,
  edit core: Core,
  edit memory: [u8],
) -> Ending {
  var point = start, length = 0
  while @steps_left(core) > 0 {
    if memory.size > @policy.cached_size { @add_prefetch(core, memory) }
    ending = record_step(edit @traces, point, edit core, @survey.program, edit memory)
    if ending != :out_of_steps or core.progress.at >= @survey.program.size { return ending }
    length += 1
    point = @note_place(point, length, origin, core) else break
  }

  :out_of_steps
}

// Pays for an instruction that was recorded, and adds a point after it if one is needed. Returns
// the latest point, unless the trace has ended.
fn Tracer.note_place(edit self, latest: u32, length: Int, origin: Tally, core: Core) -> u32? {
  @credit -= @policy.price
  must_end = length >= @policy.max_trace_length or @is_full()
  if not must_end and not @is_at_point(core) { return latest }

  (shape, costs) = (core.shape(@survey), Tally(core.costs()).minus(origin))
  if @traces.points.position(shape) is some(known) {
    @traces.add_link(u32(known), costs)
    return none
  }

  point = @traces.add_point(shape, costs)
  if not must_end { return point }
  @traces.add_exit(point)
  none
}

// Adds a prefetch to the trace, if the next instruction is a load that would gain from one.
fn Tracer.add_prefetch(edit self, core: Core, memory: [u8]) {
  (program, at) = (@survey.program, core.progress.at)
  next = program.instruction(at)
  if next.op.form != :load { return }
  if not @planned.has(at) {
    @planned[at] = plan_lookahead(core, program, memory, @policy.cached_size)
  }

  if @planned[at] is some(lookahead) { @traces.add_prefetch(lookahead, next.right) }
}

fn Tracer.drop_traces(edit self) {
  for link, times in @times_followed { @replayed_costs.add(@traces.links[link], times) }
  @times_followed.clear()
  @traces = Traces(proof_only(@traces.history.setting))
  @planned.clear()
  @credit = 0
}

// Whether there's only room left to end a trace.
fn Tracer.is_full(self) -> Bool {
  @traces.points.size + 1 >= @policy.max_points or @traces.actions.size + 2 >= @policy.max_actions
}

fn Tracer.steps_left(self, core: Core) -> Int {
  @max_steps - @replayed_steps - core.progress.instructions
}

fn Tracer.is_at_point(self, core: Core) -> Bool {
  at = core.progress.at
  at < @survey.program.size and needs_point(@survey.program.instruction(at), at)
}
