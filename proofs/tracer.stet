// What stays true as the tracer takes turns.

part of tracer

spec fn running(core: Core, memory: [u8]) -> Machine { core.machine(core.progress, memory, none) }

spec fn stopped(core: Core, memory: [u8], ending: Ending?) -> Machine {
  core.machine(core.progress, memory, ending)
}

spec fn Tracer.replayed(self) -> Counts {
  @replayed_costs.counts().plus(link_costs(@traces.links, @times_followed))
}

spec fn Tracer.plain_run(self) -> Run {
  Run { start: @start, survey: @survey, max_steps: @max_steps }
}

spec fn Tracer.has_right_books(self) -> Bool {
  @traces.is_right()
    and @traces.history.setting == Setting { survey: @survey, options: @start.cpu.options }
    and @times_followed.size <= @traces.links.size
    and @replayed_steps == @replayed().instructions
}

spec fn Tracer.keeps_pace(self, machine: Machine) -> Bool {
  @has_right_books() and @plain_run().is_kept_by(machine, @replayed())
}

spec fn Tracer.steps_taken(self, core: Core) -> Int { @replayed_steps + core.progress.instructions }

spec fn Tracer.has_steps(self, machine: Machine) -> Bool {
  steps_taken(machine, @replayed()) < @max_steps
}

// Whether it's fit for its next turn. A trace is only left unfinished at the end of a run.
spec fn Tracer.is_between_turns(self, machine: Machine) -> Bool {
  @keeps_pace(machine)
    and (@traces.is_closed()
      or machine.ending is not none
      or not @has_steps(machine)
      or machine.cpu.at >= @survey.program.size)
}

// Whether the traces end at the machine, with costs that are counted from `origin`.
spec fn Tracer.is_recording(self, machine: Machine, origin: Tally) -> Bool {
  @keeps_pace(machine)
    and machine.cpu.at < @survey.program.size
    and @traces.history.end == Place { machine, origin: origin.counts() }
    and @traces.history.end.costs().instructions >= 0
}

// Whether the next instruction can be recorded with this as the latest point.
spec fn Tracer.can_record(self, machine: Machine, origin: Tally, latest: Int) -> Bool {
  @is_recording(machine, origin)
    and @traces.actions.size + 2 < @policy.max_actions
    and (@traces.is_at(latest, @traces.history.end)
      or (machine.next(@survey.program) is some(next)
        and not needs_point(next, Size(machine.cpu.at))))
}

// Whether a replay has just stopped at this action's guard.
spec fn Tracer.has_failed(self, failed: Int, machine: Machine) -> Bool {
  guard = @traces.guards.get(failed) else return false
  guard.point < @traces.points.size and @traces.fails_at(failed, Place {
    machine,
    origin: machine.cpu.costs.minus(@traces.point_at(guard.point).costs.counts()),
  })
}

proof fn twin_has_failed(tracer: Tracer, failed: Int, machine: Machine, twin: Machine) {
  require tracer.traces.survey() == tracer.survey
  require tracer.has_failed(failed, machine), are_twins(twin, machine, tracer.survey)
  claim tracer.has_failed(failed, twin)

  traces = tracer.traces
  like_has_same_shape(
    traces.shape_at(traces.guards[failed].point),
    twin.cpu,
    machine.cpu,
    tracer.survey,
  )
  likeness_is_mutual(twin.cpu, machine.cpu, tracer.survey)
  unfold part_ways(traces.history.place(failed).machine, machine, tracer.survey.program)
  unfold part_ways(traces.history.place(failed).machine, twin, tracer.survey.program)
}

// Links that haven't been followed cost nothing.
proof fn same_link_costs(links: [Link], times: [Int], more_links: [Link], more_times: [Int]) {
  require times.size <= links.size, more_times.size <= more_links.size
  require links.is_prefix_of(more_links), times.is_prefix_of(more_times)
  require every link in times.size..more_times.size { more_times[link] == 0 }
  claim link_costs(more_links, more_times) == link_costs(links, times)
  decreases more_times.size

  if more_times.size > times.size {
    same_link_costs(links, times, more_links, more_times[..more_times.size - 1])
  } else if times.size > 0 {
    same_link_costs(links, times[..times.size - 1], more_links, more_times[..times.size - 1])
  }
}

proof fn same_replayed(before: Tracer, after: Tracer) {
  require before.times_followed.size <= before.traces.links.size
  require before.traces.links.is_prefix_of(after.traces.links)
  require after.times_followed == before.times_followed,
    after.replayed_costs.counts() == before.replayed_costs.counts()
  claim after.replayed() == before.replayed()

  same_link_costs(
    before.traces.links, before.times_followed, after.traces.links, after.times_followed,
  )
}

// Takes one step, after which the run has either ended or counted one more instruction.
proof fn one_step(tracer: Tracer, machine: Machine) {
  require tracer.keeps_pace(machine), tracer.has_steps(machine), machine.ending is none

  spec later = machine.step(tracer.survey.program)
  claim machine.after(tracer.survey.program, 1) == later and tracer.keeps_pace(later)
  claim later.ending is not none or steps_between(machine, later) == 1

  keeps_pace_for(tracer.plain_run(), machine, tracer.replayed(), 1)
  step_basics(machine, tracer.survey.program)
}
