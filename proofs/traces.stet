// What it means for traces to be right: each piece agrees with the machine that it was recorded
// from.

part of traces

pub spec fn Traces.survey(self) -> Survey { @history.setting.survey }
pub spec fn Traces.program(self) -> Program { @history.setting.survey.program }

pub spec fn Traces.shape_at(self, point: Int) -> Shape {
  require 0 <= point < @points.size

  @points.entry_list()[point].key
}

pub spec fn Traces.point_at(self, point: Int) -> Point {
  require 0 <= point < @points.size

  @points.entry_list()[point].value
}

// Whether it stands for an instruction.
pub spec fn Kind.is_work(self) -> Bool { self is not :prefetch | :link | :leave }

// Whether a replay can stop at it.
pub spec fn Kind.has_guard(self) -> Bool {
  self is not :add | :subtract | :multiply | :bit_and | :bit_or | :bit_xor | :shift_left
    | :shift_right | :shift_right_signed | :copy_mark | :prefetch | :link
}

pub spec fn Kind.is_watched_store(self) -> Bool {
  self is :watched1 | :watched2 | :watched4 | :watched8
}

// The detour of a guard that has only one way to fail, or else 0. It's the only one that has to be
// proved right, since `starts_detour` tests the others.
pub spec fn Guard.sole_detour(self) -> Int {
  if @watched == 0 { @detours[0] } else { 0 }
}

// Whether a place has a point's shape and costs.
pub spec fn Traces.is_at(self, point: Int, place: Place) -> Bool {
  0 <= point < @points.size
    and @history.setting.has_shape(place.machine, @shape_at(point))
    and place.costs() == @point_at(point).costs.counts()
}

pub spec fn Traces.is_right(self) -> Bool {
  opaque

  claim not result or @has_right_sizes()

  @has_right_sizes()
    and (every point in 0..@points.size { @point_is_right(point) })
    and every at in 0..@actions.size {
      @action_is_right(at) and @guard_is_right(at) and @detour_is_right(at)
    }
}

pub spec fn Traces.has_right_sizes(self) -> Bool {
  @links.size + @lookaheads.size <= @actions.size <= action_limit
    and @deepest >= 0
    and @history.actions.size == @actions.size
    and @history.detours.size == @actions.size
    and @history.points.size == @points.size
}

pub spec fn Traces.may_be_link(self, at: Int) -> Bool {
  if @actions.get(at) is some(action) { action.kind == :link } else { @history.may_link }
}

// Whether a place coasts to an action. No link is reached for free, or a replay could spin forever.
pub spec fn Traces.enters(self, from: Place, at: Int) -> Bool {
  coasts(from, @history.place(at), @program())
    and (steps_between(from.machine, @history.place(at).machine) >= 1 or not @may_be_link(at))
}

pub spec fn Traces.point_is_right(self, point: Int) -> Bool {
  opaque
  place = @history.points.get(point) else return false
  @is_at(point, place)
    and 0 <= place.costs().instructions <= @deepest
    and @point_at(point).action <= @actions.size
    and @enters(place, @point_at(point).action)
}

pub spec fn Traces.action_is_right(self, at: Int) -> Bool {
  opaque

  require 0 <= at < @actions.size

  (action, guard, place) = (@actions[at], @guards[at], @history.place(at))
  match action.kind {
    :leave => true
    :link => {
      @links.get(@jumps[at].link) is some(link)
        and link.point < @points.size
        and @jumps[at].target == @point_at(link.point).action
        and @history.setting.has_shape(place.machine, @shape_at(link.point))
        and place.costs() == @point_at(link.point).costs.counts().plus(link.costs.counts())
        and place.costs().instructions <= @deepest
    }
    :prefetch => {
      0 <= action.constant < @lookaheads.size and @enters(place, at + 1)
    }
    else => {
      records(action, guard.watched, guard.overlapped, place.machine, @survey())
        and coasts(place.step(@program()), @history.place(at + 1), @program())
    }
  }
}

pub spec fn Traces.guard_is_right(self, at: Int) -> Bool {
  opaque

  require 0 <= at < @actions.size

  (kind, guard) = (@actions[at].kind, @guards[at])
  (guard.watched != 0) == kind.is_watched_store()
    and (not kind.has_guard() or @is_at(guard.point, @history.place(at)))
}

pub spec fn Traces.detour_is_right(self, at: Int) -> Bool {
  opaque

  require 0 <= at < @actions.size

  detour = @guards[at].sole_detour()
  from = @history.detours.get(at) else return false
  detour == 0
    or (at < detour <= @actions.size
      and @fails_at(at, from)
      and coasts(@after_failing(at, from), @history.place(detour), @program())
      and (@actions[at].kind.is_branch() or @enters(from, detour)))
}

// Whether a replay could be at this place when an action's guard fails.
pub spec fn Traces.fails_at(self, at: Int, place: Place) -> Bool {
  0 <= at < @actions.size
    and @actions[at].kind.has_guard()
    and @is_at(@guards[at].point, place)
    and (not @actions[at].kind.is_branch()
      or part_ways(@history.place(at).machine, place.machine, @program()))
}

pub spec fn Traces.after_failing(self, at: Int, place: Place) -> Place {
  require 0 <= at < @actions.size

  if @actions[at].kind.is_branch() { place.step(@program()) } else { place }
}

// Whether every trace has been ended, so that nothing leads past the last action.
pub spec fn Traces.is_closed(self) -> Bool {
  (@actions.size == 0 or @actions[@actions.size - 1].kind is :link | :leave)
    and (every point in 0..@points.size { @point_at(point).action < @actions.size })
    and every at in 0..@actions.size { @guards[at].sole_detour() < @actions.size }
}

// Whether these are right, and add at most this many actions to some earlier traces of the run.
pub spec fn Traces.extends(self, earlier: Traces, actions: Int) -> Bool {
  @is_right()
    and @history.setting == earlier.history.setting
    and @actions.size <= earlier.actions.size + actions
    and earlier.links.is_prefix_of(@links)
}

pub proof fn look_at_point(traces: Traces, point: Int) {
  require traces.is_right(), 0 <= point < traces.points.size

  spec place = traces.history.points[point]
  spec action = traces.point_at(point).action
  claim traces.is_at(point, place) and 0 <= place.costs().instructions <= traces.deepest
  claim action <= traces.actions.size and traces.enters(place, action)
}

pub proof fn look_at_action(traces: Traces, at: Int) {
  require traces.is_right(), 0 <= at < traces.actions.size
  claim traces.action_is_right(at) and traces.guard_is_right(at) and traces.detour_is_right(at)
}

// Whether these keep every piece of some earlier traces. Their end can only have moved if nothing
// led to it, or past a silent instruction.
spec fn Traces.builds_on(self, earlier: Traces) -> Bool {
  (end, moved) = (earlier.history.end, @history.place(earlier.actions.size))
  @history.setting == earlier.history.setting
    and @has_right_sizes()
    and earlier.has_right_sizes()
    and earlier.actions.is_prefix_of(@actions)
    and earlier.points.entry_list().is_prefix_of(@points.entry_list())
    and earlier.links.is_prefix_of(@links)
    and earlier.jumps.is_prefix_of(@jumps)
    and earlier.lookaheads.size <= @lookaheads.size
    and earlier.deepest <= @deepest
    and earlier.history.actions.is_prefix_of(@history.actions)
    and earlier.history.points.is_prefix_of(@history.points)
    and (every at, guard in earlier.guards {
      Guard { ..@guards[at], detours: guard.detours } == guard
    })
    and ((moved == end and (earlier.history.may_link or not @may_be_link(earlier.actions.size)))
      or earlier.is_closed()
      or (is_silent(end.machine, @program())
        and end.machine.cpu.has_zero()
        and moved == end.step(@program())))
}

spec fn Traces.keeps_detour(self, earlier: Traces, at: Int) -> Bool {
  require 0 <= at < @actions.size

  earlier.guards.get(at)?.sole_detour() == @guards[at].sole_detour()
    and earlier.history.detours.get(at) == @history.detours.get(at)
}

// After a change, only the new pieces have to be looked at.
proof fn still_right(before: Traces, after: Traces) {
  require before.is_right(), after.builds_on(before)
  require every point in before.points.size..after.points.size { after.point_is_right(point) }
  require every at in before.actions.size..after.actions.size {
    after.action_is_right(at) and after.guard_is_right(at)
  }

  require every at in 0..after.actions.size {
    after.keeps_detour(before, at) or after.detour_is_right(at)
  }

  claim after.is_right()

  prove every point in 0..before.points.size { after.point_is_right(point) } by {
    point_stays(before, after, point)
  }

  prove every at in 0..before.actions.size {
    after.action_is_right(at) and after.guard_is_right(at) and after.detour_is_right(at)
  } by {
    action_stays(before, after, at)
    if after.keeps_detour(before, at) { detour_stays(before, after, at) }
  }
}

proof fn path_stays(before: Traces, after: Traces, from: Place, to: Int) {
  require after.builds_on(before), coasts(from, before.history.place(to), before.program())
  require 0 <= to < before.actions.size or (to == before.actions.size and not before.is_closed())
  claim coasts(from, after.history.place(to), after.program())
  claim not before.enters(from, to) or after.enters(from, to)

  if to == before.actions.size
      and is_silent(before.history.end.machine, before.program())
      and before.history.end.machine.cpu.has_zero() {
    coasts_on(from, before.history.end, before.program())
  }
}

proof fn point_stays(before: Traces, after: Traces, point: Int) {
  require after.builds_on(before), 0 <= point < before.points.size, before.point_is_right(point)
  claim after.point_is_right(point)

  path_stays(before, after, before.history.points[point], before.point_at(point).action)
}

proof fn action_stays(before: Traces, after: Traces, at: Int) {
  require after.builds_on(before), 0 <= at < before.actions.size, before.action_is_right(at)
  claim after.action_is_right(at)

  (kind, place) = (before.actions[at].kind, before.history.place(at))
  if kind == :prefetch { path_stays(before, after, place, at + 1) }
  if kind.is_work() {
    path_stays(before, after, place.step(before.program()), at + 1)
  }
}

proof fn detour_stays(before: Traces, after: Traces, at: Int) {
  require after.builds_on(before), 0 <= at < before.actions.size, before.detour_is_right(at)
  require after.keeps_detour(before, at)
  claim after.detour_is_right(at)

  (from, detour) = (before.history.detours[at], before.guards[at].sole_detour())
  if detour != 0 {
    path_stays(before, after, before.after_failing(at, from), detour)
  }
}
