// What it means for a processor to have a shape, and why that makes two of them alike.

import ../core { Shape }
import ../instruction { Register }
import ../liveness { Survey }
import ../register_set { has }
import ./cpu { Cpu }
import ./likeness { is_like }

pub spec fn describes(shape: Shape, cpu: Cpu, survey: Survey) -> Bool {
  opaque
  (focus, timing) = (survey.focus(shape.at), shape.registers)
  shape.at == cpu.at
    and shape.is_recovering == cpu.is_recovering
    and cpu.has_zero()
    and timing.waits[0] == 0
    and shape.aliases.status(0) == :unwatched
    and shape.aliases.is_listed()
    and shape.aliases.plain(cpu.options.table_entries).is_like(cpu.table, focus)
    and every each: Register {
      if has(focus.live, each) {
        has(timing.marked, each) == cpu.is_marked(each)
          and has(timing.unread, each) == cpu.slots[each].is_unread
          and timing.waits[each] == cpu.wait(each) <= cpu.options.load_delay
      } else {
        not has(timing.unread, each)
      }
    }
}

// What `Core.reshape` does.
pub spec fn is_reshaped(before: Cpu, after: Cpu, shape: Shape) -> Bool {
  (after.at, after.is_recovering) == (shape.at, shape.is_recovering)
    and (after.options, after.costs) == (before.options, before.costs)
    and after.table.capacity == before.options.table_entries
    and shape.aliases.is_applied(before.table, after.table)
    and every each: Register {
      shape.registers.is_applied(each, before.slots[each], after.slots[each], before.costs.cycles)
    }
}

pub proof fn same_shape_is_like(shape: Shape, a: Cpu, b: Cpu, survey: Survey) {
  require describes(shape, a, survey), describes(shape, b, survey), a.options == b.options
  claim is_like(a, b, survey)
}

pub proof fn like_has_same_shape(shape: Shape, a: Cpu, b: Cpu, survey: Survey) {
  require describes(shape, b, survey), is_like(a, b, survey)
  claim describes(shape, a, survey)

  unfold describes(shape, b, survey)
}

pub proof fn shape_is_well_formed(shape: Shape, cpu: Cpu, survey: Survey) {
  require describes(shape, cpu, survey)
  claim shape.at == cpu.at and shape.aliases.is_listed() and cpu.has_zero()
  claim every each: Register {
    if cpu.table.matters(each, survey.focus(cpu.at)) and cpu.table.is_watched(each) {
      has(shape.aliases.watched, each)
    }
  }

  unfold describes(shape, cpu, survey)
}

// A processor that has another's values, and then takes its shape, is like it. No mark is lost.
pub proof fn reshaped_is_like(shape: Shape, before: Cpu, after: Cpu, other: Cpu, survey: Survey) {
  require describes(shape, other, survey), is_reshaped(before, after, shape)
  require before.options == other.options
  require every each: Register { before.value(each) == other.value(each) }
  claim every each: Register { after.value(each) == other.value(each) }
  claim is_like(after, other, survey)

  unfold describes(shape, other, survey)
  unfold is_like(after, other, survey)
}
