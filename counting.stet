// Arithmetic on a run's counts, which is the only thing in a run that can panic. No count nears the
// limit in under 2^46 instructions, since the dearest takes about 2^17 cycles.

must only panic explicitly

pub fn count_overflowed() -> never { panic("a run's counts fit in 64 bits") }

pub inline fn plus(count: Int, more: Int) -> Int { count.checked_add(more) else count_overflowed() }

pub inline fn minus(count: Int, less: Int) -> Int {
  count.checked_sub(less) else count_overflowed()
}
