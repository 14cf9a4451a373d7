// Builds a store's tree from these sets, and returns how far below the root the deepest one is.
fn depth_of_tree(sets: [RegisterSet]) -> Int {
  var guards = sets.map(overlapped => Guard { watched: RegisterSet.max_value(), overlapped })
  var depths = List.filled(sets.size, 0)
  for variant in 1..sets.size {
    (parent, side) = place_in_tree(guards, Miss { action: 0, overlapped: sets[variant] })
    expect guards[parent].detours[side] == 0
    guards[parent].detours[side] = u16(variant)
    depths[variant] = depths[parent] + 1
  }

  for variant in 1..sets.size {
    (parent, side) = place_in_tree(guards, Miss { action: 0, overlapped: sets[variant] })
    expect guards[parent].detours[side] == variant
  }

  depths.max() else 0
}

test "a store's variants are all found, within a bounded search" (sets: List<RegisterSet>) {
  expect depth_of_tree(Set.of(sets).keys()) <= 16
}

test "a store with every set of ten entries has a shallow tree, even if they come in order" {
  first = each(1..=22)
  expect depth_of_tree(List.filled_by(1024, set => u32(set) << first)) <= 8
}
