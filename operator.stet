// What the arithmetic instructions compute.

must not panic

pub type Operator =
  | add
  | subtract
  | multiply
  | bit_and
  | bit_or
  | bit_xor
  | shift_left
  | shift_right
  | shift_right_signed

pub inline fn Operator.apply(self, left: u64, right: u64) -> u64 {
  match self {
    :add => left +% right
    :subtract => left -% right
    :multiply => left *% right
    :bit_and => left & right
    :bit_or => left | right
    :bit_xor => left ^ right
    :shift_left => left <<% (right & 63)
    :shift_right => left >> (right & 63)
    :shift_right_signed => u64.wrap(Int.wrap(left) >> (right & 63))
  }
}
