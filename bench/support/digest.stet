// Sums up a memory in one number, so that two builds' answers can be compared.
pub fn digest(memory: [u8]) -> u64 {
  var hash = u64(0)
  for word in 0..memory.size / 8 {
    hash = (hash.rotate_left(5) ^ memory.load_le64(8 * word)) *% 0x9e37_79b9_7f4a_7c15
  }

  hash
}
