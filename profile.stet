// What a profiled run found, as rows that name instructions by their indexes.

must only panic explicitly

pub data Profile {
  loads: List<LoadRow> = [],    // Each load that ran, in order of index.
  checks: List<CheckRow> = [],  // Each chk, chk.clr and bmark that ran, in order of index.
}

pub data LoadRow {
  at: Size,
  is_early: Bool,
  runs: Int = 0,          // A load that traps has run.
  stall_cycles: Int = 0,  // A stall for two loads is all charged to the one that arrives last.

  // The rest are 0 for an ordinary load.
  failed: Int = 0,  // It left a mark, since its address was bad or marked.
  unread: Int = 0,  // It succeeded, but nothing read its value.
  hidden_cycles: Int = 0,
}

pub data CheckRow { at: Size, passed: Int = 0, jumped: Int = 0 }
