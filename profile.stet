// What a profiled run found, as rows that name instructions by their indexes.

must only panic explicitly

import ./pipeline { Cause }

pub data Profile {
  loads: List<LoadRow> = [],    // Each load that ran, in order of index.
  checks: List<CheckRow> = [],  // Each chk, chk.clr and bmark that ran, in order of index.

  // The rows with the most cycles are first. Ties go by check, cause, load and culprit.
  recoveries: List<RecoveryRow> = [],
}

pub data LoadRow {
  at: Size,
  is_early: Bool,
  runs: Int = 0,          // A load that traps has run.
  stall_cycles: Int = 0,  // A stall for two loads is all charged to the one that arrives last.

  // The rest are 0 for an ordinary load.
  failed: Int = 0,  // It left a mark, since its address was bad or marked.
  unread: Int = 0,  // It succeeded, but nothing read its value.
  hidden_cycles: Int = 0,
  recovery_cycles: Int = 0,  // The cycles of the recovery rows that have it as their load.
}

pub data CheckRow { at: Size, passed: Int = 0, jumped: Int = 0 }

// Why a check jumped to recovery.
//
//   cause        load                         culprit
//   marked       the one in the mark's fault  none
//   overwritten  the one that made the entry  the store that removed it
//   evicted      the one that made the entry  the early load that pushed it out
//   unwatched    none                         none
pub data Blame { check: Size, cause: Cause, load: Int? = none, culprit: Int? = none }

// All the jumps that had the same blame, and the recovery cycles that followed them.
pub data RecoveryRow { blame: Blame, count: Int = 0, cycles: Int = 0 }
