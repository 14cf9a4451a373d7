// What a profiled run found, as rows that name instructions by their indexes.

must only panic explicitly

import unicode { Align }
import ./pipeline { Cause }

pub data Profile {
  loads: List<LoadRow> = [],    // Each load that ran, in order of index.
  checks: List<CheckRow> = [],  // Each chk, chk.clr and bmark that ran, in order of index.

  // The rows with the most cycles are first. Ties go by check, cause, load and culprit.
  recoveries: List<RecoveryRow> = [],
}

pub data LoadRow {
  at: Size,
  is_early: Bool,
  runs: Int = 0,          // A load that traps has run.
  stall_cycles: Int = 0,  // A stall for two loads is all charged to the one that arrives last.

  // The rest are 0 for an ordinary load.
  failed: Int = 0,  // It left a mark, since its address was bad or marked.
  unread: Int = 0,  // It succeeded, but nothing read its value.
  hidden_cycles: Int = 0,
  recovery_cycles: Int = 0,  // The cycles of the recovery rows that have it as their load.
}

pub data CheckRow { at: Size, passed: Int = 0, jumped: Int = 0 }

// Why a check jumped to recovery.
//
//   cause        load                         culprit
//   marked       the one in the mark's fault  none
//   overwritten  the one that made the entry  the store that removed it
//   evicted      the one that made the entry  the early load that pushed it out
//   unwatched    none                         none
pub data Blame { check: Size, cause: Cause, load: Int? = none, culprit: Int? = none }

// All the jumps that had the same blame, and the recovery cycles that followed them.
pub data RecoveryRow { blame: Blame, count: Int = 0, cycles: Int = 0 }

Profile is Shown {
  fn text(self) -> Text {
    [
      titled_table(
        "Loads",
        "at kind runs stall failed unread hidden recovery",
        @loads.map(row => row.cells()),
      ),
      titled_table("Checks", "at passed jumped", @checks.map(row => row.cells())),
      titled_table(
        "Recoveries",
        "check cause load culprit count cycles",
        @recoveries.map(row => row.cells()),
      ),
    ].join("\n\n")
  }
}

fn titled_table(title: Str, headings: Str, rows: [List<Text>]) -> Text {
  if rows.is_empty() { return "{title}: none" }
  header = headings.words().map(word => "{word}")
  lines = unicode.format_table([header] + rows, List.filled(header.size, Align.right))
  "{title}\n{lines.trim_end()}"
}

fn LoadRow.cells(self) -> List<Text> {
  kind = if @is_early { "early" } else { "ordinary" }
  early_only = [@failed, @unread, @hidden_cycles, @recovery_cycles]
  [cell(@at), kind, cell(@runs), cell(@stall_cycles)]
    + early_only.map(figure => cell(if @is_early { figure } else { none }))
}

fn CheckRow.cells(self) -> List<Text> { [cell(@at), cell(@passed), cell(@jumped)] }

fn RecoveryRow.cells(self) -> List<Text> {
  Blame { check, cause, load, culprit } = @blame
  [cell(check), cause.name, cell(load), cell(culprit), cell(@count), cell(@cycles)]
}

// A dash stands for a figure that doesn't apply.
fn cell(figure: Int?) -> Text {
  if figure is some(number) { "{number}" } else { "-" }
}
