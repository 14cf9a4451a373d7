// Why the quick pass's code, once its labels are filled in, is the program that its outline means.

part of quick_assembler

spec fn drafts_in(outline: Outline) -> List<Instruction> {
  outline.statements.map(text => draft_of(text) else Instruction { op: :nop })
}

spec fn Output.has_right_labels(self) -> Bool {
  entries = @labels.entry_list()
  entries.size == @outline.names.size and every i, entry in entries {
    entry.key == @outline.names[i] and entry.value == @outline.targets[i]
  }
}

spec fn is_reference(reference: Reference, outline: Outline) -> Bool {
  reference.offset % instruction_size == 0
    and outline.statements.get(reference.offset / instruction_size) is some(text)
    and draft_of(text) is some(draft)
    and draft.op.form.has_target
    and target_name(text) == reference.label
}

// Whether a statement is correct as it stands, or one of these references is its own.
spec fn is_covered(outline: Outline, index: Int, references: [Reference]) -> Bool {
  outline.statements.get(index) is some(text)
    and draft_of(text) is some(draft)
    and (not draft.op.form.has_dest or draft.dest != 0)
    and (not draft.op.form.has_target
      or any reference in references { reference.offset == index * instruction_size })
}

spec fn Output.is_right(self) -> Bool {
  @has_right_labels()
    and @code == encoding(drafts_in(@outline))
    and (every reference in @references { is_reference(reference, @outline) })
    and every index in 0..@outline.statements.size { is_covered(@outline, index, @references) }
}

// Whether a program is the outline's, but for the targets of the references that are left.
spec fn is_resolved_but(program: [Instruction], outline: Outline, left: [Reference]) -> Bool {
  program.size == outline.statements.size and every index, text in outline.statements {
    outline.instruction(text) == program[index]
      or (draft_of(text) == program[index]
        and any reference in left { reference.offset == index * instruction_size })
  }
}

proof fn starts_resolving(outline: Outline, references: [Reference]) {
  require every index in 0..outline.statements.size { is_covered(outline, index, references) }
  claim is_resolved_but(drafts_in(outline), outline, references)
}

spec fn with_target(program: [Instruction], index: Int, target: i32) -> List<Instruction> {
  require 0 <= index < program.size

  program.with_item_at(index, Instruction { ..program[index], constant: target })
}

proof fn resolves_one(program: [Instruction], outline: Outline, left: [Reference], target: i32) {
  require left.size > 0, is_resolved_but(program, outline, left), is_reference(left[0], outline)
  require outline.target(left[0].label) == target, 0 <= target < outline.statements.size

  spec index = left[0].offset / instruction_size
  claim is_resolved_but(with_target(program, index, target), outline, left[1..])
}

proof fn target_is_last(made: Instruction, target: i32, index: Int) {
  require 0 <= index < instruction_size
  claim Instruction { ..made, constant: target }.byte(index)
    == if index < 4 { made.byte(index) } else { u32.wrap(target).le_bytes()[index - 4] }
}

proof fn patches_target(program: [Instruction], index: Int, target: i32) {
  require 0 <= index < program.size

  spec (code, at) = (encoding(program), index * instruction_size)
  spec patched = encoding(with_target(program, index, target))
  claim every i in 0..code.size {
    patched[i]
      == if at + 4 <= i < at + 8 { u32.wrap(target).le_bytes()[i - at - 4] } else { code[i] }
  } by {
    target_is_last(program[index], target, i % instruction_size)
  }
}

proof fn all_resolved(s: [u8], outline: Outline, program: [Instruction]) {
  require is_outline_before(s, s.size, outline), is_resolved_but(program, outline, [])
  claim program_of(s) == program
}
