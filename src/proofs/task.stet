// Why marking a range hot makes no difference to a task's rights, or to its admission.

part of task

// Hot marks change no byte's rights, nor whether a task is admitted, nor the reasons that can be
// given for refusing it. An invalid range is named with its mark.
pub proof fn marks_change_no_rights_or_refusal(task: Task, other: Task) {
  require task.differs_only_in_marks(other)

  claim every address: Int { task.rights_at(address) == other.rights_at(address) }
  claim task.is_admissible() == other.is_admissible()
  claim every reason: TooManyBlocks {
    task.has_too_many_blocks(reason) == other.has_too_many_blocks(reason)
  }

  claim every reason: Uncoverable {
    if task.is_uncoverable(reason) {
      if reason is :invalid_range(range) {
        any is_hot: Bool {
          other.is_uncoverable(:invalid_range(Range { ..range, is_hot }))
        }
      } else {
        other.is_uncoverable(reason)
      }
    }
  }

  marks_change_no_rights(task, other)
  marks_change_no_fit(task, other)
  marks_change_no_fit(other, task)
  prove task.has_invalid_range() == other.has_invalid_range()
}

proof fn marks_change_no_rights(task: Task, other: Task) {
  require task.differs_only_in_marks(other)

  spec mine = task.ranges + [task.stack]
  spec theirs = other.ranges + [other.stack]
  claim every address: Int {
    task.rights_at(address) == other.rights_at(address)
      and mixes_data_and_code(mine, address) == mixes_data_and_code(theirs, address)
  }
}

proof fn marks_change_no_fit(task: Task, other: Task) {
  require task.stack.start == other.stack.start, task.stack.end == other.stack.end
  require every address: Int { task.rights_at(address) == other.rights_at(address) }

  claim every count: Int {
    if task.fits_in(count) { other.fits_in(count) }
  }

  claim every count: Int {
    if task.stack_fits_in(count) { other.stack_fits_in(count) }
  }

  prove every blocks: List<Block> {
    if task.is_covered_by(blocks) { other.is_covered_by(blocks) }
  }
}
