// Why admission can work on a task's spans.

part of plan

// A cover of the task's spans is a cover of the task, and the other way around.
proof fn covers_the_task(task: Task, spans: [Span], blocks: [Block]) {
  require are_spans_of(spans, task)

  claim task.is_covered_by(blocks) == covers(blocks, spans, all_memory)
  claim task.has_stack_in(blocks) == covers(blocks, spans, task.stack)

  prove every block in blocks {
    every address: Int {
      if block.allows(address) { in_blocks_as(blocks, address, block.rights()) }
    }
  }

  prove every address: Int {
    if task.rights_at(address) is some(rights) { in_spans(spans, address, rights) }
  }
}
