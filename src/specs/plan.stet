// What ties a task to its spans.

part of plan

// Whether the spans give each byte just the rights that the task does.
spec fn are_spans_of(spans: [Span], task: Task) -> Bool {
  every address: Int {
    every rights: Rights {
      in_spans(spans, address, rights) == (task.rights_at(address) == rights)
    }
  }
}
