import ./rights { AccessKind }

test "ranges are sorted, and joined where they overlap or touch" {
  ranges = [Range(512, 1024), Range(0, 64), Range(640, 672), Range(64, 96), Range(0, 64)]
  expect to_spans(ranges) == [Span { start: 0, end: 96 }, Span { start: 512, end: 1024 }]
}

test "an edge inside a granule is refused" {
  expect to_spans([Range(1, 64)]) fails :ragged_edge(1)
  expect to_spans([Range(0, 63)]) fails :ragged_edge(63)
  expect to_spans([Range(0, 40), Range(41, 64)]) fails :ragged_edge(40)
}

test "a ragged edge that another range hides is accepted" {
  expect to_spans([Range(40, 64), Range(0, 40), Range(3, 5)]) == [Span { start: 0, end: 64 }]
}

test "an empty range declares nothing" {
  expect to_spans([]).is_empty()
  expect to_spans([Range(7, 7)]).is_empty()
}

fn Span.has(self, address: Int) -> Bool { @start <= address < @end }

// Half granules, so that generated ranges often meet, both on and off a granule's edge.
type HalfGranule = Int where 0 <= it <= 12

test "ranges are refused exactly when they split a granule" (
  edges: List<(HalfGranule, HalfGranule)>,
) {
  ranges = edges.map(((a, b)) => Range(16 * min(a, b), 16 * max(a, b)))
  declared = List.filled_by(12, half => ranges.any(range => range.start <= 16 * half < range.end))
  if declared.chunks(2).any(halves => halves[0] != halves[1]) {
    expect to_spans(ranges) fails :ragged_edge(_)
    return
  }

  spans = to_spans(ranges)
  for half, is_declared in declared {
    expect spans.count(span => span.has(16 * half)) == Int(is_declared)
  }
}

test "a byte has every right that any of its ranges gives" {
  ranges = [Range(0, 256, :read_only), Range(32, 128, :data), Range(64, 96), Range(128, 160, :code)]
  expect to_spans(ranges).map(span => (span.start, span.end, span.rights)) == [
    (0, 32, :read_only),
    (32, 64, :data),
    (64, 96, :open),
    (96, 128, :data),
    (128, 160, :code),
    (160, 256, :read_only),
  ]
}

test "an edge between different rights is ragged inside a granule" {
  expect to_spans([Range(0, 40, :data), Range(40, 64, :read_only)]) fails :ragged_edge(40)
  expect to_spans([Range(0, 64, :data), Range(8, 40, :read_only)])
    == [Span { start: 0, end: 64, rights: :data }]
}

test "spans and refusals follow from each byte's rights" (
  given: List<(HalfGranule, HalfGranule, Rights)>,
) {
  ranges = given.map(((a, b, rights)) => Range(16 * min(a, b), 16 * max(a, b), rights))
  halves = List.filled_by(
    12,
    half => ranges.filter(range => range.has(16 * half)).map(range => range.rights),
  )
  if halves.find_where(all => all.has(:data) and all.has(:code) and not all.has(:open))
      is some(half) {
    expect to_spans(ranges) fails Uncoverable.writable_and_executable(16 * half)
    return
  }

  kinds = halves.map(all => AccessKind.all.filter(kind => all.any(rights => rights.permits(kind))))
  if kinds.chunks(2).list().find_where(pair => pair[0] != pair[1]) is some(at) {
    expect to_spans(ranges) fails Uncoverable.ragged_edge(32 * at + 16)
    return
  }

  spans = to_spans(ranges)
  for half, permitted in kinds {
    found = spans.filter(span => span.has(16 * half))
    expect found.flat_map(span => AccessKind.all.filter(kind => span.rights.permits(kind)))
      == permitted
  }
}
