import random
import ../tests/helpers/plain { allowed_ranges }
import ./range { Range, memory_size }
import ./span { to_spans }

fn cover_of(ranges: [Range]) -> Cover { Cover(to_spans(ranges)) }

fn described(ranges: [Range]) -> List<Text> { cover_of(ranges).blocks.map(block => "{block}") }

test "eighths let one block cover an odd size, or several ranges" {
  expect described([Range(0x1200, 0x1c00)]) == ["4096 bytes at 0x00001000, eighths 00111110"]
  expect described([Range(0, 32), Range(160, 256)]) == ["256 bytes at 0x00000000, eighths 11100001"]
}

test "the ends of the address space can be covered" {
  expect described([Range(0, memory_size)]) == ["4294967296 bytes at 0x00000000, eighths 11111111"]
  expect described([Range(memory_size - 32, memory_size)])
    == ["256 bytes at 0xffffff00, eighths 10000000"]
}

test "bytes whose rights differ never share a block" {
  spans = [
    Span { start: 0, end: 64, rights: :data },
    Span { start: 64, end: 128, rights: :code },
    Span { start: 128, end: 256, rights: :data },
  ]

  expect Cover(spans).blocks.map(block => "{block}") == [
    "512 bytes at 0x00000000, eighths 00001101, data",
    "512 bytes at 0x00000000, eighths 00000010, code",
  ]
}

test "no bytes need no blocks" {
  cover = cover_of([])
  expect cover.blocks.is_empty() and cover.block_at(0) is none
}

test "the most awkward range takes eight blocks at each end, and one in the middle" {
  expect cover_of([Range(32, memory_size - 32)]).blocks.size == 17
}

// The plain version, which knows nothing of pieces. It tries both using and not using each block
// from this one down, where a used block switches on all the eighths that it may. `covered` says
// which eighths of this block are already allowed by larger ones.
fn fewest_blocks(spans: [Span], wanted: Range, base: Int, size: Int, covered: [Bool]) -> Int {
  eighth = size / 8
  starts = List.filled_by(8, n => base + n * eighth)
  needed = starts.map(start => {
    from = max(start, wanted.start)
    to = min(start + eighth, wanted.end)
    spans.any(span => max(span.start, from) < min(span.end, to))
  })

  if Int(8).all_below(n => covered[n] or not needed[n]) { return 0 }

  whole = starts.map(start => spans.any(span => span.start <= start and start + eighth <= span.end))
  if Int(8).all_below(n => whole[n] or not needed[n]) { return 1 }
  without = fewest_in_halves(spans, wanted, base, size, covered)
  if whole == covered {
    without
  } else {
    min(without, 1 + fewest_in_halves(spans, wanted, base, size, whole))
  }
}

fn fewest_in_halves(spans: [Span], wanted: Range, base: Int, size: Int, covered: [Bool]) -> Int {
  half = size / 2
  fewest_blocks(spans, wanted, base, half, List.filled_by(8, n => covered[n / 2]))
    + fewest_blocks(spans, wanted, base + half, half, List.filled_by(8, n => covered[4 + n / 2]))
}

// A few ranges that lie close together, at any scale and anywhere in memory.
fn clustered_ranges(edit rng: random.Rng) -> List<Range> {
  unit = 32 << rng.below(21)
  origin = unit * rng.below(memory_size / unit - 127)
  List.filled_by(1 + rng.below(6), _ => {
    start = rng.below(128)
    end = min(start + 1 + rng.below(1 << rng.below(8)), 128)
    Range(origin + start * unit, origin + end * unit)
  })
}

test "a cover allows exactly the declared bytes, each through one block" (seed: u64) {
  var rng = random.new(seed)
  spans = to_spans(clustered_ranges(edit rng) + clustered_ranges(edit rng))
  cover = Cover(spans)
  allowed = cover.blocks.flat_map(block => allowed_ranges(block))
  expect to_spans(allowed) == spans
  expect allowed.sum(range => range.end - range.start) == spans.sum(span => span.end - span.start)

  for block in cover.blocks {
    for range in allowed_ranges(block) {
      expect cover.block_at(u32(range.start)) == block
        and cover.block_at(u32(range.end - 1)) == block
    }
  }

  for span in spans {
    for address in [span.start - 1, span.end].filter_map(edge => u32.of(edge)) {
      expect cover.block_at(address) is none
    }
  }
}

test "no exact cover has fewer blocks" (seed: u64) {
  var rng = random.new(seed)
  spans = to_spans(clustered_ranges(edit rng))
  expect Cover(spans).blocks.size == fewest_blocks(spans, all_memory, 0, memory_size, [false; 8])
}

test "no fewer blocks allow a part of the spans, and nothing outside them" (seed: u64) {
  var rng = random.new(seed)
  spans = to_spans(clustered_ranges(edit rng))
  span = spans[rng.below(spans.size)]
  start = span.start + rng.below(span.end - span.start)
  wanted = Range(start, start + rng.below(span.end - start + 1))
  expect Cover(spans, wanted).blocks.size
    == fewest_blocks(spans, wanted, 0, memory_size, [false; 8])
}
