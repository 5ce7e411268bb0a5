// What a list of spans says about each byte, and how far the merging has got.

part of span

// Whether the byte is in a span that has just these rights.
pub spec fn in_spans(spans: [Span], address: Int, rights: Rights) -> Bool {
  any span in spans { span.start <= address < span.end and span.rights == rights }
}

// Two spans may only touch if their rights differ.
pub spec fn are_in_order(spans: [Span]) -> Bool {
  every i, span in spans {
    every j in 0..i {
      spans[j].end < span.start or spans[j].end == span.start and spans[j].rights != span.rights
    }
  }
}

// Whether the ranges are in order, end by this address, and only touch if their rights differ.
spec fn are_apart(ranges: [Range], limit: Int) -> Bool {
  every i, range in ranges {
    0 <= range.start < range.end <= limit and every j in 0..i {
      ranges[j].end < range.start
        or ranges[j].end == range.start and ranges[j].rights != range.rights
    }
  }
}

spec fn start_of(sorted: [Range], at: Size) -> Int {
  if at < sorted.size { sorted[at].start } else { memory_size }
}

spec fn is_merged_below(limit: Int, joined: [Range], ranges: [Range]) -> Bool {
  are_apart(joined, limit) and every address: Int {
    if address < limit {
      not mixes_data_and_code(ranges, address) and every rights: Rights {
        in_ranges_as(joined, address, rights) == (rights_in(ranges, address) == rights)
      }
    }
  }
}

// Whether the ends say which of the ranges' rights reach each byte between these two addresses.
spec fn are_ends_of(ends: Ends, ranges: [Range], from: Int, to: Int) -> Bool {
  every address in from..to {
    every rights: Rights {
      in_ranges_as(ranges, address, rights) == (address < ends[Int(rights)])
    }
  }
}
