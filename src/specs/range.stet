// What a list of ranges says about each byte.

part of range

pub spec fn in_ranges(ranges: [Range], address: Int) -> Bool {
  any range in ranges { range.start <= address < range.end }
}

// Whether the byte is in a range that gives just these rights.
pub spec fn in_ranges_as(ranges: [Range], address: Int, rights: Rights) -> Bool {
  any range in ranges {
    range.start <= address < range.end and range.rights == rights
  }
}

// A byte has every right that any range gives it.
pub spec fn ranges_permit(ranges: [Range], address: Int, kind: AccessKind) -> Bool {
  any range in ranges {
    range.start <= address < range.end and range.rights.permits(kind)
  }
}

// All of a byte's rights together, or none if it's in no range.
pub spec fn rights_in(ranges: [Range], address: Int) -> Rights? {
  claim (result is not none) == in_ranges(ranges, address)
  claim every kind: AccessKind {
    (result is some(rights) and rights.permits(kind)) == ranges_permit(ranges, address, kind)
  }

  if in_ranges_as(ranges, address, :open) or mixes_data_and_code(ranges, address) { return :open }
  if in_ranges_as(ranges, address, :data) { return :data }
  if in_ranges_as(ranges, address, :code) { return :code }
  if in_ranges_as(ranges, address, :read_only) { :read_only } else { none }
}

// Whether the byte would be both writable and executable, though no range declares it open.
pub spec fn mixes_data_and_code(ranges: [Range], address: Int) -> Bool {
  in_ranges_as(ranges, address, :data)
    and in_ranges_as(ranges, address, :code)
    and not in_ranges_as(ranges, address, :open)
}

pub spec fn is_first_mixed(ranges: [Range], byte: Int) -> Bool {
  mixes_data_and_code(ranges, byte) and every lower: Int {
    if lower < byte { not mixes_data_and_code(ranges, lower) }
  }
}
