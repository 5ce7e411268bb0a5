// What a task may do with a byte.

pub type AccessKind = read | write | fetch

// Any byte that has rights can be read.
pub table Rights | can_write: Bool | can_execute: Bool | label: Str = name {
  open           | true            | true
  data           | true            | false
  code           | false           | true
  read_only      | false           | false             | "read-only"
}

pub fn Rights.permits(self, kind: AccessKind) -> Bool {
  // Other claims are in terms of this function, so this says what each of the rights means.
  claim result
    == (kind == :read
      or self == :open
      or self == :data and kind == :write
      or self == :code and kind == :fetch)

  match kind {
    :read => true
    :write => @can_write
    :fetch => @can_execute
  }
}
