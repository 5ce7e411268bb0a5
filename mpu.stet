// The memory protection unit, as the switcher sees it.

pub module

pub const slot_count = 8

pub type Slot = Int where 0 <= it < slot_count
