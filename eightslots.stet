// A task switcher that stretches eight memory protection slots over any number of regions.

pub module

import ./src/range

pub type Range = range.Range
pub type Uncoverable = range.Uncoverable
