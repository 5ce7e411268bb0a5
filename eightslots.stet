// A task switcher that stretches eight memory protection slots over any number of regions.

pub module

import ./src/block
import ./src/range

pub type Order = block.Order

pub type Block = block.Block
pub type Range = range.Range
pub type Uncoverable = range.Uncoverable
