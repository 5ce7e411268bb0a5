// What a task declares.

import ./block { Block, in_blocks }
import ./range { Range, in_ranges, is_first_mixed, mixes_data_and_code, ranges_permit, rights_in }
import ./refusal { TooManyBlocks, Uncoverable }
import ./rights { AccessKind, Rights }

part specs/task, proofs/task

// A task may touch its stack and its other ranges. They can be in any order, and can overlap each
// other and those of other tasks. The stack has to be data or open.
pub data Task { stack: Range, ranges: List<Range> = [], is_urgent: Bool = false }
