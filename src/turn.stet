// What's known of each example, in one record.

import ./contract { Example }
import ./placement { Placement }
import ./replay { Verdict }

// What came of an example's turn in a run. One that was skipped has no verdict. The example is
// Frozen so that it's cheap to move, and to note beside each path that its reply had.
pub data Turn { example: Frozen<Example>, placement: Placement, verdict: Verdict? }

// What a report keeps of a turn for its questions. The verdict may have millions of mismatches, so
// it's moved to the report's outcomes and not copied.
pub data Entry { example: Frozen<Example>, placement: Placement }

pub spec fn examples_in(entries: [Entry]) -> [Example] { entries.map(entry => entry.example.value) }
