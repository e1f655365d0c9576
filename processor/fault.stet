// What the processor reports when it refuses an instruction.

import ./program { Location, Ring }

// The instruction at `location` was refused, and has changed nothing.
pub data Fault { reason: Reason, ring: Ring, location: Location }

pub type Reason = bad_instruction | past_end_of_code | divide_by_zero
