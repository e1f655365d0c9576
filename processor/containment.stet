// Keeps track of the contained calls that are under way. Nothing here looks through them, so it
// takes no longer when there are many.

import ./core { Core }
import ./instruction { stack_register, zero_register }
import ./program { Ring }
import ./segments { Pointer }

// A call through a gate that has a budget.
pub data Contained {
  gate: u32,
  // The ring of its entry, which is the one that it covers.
  ring: Ring,
  // How many gate calls were under way before it.
  depth: Size,
  // The caller's registers at the `enter`.
  numbers: [Int; zero_register + 1],
  pointers: [Pointer; stack_register + 1],
}

// The calls are oldest first. None goes outward, so those that cover the running ring come last.
pub type Containment { pub readonly calls: List<Contained> = [] }

Containment is Equal

pub fn Containment.new() -> Containment { Containment {} }

// The position of the newest call that covers the running ring.
pub fn Containment.newest(self, ring: Ring) -> Size? {
  if @calls.last() is some(call) and call.ring == ring { @calls.size - 1 } else { none }
}

pub fn Containment.begin(edit self, gate: u32, ring: Ring, depth: Size, core: Core) {
  @calls.push(Contained { gate, ring, depth, numbers: core.numbers, pointers: core.pointers })
}

// Ends the newest gate call, which has this depth. Returns whether it was a contained one.
pub fn Containment.end(edit self, depth: Size) -> Bool {
  is_contained = @calls.last() is some(call) and call.depth == depth
  if is_contained { @drop_from(@calls.size - 1) }
  is_contained
}

// Forgets the call at this position, and all that were made under it.
pub fn Containment.drop_from(edit self, position: Size) { @calls.truncate(position) }
