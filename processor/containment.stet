// Keeps track of the contained calls that are under way, and their budgets. Nothing here looks
// through them, so it takes no longer when there are many.

import ./core { Core }
import ./instruction { stack_register, zero_register }
import ./program { Ring }
import ./segments { Pointer }

// A call through a gate that has a budget.
pub data Contained {
  gate: u32,
  // The ring of its entry, which is the one that it covers.
  ring: Ring,
  // How many gate calls were under way before it.
  depth: Size,
  // What its ring's clock will say when its budget is used up.
  deadline: Size,
  // The position of the call whose budget will run out first, among this one and the older ones
  // that cover its ring. In a tie, that's the oldest.
  tightest: Size,
  // The caller's registers at the `enter`.
  numbers: [Int; zero_register + 1],
  pointers: [Pointer; stack_register + 1],
}

pub type Containment {
  // These are oldest first. None goes outward, so those that cover the running ring come last.
  pub readonly calls: List<Contained> = [],
  // The steps that each ring has taken under its oldest call. Every call that covers the ring has a
  // deadline on this clock, so one addition charges them all.
  clocks: [u32; 4] = [0; 4],
}

Containment is Equal

pub fn Containment.new() -> Containment { Containment {} }

// The position of the newest call that covers the running ring.
pub fn Containment.newest(self, ring: Ring) -> Size? {
  if @calls.last() is some(call) and call.ring == ring { @calls.size - 1 } else { none }
}

// The position of the one whose budget will run out first.
pub fn Containment.tightest(self, ring: Ring) -> Size? { @calls[try @newest(ring)].tightest }

// What's left of the budget of the call at this position.
pub fn Containment.budget_left(self, position: Size) -> Size {
  call = @calls[position]
  call.deadline - @clocks[call.ring]
}

// Takes steps from the budget of every call that covers the running ring.
pub fn Containment.charge(edit self, ring: Ring, steps: Size) {
  if @newest(ring) is not none { @clocks[ring] += u32(steps) }
}

pub fn Containment.begin(edit self, gate: u32, ring: Ring, budget: u32, depth: Size, core: Core) {
  var tightest: Size = @calls.size
  if @tightest(ring) is some(older) {
    if @budget_left(older) <= budget { tightest = older }
  } else {
    @clocks[ring] = 0
  }

  @calls.push(Contained {
    gate,
    ring,
    depth,
    deadline: Int(@clocks[ring]) + budget,
    tightest,
    numbers: core.numbers,
    pointers: core.pointers,
  })
}

// Ends the newest gate call, which has this depth. Returns whether it was a contained one.
pub fn Containment.end(edit self, depth: Size) -> Bool {
  is_contained = @calls.last() is some(call) and call.depth == depth
  if is_contained { @drop_from(@calls.size - 1) }
  is_contained
}

// Forgets the call at this position, and all that were made under it.
pub fn Containment.drop_from(edit self, position: Size) { @calls.truncate(position) }
