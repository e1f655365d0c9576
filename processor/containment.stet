// Keeps track of the contained calls that are under way, and their budgets. Nothing here looks
// through them, so it takes no longer when there are many.

import ./core { Core }
import ./instruction { stack_register, zero_register }
import ./program { Ring }
import ./segments { Pointer }

// A call through a gate that has a budget.
pub data Contained {
  gate: u32,
  // The ring of its entry, which is the one that it covers.
  ring: Ring,
  // Its position among all the gate calls that are under way, contained or not.
  gate_call: Size,
  // What its ring's clock will say when its budget is used up.
  deadline: Size,
  // The position of the call whose budget will run out first, among this one and the older ones
  // that cover its ring. In a tie, that's the oldest.
  tightest: Size,
  // The caller's registers at the `enter`, apart from sp, which every gate call keeps for itself.
  numbers: [Int; zero_register + 1],
  pointers: [Pointer; stack_register],
}

pub type Containment {
  // These are oldest first. None goes outward, so those that cover the running ring come last.
  pub readonly calls: List<Contained> = [],
  // The steps that each ring has taken under its oldest call. Every call that covers the ring has a
  // deadline on this clock, so one addition charges them all.
  pub readonly clocks: [u32; 4] = [0; 4],
}
  claim every j, later in @calls {
    every i in 0..j {
      @calls[i].ring >= later.ring and @calls[i].gate_call < later.gate_call
    }
  }

  // No call has gone over its budget.
  claim every call in @calls { @clocks[call.ring] <= call.deadline }

  // Each knows which budget will run out first, and that's before the clock is full.
  claim every j, call in @calls {
    call.tightest <= j
      and @calls[call.tightest].ring == call.ring
      and @calls[call.tightest].deadline <= u32.max_value()
  }
  claim every j, call in @calls {
    every i in 0..=j {
      if @calls[i].ring == call.ring {
        @calls[call.tightest].deadline < @calls[i].deadline
          or (@calls[call.tightest].deadline == @calls[i].deadline and call.tightest <= i)
      }
    }
  }

Containment is Equal

pub fn Containment.new() -> Containment { Containment {} }

// Whether no call covers a ring inside this one, as is always so of the running ring.
pub spec fn Containment.stops_at(self, ring: Ring) -> Bool {
  every call in @calls { call.ring >= ring }
}

pub spec fn Containment.covers(self, ring: Ring) -> Bool {
  any call in @calls { call.ring == ring }
}

// What's left of a call's budget, for claims.
pub spec fn Containment.left_for(self, call: Contained) -> Int {
  call.deadline - @clocks[call.ring]
}

// Whether every call that covers a ring has this many steps left.
pub spec fn Containment.can_pay(self, ring: Ring, steps: Int) -> Bool {
  every call in @calls { call.ring != ring or steps <= @left_for(call) }
}

pub spec fn Containment.is_oldest_used_up(self, position: Int, ring: Ring) -> Bool {
  @calls.get(position) is some(call)
    and call.ring == ring
    and @left_for(call) == 0
    and every older in @calls[..position] { older.ring != ring or @left_for(older) > 0 }
}

// The position of the newest call that covers the running ring.
pub fn Containment.newest(self, ring: Ring) -> Size? {
  proved require @stops_at(ring)
  claim (result is not none) == @covers(ring)
  claim if result is some(position) {
    position == @calls.size - 1 and @calls[position].ring == ring
  }

  if @calls.last() is some(call) and call.ring == ring { @calls.size - 1 } else { none }
}

// The position of the one whose budget will run out first.
pub fn Containment.tightest(self, ring: Ring) -> Size? {
  proved require @stops_at(ring)
  claim never panics
  claim (result is not none) == @covers(ring)
  claim if result is some(position) {
    position < @calls.size and @calls[position].ring == ring and every i, call in @calls {
      if call.ring == ring {
        @left_for(@calls[position]) < @left_for(call)
          or (@left_for(@calls[position]) == @left_for(call) and position <= i)
      }
    }
  }

  @calls[try @newest(ring)].tightest
}

// What's left of the budget of the call at this position.
pub fn Containment.budget_left(self, position: Size) -> Size {
  proved require position < @calls.size
  claim never panics
  claim result == @left_for(@calls[position])

  call = @calls[position]
  call.deadline - @clocks[call.ring]
}

// Takes steps from the budget of every call that covers the running ring.
pub fn Containment.charge(edit self, ring: Ring, steps: Size) {
  proved require @stops_at(ring) and @can_pay(ring, steps)
  claim never panics
  claim @calls == old @calls
  claim every r: Ring {
    @clocks[r] == (old @clocks)[r] + (if r == ring and @covers(ring) { steps } else { 0 })
  }

  claim if steps == 0 { self == old self }
  claim every call in @calls {
    @left_for(call) == (old self).left_for(call) - (if call.ring == ring { steps } else { 0 })
  }

  if @newest(ring) is not none { @clocks[ring] += u32(steps) }
}

// Starts a call whose entry is in `ring`, with the registers that its caller has in `core`.
pub fn Containment.begin(
  edit self,
  gate: u32,
  ring: Ring,
  budget: u32,
  gate_call: Size,
  core: Core,
) {
  proved require @stops_at(ring) and every call in @calls { call.gate_call < gate_call }
  claim never panics
  claim every call in old @calls { @left_for(call) == (old self).left_for(call) }
  claim @calls.last() is some(call) and @calls == old @calls + [call] and @left_for(call) == budget

  var tightest: Size = @calls.size
  if @tightest(ring) is some(older) {
    if @budget_left(older) <= budget { tightest = older }
  } else {
    @clocks[ring] = 0
  }

  var pointers = [core.pointers[0]; stack_register]
  pointers.copy_from(core.pointers[..stack_register])
  @calls.push(Contained {
    gate,
    ring,
    gate_call,
    deadline: Int(@clocks[ring]) + budget,
    tightest,
    numbers: core.numbers,
    pointers,
  })
}

// Ends the newest gate call, given its position among them. Returns whether it was contained.
pub fn Containment.end(edit self, gate_call: Size) -> Bool {
  proved require every call in @calls { call.gate_call <= gate_call }
  claim result == any call in old @calls { call.gate_call == gate_call }
  claim @calls == (old @calls)[..old @calls.size - Int(result)] and @clocks == old @clocks

  is_contained = @calls.last() is some(call) and call.gate_call == gate_call
  if is_contained { @drop_from(@calls.size - 1) }
  is_contained
}

// Forgets the call at this position, and all that were made under it.
pub fn Containment.drop_from(edit self, position: Size) { @calls.truncate(position) }
