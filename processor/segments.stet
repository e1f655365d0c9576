// The segment table, and the address registers that keep its details ready.

import ./fault { Access, Refusal }
import ./program { Kind, Mode, Ring, Segment, max_segments, word_size }

// `trust` is the least trusted ring that has held the address. Each access through it has the
// rights of that ring, whichever ring is running.
pub data Address { segment: u16, offset: u32, trust: Ring }

// The same place, once this ring has held the address too.
pub spec fn Address.held_by(self, ring: Ring) -> Address {
  Address { ..self, trust: max(@trust, ring) }
}

// An entry in the segment table. Its bytes begin at `base` in the machine's memory.
pub data Descriptor { base: Size, limit: u32, kind: Kind, ring: Ring, readers: Ring }

pub spec fn Descriptor.allows(self, mode: Mode, trust: Ring) -> Bool {
  match mode {
    :read => trust <= @ring or trust <= @readers
    :write => trust <= @ring and @kind is :variables | :stack
  }
}

pub spec fn permits(descriptors: [Descriptor], access: Access) -> Bool {
  entry = descriptors.get(access.segment) else return false
  is_inside = 0 <= access.offset and 0 <= access.size and access.offset + access.size <= entry.limit
  is_inside and entry.allows(access.mode, access.trust)
}

// Why it doesn't permit an access.
pub spec fn Descriptor.refusal(self, access: Access) -> Refusal {
  if access.mode is :write and @kind is :code | :constants { return :read_only }
  if @allows(access.mode, access.trust) { :past_limit } else { :too_little_trust }
}

// No two segments share a byte, or a word's tag.
pub spec fn are_apart(descriptors: [Descriptor]) -> Bool {
  (every entry in descriptors { entry.base % word_size == 0 }) and every j in 0..descriptors.size {
    every i in 0..j {
      descriptors[i].base + descriptors[i].limit <= descriptors[j].base
    }
  }
}

// No ring has a second stack.
pub spec fn have_one_stack_each(descriptors: [Descriptor]) -> Bool {
  every j, later in descriptors {
    every i in 0..j {
      not (later.kind is :stack
        and descriptors[i].kind is :stack
        and descriptors[i].ring == later.ring)
    }
  }
}

// Each segment takes at most 4 GiB, so no sum of their sizes overflows.
pub spec fn fit(descriptors: [Descriptor]) -> Bool {
  descriptors.size <= max_segments and every i, entry in descriptors { entry.base <= i * (1 << 32) }
}

// Places the segments one after another, each at a whole word.
pub fn lay_out(segments: [Segment]) -> List<Descriptor> {
  proved require segments.size <= max_segments
  claim never panics
  claim result.size == segments.size and are_apart(result) and fit(result)
  claim every i, entry in result { entry.describes(segments[i]) }

  var descriptors = List<Descriptor>()
  for Segment { limit, kind, ring, readers, .. } in segments {
    descriptors.push(Descriptor { base: memory_size(descriptors), limit, kind, ring, readers })
  }

  descriptors
}

pub spec fn Descriptor.describes(self, segment: Segment) -> Bool {
  @limit == segment.limit
    and @kind == segment.kind
    and @ring == segment.ring
    and @readers == segment.readers
}

pub fn memory_size(descriptors: [Descriptor]) -> Size {
  last = descriptors.last() else return 0
  (last.base + last.limit).round_up(word_size)
}

// This is below 0 so that even an empty range is refused.
const no_access = -1

type Limit = Int where no_access <= it <= 0xffff_ffff

// What an address register holds. The rights are worked out as it's loaded and folded into the two
// limits, so an access tests one limit and never looks at the table.
pub type Pointer {
  pub readonly address: Address,
  pub readonly base: Size,
  read_limit: Limit,
  write_limit: Limit,
  kind: Kind,
}

Pointer is Equal

// Whether the details that are kept ready are the table's.
pub spec fn Pointer.matches(self, descriptors: [Descriptor]) -> Bool {
  entry = descriptors.get(@address.segment) else return false
  @base == entry.base
    and @kind == entry.kind
    and @read_limit
      == (if entry.allows(:read, @address.trust) { Int(entry.limit) } else { no_access })
    and @write_limit
      == (if entry.allows(:write, @address.trust) { Int(entry.limit) } else { no_access })
}

// Which word of memory it points into.
pub spec fn Pointer.word(self) -> Int { (@base + @address.offset) / word_size }

// The one test against a ready limit gives just the answer that the table would.
pub proof fn locating_follows_the_table(
  descriptors: [Descriptor],
  pointer: Pointer,
  mode: Mode,
  offset: Int,
  size: Int,
) {
  require pointer.matches(descriptors)

  spec found = pointer.locate(mode, offset, size)

  claim (found is not none) == permits(descriptors, pointer.access(mode, offset, size))
  claim if found is some(at) { at == descriptors[pointer.address.segment].base + offset }
}

pub fn Pointer.new(descriptors: [Descriptor], address: Address) -> Pointer {
  claim result.address == address and result.matches(descriptors)

  Descriptor { base, limit, kind, ring, readers } = descriptors[address.segment]
  Pointer {
    address,
    base,
    read_limit: if address.trust <= max(ring, readers) { limit } else { no_access },
    write_limit: if address.trust <= ring and kind.is_writable { limit } else { no_access },
    kind,
  }
}

pub spec fn Pointer.is_stack_of(self, descriptors: [Descriptor], ring: Ring) -> Bool {
  entry = descriptors.get(@address.segment) else return false
  @matches(descriptors)
    and @address.trust == ring
    and entry.kind is :stack
    and entry.ring == ring
    and @address.offset <= entry.limit
    and @address.offset % word_size == 0
}

pub spec fn Pointer.is_empty_stack(self, descriptors: [Descriptor]) -> Bool {
  descriptors.get(@address.segment) is some(entry) and @address.offset == entry.limit
}

// Whether at least this many words have been pushed on a stack.
pub spec fn Pointer.has_words(self, descriptors: [Descriptor], count: Int) -> Bool {
  descriptors.get(@address.segment) is some(entry)
    and @address.offset + count * word_size <= entry.limit
}

// The empty stack of each ring that has one.
pub type Stacks { by_ring: [Pointer?; 4] }

pub spec fn Stacks.matches(self, descriptors: [Descriptor]) -> Bool {
  every ring: Ring {
    if @by_ring[ring] is some(stack) {
      stack.is_stack_of(descriptors, ring) and stack.is_empty_stack(descriptors)
    }
  }
}

pub spec fn Stacks.has(self, ring: Ring) -> Bool { @by_ring[ring] is not none }

pub fn Stacks.new(descriptors: [Descriptor]) -> Stacks {
  proved require every entry in descriptors { entry.kind != :stack or entry.limit % word_size == 0 }
  proved require descriptors.size <= max_segments
  claim never panics
  claim result.matches(descriptors)
  claim every entry in descriptors { entry.kind != :stack or result.has(entry.ring) }

  var stacks = Stacks { by_ring: [none; 4] }
  for segment, entry in descriptors {
    if entry.kind is :stack {
      top = Address { segment: u16(segment), offset: entry.limit, trust: entry.ring }
      stacks.by_ring[entry.ring] = Pointer(descriptors, top)
    }
  }

  stacks
}

pub fn Stacks.of(self, ring: Ring) -> Pointer {
  @by_ring[ring] else panic("a ring that has code has a stack")
}

// Another offset in the same segment needs no new details.
pub fn Pointer.move_to(edit self, offset: u32) { @address.offset = offset }

// A stack grows down from its limit. These return none if it hasn't the room, or the words.
pub fn Pointer.top_after_pushing(self, words: Size) -> u32? {
  u32.of(Int(@address.offset) - words * word_size)
}

pub fn Pointer.top_after_popping(self, words: Size) -> u32? {
  top = Int(@address.offset) + words * word_size
  if top <= @read_limit { u32(top) } else { none }
}

// Returns where the `size` bytes at `offset` in the segment are in memory, if they may be used.
pub inline fn Pointer.locate(self, mode: Mode, offset: Int, size: Int) -> Int? {
  if size >= 0 and 0 <= offset <= @limit(mode) - size { @base + offset } else { none }
}

fn Pointer.limit(self, mode: Mode) -> Limit {
  match mode {
    :read => @read_limit
    :write => @write_limit
  }
}

// Says why `locate` returned none.
pub fn Pointer.refusal(self, mode: Mode) -> Refusal {
  if mode is :write and not @kind.is_writable { return :read_only }
  if @limit(mode) == no_access { :too_little_trust } else { :past_limit }
}

pub fn Pointer.access(self, mode: Mode, offset: Int, size: Int) -> Access {
  Access { mode, segment: @address.segment, offset, size, trust: @address.trust }
}
