// What a host can read and write between runs.

part of machine

pub fn Machine.ring(self) -> Ring { @descriptors[@segment].ring }

// Where the next instruction is.
pub fn Machine.location(self) -> Location {
  Location { segment: @segment, offset: @core.next * word_size }
}

pub fn Machine.number(self, register: Source) -> Int { @core.numbers[register] }

pub fn Machine.address(self, register: AddressSource) -> Address {
  @core.pointers[register].address
}

// Returns all of a segment's bytes, whatever its ring, or none if there's no such segment.
pub fn Machine.bytes(self, segment: Int) -> [u8]? {
  @core.memory.bytes_of(try @descriptors.get(segment))
}

// Returns what's known of a gate's failed calls, or none if there's no such gate.
pub fn Machine.failures(self, gate: Int) -> Failures? { @failures_by_gate.get(gate) }

// Why the host can't write some bytes. If several of these apply, the first is reported.
pub type BadWrite = no_such_segment | read_only | outside_segment

BadWrite is Shown {
  fn text(self) -> Text {
    match self {
      :no_such_segment => "there's no such segment"
      :read_only => "the segment is read-only"
      :outside_segment => "the write is outside the segment"
    }
  }
}

// Puts bytes at any offset in a `variables` or `stack` segment, whatever its ring. A word that held
// an address holds a number once any of its bytes is written.
pub fn Machine.write(edit self, segment: Int, offset: Int, bytes: [u8]) fails BadWrite {
  claim never panics

  // It's refused for the first reason that applies, and then changes nothing.
  spec refusal = (old self).write_refusal(segment, offset, bytes.size)

  claim if fails reason { refusal == reason and self == old self } else { refusal is none }

  // The host reads back the bytes that it wrote, and every other byte of every segment as it was.
  claim if succeeds {
    every number in 0..@descriptors.size {
      @bytes(number) is some(now)
        and (old self).bytes(number) is some(before)
        and now.size == before.size
        and every at, byte in now {
          is_named = number == segment and 0 <= at - offset < bytes.size
          byte == if is_named { bytes[at - offset] } else { before[at] }
        }
    }
  }

  // No address can be forged or altered. A word that it touches holds none, and any other holds
  // just the one that it did, with the same trust.
  claim if succeeds {
    start = @descriptors[segment].base + offset
    every word in 0..@core.memory.tags.size {
      is_touched = max(start, word * word_size) < min(start + bytes.size, (word + 1) * word_size)
      @core.memory.address_in(word)
        == if is_touched { none } else { (old @core.memory).address_in(word) }
    }
  }

  // The registers, location, calls, budgets and failures stay as they were.
  claim self == Machine { ..old self, core: Core { ..old @core, memory: @core.memory } }

  entry = @descriptors.get(segment) else fail :no_such_segment
  if not entry.kind.is_writable { fail :read_only }
  if offset < 0 or offset > Int(entry.limit) - bytes.size { fail :outside_segment }
  @core.memory.overwrite(entry, offset, bytes)
}

// The checks that PROCESSOR.md lists for a host's write.
spec fn Machine.write_refusal(self, segment: Int, offset: Int, size: Int) -> BadWrite? {
  if segment < 0 or segment >= @descriptors.size { return :no_such_segment }
  if @descriptors[segment].kind is :code | :constants { return :read_only }
  if offset < 0 or offset + size > @descriptors[segment].limit { :outside_segment } else { none }
}
