// The bytes of all the segments, which a program can only reach through a Pointer.

import ./fault { Reason }
import ./program { Mode, Ring, Segment, word_size }
import ./segments { Address, Descriptor, Pointer }

// Beside each word is a tag that no program can write. It has the trust of the address that's in
// the word, or none for a number. Storing a number over any part of a word clears its tag, so an
// address can't be forged or altered.
pub type Memory { pub readonly bytes: List<u8>, pub readonly tags: List<Ring?> }

Memory is Equal

pub type Width = Int where it is 1 | 2 | 4 | 8

// Whether it has room for every segment, and each address that it holds names one of them.
pub spec fn Memory.matches(self, descriptors: [Descriptor]) -> Bool {
  @bytes.size == @tags.size * word_size
    and (every entry in descriptors { entry.base + entry.limit <= @bytes.size })
    and @names_segments_below(descriptors.size)
}

spec fn Memory.names_segments_below(self, count: Int) -> Bool {
  every word, tag in @tags { tag is none or @segment_in(word) < count }
}

spec fn Memory.segment_in(self, word: Int) -> Int {
  at = word * word_size + 4
  if 0 <= at and at + 2 <= @bytes.size { @bytes[at] + 256 * @bytes[at + 1] } else { 0 }
}

spec fn Memory.offset_in(self, word: Int) -> Int {
  at = word * word_size
  if 0 <= at and at + 4 <= @bytes.size { @bytes.load_le32(at) } else { 0 }
}

pub spec fn Memory.tag(self, pointer: Pointer, offset: Int) -> Ring? {
  try @tags.get((pointer.base + offset) / word_size)
}

// The address that a word holds, or none if it holds a number.
pub spec fn Memory.address_in(self, word: Int) -> Address? {
  trust = try try @tags.get(word)
  Address { segment: u16(@segment_in(word)), offset: u32(@offset_in(word)), trust }
}

// The same, as it's loaded through a pointer, whose trust it can't exceed.
pub spec fn Memory.address_at(self, pointer: Pointer, offset: Int) -> Address? {
  stored = try @address_in((pointer.base + offset) / word_size)
  stored.held_by(pointer.address.trust)
}

// The unsigned number that's made of the `width` bytes at an offset, lowest byte first.
pub spec fn Memory.number_at(self, pointer: Pointer, offset: Int, width: Int) -> Int {
  at = pointer.base + offset
  if at < 0 or at + width > @bytes.size { return 0 }
  match width {
    1 => @bytes[at]
    2 => @bytes.load_le16(at)
    4 => @bytes.load_le32(at)
    8 => @bytes.load_le64(at)
    else => 0
  }
}

// Whether the two differ only in segments that a ring may not read.
pub spec fn Memory.looks_like(self, other: Memory, descriptors: [Descriptor], ring: Ring) -> Bool {
  @bytes.size == other.bytes.size and @tags.size == other.tags.size and every entry in descriptors {
    if entry.allows(:read, ring) {
      every at in entry.base..min(entry.base + entry.limit, @bytes.size) {
        @bytes[at] == other.bytes[at]
          and @tags.get(at / word_size) == other.tags.get(at / word_size)
      }
    }
  }
}

// Whether a segment has these bytes, followed by zeros.
pub spec fn has_contents(bytes: [u8], entry: Descriptor, contents: [u8]) -> Bool {
  every at in entry.base..entry.base + entry.limit {
    bytes.get(at) == (contents.get(at - entry.base) else 0)
  }
}

pub fn Memory.new(descriptors: [Descriptor], sources: [Segment]) -> Memory {
  proved require segments.are_apart(descriptors) and descriptors.size == sources.size
  proved require every i, source in sources { source.contents.size <= descriptors[i].limit }
  proved require segments.fit(descriptors)
  claim never panics
  claim result.matches(descriptors)
  claim every i, source in sources { has_contents(result.bytes, descriptors[i], source.contents) }
  claim every tag in result.tags { tag is none }

  size = segments.memory_size(descriptors)
  var bytes = List.filled(size, u8(0))
  for index, source in sources {
    invariant index == sources.size or every at in descriptors[index].base..size { bytes[at] == 0 }

    base = descriptors[index].base
    bytes[base..base + source.contents.size].copy_from(source.contents)
  }

  Memory { bytes, tags: List.filled(size / word_size, none) }
}

// This skips the checks, so it's for the host and the decoder, and never for an instruction.
pub fn Memory.bytes_of(self, entry: Descriptor) -> [u8] {
  @bytes[entry.base..entry.base + entry.limit]
}

// This skips the checks too, and is only for the host. What it writes is numbers, so each word that
// it touches loses its tag.
pub fn Memory.overwrite(edit self, entry: Descriptor, offset: Size, bytes: [u8]) {
  // No bytes touch no word, even at an offset that's inside one.
  if bytes.is_empty() { return }

  start = entry.base + offset
  end = start + bytes.size
  @bytes[start..end].copy_from(bytes)
  @tags[start / word_size..end.ceil_div(word_size)].fill(none)
}

pub inline fn Memory.load(self, pointer: Pointer, offset: Int, width: Width) -> Int fails Reason {
  claim if succeeds { u64.wrap(result) == @number_at(pointer, offset, width) }

  at = locate_aligned(pointer, :read, offset, width)
  match width {
    1 => @bytes[at]
    2 => @bytes.load_le16(at)
    4 => @bytes.load_le32(at)
    else => Int.wrap(@bytes.load_le64(at))
  }
}

pub inline fn Memory.store(edit self, pointer: Pointer, offset: Int, width: Width, number: Int)
    fails Reason {
  claim if succeeds { @tag(pointer, offset) is none }
  claim if succeeds {
    @number_at(pointer, offset, width) == low_bytes(number, width)
  }

  at = locate_aligned(pointer, :write, offset, width)
  match width {
    1 => @bytes[at] = u8.wrap(number)
    2 => @bytes.store_le16(at, u16.wrap(number))
    4 => @bytes.store_le32(at, u32.wrap(number))
    else => @bytes.store_le64(at, u64.wrap(number))
  }

  @tags[at / word_size] = none
}

pub spec fn low_bytes(number: Int, width: Int) -> Int {
  match width {
    1 => u8.wrap(number)
    2 => u16.wrap(number)
    4 => u32.wrap(number)
    else => u64.wrap(number)
  }
}

// Returns none if the word holds a number. Whoever chose the pointer also chose which address is
// found there, so that address is trusted no more than the pointer is.
pub inline fn Memory.find_address(self, pointer: Pointer, offset: Int) -> Address? fails Reason {
  proved require pointer.base % word_size == 0
  claim if succeeds { result == @address_at(pointer, offset) }

  at = locate_aligned(pointer, :read, offset, word_size)
  trust = max(try @tags[at / word_size], pointer.address.trust)
  word = @bytes.load_le64(at)
  Address { segment: u16.wrap(word >> 32), offset: u32.wrap(word), trust }
}

pub inline fn Memory.load_address(self, pointer: Pointer, offset: Int) -> Address fails Reason {
  proved require pointer.base % word_size == 0

  @find_address(pointer, offset)
    else fail :refused(:not_an_address, pointer.access(:read, offset, word_size))
}

pub inline fn Memory.store_address(edit self, pointer: Pointer, offset: Int, address: Address)
    fails Reason {
  proved require pointer.base % word_size == 0
  claim if succeeds { @address_in((pointer.base + offset) / word_size) == address }

  at = locate_aligned(pointer, :write, offset, word_size)
  @bytes.store_le64(at, u64(address.segment) << 32 | u64(address.offset))
  @tags[at / word_size] = address.trust
}

// Whether the words at `to` are those that were at `from`: each has the same bytes, a number is
// still a number, and an address is the one that loading it through `from` would have given.
pub spec fn Memory.has_same_words(
  self,
  before: Memory,
  from: Pointer,
  to: Pointer,
  count: Int,
) -> Bool {
  every i in 0..count {
    @number_in(to.word() + i) == before.number_in(from.word() + i)
      and @address_in(to.word() + i)
        == before.address_in(from.word() + i).map(stored => stored.held_by(from.address.trust))
  }
}

// If `x` and `y` have copies of the same words of `a` and `b`, from a stack that looks alike in
// those, then the copies have the same tags.
pub proof fn copies_look_alike(
  a: Memory,
  b: Memory,
  x: Memory,
  y: Memory,
  from: Pointer,
  to: Pointer,
  count: Size,
  descriptors: [Descriptor],
  ring: Ring,
) {
  require a.matches(descriptors) and segments.are_apart(descriptors)
  require a.looks_like(b, descriptors, ring) and x.tags.size == y.tags.size
  require from.is_stack_of(descriptors, from.address.trust) and ring <= from.address.trust
  require from.has_words(descriptors, count)
  require x.has_same_words(a, from, to, count) and y.has_same_words(b, from, to, count)
  claim every word, tag in x.tags {
    if 0 <= word - to.word() < count { tag == y.tags[word] }
  }
}

pub spec fn Memory.number_in(self, word: Int) -> Int {
  at = word * word_size
  if 0 <= at and at + word_size <= @bytes.size { @bytes.load_le64(at) } else { 0 }
}

// Copies words between two stacks. An address loses trust just as it would if it were loaded.
pub fn Memory.copy_words(edit self, from: Pointer, to: Pointer, count: Size) fails Reason {
  claim if fails { self == old self }
  claim every at, byte in @bytes {
    byte == (old @bytes)[at] or to.word() * word_size <= at < (to.word() + count) * word_size
  }

  claim @bytes.size == old @bytes.size and @tags.size == old @tags.size
  claim if succeeds and (from.word() - to.word()).abs() >= count {
    every k in 0..count * word_size {
      @bytes[to.word() * word_size + k] == (old @bytes)[from.word() * word_size + k]
    }
  }

  claim every bound: Int {
    if (old self).names_segments_below(bound) { @names_segments_below(bound) }
  }

  claim if succeeds and (from.word() - to.word()).abs() >= count {
    @has_same_words(old self, from, to, count)
  }

  source = locate(from, :read, from.address.offset, count * word_size) / word_size
  target = locate(to, :write, to.address.offset, count * word_size) / word_size
  for i in 0..count {
    invariant every k in 0..@tags.size { target <= k < target + i or @tags[k] == (old @tags)[k] }
    invariant if (source - target).abs() >= count { @has_same_words(old self, from, to, i) }
    invariant if (source - target).abs() >= count {
      every k in 0..i * word_size {
        @bytes[target * word_size + k] == (old @bytes)[source * word_size + k]
      }
    }

    @bytes.store_le64((target + i) * word_size, @bytes.load_le64((source + i) * word_size))
    @tags[target + i] = @tags[source + i].map(trust => max(trust, from.address.trust))
  }
}

inline fn locate(pointer: Pointer, mode: Mode, offset: Int, size: Int) -> Int fails Reason {
  pointer.locate(mode, offset, size)
    else fail :refused(pointer.refusal(mode), pointer.access(mode, offset, size))
}

// An aligned access stays inside one word, and so has one tag.
inline fn locate_aligned(pointer: Pointer, mode: Mode, offset: Int, width: Width) -> Int
    fails Reason {
  at = locate(pointer, mode, offset, width)
  if offset % width != 0 {
    fail :refused(:misaligned, pointer.access(mode, offset, width))
  }

  at
}
