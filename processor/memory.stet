// The bytes of all the segments, which a program can only reach through a Pointer.

import ./fault { Mode, Reason }
import ./program { Ring, Segment, word_size }
import ./segments { Address, Descriptor, Pointer }

// Beside each word is a tag that no program can write. It has the trust of the address that's in
// the word, or none for a number. Storing a number over any part of a word clears its tag, so an
// address can't be forged or altered.
pub type Memory { pub readonly bytes: List<u8>, pub readonly tags: List<Ring?> }

pub type Width = Int where it is 1 | 2 | 4 | 8

pub fn Memory.new(descriptors: [Descriptor], sources: [Segment]) -> Memory {
  size = segments.memory_size(descriptors)
  var bytes = List.filled(size, u8(0))
  for index, source in sources {
    base = descriptors[index].base
    bytes[base..base + source.contents.size].copy_from(source.contents)
  }

  Memory { bytes, tags: List.filled(size / word_size, none) }
}

pub inline fn Memory.load(self, pointer: Pointer, offset: Int, width: Width) -> Int fails Reason {
  at = locate_aligned(pointer, :read, offset, width)
  match width {
    1 => @bytes[at]
    2 => @bytes.load_le16(at)
    4 => @bytes.load_le32(at)
    else => Int.wrap(@bytes.load_le64(at))
  }
}

pub inline fn Memory.store(edit self, pointer: Pointer, offset: Int, width: Width, number: Int)
    fails Reason {
  at = locate_aligned(pointer, :write, offset, width)
  match width {
    1 => @bytes[at] = u8.wrap(number)
    2 => @bytes.store_le16(at, u16.wrap(number))
    4 => @bytes.store_le32(at, u32.wrap(number))
    else => @bytes.store_le64(at, u64.wrap(number))
  }

  @tags[at / word_size] = none
}

// Whoever chose the pointer also chose which address is found there, so that address is trusted no
// more than the pointer is.
pub inline fn Memory.load_address(self, pointer: Pointer, offset: Int) -> Address fails Reason {
  address = @address_at(locate_aligned(pointer, :read, offset, word_size))
    else fail :refused(:not_an_address, pointer.access(:read, offset, word_size))
  Address { ..address, trust: max(address.trust, pointer.address.trust) }
}

pub inline fn Memory.store_address(edit self, pointer: Pointer, offset: Int, address: Address)
    fails Reason {
  at = locate_aligned(pointer, :write, offset, word_size)
  @bytes.store_le64(at, u64(address.segment) << 32 | u64(address.offset))
  @tags[at / word_size] = address.trust
}

pub fn Memory.address_at(self, at: Size) -> Address? {
  word = @bytes.load_le64(at)
  Address {
    segment: u16.wrap(word >> 32),
    offset: u32.wrap(word),
    trust: try @tags[at / word_size],
  }
}

// An aligned access stays inside one word, and so has one tag.
inline fn locate_aligned(pointer: Pointer, mode: Mode, offset: Int, width: Width) -> Size
    fails Reason {
  at = pointer.locate(mode, offset, width)
    else fail :refused(pointer.refusal(mode), pointer.access(mode, offset, width))
  if offset % width != 0 {
    fail :refused(:misaligned, pointer.access(mode, offset, width))
  }

  at
}
