// The names that a source file defines.

import ../processor/program { Location }
import ./line { Line }

pub type Names {
  segments: Map<Text, u16> = Map(),
  // Each segment has its own labels, which give offsets in it.
  labels: Map<(u16, Text), u32> = Map(),
  gates: Map<Text, u32> = Map(),
}

pub fn Names.new() -> Names { Names {} }

pub fn Names.add_segment(edit self, line: Line, name: Str) -> u16 {
  if @segments.has(name) { fail line.error("there's already a segment named {name}") }
  segment = u16.of(@segments.size) else fail line.error("there are too many segments")
  @segments[name] = segment
  segment
}

pub fn Names.add_label(edit self, line: Line, name: Text, location: Location) {
  key = (location.segment, name)
  if @labels.has(key) {
    fail line.error("this segment already has a label named {name}")
  }

  @labels[key] = location.offset
}

pub fn Names.add_gate(edit self, line: Line, name: Str) {
  if @gates.has(name) { fail line.error("there's already a gate named {name}") }
  @gates[name] = u32.of(@gates.size) else fail line.error("there are too many gates")
}

pub fn Names.read_gate(self, edit line: Line) -> u32 {
  name = line.name()
  @gates.get(name) else fail line.error("there's no gate named {name}")
}

// Reads a label of the given segment, and returns its offset.
pub fn Names.read_label(self, edit line: Line, segment: u16) -> u32 {
  name = line.name()
  @labels.get((segment, name)) else fail line.error("the segment has no label named {name}")
}

// Reads `segment.label`, or just `segment` for its start.
pub fn Names.read_location(self, edit line: Line) -> Location {
  name = line.name()
  segment = @segments.get(name) else fail line.error("there's no segment named {name}")
  Location { segment, offset: if line.accept(".") { @read_label(edit line, segment) } else { 0 } }
}
