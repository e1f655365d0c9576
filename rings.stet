// An invented processor with segments, four privilege rings and call gates.

pub module

import ./processor/program

pub type Program = program.Program
pub type Segment = program.Segment
pub type Kind = program.Kind
pub type Ring = program.Ring
pub type Location = program.Location
pub type BadProgram = program.BadProgram
