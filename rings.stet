// An invented processor with segments, four privilege rings and call gates.

pub module

import system
import ./assembler/assembler
import ./assembler/line
import ./processor/fault
import ./processor/instruction
import ./processor/machine
import ./processor/program
import ./processor/segments

// Describing a program.
pub type Program = program.Program
pub type Segment = program.Segment
pub type Kind = program.Kind
pub type Ring = program.Ring
pub type Location = program.Location
pub type Gate = program.Gate
pub type Parameter = program.Parameter
pub type Mode = program.Mode
pub type Length = program.Length
pub type BadProgram = program.BadProgram

// Running it.
pub type Machine = machine.Machine
pub type Outcome = machine.Outcome
pub type Address = segments.Address
pub type NumberRegister = instruction.Source
pub type AddressRegister = instruction.AddressSource
pub const stack_register = instruction.stack_register

// What went wrong.
pub type Fault = fault.Fault
pub type Reason = fault.Reason
pub type Refusal = fault.Refusal
pub type Access = fault.Access
pub type Failures = fault.Failures
pub type Failure = fault.Failure
pub type Cause = fault.Cause
pub type BadWrite = machine.BadWrite

pub type BadAssembly = line.BadAssembly

// Turns assembly text into a program. It fails if the segments' limits would add up to more than
// `max_bytes`. Pass that for a source that you don't trust, since a line can ask for 4 GiB.
pub fn assemble(source: Str, max_bytes: Size = system.default_decode_limit) -> Program
    fails BadAssembly {
  assembler.assemble(source, max_bytes)
}
