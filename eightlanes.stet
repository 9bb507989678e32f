// An invented processor whose 64-bit registers hold eight, four or two small numbers.

pub module

// An emulated program's mistakes are reported as failures, and mustn't crash its host.
must not panic

import ./src/builder
import ./src/core
import ./src/format
import ./src/instruction
import ./src/memory
import ./src/program
import ./src/rearrange
import ./src/resize
import ./src/shift

// Lanes
pub type Format = format.Format
pub type PackError = format.PackError

// Building a program
pub type Builder = builder.Builder
pub type Program = program.Program
pub type Register = instruction.Register
pub type Overflow = builder.Overflow
pub type Half = rearrange.Half
pub type Narrowing = resize.Narrowing
pub type ShiftCount = shift.ShiftCount
pub type Access = memory.Access
pub type Condition = instruction.Condition
pub type BuildError = builder.BuildError

// Running it
pub type Core = core.Core
pub type Flags = core.Flags
pub type Report = core.Report
pub type Fault = core.Fault
pub type FaultReason = core.FaultReason
