// An invented processor whose 64-bit registers hold eight, four or two small numbers.

pub module

// An emulated program's mistakes are reported as failures, and mustn't crash its host.
must only panic explicitly

import ./src/format

pub type Format = format.Format
pub type PackError = format.PackError
